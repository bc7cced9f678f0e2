// Looks up which countries forbid a text. A plan asks that of every text in stock for every
// country, which is far too often to search the statements each time.
import bitset { BitSet }
import ./requirements { CountryCode, Language, Requirements, Translation, Wording }

// The text is a translation, into any language, or a kept wording of a statement that the country
// forbids.
pub spec fn forbids_wording(requirements: Requirements, code: CountryCode, text: Wording) -> Bool {
  any name, statement in requirements.statements {
    statement.forbidden_in.has(code) and requirements.has_wording(name, text)
  }
}

pub spec fn forbids_any(
  requirements: Requirements,
  code: CountryCode,
  translations: Map<Language, Translation>,
) -> Bool {
  any _, translation in translations { forbids_wording(requirements, code, translation.text) }
}

type Bans = Map<Wording, Countries>

spec fn has_ban(bans: Bans, code: CountryCode, text: Wording) -> Bool {
  bans.get(text) is some(countries) and countries.has(code)
}

// Requirements, along with an index of the wording that they forbid.
pub type Rulebook { pub readonly requirements: read Requirements, bans: Bans }
  claim every text: Wording, code: CountryCode {
    has_ban(@bans, code, text) == forbids_wording(@requirements, code, text)
  }

pub fn Rulebook.new(requirements: Requirements) -> Rulebook {
  claim identical(result.requirements, requirements)

  var bans: Bans = Map()
  for name, statement in requirements.statements {
    invariant every text: Wording, code: CountryCode {
      has_ban(bans, code, text) == any earlier, done in requirements.statements {
        not _rest.has(earlier)
          and done.forbidden_in.has(code)
          and requirements.has_wording(earlier, text)
      }
    }

    if statement.forbidden_in.is_empty() { continue }
    add_bans(edit bans, requirements.wordings_of(name), Countries.of(statement.forbidden_in))
  }

  Rulebook { requirements, bans }
}

fn add_bans(edit bans: Bans, texts: Set<Wording>, forbidding: Countries) {
  claim every text: Wording, code: CountryCode {
    has_ban(bans, code, text)
      == (has_ban(old bans, code, text) or (forbidding.has(code) and texts.has(text)))
  }

  for banned in texts {
    invariant every text: Wording, code: CountryCode {
      has_ban(bans, code, text)
        == (has_ban(old bans, code, text)
          or (forbidding.has(code) and texts.has(text) and not _rest.has(text)))
    }

    bans.get_or_insert(banned, Countries()).add_all(forbidding)
  }
}

pub fn Rulebook.forbidding(self, text: Wording) -> Countries {
  claim every code: CountryCode {
    result.has(code) == forbids_wording(@requirements, code, text)
  }

  @bans.get(text) else Countries()
}

pub fn Rulebook.forbidding_any(self, translations: Map<Language, Translation>) -> Countries {
  claim every code: CountryCode {
    result.has(code) == forbids_any(@requirements, code, translations)
  }

  var found = Countries()
  for _, translation in translations {
    invariant every code: CountryCode {
      found.has(code) == any language, done in translations {
        not _rest.has(language) and forbids_wording(@requirements, code, done.text)
      }
    }

    found.add_all(@forbidding(translation.text))
  }

  found
}

// A set with one bit for each code, since 80,000 texts may each be forbidden in 250 countries.
pub type Countries { bits: BitSet }

pub fn Countries.new() -> Countries {
  claim every code: CountryCode { not result.has(code) }

  Countries { bits: BitSet.new() }
}

fn Countries.of(codes: Set<CountryCode>) -> Countries {
  claim every code: CountryCode { result.has(code) == codes.has(code) }

  var bits = BitSet.new()
  for code in codes { bits.add(bit_for(code)) }
  Countries { bits }
}

pub fn Countries.has(self, code: CountryCode) -> Bool { @bits.has(bit_for(code)) }

pub fn Countries.add_all(edit self, other: Countries) {
  claim every code: CountryCode { @has(code) == ((old self).has(code) or other.has(code)) }

  @bits.add_all(other.bits)
}

fn bit_for(code: CountryCode) -> Size { 26 * Int(code[0] - 'A') + Int(code[1] - 'A') }
