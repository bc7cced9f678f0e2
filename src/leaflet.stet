// A leaflet, and the rules that say where it may be used and whether it may be printed. Each rule
// is stated once for proofs, in the words of SPEC.md, and the code that tests it is proved to
// agree.
import codec
import json { Json }
import sha256
import ./requirements {
  CountryCode, Language, Lines, Name, Requirements, Statement, Translation, is_left_by, weight_of,
}
import ./rulebook { Countries, Rulebook, forbids_any }

// A leaflet has its own copy of each text, since printed paper doesn't follow later edits.
pub data Leaflet is Json {
  paper: Name,
  capacity: Lines,
  statements: Map<Name, Map<Language, Translation>>,
}

// The id comes from the content, so a leaflet that comes back in a later revision keeps it.
pub fn Leaflet.id(self) -> Text { codec.hex(sha256.sha256(json.encode(self))[..8]) }

pub fn Leaflet.weight(self) -> Int {
  @statements.map((_, translations) => weight_of(translations)).sum()
}

// ## Where a leaflet may be used

// The leaflet has all of the country's required statements in all of its required languages, and
// nothing that it forbids, either by name or by wording.
pub spec fn meets(leaflet: Leaflet, requirements: Requirements, code: CountryCode) -> Bool {
  meets_by_name(leaflet, requirements, code)
    and not has_forbidden_wording(leaflet, requirements, code)
}

spec fn has_forbidden_wording(
  leaflet: Leaflet,
  requirements: Requirements,
  code: CountryCode,
) -> Bool {
  any _, translations in leaflet.statements { forbids_any(requirements, code, translations) }
}

spec fn meets_by_name(leaflet: Leaflet, requirements: Requirements, code: CountryCode) -> Bool {
  country = requirements.countries.get(code) else return false
  has_all_required = every name, statement in requirements.statements {
    if statement.required_in.has(code) {
      every language in country.languages {
        statement.translations.get(language) is some(approved)
          and leaflet.statements.get(name) is some(translations)
          and translations.get(language) is some(printed)
          and printed.text == approved.text
      }
    }
  }

  has_nothing_forbidden = every name, statement in requirements.statements {
    if statement.forbidden_in.has(code) { not leaflet.statements.has(name) }
  }

  has_all_required and has_nothing_forbidden
}

pub fn Leaflet.serves(self, rulebook: Rulebook, code: CountryCode) -> Bool {
  claim result == meets(self, rulebook.requirements, code)

  @serves_by_name(rulebook.requirements, code) and not @barred_in(rulebook).has(code)
}

// Those of these countries that it serves. This reads its wording once for all of them.
pub fn Leaflet.served_among(self, rulebook: Rulebook, codes: [CountryCode]) -> List<CountryCode> {
  claim every code: CountryCode {
    result.has(code) == (codes.has(code) and meets(self, rulebook.requirements, code))
  }

  // For one country, the names often settle it before any wording is read.
  if codes.size <= 1 { return codes.filter(code => @serves(rulebook, code)) }

  barred = @barred_in(rulebook)
  codes.filter(code => not barred.has(code) and @serves_by_name(rulebook.requirements, code))
}

// The countries that it would serve if bans went by name alone, and doesn't.
pub fn Leaflet.barred_by_wording_alone(self, rulebook: Rulebook) -> List<CountryCode> {
  claim every code: CountryCode {
    result.has(code)
      == (meets_by_name(self, rulebook.requirements, code)
        and not meets(self, rulebook.requirements, code))
  }

  barred = @barred_in(rulebook)
  rulebook.requirements.countries.keys()
    .filter(code => barred.has(code) and @serves_by_name(rulebook.requirements, code))
}

fn Leaflet.barred_in(self, rulebook: Rulebook) -> Countries {
  claim every code: CountryCode {
    result.has(code) == has_forbidden_wording(self, rulebook.requirements, code)
  }

  var barred = Countries()
  for _, translations in @statements {
    invariant every code: CountryCode {
      barred.has(code) == any name, done in @statements {
        not _rest.has(name) and forbids_any(rulebook.requirements, code, done)
      }
    }

    barred.add_all(rulebook.forbidding_any(translations))
  }

  barred
}

fn Leaflet.serves_by_name(self, requirements: Requirements, code: CountryCode) -> Bool {
  claim result == meets_by_name(self, requirements, code)

  country = requirements.countries.get(code) else return false
  for name, statement in requirements.statements {
    if statement.forbidden_in.has(code) and @statements.has(name) { return false }
    if statement.required_in.has(code)
        and not country.languages.all(language => @prints(name, statement, language)) {
      return false
    }
  }

  true
}

fn Leaflet.prints(self, name: Name, statement: Statement, language: Language) -> Bool {
  translations = @statements.get(name) else return false
  printed = translations.get(language) else return false
  approved = statement.translations.get(language) else return false
  printed.text == approved.text
}

// ## From one release to the next

// A ban that both of these have still rules out each leaflet that it did. So however many releases
// keep a ban, none of them frees its stock.
pub spec fn upholds_bans(released: Requirements, next: Requirements) -> Bool {
  every leaflet: Leaflet, name: Name, code: CountryCode {
    if is_ruled_out_by(leaflet, released, name, code) and next.forbids(code, name) {
      is_ruled_out_by(leaflet, next, name, code) and not meets(leaflet, next, code)
    }
  }
}

pub proof fn kept_wordings_uphold_bans(released: Requirements, next: Requirements) {
  require is_left_by(next.kept, released)
  claim upholds_bans(released, next)
}

spec fn is_ruled_out_by(
  leaflet: Leaflet,
  requirements: Requirements,
  name: Name,
  code: CountryCode,
) -> Bool {
  requirements.forbids(code, name) and any printed_as, translations in leaflet.statements {
    printed_as == name
      or any _, printed in translations { requirements.has_wording(name, printed.text) }
  }
}

// ## Whether a leaflet may be printed

pub spec fn total_lines(leaflet: Leaflet) -> Int {
  leaflet.statements.values().sum(translations => translations.values().sum(each => each.lines))
}

pub fn Leaflet.lines(self) -> Int {
  claim result == total_lines(self)

  var total = 0
  for _, translations in @statements {
    for _, translation in translations { total += translation.lines }
  }

  total
}

pub spec fn is_printable(leaflet: Leaflet, requirements: Requirements) -> Bool {
  is_approved(leaflet, requirements) and is_all_required(leaflet, requirements)
}

// The leaflet fits a paper that's available, and each of its texts and lengths is the approved one.
pub spec fn is_approved(leaflet: Leaflet, requirements: Requirements) -> Bool {
  paper = requirements.papers.get(leaflet.paper) else return false
  is_all_approved = every name, translations in leaflet.statements {
    requirements.statements.get(name) is some(statement)
      and every language, printed in translations {
        statement.translations.get(language) is some(approved) and approved == printed
      }
  }

  is_all_approved and leaflet.capacity == paper.capacity and total_lines(leaflet) <= paper.capacity
}

// Some country requires each of the leaflet's statements.
pub spec fn is_all_required(leaflet: Leaflet, requirements: Requirements) -> Bool {
  every name, _ in leaflet.statements {
    requirements.statements.get(name) is some(statement) and not statement.required_in.is_empty()
  }
}

pub fn Leaflet.can_be_printed(self, requirements: Requirements) -> Bool {
  claim result == is_printable(self, requirements)

  paper = requirements.papers.get(@paper) else return false
  if @capacity != paper.capacity or @lines() > @capacity { return false }
  for name, translations in @statements {
    statement = requirements.statements.get(name) else return false
    if statement.required_in.is_empty() { return false }
    for language, printed in translations {
      approved = statement.translations.get(language) else return false
      if approved != printed { return false }
    }
  }

  true
}

// ## Equal leaflets
// `==` ignores the order of a leaflet's texts, and so do the rules.

pub proof fn equal_leaflets_meet_alike(a: Leaflet, b: Leaflet, requirements: Requirements) {
  require a == b
  claim every code: CountryCode { meets(a, requirements, code) == meets(b, requirements, code) }

  prove every code: CountryCode {
    has_forbidden_wording(a, requirements, code) == has_forbidden_wording(b, requirements, code)
  }
}

pub proof fn equal_leaflets_print_alike(a: Leaflet, b: Leaflet, requirements: Requirements) {
  require a == b
  claim total_lines(a) == total_lines(b)
  claim if is_approved(b, requirements) { is_approved(a, requirements) }

  prove every name, translations in a.statements {
    b.statements.get(name) is some(others) and lines_of(translations) == lines_of(others)
  } by {
    equal_texts_have_equal_lines(translations, b.statements[name])
  }

  equal_sums(a.statements, b.statements, translations => lines_of(translations))
}

spec fn lines_of(translations: Map<Language, Translation>) -> Int {
  translations.values().sum(each => each.lines)
}

proof fn equal_texts_have_equal_lines(
  a: Map<Language, Translation>,
  b: Map<Language, Translation>,
) {
  require a == b
  claim lines_of(a) == lines_of(b)

  equal_sums(a, b, each => each.lines)
}

proof fn equal_sums<K: Key + Copy, V: Copy>(a: Map<K, V>, b: Map<K, V>, amount: fn(V) -> Int) {
  require every key, value in a { b.get(key) is some(other) and amount(value) == amount(other) }
  require every key, _ in b { a.has(key) }
  claim a.values().sum(amount) == b.values().sum(amount)

  prove is_permutation(a.keys(), b.keys())
  prove a.values().sum(amount) == a.keys().sum(key => amount(a[key]))
  prove b.values().sum(amount) == b.keys().sum(key => amount(b[key]))

  permutation_sum(a.keys(), b.keys(), key => amount(a[key]))
  sum_same(b.keys(), key => amount(a[key]), key => amount(b[key]))
}
