// What the regulatory writers supply for a device.
import json { Json }

// Each kind of name has one spelling, so that a ban in "US" can't be missed by a rule about "us".
pub type CountryCode = Text
  where it.size == 2 and it.bytes.all(c => c is 'A'..='Z'), "must be two capital letters"

pub const code_count = 26 * 26

// Counts from 0, in byte order: AA, AB and so on to ZZ.
pub fn nth_code(n: Int) -> CountryCode {
  require 0 <= n < code_count

  "{Char('A' + u8(n / 26))}{Char('A' + u8(n % 26))}"
}

pub type Language = Text
  where is_slug(it) and it.size <= 35, "must be a language tag in lower case, such as de or pt-br"

// The name of a statement or a paper.
pub type Name = Text
  where is_slug(it) and it.size <= 64, "must be 1 to 64 lower-case letters, digits and hyphens"

fn is_slug(text: Str) -> Bool {
  not text.is_empty() and text.bytes.all(c => c is 'a'..='z' | '0'..='9' | '-')
}

pub type Lines = Int where 1 <= it <= 100_000
pub type Wording = Text where not it.is_blank(), "can't be blank"

// A statement's approved wording in one language, and how many lines it takes in print.
pub data Translation is Json { text: Wording, lines: Lines }

pub data Statement is Json {
  translations: Map<Language, Translation>,
  required_in: Set<CountryCode>,
  forbidden_in: Set<CountryCode>,
} where not required_in.has_any(forbidden_in)

pub type Languages = List<Language>
  where 1 <= it.size <= 30 and Set.of(it).size == it.size, "must list 1 to 30 different languages"

pub data Country is Json { languages: Languages }
pub data Paper is Json { capacity: Lines }

pub data Requirements {
  papers: Map<Name, Paper> = Map(),
  countries: Map<CountryCode, Country> = Map(),
  statements: Map<Name, Statement> = Map(),

  // The wordings that the release before these left to each statement. Writers don't supply them.
  kept: Kept = Map(),
}

// Returns 0 if there's no paper.
pub fn Requirements.largest_capacity(self) -> Int {
  @papers.map((_, paper) => Int(paper.capacity)).max() else 0
}

pub fn Requirements.needs_language(self, code: CountryCode, language: Language) -> Bool {
  @countries.get(code) is some(country) and country.languages.has(language)
}

pub fn Requirements.forbids(self, code: CountryCode, name: Name) -> Bool {
  @statements.get(name) is some(statement) and statement.forbidden_in.has(code)
}

// Roughly how many bytes these take to store, which is what the quotas on text count.
pub fn weight_of(translations: Map<Language, Translation>) -> Int {
  translations.map((_, translation) => text_weight(translation.text)).sum()
}

fn text_weight(text: Wording) -> Int { text.size + 100 }

// The statement's translations, and each kept wording that it no longer has. Returns 0 if there's
// no such statement.
pub fn Requirements.statement_weight(self, name: Name) -> Int {
  statement = @statements.get(name) else return 0
  weight_of(statement.translations) + @former_wordings(name).map(text => text_weight(text)).sum()
}

// ## Kept wordings

pub type Kept = Map<Name, Set<Wording>>

spec fn keeps(kept: Kept, name: Name, text: Wording) -> Bool {
  kept.get(name) is some(texts) and texts.has(text)
}

// A ban on the statement covers the text, which is one of its translations or kept wordings.
pub spec fn Requirements.has_wording(self, name: Name, text: Wording) -> Bool {
  keeps(@kept, name, text)
    or (@statements.get(name) is some(statement)
      and any _, translation in statement.translations { translation.text == text })
}

pub fn Requirements.wordings_of(self, name: Name) -> Set<Wording> {
  claim every text: Wording { result.has(text) == @has_wording(name, text) }

  var texts = @kept.get(name) else Set()
  statement = @statements.get(name) else return texts
  for _, translation in statement.translations {
    invariant every text: Wording {
      texts.has(text)
        == (keeps(@kept, name, text) or any language, done in statement.translations {
          not _rest.has(language) and done.text == text
        })
    }

    texts.add(translation.text)
  }

  texts
}

// The kept wordings that the statement no longer has.
pub fn Requirements.former_wordings(self, name: Name) -> Set<Wording> {
  var former = @kept.get(name) else return Set()
  statement = @statements.get(name) else return former
  for _, translation in statement.translations { former.swap_remove(translation.text) }
  former
}

// A release leaves each statement that it forbids anywhere all of its wordings, and others none.
spec fn Requirements.leaves(self, name: Name, text: Wording) -> Bool {
  statement = @statements.get(name) else return false
  not statement.forbidden_in.is_empty() and @has_wording(name, text)
}

pub spec fn is_left_by(kept: Kept, released: Requirements) -> Bool {
  every name: Name, text: Wording { keeps(kept, name, text) == released.leaves(name, text) }
}

// What the next requirements keep, once these are released.
pub fn Requirements.wordings_to_keep(self) -> Kept {
  claim is_left_by(result, self)

  var kept: Kept = Map()
  for name, statement in @statements {
    invariant every done: Name, text: Wording {
      keeps(kept, done, text) == (not _rest.has(done) and @leaves(done, text))
    }

    if not statement.forbidden_in.is_empty() { kept[name] = @wordings_of(name) }
  }

  kept
}
