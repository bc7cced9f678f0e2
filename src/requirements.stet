// What the regulatory writers supply for a device.
import json { Json }

// Each kind of name has one spelling, so that a ban in "US" can't be missed by a rule about "us".
pub type CountryCode = Text
  where it.size == 2 and it.bytes.all(c => c is 'A'..='Z'), "must be two capital letters"

pub type Language = Text
  where is_slug(it) and it.size <= 35, "must be a language tag in lower case, such as de or pt-br"

// The name of a statement or a paper.
pub type Name = Text
  where is_slug(it) and it.size <= 64, "must be 1 to 64 lower-case letters, digits and hyphens"

fn is_slug(text: Str) -> Bool {
  not text.is_empty() and text.bytes.all(c => c is 'a'..='z' | '0'..='9' | '-')
}

pub type Lines = Int where 1 <= it <= 100_000
pub type Wording = Text where not it.is_blank(), "can't be blank"

// A statement's approved wording in one language, and how many lines it takes in print.
pub data Translation is Json { text: Wording, lines: Lines }

pub data Statement is Json {
  translations: Map<Language, Translation>,
  required_in: Set<CountryCode>,
  forbidden_in: Set<CountryCode>,
} where not required_in.has_any(forbidden_in)

pub type Languages = List<Language>
  where 1 <= it.size <= 30 and Set.of(it).size == it.size, "must list 1 to 30 different languages"

pub data Country is Json { languages: Languages }
pub data Paper is Json { capacity: Lines }

pub data Requirements is Json {
  papers: Map<Name, Paper> = Map(),
  countries: Map<CountryCode, Country> = Map(),
  statements: Map<Name, Statement> = Map(),
}

// Returns 0 if there's no paper.
pub fn Requirements.largest_capacity(self) -> Int {
  @papers.map((_, paper) => Int(paper.capacity)).max() else 0
}

pub fn Requirements.needs_language(self, code: CountryCode, language: Language) -> Bool {
  @countries.get(code) is some(country) and country.languages.has(language)
}

pub fn Requirements.forbids(self, code: CountryCode, name: Name) -> Bool {
  @statements.get(name) is some(statement) and statement.forbidden_in.has(code)
}

// Roughly how many bytes these take to store, which is what the quotas on text count.
pub fn weight_of(translations: Map<Language, Translation>) -> Int {
  translations.map((_, translation) => translation.text.size + 100).sum()
}
