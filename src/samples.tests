// Requirements and leaflets that several modules' tests start from.
import ./leaflet { Leaflet }
import ./requirements {
  Country, CountryCode, Language, Lines, Name, Paper, Requirements, Statement, Translation, Wording,
}

// Every text takes ten lines. Germany, France and Switzerland can share a leaflet of 40 lines, and
// the United States can't join them, because it forbids the CE mark.
pub fn pump() -> Requirements {
  var requirements = Requirements {}
  requirements.papers["large"] = Paper { capacity: 60 }
  requirements.papers["small"] = Paper { capacity: 20 }
  requirements.countries["CH"] = Country { languages: ["de", "fr"] }
  requirements.countries["DE"] = Country { languages: ["de"] }
  requirements.countries["FR"] = Country { languages: ["fr"] }
  requirements.countries["US"] = Country { languages: ["en"] }
  requirements.statements["ce-mark"] = Statement {
    translations: translated("ce-mark", ["de", "fr"]),
    required_in: codes(["CH", "DE", "FR"]),
    forbidden_in: codes(["US"]),
  }

  requirements.statements["latex"] = Statement {
    translations: translated("latex", ["de", "en", "fr"]),
    required_in: codes(["CH", "DE", "FR", "US"]),
    forbidden_in: Set(),
  }

  requirements
}

pub fn codes(listed: [CountryCode]) -> Set<CountryCode> { Set.of(listed) }

pub fn translated(name: Name, languages: [Language]) -> Map<Language, Translation> {
  var translations = Map<Language, Translation>()
  for language in languages {
    translations[language] = Translation { text: "{name} in {language}", lines: 10 }
  }

  translations
}

// A leaflet on large paper, with each of these statements in each of these languages.
pub fn printed(names: [Name], languages: [Language]) -> Leaflet {
  var leaflet = Leaflet { paper: "large", capacity: 60, statements: Map() }
  for name in names { leaflet.statements[name] = translated(name, languages) }
  leaflet
}

pub fn european() -> Leaflet { printed(["ce-mark", "latex"], ["de", "fr"]) }

// The pump's requirements, after an edit to one statement.
pub fn pump_with(name: Name, change: fn(edit Statement)) -> Requirements {
  var requirements = pump()
  edit statement = requirements.statements.get(name) else panic("the pump has no such statement")
  change(edit statement)
  requirements
}

pub fn pump_with_new_french() -> Requirements {
  pump_with("latex", latex => latex.translations["fr"] = Translation { text: "nouveau", lines: 10 })
}

pub fn pump_with_mark_banned_in(code: CountryCode) -> Requirements {
  pump_with("ce-mark", mark => {
    mark.required_in.swap_remove(code)
    mark.forbidden_in.add(code)
  })
}

pub fn statement_of(
  texts: [(Language, Wording, Lines)],
  required_in: [CountryCode],
  forbidden_in: [CountryCode],
) -> Statement {
  translations = Map.of(texts, ((language, text, lines)) => (language, Translation { text, lines }))
  Statement { translations, required_in: codes(required_in), forbidden_in: codes(forbidden_in) }
}

// A statement that has one line of English.
pub fn saying(text: Wording, required_in: [CountryCode], forbidden_in: [CountryCode]) -> Statement {
  statement_of([("en", text, 1)], required_in, forbidden_in)
}

// Each of these countries has one language, and requires "latex", which takes one line.
pub fn gloves(countries: [(CountryCode, Language)]) -> Requirements {
  var requirements = Requirements {}
  var latex = Statement { translations: Map(), required_in: Set(), forbidden_in: Set() }
  for (code, language) in countries {
    requirements.countries[code] = Country { languages: [language] }
    latex.translations[language] = Translation { text: "latex in {language}", lines: 1 }
    latex.required_in.add(code)
  }

  requirements.papers["a5"] = Paper { capacity: 40 }
  requirements.statements["latex"] = latex
  requirements
}

pub const intro: Wording = "Read this first."
pub const for_children: Wording = "Safe for children."

// Ireland and the United States both require "intro", and nothing else.
pub fn bandage() -> Requirements {
  var requirements = Requirements {}
  requirements.papers["a5"] = Paper { capacity: 40 }
  requirements.countries["IE"] = Country { languages: ["en"] }
  requirements.countries["US"] = Country { languages: ["en"] }
  requirements.statements["intro"] = saying(intro, ["IE", "US"], [])
  requirements
}

// The two countries can still share a leaflet, though only Ireland requires "kids".
pub fn inhaler() -> Requirements {
  var requirements = bandage()
  requirements.statements["kids"] = saying(for_children, ["IE"], [])
  requirements
}
