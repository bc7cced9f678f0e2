// Why a set of requirements can't be printed yet, in terms that a writer can act on.
import json { Json }
import ./limits
import ./requirements { Country, CountryCode, Language, Name, Requirements }
import ./rulebook { Rulebook }

pub type Problem =
  | no_paper
  | nothing_required(NothingRequired)
  | missing_translation(MissingTranslation)
  | forbidden_wording(ForbiddenWording)
  | too_long(TooLong)
  | set_too_large

pub data NothingRequired { country: CountryCode }
pub data MissingTranslation { country: CountryCode, statement: Name, language: Language }
pub data ForbiddenWording { country: CountryCode, statement: Name, language: Language }
pub data TooLong { country: CountryCode, lines: Int, capacity: Int }
pub Problem is Json { tag = :member("problem") }

// Returns an empty list if each country could at least have a leaflet of its own.
pub fn find(rulebook: Rulebook) -> List<Problem> {
  requirements = rulebook.requirements
  if requirements.papers.is_empty() { return [:no_paper] }
  var problems = List<Problem>()
  for code, country in requirements.countries {
    problems.append(of_country(rulebook, code, country))
    if problems.size >= limits.listed_problems { break }
  }

  problems.truncate(limits.listed_problems)
  problems
}

fn of_country(rulebook: Rulebook, code: CountryCode, country: Country) -> List<Problem> {
  requirements = rulebook.requirements
  var problems = List<Problem>(), lines = 0
  for name, statement in requirements.statements {
    if not statement.required_in.has(code) { continue }
    for language in country.languages {
      if statement.translations.get(language) is some(translation) {
        lines += translation.lines
        if rulebook.forbidding(translation.text).has(code) {
          forbidden = ForbiddenWording { country: code, statement: name, language }
          problems.push(:forbidden_wording(forbidden))
        }
      } else {
        missing = MissingTranslation { country: code, statement: name, language }
        problems.push(:missing_translation(missing))
      }
    }
  }

  capacity = requirements.largest_capacity()
  if lines > capacity {
    problems.push(:too_long(TooLong { country: code, lines, capacity }))
  }

  if lines == 0 and problems.is_empty() {
    problems.push(:nothing_required(NothingRequired { country: code }))
  }

  problems
}
