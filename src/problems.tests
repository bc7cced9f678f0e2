import ./requirements { Paper, Statement }
import ./samples { codes, pump }

fn problems_in(requirements: Requirements) -> List<Problem> { find(Rulebook(requirements)) }

test "finished requirements have no problems" { expect problems_in(pump()).is_empty() }

test "there has to be paper" {
  expect problems_in(Requirements { ..pump(), papers: Map() }) == [:no_paper]
}

test "a missing translation is named" {
  var requirements = pump()
  requirements.countries["US"] = Country { languages: ["en", "es"] }
  missing = MissingTranslation { country: "US", statement: "latex", language: "es" }
  expect problems_in(requirements) == [:missing_translation(missing)]
}

test "each text that a country both needs and forbids is named once" {
  var requirements = pump()
  requirements.statements["a"] = samples.saying("latex in de", [], ["CH", "DE", "FR"])
  requirements.statements["b"] = samples.saying("latex in de", [], ["CH"])
  requirements.statements["c"] = samples.saying("latex in fr", [], ["CH"])
  expect problems_in(requirements) == [
    :forbidden_wording(ForbiddenWording { country: "CH", statement: "latex", language: "de" }),
    :forbidden_wording(ForbiddenWording { country: "CH", statement: "latex", language: "fr" }),
    :forbidden_wording(ForbiddenWording { country: "DE", statement: "latex", language: "de" }),
  ]
}

test "all of a country's languages have to fit on the largest paper together" {
  var requirements = pump()
  requirements.papers["large"] = Paper { capacity: 40 }
  expect problems_in(requirements).is_empty()
  requirements.papers["large"] = Paper { capacity: 39 }
  expect problems_in(requirements)
    == [:too_long(TooLong { country: "CH", lines: 40, capacity: 39 })]
}

test "a country that requires nothing is unfinished" {
  var requirements = pump()
  requirements.countries["JP"] = Country { languages: ["ja"] }
  expect json.encode(problems_in(requirements)) == `[{"problem":"nothing_required","country":"JP"}]`
}

test "only the first 200 problems are listed" {
  var requirements = pump()
  untranslated = Statement { translations: Map(), required_in: codes(["CH"]), forbidden_in: Set() }
  for number in 0..150 { requirements.statements["new-{number}"] = untranslated }
  expect problems_in(requirements).size == 200
}
