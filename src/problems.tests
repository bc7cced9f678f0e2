import ./requirements { Paper, Statement }
import ./samples { codes, pump }

test "finished requirements have no problems" { expect find(pump()).is_empty() }

test "there has to be paper" {
  expect find(Requirements { ..pump(), papers: Map() }) == [:no_paper]
}

test "a missing translation is named" {
  var requirements = pump()
  requirements.countries["US"] = Country { languages: ["en", "es"] }
  missing = MissingTranslation { country: "US", statement: "latex", language: "es" }
  expect find(requirements) == [:missing_translation(missing)]
}

test "all of a country's languages have to fit on the largest paper together" {
  var requirements = pump()
  requirements.papers["large"] = Paper { capacity: 40 }
  expect find(requirements).is_empty()
  requirements.papers["large"] = Paper { capacity: 39 }
  expect find(requirements) == [:too_long(TooLong { country: "CH", lines: 40, capacity: 39 })]
}

test "a country that requires nothing is unfinished" {
  var requirements = pump()
  requirements.countries["JP"] = Country { languages: ["ja"] }
  expect json.encode(find(requirements)) == `[{"problem":"nothing_required","country":"JP"}]`
}

test "only the first 200 problems are listed" {
  var requirements = pump()
  untranslated = Statement { translations: Map(), required_in: codes(["CH"]), forbidden_in: Set() }
  for number in 0..150 { requirements.statements["new-{number}"] = untranslated }
  expect find(requirements).size == 200
}
