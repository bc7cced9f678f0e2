import ./samples { pump, saying }

fn forbidding(requirements: Requirements, text: Wording) -> Text {
  countries = Rulebook(requirements).forbidding(text)
  codes: List<CountryCode> = ["AA", "AZ", "BA", "DE", "SU", "US", "ZZ"]
  codes.filter(code => countries.has(code)).join(" ")
}

test "a ban covers each translation, even in a language that the country doesn't use" {
  expect forbidding(pump(), each("ce-mark in de", "ce-mark in fr")) == "US"
  expect forbidding(pump(), each("latex in en", "ce-mark in d", "ce-mark in de.", "ce-mark")) == ""
}

test "statements that have the same words add up their bans" {
  var requirements = pump()
  requirements.statements["first"] = saying("ce-mark in de", [], ["ZZ", "AZ"])
  requirements.statements["second"] = saying("ce-mark in de", ["DE"], ["AA"])
  expect forbidding(requirements, "ce-mark in de") == "AA AZ US ZZ"
  expect forbidding(requirements, "ce-mark in fr") == "US"
}

test "a ban covers its own statement's kept wordings, in each country that forbids it today" {
  var requirements = pump()
  requirements.statements["ce-mark"] = saying("CE", [], ["AA", "ZZ"])
  requirements.kept = pump().wordings_to_keep()
  expect forbidding(requirements, each("CE", "ce-mark in de", "ce-mark in fr")) == "AA ZZ"

  requirements.statements["renamed"] = requirements.statements["ce-mark"]
  requirements.statements.swap_remove("ce-mark")
  expect forbidding(requirements, "ce-mark in de") == ""
}
