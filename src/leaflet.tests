import ./requirements { Paper }
import ./samples { european, printed, pump, pump_with, pump_with_new_french }

fn served(leaflet: Leaflet, requirements: Requirements) -> Text {
  (rulebook, codes) = (Rulebook(requirements), requirements.countries.keys())
  found = leaflet.served_among(rulebook, codes)
  expect found == codes.filter(code => leaflet.serves(rulebook, code))
  found.join(" ")
}

test "a country needs each required statement in each of its languages" {
  expect served(european(), pump()) == "CH DE FR"
  expect served(printed(["ce-mark", "latex"], ["de"]), pump()) == "DE"
  expect served(printed(["latex"], ["de", "en", "fr"]), pump()) == "US"
}

test "a forbidden statement is forbidden in every language" {
  var leaflet = printed(["latex"], ["en"])
  expect leaflet.serves(Rulebook(pump()), "US")
  leaflet.statements["ce-mark"] = samples.translated("ce-mark", ["de"])
  expect not leaflet.serves(Rulebook(pump()), "US")
}

test "forbidden wording is forbidden under any name, in any language and at any length" {
  var leaflet = european()
  var requirements = pump()
  requirements.statements["other"] = samples.saying("latex in fr", [], ["DE"])
  expect served(leaflet, requirements) == "CH FR"

  leaflet.statements["latex"]["fr"].text = "latex in fr!"
  expect served(leaflet, requirements) == "DE"
}

test "a name stays forbidden whatever its wording" {
  var leaflet = printed(["ce-mark", "latex"], ["en"])
  expect served(leaflet, pump()) == ""
  leaflet.statements.swap_remove("ce-mark")
  expect served(leaflet, pump()) == "US"
}

test "a required statement doesn't count under another name" {
  var leaflet = printed([], [])
  leaflet.statements["rubber"] = samples.translated("latex", ["en"])
  expect served(leaflet, pump()) == ""
}

test "new wording matters only to the countries that need it" {
  expect served(european(), pump_with_new_french()) == "DE"
}

test "a translation that's no longer approved doesn't count" {
  withdrawn = pump_with("latex", latex => { _ = latex.translations.swap_remove("de") })
  expect served(european(), withdrawn) == "FR"
}

test "nothing serves a country that isn't listed" {
  expect not european().serves(Rulebook(pump()), "AT")
}

test "a leaflet may fill its paper, but not overflow it" {
  capacity: Lines = each(39, 40)
  var requirements = pump()
  requirements.papers["large"] = Paper { capacity }
  expect Leaflet { ..european(), capacity }.can_be_printed(requirements) == (capacity == 40)
}

test "old wording, old lengths and old paper can't be printed again" {
  longer = Translation { text: "latex in fr", lines: 11 }
  expect european().can_be_printed(pump())
  expect not european().can_be_printed(pump_with_new_french())
  expect not european().can_be_printed(pump_with("latex", it => it.translations["fr"] = longer))
  expect not printed(["deleted"], ["de"]).can_be_printed(pump())
  expect not Leaflet { ..european(), paper: "folio" }.can_be_printed(pump())
  expect not Leaflet { ..european(), capacity: 61 }.can_be_printed(pump())
}

test "a statement can be printed again for as long as some country requires it" {
  only_american = pump_with("latex", it => it.required_in = samples.codes(["US"]))
  withdrawn = pump_with("latex", it => it.required_in.clear())
  expect european().can_be_printed(only_american) and not european().can_be_printed(withdrawn)
  expect served(european(), withdrawn) == "CH DE FR"
}
