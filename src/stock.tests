import ./samples { european, printed, pump, pump_with_mark_banned_in, pump_with_new_french }

fn judged(leaflet: Leaflet, requirements: Requirements, ids_in_set: [Text]) -> Text {
  batch = Batch { id: "old", leaflet, copies: 500 }
  disposition = dispose(batch, Rulebook(requirements), Rulebook(pump()), ids_in_set)
  "{disposition.action.name}: {disposition.usable_in.join(" ")}"
}

test "stock is kept, used up where it's still right, or discarded" {
  french = printed(["ce-mark", "latex"], ["fr"])
  expect judged(european(), pump(), ["old"]) == "keep: CH DE FR"
  expect judged(european(), pump_with_new_french(), ["new"]) == "use_up: DE"
  expect judged(french, pump_with_new_french(), ["new"]) == "discard: "
}

test "stock can be used up after its paper is withdrawn" {
  expect judged(Leaflet { ..european(), paper: "folio" }, pump(), ["new"]) == "use_up: CH DE FR"
}

fn european_status(released: Requirements, latest: Requirements, code: CountryCode) -> Status {
  status(european(), Rulebook(released), Rulebook(latest), code)
}

test "a new ban holds stock at once, and lifting one frees nothing until it's released" {
  banned = pump_with_mark_banned_in("CH")

  expect european_status(pump(), banned, "DE") == :usable
  expect european_status(pump(), banned, "CH") == :on_hold
  expect european_status(banned, banned, "CH") == :unusable
  expect european_status(banned, pump(), "CH") == :unusable
}

test "the released and the latest requirements each ban their own wording" {
  var banned = pump(), reworded = pump()
  banned.statements["other"] = samples.saying("latex in fr", [], ["DE"])
  reworded.statements["other"] = samples.saying("something else", [], ["DE"])

  expect european_status(reworded, reworded, "DE") == :usable
  expect european_status(reworded, banned, "DE") == :on_hold
  expect european_status(banned, reworded, "DE") == :unusable
}
