import ./samples { european, printed, pump, pump_with_new_french }

fn judged(leaflet: Leaflet, requirements: Requirements, ids_in_set: [Text]) -> Text {
  batch = Batch { id: "old", leaflet, copies: 500 }
  disposition = dispose(batch, Rulebook(requirements), Rulebook(pump()), ids_in_set)
  "{disposition.action.name}: {disposition.usable_in.join(" ")}"
}

test "stock is kept, used up where it's still right, or discarded" {
  french = printed(["ce-mark", "latex"], ["fr"])
  expect judged(european(), pump(), ["old"]) == "keep: CH DE FR"
  expect judged(european(), pump_with_new_french(), ["new"]) == "use_up: DE"
  expect judged(french, pump_with_new_french(), ["new"]) == "discard: "
}

test "stock can be used up after its paper is withdrawn" {
  expect judged(Leaflet { ..european(), paper: "folio" }, pump(), ["new"]) == "use_up: CH DE FR"
}
