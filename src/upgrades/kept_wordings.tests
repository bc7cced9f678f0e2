// test/upgrade_kept_wordings.stet tries the whole upgrade, on data that the earlier program saved.
import ../leaflet { Leaflet }
import ../samples { european, printed, pump, pump_with, saying }

fn stock_of(leaflets: [Leaflet]) -> List<Batch> {
  leaflets.map(leaflet => Batch { id: leaflet.id(), leaflet, copies: 1 })
}

// Whether the plan changes, if these are the writers' requirements.
fn changes(take latest: Requirements, released: Requirements, stock: [Leaflet]) -> Bool {
  latest.kept = released.wordings_to_keep()
  changes_plan(stock_of(stock), latest, released)
}

test "a plan changes if it lifts a ban" {
  expect not changes(pump(), pump(), [european()])
  expect changes(pump_with("ce-mark", it => it.forbidden_in.clear()), pump(), [])
}

test "a plan changes if it kept a leaflet with a withdrawn claim, but not if it used that up" {
  var withdrawn = pump_with("ce-mark", it => it.required_in.clear())
  withdrawn.statements["ce-mark"].forbidden_in.clear()
  expect changes(withdrawn, withdrawn, [european()])
  expect not changes(withdrawn, withdrawn, [european(), printed(["latex"], ["de", "en", "fr"])])
}

test "a plan changes if a kept wording bars stock, splits a leaflet or blocks it" {
  var released = pump_with("ce-mark", it => it.forbidden_in.clear()), latest = copy released
  latest.statements["other"] = saying("reworded", [], ["US"])
  old_print = Leaflet { ..printed(["latex", "deleted"], ["en"]), paper: "folio" }
  for text in ["latex in de", "latex in en"] {
    released.statements["other"] = saying(text, [], ["US"])
    expect changes(latest, released, [])
  }

  released.statements["other"] = saying("deleted in en", [], ["US"])
  expect changes(latest, released, [old_print]) and not changes(latest, released, [])
}
