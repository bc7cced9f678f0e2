import sim
import tasks
import ./samples { european, printed, pump, pump_with_mark_banned_in }

fn batch(leaflet: Leaflet, copies: stock.Copies) -> Batch {
  Batch { id: leaflet.id(), leaflet, copies }
}

test "a country that splits off gets a new leaflet, and the others keep theirs" {
  first = propose(pump(), [], [], Requirements {})
  banned = pump_with_mark_banned_in("CH")

  second = propose(banned, [], first.leaflets, pump()).leaflets
  expect second.map(it => it.countries.join("+")) == ["CH+US", "DE+FR"]
  expect second[0].replaces == first.contents.keys()
  expect second[1].id == european().id() and second[1].replaces.is_empty()
}

test "a leaflet that's unchanged keeps its id and replaces nothing" {
  first = propose(pump(), [], [], Requirements {})
  expect propose(pump(), [], first.leaflets, pump()) == first
}

test "of two leaflets that would do, the more plentiful is kept and the other is used up" {
  large = printed(["latex"], ["en"])
  small = Leaflet { ..large, paper: "small", capacity: 20 }
  proposal = propose(pump(), [batch(small, 10), batch(large, 11)], [], pump())
  expect proposal.leaflets.map(it => it.needs_printing) == [true, false]
  expect proposal.leaflets[1].id == large.id()
  expect proposal.stock.map(it => it.action) == [:use_up, :keep]
}

test "stock under the wrong id stops the proposal, so it's never kept or printed by mistake" {
  sim.allow_panics(1)
  impostor = Batch { id: european().id(), leaflet: printed(["latex"], ["de"]), copies: 1 }
  wrong = each(impostor, Batch { ..batch(european(), 1), id: "other" })
  expect tasks.isolated(() => propose(pump(), [wrong], [], pump())) fails tasks.StopReport { .. }
}
