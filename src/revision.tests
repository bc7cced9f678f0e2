import random
import sim
import tasks
import ./model { Model, Plan }
import ./planner { Blocked }
import ./requirements { Country, Language, Paper, Statement, Translation }
import ./samples { european, printed, pump, pump_with_mark_banned_in }

fn batch(leaflet: Leaflet, copies: stock.Copies) -> Batch {
  Batch { id: leaflet.id(), leaflet, copies }
}

test "a country that splits off gets a new leaflet, and the others keep theirs" {
  first = propose(pump(), [], [], Requirements {})
  banned = pump_with_mark_banned_in("CH")

  second = propose(banned, [], first.leaflets, pump()).leaflets
  expect second.map(it => it.countries.join("+")) == ["CH+US", "DE+FR"]
  expect second[0].replaces == first.contents.keys()
  expect second[1].id == european().id() and second[1].replaces.is_empty()
}

test "a leaflet that's unchanged keeps its id and replaces nothing" {
  first = propose(pump(), [], [], Requirements {})
  expect propose(pump(), [], first.leaflets, pump()) == first
}

test "of two leaflets that would do, the more plentiful is kept and the other is used up" {
  large = printed(["latex"], ["en"])
  small = Leaflet { ..large, paper: "small", capacity: 20 }
  proposal = propose(pump(), [batch(small, 10), batch(large, 11)], [], pump())
  expect proposal.leaflets.map(it => it.needs_printing) == [true, false]
  expect proposal.leaflets[1].id == large.id()
  expect proposal.stock.map(it => it.action) == [:use_up, :keep]
}

test "stock under the wrong id stops the proposal, so it's never kept or printed by mistake" {
  sim.allow_panics(1)
  impostor = Batch { id: european().id(), leaflet: printed(["latex"], ["de"]), copies: 1 }
  wrong = each(impostor, Batch { ..batch(european(), 1), id: "other" })
  expect tasks.isolated(() => propose(pump(), [wrong], [], pump())) fails tasks.StopReport { .. }
}

// Each text is one of a few, so most turn up under several names and in both languages.
fn draw_shared_wording(edit rng: random.Rng) -> Requirements {
  languages: List<Language> = ["de", "en"]
  codes: List<CountryCode> = ["AT", "DE", "IE", "US"]
  var requirements = Requirements {}
  requirements.papers["a5"] = Paper { capacity: 4 + rng.below(2) }
  for code in codes {
    requirements.countries[code] = Country { languages: [languages[rng.below(2)]] }
  }

  requirements.statements["intro"] = Statement {
    translations: Map.of(languages, it => (copy it, Translation { text: "intro", lines: 1 })),
    required_in: Set.of(codes),
    forbidden_in: Set(),
  }

  for name in ["a", "b", "c"] {
    required_in = Set.of(codes.filter(_ => rng.below(3) == 0))
    requirements.statements[name] = Statement {
      translations: Map.of(
        languages,
        it => (copy it, Translation { text: "text {rng.below(4)}", lines: 1 }),
      ),
      required_in,
      forbidden_in: Set.of(codes.filter(code => not required_in.has(code) and rng.below(4) == 0)),
    }
  }

  requirements
}

test "however statements share their words, a proposal is as the model expects" (seed: u32) {
  var rng = random.new(seed), device = Model { latest: Requirements {} }
  for _ in 0..6 {
    kept = device.released.wordings_to_keep()
    device.latest = Requirements { ..draw_shared_wording(edit rng), kept }
    batches = device.copies.keys().sorted().map(id => batch(device.leaflets[id], 1))
    previous = device.revisions.last()?.leaflets else []
    proposal = propose(device.latest, batches, previous, device.released) catch Blocked(_) {
      expect device.is_blocked()
      continue
    }

    Proposal { leaflets, stock, contents, is_fewest, lifted_bans, .. } = proposal
    plan = Plan { version: 0, is_fewest, leaflets, stock, contents, lifted_bans }
    expect not device.is_blocked()
    device.check_plan(plan)
    device.release(plan)
    for entry in leaflets { device.copies[entry.id] = 1 }
  }
}
