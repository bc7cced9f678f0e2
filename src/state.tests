// These tests break each rule on purpose. The routes never break most of them, so nothing else
// would notice if one were weakened.
import json
import random
import ./requirements { nth_code }
import ./samples { pump, pump_with_new_french }

// The device "pump" has one member in each role, whose id is that role's name, and one revision of
// no requirements.
fn staffed() -> State {
  var state = State {}
  state.devices.insert("pump", Private("pump", Device { name: "Pump", created_by: "manager" }))
  for role in Role.all { state.put_seat("pump", role.name, Seat { role }) }
  state.versions.put("pump", 7)
  state.revisions.insert(("pump", 1), revision_by("ann"))
  state.released.insert("pump", Private("pump", Requirements {}))
  state.leaflets.insert(("pump", "first"), leaflet_on("small"))
  for number in 0..501 {
    state.leaflets.insert(("pump", "{number}"), leaflet_on("small"))
  }

  state
}

fn revision_by(approver: Str) -> Private<Revision> {
  Private("pump", Revision { approver, released_at: Moment.epoch(), leaflets: [], stock: [] })
}

fn leaflet_on(paper: Name) -> Private<Leaflet> {
  Private("pump", Leaflet { paper, capacity: 10, statements: Map() })
}

// Lists everyone whom the rules let make this edit.
fn who_may(change: fn(edit State)) -> Text { who_may_from(staffed(), change) }

fn who_may_from(before: State, change: fn(edit State)) -> Text {
  var after = copy before
  change(edit after)
  allowed = ["manager", "writer", "approver", "distributor", "outsider"].filter(member => {
    var tx = saved_state.fake_tx(member, Moment.epoch())
    saved_state.run_rules(before, after, edit tx)
    tx.broken_rule is none
  })

  allowed.join(" ")
}

test "only a manager changes a team, and one has to remain" {
  expect who_may(state => state.put_seat("pump", "outsider", Seat { role: :manager })) == "manager"
  expect who_may(state => state.remove_seat("pump", "writer")) == "manager"
  expect who_may(state => state.remove_seat("pump", "manager")) == ""
}

test "teams and devices have quotas" {
  total = each(1_000, 1_001)
  may_seat = who_may(state => {
    for number in 4..total { state.put_seat("pump", "{number}", Seat { role: :writer }) }
  })

  may_create = who_may(state => {
    device = Device { name: "Pump", created_by: "manager" }
    for number in 1..total {
      state.devices.insert("{number}", Private("{number}", device))
    }
  })

  expect may_seat.contains("manager") == (total == 1_000)
  expect may_create.contains("manager") == (total == 1_000)
}

test "only a writer changes the requirements, up to each quota" {
  excess = each(0, 1)
  allowed = if excess == 0 { "writer" } else { "" }
  paper = Private("pump", Paper { capacity: 10 })
  country = Private("pump", Country { languages: ["de"] })
  statement =
    Private("pump", Statement { translations: Map(), required_in: Set(), forbidden_in: Set() })
  expect allowed == who_may(state => {
    for n in 0..100 + excess { state.papers.put(("pump", "{n}"), paper) }
  })

  expect allowed == who_may(state => {
    for n in 0..250 + excess { state.countries.put(("pump", nth_code(n)), country) }
  })

  expect allowed == who_may(state => {
    for n in 0..500 + excess { state.statements.put(("pump", "{n}"), statement) }
  })
}

fn release(edit state: State, number: Int, requirements: Requirements) {
  state.revisions.put(("pump", number), revision_by("bo"))
  state.released.put("pump", Private("pump", requirements))
}

// The writers have saved the sample requirements, which aren't released yet.
fn drafted() -> State {
  var state = staffed()
  Requirements { papers, countries, statements, .. } = pump()
  for name, paper in papers { state.papers.put(("pump", name), Private("pump", paper)) }
  for code, country in countries {
    state.countries.put(("pump", code), Private("pump", country))
  }

  for name, it in statements { state.statements.put(("pump", name), Private("pump", it)) }
  state
}

test "only an approver releases, up to the quota" {
  expect who_may(state => state.leaflets.put(("pump", "new"), leaflet_on("large"))) == "approver"
  for (last, allowed) in [(2, "approver"), (10_000, "approver"), (10_001, "")] {
    var before = drafted()
    for number in 2..last { before.revisions.put(("pump", number), revision_by("bo")) }
    expect who_may_from(before, state => release(edit state, last, pump())) == allowed
  }
}

// The size as JSON of the device's revisions and leaflets.
fn size_of_history(state: State) -> Int {
  reader = private_rows.read_as("pump")
  revisions = state.revisions.all().values().sum(stored => {
    released = stored.read(reader) else panic("it's the pump's")
    json.encode(released.leaflets).size + json.encode(released.stock).size
  })

  revisions + state.leaflets.all().values().sum(stored => {
    json.encode(stored.read(reader) else panic("it's the pump's")).size
  })
}

// Some releases reissue long leaflets, and others only list the stock again.
test "releases are refused before they outgrow the room that's left, but not long before" (
  seed: u32,
) {
  var rng = random.new(seed), state = drafted(), requirements = pump(), batches = List<Batch>()
  (room, first_size) = (rng.below(200_000), size_of_history(state))
  state.history_bytes.put("pump", 1_000_000_000 - room)
  reissues = rng.below(20)
  loop {
    if state.latest_number("pump") <= reissues {
      requirements.statements["latex"].translations["en"].text = "x".repeat(1 + rng.below(20_000))
      state.statements.put(("pump", "latex"), Private("pump", requirements.statements["latex"]))
    }

    proposal = revision.propose(requirements, batches, [], requirements)
    var after = copy state
    _ = after.release("pump", proposal, "ann", Moment.epoch())
    used = size_of_history(after) - first_size
    if who_may_from(state, it => it = copy after) == "" {
      expect used > room / 5
      return
    }

    expect used <= room
    state = after
    requirements.kept = requirements.wordings_to_keep()
    for id, leaflet in proposal.contents { batches.push_unique(Batch { id, leaflet, copies: 1 }) }
  }
}

test "a revision takes the next number" {
  expect who_may_from(drafted(), state => release(edit state, each(0, 3), pump())) == ""
}

test "the released requirements change only with a revision" {
  expect who_may_from(drafted(), state => state.released.put("pump", Private("pump", pump()))) == ""
  expect who_may(state => state.released.remove("pump")) == ""
}

test "a revision releases the writers' requirements, and no others" {
  expect who_may_from(drafted(), state => state.revisions.put(("pump", 2), revision_by("bo"))) == ""

  var with_austria = pump()
  with_austria.countries["AT"] = Country { languages: ["de"] }
  other = each(with_austria, pump_with_new_french(), Requirements { ..pump(), papers: Map() })
  expect who_may_from(drafted(), state => release(edit state, 2, other)) == ""
}

test "a revision keeps just the wordings that the one before it left" {
  var before = drafted()
  before.released.put("pump", Private("pump", pump()))
  var next = pump()
  for (text, allowed) in [("ce-mark in de", ""), ("ce-mark in fr", "approver"), ("other", "")] {
    next.kept.get_or_insert("ce-mark", Set()).add(text)
    expect who_may_from(before, state => release(edit state, 2, next)) == allowed
  }
}

test "nobody changes what has been released" {
  expect who_may(state => state.revisions.put(("pump", 1), revision_by("bo"))) == ""
  expect who_may(state => state.revisions.remove(("pump", 1))) == ""
  expect who_may(state => state.leaflets.put(("pump", "first"), leaflet_on("large"))) == ""
  expect who_may(state => state.leaflets.remove(("pump", "first"))) == ""
}

test "only a manager counts stock, of up to 500 released leaflets" {
  holding = Private("pump", Holding { copies: 1, weight: 0 })
  expect who_may(state => state.holdings.put(("pump", "unknown"), holding)) == ""
  for (total, allowed) in [(1, "manager"), (500, "manager"), (501, "")] {
    expect allowed == who_may(state => {
      for number in 0..total { state.holdings.put(("pump", "{number}"), holding) }
    })
  }
}

test "only a manager sets the demand" {
  copies: Copies = 700
  expect who_may(state => state.demand.put(("pump", "JP"), Private("pump", copies))) == "manager"
}

test "once the upgrade is done, nobody changes what was once usable" {
  ids: Set<Text> = Set.of(["first"])
  var upgraded = staffed()
  upgraded.finish_upgrades()
  expect who_may_from(
    upgraded,
    state => state.once_usable.put(("pump", "US"), Private("pump", ids)),
  ) == ""
}

test "nobody takes a version back" {
  expect who_may(state => state.versions.put("pump", 6)) == ""
  expect who_may(state => state.versions.remove("pump")) == ""
}

type Input = paper | country | statement | revision | leaflet | released | holding

test "a change to any of a plan's inputs has to raise its own device's version" {
  before = staffed()
  var after = copy before
  statement = Statement { translations: Map(), required_in: Set(), forbidden_in: Set() }
  match each(Input.all) {
    :paper => after.papers.put(("pump", "a5"), Private("pump", Paper { capacity: 10 }))
    :country => after.countries.put(("pump", "DE"), Private("pump", Country { languages: ["de"] }))
    :statement => after.statements.put(("pump", "new"), Private("pump", statement))
    :revision => after.revisions.put(("pump", 2), revision_by("bo"))
    :leaflet => after.leaflets.remove(("pump", "first"))
    :released => after.released.put("pump", Private("pump", pump()))
    :holding =>
      after.holdings.put(("pump", "first"), Private("pump", Holding { copies: 1, weight: 0 }))
  }

  after.versions.put("valve", 8)
  expect not versions_follow_inputs(before, after)
  after.versions.put("pump", 8)
  expect versions_follow_inputs(before, after)
}
