// A new rule can change a plan and rule out stock, though nobody has edited anything. So the first
// start on older data raises those plans' versions, and keeps that stock on its distributors'
// lists.
import server/rules
import ./access
import ./planner { Blocked }
import ./requirements { CountryCode, Requirements, code_count, nth_code }
import ./revision { Entry }
import ./rulebook { Rulebook }
import ./state { database }
import ./stock { Batch, Disposition }

// If this is interrupted, the next start does it again.
pub fn run() {
  saved = database.state()
  if saved.keeps_wordings { return }
  for device in saved.devices.all().keys() {
    viewer = access.viewer_for_upgrade(device)
    (latest, released) = (viewer.requirements(saved), viewer.released(saved))
    batches = viewer.batches(saved)
    lost = if saved.bans_wording { Map() } else { ruled_out(batches, released) }
    is_changed = not lost.is_empty()
      or (not saved.bans_wording and changes_next_set(batches, latest))
      or changes_plan(batches, latest, released)
    if not is_changed { continue }
    database.change(rules.no_caller(), (state, tx) => {
      tx.allow_when_full()
      state.upgrade_device(device, lost)
    })
  }

  database.change(rules.no_caller(), (state, tx) => {
    tx.allow_when_full()
    state.finish_upgrade()
  })
}

// ## Data from when bans went by name alone

// For each country, the ids of the stock that only its wording rules out there.
fn ruled_out(batches: [Batch], requirements: Requirements) -> Map<CountryCode, Set<Text>> {
  rulebook = Rulebook(requirements)
  var lost = Map<CountryCode, Set<Text>>()
  for batch in batches {
    for code in batch.leaflet.barred_by_wording_alone(rulebook) {
      lost.get_or_insert(code, Set()).add(batch.id)
    }
  }

  lost
}

// Whether wording rules out any stock or statement in a country where its name doesn't.
fn changes_next_set(batches: [Batch], latest: Requirements) -> Bool {
  rulebook = Rulebook(latest)
  not ruled_out(batches, latest).is_empty() or latest.statements.any((_, statement) => {
    objecting = rulebook.forbidding_any(statement.translations)
    latest.countries.any((code, _) => objecting.has(code) and not statement.forbidden_in.has(code))
  })
}

// ## Data from before bans kept their wordings
// A plan then listed no lifted bans, and could keep a leaflet with a statement that nobody
// required.

fn changes_plan(batches: [Batch], latest: Requirements, released: Requirements) -> Bool {
  if not revision.lifted_bans(released, latest).is_empty() { return true }

  // Planning can be slow, and only these statements could make a difference to it.
  may_differ = latest.statements.any((name, statement) => {
    not latest.former_wordings(name).is_empty()
      or (statement.required_in.is_empty() and batches.any(it => it.leaflet.statements.has(name)))
  })

  may_differ
    and outline(batches, latest, released) != outline(batches, as_once_read(latest), released)
}

// Returns none if the plan is blocked.
fn outline(
  batches: [Batch],
  latest: Requirements,
  released: Requirements,
) -> (List<Entry>, List<Disposition>, Bool)? {
  proposal = revision.propose(latest, batches, [], released) catch Blocked(_) { return none }
  (proposal.leaflets, proposal.stock, proposal.is_fewest)
}

// Requirements that get the plan that the earlier program made of these. Nothing is kept, and a
// country that the device doesn't have requires every statement, so each can be printed again.
fn as_once_read(take latest: Requirements) -> Requirements {
  codes = List.filled_by(code_count, n => nth_code(n))
  outsider = codes.first_where(code => not latest.countries.has(code))
    else panic("a device has at most 250 countries")
  for _, edit statement in latest.statements { statement.required_in.add(outsider) }
  latest.kept.clear()
  latest
}
