// Upgrades data from before bans kept their wordings. A plan then listed no lifted bans, and could
// keep a leaflet with a statement that nobody required.
import ../planner { Blocked }
import ../requirements { Requirements, code_count, nth_code }
import ../revision { Entry }
import ../stock { Batch, Disposition }
import ./repair { Repair, Snapshot }

pub fn examine(device: Snapshot, edit repair: Repair) {
  repair.is_needed =
    repair.is_needed or changes_plan(device.batches, device.latest, device.released)
}

fn changes_plan(batches: [Batch], latest: Requirements, released: Requirements) -> Bool {
  if not revision.lifted_bans(released, latest).is_empty() { return true }

  // Planning can be slow, and only these statements could make a difference to it.
  may_differ = latest.statements.any((name, statement) => {
    not latest.former_wordings(name).is_empty()
      or (statement.required_in.is_empty() and batches.any(it => it.leaflet.statements.has(name)))
  })

  may_differ
    and outline(batches, latest, released) != outline(batches, as_once_read(latest), released)
}

// Returns none if the plan is blocked.
fn outline(
  batches: [Batch],
  latest: Requirements,
  released: Requirements,
) -> (List<Entry>, List<Disposition>, Bool)? {
  proposal = revision.propose(latest, batches, [], released) catch Blocked(_) { return none }
  (proposal.leaflets, proposal.stock, proposal.is_fewest)
}

// Requirements that get the plan that the earlier program made of these. Nothing is kept, and a
// country that the device doesn't have requires every statement, so each can be printed again.
fn as_once_read(take latest: Requirements) -> Requirements {
  codes = List.filled_by(code_count, n => nth_code(n))
  outsider = codes.first_where(code => not latest.countries.has(code))
    else panic("a device has at most 250 countries")
  for _, edit statement in latest.statements { statement.required_in.add(outsider) }
  latest.kept.clear()
  latest
}
