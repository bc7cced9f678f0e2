// Upgrades data from when a ban went by a statement's name alone. A ban now covers its wording too,
// which can rule out stock that a distributor has been shown, and can change the plan.
import ../requirements { CountryCode, Requirements }
import ../rulebook { Rulebook }
import ../stock { Batch }
import ./repair { Repair, Snapshot }

pub fn examine(device: Snapshot, edit repair: Repair) {
  repair.once_usable = ruled_out(device.batches, device.released)
  repair.is_needed = repair.is_needed
    or not repair.once_usable.is_empty()
    or may_change_plan(device.batches, device.latest)
}

// For each country, the ids of the stock that only its wording rules out there.
fn ruled_out(batches: [Batch], requirements: Requirements) -> Map<CountryCode, Set<Text>> {
  rulebook = Rulebook(requirements)
  var lost = Map<CountryCode, Set<Text>>()
  for batch in batches {
    for code in batch.leaflet.barred_by_wording_alone(rulebook) {
      lost.get_or_insert(code, Set()).add(batch.id)
    }
  }

  lost
}

// Whether wording rules out any stock or statement in a country where its name doesn't.
fn may_change_plan(batches: [Batch], latest: Requirements) -> Bool {
  rulebook = Rulebook(latest)
  not ruled_out(batches, latest).is_empty() or latest.statements.any((_, statement) => {
    objecting = rulebook.forbidding_any(statement.translations)
    latest.countries.any((code, _) => objecting.has(code) and not statement.forbidden_in.has(code))
  })
}
