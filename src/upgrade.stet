// Bans once went by name alone. On data from then, banning wording too can change a plan and rule
// out stock, though nobody has edited anything. So the first start on such data raises those plans'
// versions, and keeps that stock on its distributors' lists.
import server/rules
import ./access
import ./requirements { CountryCode, Requirements }
import ./rulebook { Rulebook }
import ./state { database }
import ./stock { Batch }

// If this is interrupted, the next start does it again.
pub fn run() {
  saved = database.state()
  if saved.bans_wording { return }
  for device in saved.devices.all().keys() {
    viewer = access.viewer_for_upgrade(device)
    (latest, batches) = (viewer.requirements(saved), viewer.batches(saved))
    lost = ruled_out(batches, viewer.released(saved))
    if lost.is_empty() and not changes_next_set(batches, latest) { continue }
    database.change(rules.no_caller(), (state, tx) => {
      tx.allow_when_full()
      state.upgrade_device(device, lost)
    })
  }

  database.change(rules.no_caller(), (state, tx) => {
    tx.allow_when_full()
    state.finish_upgrade()
  })
}

// For each country, the ids of the stock that only its wording rules out there.
fn ruled_out(batches: [Batch], requirements: Requirements) -> Map<CountryCode, Set<Text>> {
  rulebook = Rulebook(requirements)
  var lost = Map<CountryCode, Set<Text>>()
  for batch in batches {
    for code in batch.leaflet.barred_by_wording_alone(rulebook) {
      lost.get_or_insert(code, Set()).add(batch.id)
    }
  }

  lost
}

// Whether wording rules out any stock or statement in a country where its name doesn't.
fn changes_next_set(batches: [Batch], latest: Requirements) -> Bool {
  rulebook = Rulebook(latest)
  not ruled_out(batches, latest).is_empty() or latest.statements.any((_, statement) => {
    objecting = rulebook.forbidding_any(statement.translations)
    latest.countries.any((code, _) => objecting.has(code) and not statement.forbidden_in.has(code))
  })
}
