// A new rule can change a plan and rule out stock, though nobody has edited anything. So the first
// start on older data raises those plans' versions, and keeps that stock on its distributors'
// lists.
import server/rules
import ./access
import ./state { database, State }
import ./upgrades/kept_wordings
import ./upgrades/repair { Repair, Snapshot }
import ./upgrades/wording_bans

// These are oldest first. A new one needs a case here, a module in upgrades/, a flag that
// `State.finish_upgrades` sets, and a script in test/ that opens data from before it.
type Upgrade = wording_bans | kept_wordings

fn Upgrade.is_done(self, state: State) -> Bool {
  match self {
    :wording_bans => state.bans_wording
    :kept_wordings => state.keeps_wordings
  }
}

fn Upgrade.examine(self, device: Snapshot, edit repair: Repair) {
  match self {
    :wording_bans => wording_bans.examine(device, edit repair)
    :kept_wordings => kept_wordings.examine(device, edit repair)
  }
}

// A device gets one repair, however many upgrades ask for it. If this is interrupted, the next
// start does it again.
pub fn run() {
  saved = database.state()
  pending = Upgrade.all.filter(upgrade => not upgrade.is_done(saved))
  if pending.is_empty() { return }
  for id in saved.devices.all().keys() {
    viewer = access.viewer_for_upgrade(id)
    device = Snapshot {
      latest: viewer.requirements(saved),
      released: viewer.released(saved),
      batches: viewer.batches(saved),
    }

    var repair = Repair {}
    for upgrade in pending { upgrade.examine(device, edit repair) }
    if not repair.is_needed { continue }
    database.change(rules.no_caller(), (state, tx) => {
      tx.allow_when_full()
      state.repair_device(id, repair.once_usable)
    })
  }

  database.change(rules.no_caller(), (state, tx) => {
    tx.allow_when_full()
    state.finish_upgrades()
  })
}
