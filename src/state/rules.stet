// The rules that every change to the stored data has to follow. state.tests breaks each of them.
part of state

pub State is saved_state.Stored {
  keeps_members = true

  fn add_to_change(before: State, edit after: State, edit _tx: Tx) {
    var changed = Set<Text>()
    note_changes(after.papers, before.papers, edit changed)
    note_changes(after.countries, before.countries, edit changed)
    note_changes(after.statements, before.statements, edit changed)
    note_changes(after.revisions, before.revisions, edit changed)
    note_changes(after.leaflets, before.leaflets, edit changed)
    note_changes(after.holdings, before.holdings, edit changed)
    for device in changed { after.versions.put(device, before.version(device) + 1) }
  }

  fn rules(before: State, after: State, edit tx: Tx) {
    // A new table won't compile until it's listed here, as a reminder to give it rules.
    State {
      devices: _,
      seats: _,
      papers: _,
      countries: _,
      statements: _,
      revisions: _,
      leaflets: _,
      released: _,
      history_bytes: _,
      holdings: _,
      versions: _,
      demand: _,
      bans_wording: _,
      keeps_wordings: _,
      once_usable: _,
    } = after

    guard_roles(before, after, edit tx)
    guard_history(before, after, edit tx)
    guard_stock(before, after, edit tx)
    guard_versions(before, after, edit tx)
    guard_quotas(before, after, edit tx)

    // Testing this would hold up every writer for seconds, so it's only proved.
    if not tx.skips_proof {
      proved require if before.is_valid() { after.is_valid() }
    }
  }
}

// ## Roles

fn guard_roles(before: State, after: State, edit tx: Tx) {
  team_by_manager = after.seats.all_changes(before.seats, ((device, _), _, _) => {
    before.has_role(device, tx.user_id, :manager) or not before.devices.has(device)
  })

  kept_team = tx.keeps_rule("only a manager changes a device's team", team_by_manager)
  proved require kept_team

  has_manager = after.seats.all_changes(before.seats, ((device, _), _, _) => {
    after.seats.all().under(device).values().any(seat => seat.role is :manager)
  })

  tx.guard_rule("a team has a manager", has_manager, message: "A device needs a manager.")

  by_writer = changed_by(:writer, after.papers, before.papers, before, tx)
    and changed_by(:writer, after.countries, before.countries, before, tx)
    and changed_by(:writer, after.statements, before.statements, before, tx)
  kept_requirements = tx.keeps_rule("only a writer changes the requirements", by_writer)
  proved require kept_requirements

  by_approver = changed_by(:approver, after.revisions, before.revisions, before, tx)
    and changed_by(:approver, after.leaflets, before.leaflets, before, tx)
    and after.released.all_changes(before.released, (device, _, _) => {
      before.has_role(device, tx.user_id, :approver)
    })

  kept_approval = tx.keeps_rule("only an approver releases", by_approver)
  proved require kept_approval

  stock_by_manager = changed_by(:manager, after.holdings, before.holdings, before, tx)
  kept_stock = tx.keeps_rule("only a manager counts stock", stock_by_manager)
  proved require kept_stock

  demand_by_manager = changed_by(:manager, after.demand, before.demand, before, tx)
  kept_demand = tx.keeps_rule("only a manager sets the demand", demand_by_manager)
  proved require kept_demand
}

// Whether the change is made by someone who had that role for each device whose rows it changes.
fn changed_by<K: store.SavedKey, V: Copy + Owned + Equal>(
  role: Role,
  after: store.Table<(Text, K), V>,
  before: store.Table<(Text, K), V>,
  state_before: State,
  tx: Tx,
) -> Bool {
  after.all_changes(before, ((device, _), _, _) => state_before.has_role(device, tx.user_id, role))
}

// ## History

fn guard_history(before: State, after: State, edit tx: Tx) {
  State { revisions, leaflets, released, .. } = after

  is_fixed = revisions.all_old_rows(before.revisions, _ => false)
    and leaflets.all_old_rows(before.leaflets, _ => false)
  kept_history = tx.keeps_rule("what's released never changes", is_fixed)
  proved require kept_history

  is_next = revisions.all_changes(before.revisions, ((device, number), _, _) => {
    number == before.latest_number(device) + 1
  })

  kept_numbers = tx.keeps_rule("revisions are numbered in order", is_next)
  proved require kept_numbers

  comes_with_revision = released.all_changes(before.released, (device, _, _) => {
    after.latest_number(device) > before.latest_number(device)
  })

  kept_released = tx.keeps_rule("only a revision changes what's released", comes_with_revision)
  proved require kept_released

  // A plan is made before its change, so only this shows that it was made from what's saved now.
  is_up_to_date = revisions.all_changes(before.revisions, ((device, _), _, _) => {
    after.has_released_latest(before, private_rows.read_as(device))
  })

  tx.guard_rule("a revision releases the writers' latest requirements", is_up_to_date)
}

fn State.has_released_latest(self, before: State, reader: Reader) -> Bool {
  stored = @released.get(reader.owner) else return false
  released = stored.read(reader) else return false
  kept = before.released.read(reader.owner, last => last.read(reader)?.wordings_to_keep())
  released.kept == (kept else Map())
    and is_copy_of(released.papers, @papers, reader)
    and is_copy_of(released.countries, @countries, reader)
    and is_copy_of(released.statements, @statements, reader)
}

// Whether the map has each of the reader's rows, and nothing else.
fn is_copy_of<K: store.SavedKey + Key, T: Copy + Owned + Equal>(
  map: Map<K, T>,
  rows: store.Table<(Text, K), Private<T>>,
  reader: Reader,
) -> Bool {
  map.size == rows.count_under(reader.owner) and map.all((key, value) => {
    rows.read((reader.owner, key), stored => stored.read(reader) == value) == true
  })
}

// ## Stock

fn guard_stock(before: State, after: State, edit tx: Tx) {
  State { leaflets, holdings, once_usable, .. } = after

  is_released = holdings.all_changes(before.holdings, (key, _, _) => leaflets.has(key))
  tx.guard_rule("only a released leaflet can be in stock", is_released)

  by_upgrade = once_usable.all_changes(before.once_usable, (_, _, _) => not before.bans_wording)
  tx.guard_rule("only the upgrade says what was once usable", by_upgrade)
}

// ## Versions

fn note_changes<K: store.SavedKey, V: Copy + Owned + Equal>(
  after: store.Table<(Text, K), V>,
  before: store.Table<(Text, K), V>,
  edit devices: Set<Text>,
) {
  _ = after.all_changes(before, ((device, _), _, _) => {
    devices.add(device)
    true
  })
}

// Together, these two mean that a version never stands for two different plans.
fn guard_versions(before: State, after: State, edit tx: Tx) {
  never_falls = after.versions.all_changes(before.versions, (device, _, _) => {
    after.version(device) >= before.version(device)
  })

  kept_order = tx.keeps_rule("a version never falls", never_falls)
  proved require kept_order

  is_noted = versions_follow_inputs(before, after)
  tx.guard_rule("a change to a plan's inputs raises its version", is_noted)
}

// This lists the tables again on purpose, to catch one that `add_to_change` leaves out.
fn versions_follow_inputs(before: State, after: State) -> Bool {
  raises_version(after.papers, before.papers, before, after)
    and raises_version(after.countries, before.countries, before, after)
    and raises_version(after.statements, before.statements, before, after)
    and raises_version(after.revisions, before.revisions, before, after)
    and raises_version(after.leaflets, before.leaflets, before, after)
    and raises_version(after.holdings, before.holdings, before, after)
    and after.released.all_changes(before.released, (device, _, _) => {
      after.version(device) > before.version(device)
    })
}

// Whether the change raises the version of each device whose rows it changes.
fn raises_version<K: store.SavedKey, V: Copy + Owned + Equal>(
  after: store.Table<(Text, K), V>,
  before: store.Table<(Text, K), V>,
  state_before: State,
  state_after: State,
) -> Bool {
  after.all_changes(before, ((device, _), _, _) => {
    state_after.version(device) > state_before.version(device)
  })
}

// ## Quotas

fn guard_quotas(before: State, after: State, edit tx: Tx) {
  guard_rows("seat quota", limits.seats, after.seats, before.seats, edit tx)

  few_devices = after.devices.count_by(it => it.creator, tx.user_id) <= limits.devices.most
  tx.guard_rule("device quota", few_devices, message: limits.devices.message)

  guard_rows("paper quota", limits.papers, after.papers, before.papers, edit tx)
  guard_rows("country quota", limits.countries, after.countries, before.countries, edit tx)
  guard_rows("statement quota", limits.statements, after.statements, before.statements, edit tx)
  guard_rows("revision quota", limits.revisions, after.revisions, before.revisions, edit tx)

  short_history = after.history_bytes.all_changes(before.history_bytes, (_, _, bytes) => {
    bytes is some(total) and total <= limits.history_bytes.most
  })

  tx.guard_rule("history quota", short_history, message: limits.history_bytes.message)
  guard_rows("stock quota", limits.holdings, after.holdings, before.holdings, edit tx)
}

// Refuses the change if it leaves a device with more of these rows than the quota allows.
fn guard_rows<K: store.SavedKey, V: Copy + Owned + Equal, By: store.Indexes<(Text, K), V>>(
  name: Literal,
  quota: Quota,
  after: store.Table<(Text, K), V, store.InMemory, By>,
  before: store.Table<(Text, K), V, store.InMemory, By>,
  edit tx: Tx,
) {
  is_within =
    after.all_changes(before, ((device, _), _, _) => after.count_under(device) <= quota.most)
  tx.guard_rule(name, is_within, message: quota.message)
}
