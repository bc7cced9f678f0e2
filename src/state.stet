// The stored data. Every change to it has to follow state/rules.stet.
part state/rules, state/releases, state/terms

import server/private_rows { Private, Reader }
import server/saved_state { Tx }
import server/store
import ./device_key { Permit }
import ./leaflet { Leaflet }
import ./limits { Quota }
import ./print_order { Basis }
import ./requirements { Country, CountryCode, Name, Paper, Requirements, Statement, is_left_by }
import ./revision { Proposal, Revision, equal_leaflet_is_right, gives_each_one, is_right }
import ./status { Current }
import ./stock { Batch, Copies }

pub type DeviceName = Text
  where not it.is_blank() and it.char_count() <= 200, "must have 1 to 200 characters"

pub data Device { name: DeviceName, created_by: Text }
pub data DeviceIndexes { creator: store.Index<Text> }

pub DeviceIndexes is store.Indexes<Text, Private<Device>> {
  fn add_keys(edit self, _id: Text, stored: Private<Device>) {
    @creator.add(stored.read_for_index(@creator).created_by)
  }
}

pub type Role = manager | writer | approver | distributor

// A member's place on a device's team. Only a distributor has countries.
pub data Seat { role: Role, countries: Set<CountryCode> = Set() }
data SeatIndexes { member: store.Index<Text> }

SeatIndexes is store.Indexes<(Text, Text), Seat> {
  fn add_keys(edit self, key: (Text, Text), _seat: Seat) { @member.add(key.1) }
}

// The stock of one leaflet. It repeats the leaflet's weight, so that the quota needn't read them
// all.
pub data Holding { copies: Copies, weight: Int }

// Every key begins with a device's id, and that device is the owner of each `Private` row.
pub type State {
  pub readonly devices: store.Table<Text, Private<Device>, store.InMemory, DeviceIndexes> =
    store.Table(),
  seats: store.Table<(Text, Text), Seat, store.InMemory, SeatIndexes> = store.Table(),

  // The requirements as the writers have them now.
  pub papers: store.Table<(Text, Name), Private<Paper>> = store.Table(),
  pub countries: store.Table<(Text, CountryCode), Private<Country>> = store.Table(),
  pub statements: store.Table<(Text, Name), Private<Statement>> = store.Table(),

  // Revisions are numbered from 1. `released` has the requirements of the latest one.
  pub revisions: store.Table<(Text, Int), Private<Revision>> = store.Table(),
  pub leaflets: store.Table<(Text, Text), Private<Leaflet>> = store.Table(),
  pub released: store.Table<Text, Private<Requirements>> = store.Table(),
  history_bytes: store.Table<Text, Int> = store.Table(),  // what the revisions and leaflets weigh

  pub holdings: store.Table<(Text, Text), Private<Holding>> = store.Table(),  // by leaflet
  versions: store.Table<Text, Int> = store.Table(),

  // What each country needs for the coming period. No plan is made from it.
  pub demand: store.Table<(Text, CountryCode), Private<Copies>> = store.Table(),

  // Each flag says that an upgrade is done (upgrade.stet).
  pub readonly bans_wording: Bool = false,
  pub readonly keeps_wordings: Bool = false,

  // The ids of the stock that suited a country until bans went by wording.
  pub readonly once_usable: store.Table<(Text, CountryCode), Private<Set<Text>>> = store.Table(),
}

pub State is store.Tables

pub const database = saved_state.Database<State>.new()

// This goes up with every change to anything that the device's plan is made from.
pub fn State.version(self, device: Str) -> Int { @versions.get(device) else 0 }

// Returns 0 before the first release.
pub fn State.latest_number(self, device: Str) -> Int { @revisions.count_under(device) }

// ## Upgrades

pub fn State.repair_device(edit self, device: Str, once_usable: Map<CountryCode, Set<Text>>) {
  @versions.put(device, @version(device) + 1)
  for code, ids in once_usable { @once_usable.put((device, code), Private(device, ids)) }
}

pub fn State.finish_upgrades(edit self) {
  @bans_wording = true
  @keeps_wordings = true
}

// ## Teams

// Whoever makes a device is its first manager.
pub fn State.add_device(edit self, _permit: Permit, id: Str, take device: Device) {
  @put_seat(id, device.created_by, Seat { role: :manager })
  @devices.insert(id, Private(id, device))
}

pub fn State.seat(self, device: Str, member: Str) -> Seat? { @seats.get((device, member)) }

// Each member's id and seat.
pub fn State.team(self, reader: Reader) -> List<(Text, Seat)> {
  @seats.all().under(reader.owner).to_list().map((((_, member), seat)) => (copy member, copy seat))
}

// One page of what `describe` makes of the ids of the member's devices.
pub fn State.devices_of<T: Owned, E>(
  self,
  member: Str,
  cursor: Str,
  describe: fn(Text) -> T fails E,
) -> store.Page<T> {
  @seats
    .all_with_key(it => it.member, member)
    .page(
      cursor,
      limits.devices_per_page,
      ((device, _), _) => some(describe(device)),
      max_bytes: limits.device_page_bytes,
    )
}

pub fn State.put_seat(edit self, device: Str, member: Str, take seat: Seat) {
  @seats.put((device, member), seat)
}

pub fn State.remove_seat(edit self, device: Str, member: Str) { @seats.remove((device, member)) }

fn State.has_role(self, device: Str, member: Str, role: Role) -> Bool {
  @seat(device, member) is some(seat) and seat.role == role
}
