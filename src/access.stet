// Who may do what. Handlers look inside rows only through a Viewer, and don't test the caller
// themselves.
import error
import server/http { SignedIn }
import server/private_rows { Private, Reader }
import server/saved_state { Tx }
import server/store
import ./leaflet { Leaflet, meets, total_lines }
import ./print_order { Basis, Share }
import ./requirements { CountryCode, Requirements }
import ./revision { Revision }
import ./state { Holding, Role, Seat, State, row_value, is_loaded }
import ./status { Current, is_usable }
import ./stock { Batch, Copies, Supply }

pub type Permission =
  | see_device
  | see_everything
  | change_team
  | count_stock
  | set_demand
  | change_requirements
  | release

table may(role: Role, permission: Permission) -> Bool {
  _            | :see_device          => true
  :distributor | _                    => false
  _            | :see_everything      => true
  :manager     | :change_team         => true
  :manager     | :count_stock         => true
  :manager     | :set_demand          => true
  :writer      | :change_requirements => true
  :approver    | :release             => true
  _            | _                    => false
}

// A member of one device's team.
pub check Viewer { reader: Reader, seat: Seat }

pub spec fn Viewer.device(self) -> Str { @reader.owner }

// An outsider gets 404, as if the device didn't exist. A member with the wrong role gets 403.
pub fn viewer_for(state: State, caller: SignedIn<Text>, device: Str, needed: Permission) -> Viewer {
  claim if succeeds { state.seat(result.reader.owner, caller.id) == result.seat }
  claim if succeeds { result.device() == device }
  claim if needed is :see_device { succeeds == (state.seat(device, caller.id) is not none) }

  seat = seat_for(state, caller.id, device, needed)
  Viewer { reader: private_rows.read_as(device), seat }
}

// The same, inside a change.
pub fn editor_for(state: State, tx: Tx, device: Str, needed: Permission) -> Viewer {
  claim if succeeds { state.seat(result.reader.owner, tx.user_id) == result.seat }
  claim if succeeds { result.device() == device }

  seat = seat_for(state, tx.user_id, device, needed)
  Viewer { reader: private_rows.read_as(device), seat }
}

// The upgrade runs before anyone can call, and has no caller. A claim in main.stet keeps this to
// it.
pub fn viewer_for_upgrade(device: Str) -> Viewer {
  Viewer { reader: private_rows.read_as(device), seat: Seat { role: :manager } }
}

// For a change that reads no private row.
pub fn permit(state: State, tx: Tx, device: Str, needed: Permission) {
  _ = seat_for(state, tx.user_id, device, needed)
}

fn seat_for(state: State, member: Str, device: Str, needed: Permission) -> Seat {
  seat = error.found(state.seat(device, member))
  if not may(seat.role, needed) { fail not_allowed() }
  seat
}

fn not_allowed() -> error.Error {
  error.forbidden("Your role doesn't allow that.", code: "not_allowed")
}

pub data Membership { device_name: Text, seat: Seat }

pub fn Viewer.membership(self, state: State) -> Membership {
  stored = state.devices.get(@reader.owner) else panic("a seat's device exists")
  Membership { device_name: @unseal(stored).name, seat: @seat }
}

// Returns 0 before the first release.
pub fn Viewer.latest_number(self, state: State) -> Int { state.latest_number(@reader.owner) }

pub fn Viewer.supply(self, state: State, code: CountryCode) -> Supply {
  claim if succeeds and @seat.role is :distributor { @seat.countries.has(code) }

  // The leaflet is the one that the latest revision gave the country, and is right for it.
  claim if succeeds {
    state.has_issued(@device(), result.leaflet_id, result.leaflet, code)
  }

  claim if succeeds and state.is_valid() {
    state.saved_release(@device()) is some(released)
      and meets(result.leaflet, released, code)
      and total_lines(result.leaflet) <= result.leaflet.capacity
  }

  // Nobody who may ask for a released country's leaflet is refused.
  claim if state.is_valid() and state.has_released(@device(), code) { succeeds == @may_ask(code) }

  // A refusal is always one of these two, so it names nothing.
  claim if fails refusal {
    identical(refusal, if @may_ask(code) { not_released() } else { not_allowed() })
  }

  // The reply is made from just these, and privacy.stet says how little of them shows in it.
  claim if succeeds {
    @read_current(state) is some(current)
      and identical(
        result,
        stock.supply(
          @latest_number(state),
          result.leaflet_id,
          result.leaflet,
          @visible_batches(state, code, current.released),
          current,
          code,
        ),
      )
  }

  if not @seat.countries.has(code) { @refuse_distributor() }
  number = @latest_number(state)
  latest = @unseal(state.revisions.get((@reader.owner, number)) else fail not_released())
  prove if state.is_valid() { state.has_right_release(@device()) }
  prove identical(state.saved_revision(@device(), state.revision_count(@device())), some(latest))
  prove if state.is_valid() and state.has_released(@device(), code) {
    latest.leaflets.count(entry => entry.countries.has(code)) == 1
  }

  entry = latest.leaflets.first_where(it => it.countries.has(code)) else fail not_released()
  current = @read_current(state) else panic("a release saves its requirements")
  batches = @visible_batches(state, code, current.released)
  stock.supply(number, entry.id, @released_leaflet(state, entry.id), batches, current, code)
}

// The whole order is worked out, but only this country's entry leaves here.
pub fn Viewer.share(self, state: State, code: CountryCode) -> Share {
  claim if succeeds {
    result.country == code
      and @read_basis(state) is some(basis)
      and print_order.is_honest(result, basis)
  }

  // It's refused just as the country's leaflet is, and names only stock that's listed as usable
  // there.
  claim if @supply(state, code) fails refusal { fails same and identical(same, refusal) }
  claim if @supply(state, code) returns own {
    succeeds and every amount in result.from_stock {
      own.stock.any(it => it.leaflet_id == amount.leaflet_id and it.status is :usable)
    }
  }

  own = @supply(state, code)
  basis = @read_basis(state) else panic("a country's leaflet comes from a revision")
  spec visible = @visible_batches(state, code, basis.current.released)
  prove identical(@read_current(state), some(basis.current))
  prove identical(@read_batches(state), basis.batches)
  prove every batch in basis.batches {
    if is_usable(batch.leaflet, basis.current, code) {
      any shown in visible { identical(shown, batch) }
    }
  }

  print_order.share_of(basis, code, own.status)
}

spec fn Viewer.may_ask(self, code: CountryCode) -> Bool {
  @seat.role is not :distributor or @seat.countries.has(code)
}

fn Viewer.visible_batches(
  self,
  state: State,
  code: CountryCode,
  released: Requirements,
) -> List<Batch> {
  claim every batch in result { state.is_in_stock(@device(), batch) }

  // A distributor is shown all of their country's own stock, and no other.
  claim if @seat.role is :distributor {
    identical(result, @read_batches(state).filter(batch => {
      state.has_named(@device(), batch.id, code)
        or state.was_once_usable(@device(), batch.id, code)
        or meets(batch.leaflet, released, code)
    }))
  }

  batches = @read_batches(state)
  if @seat.role is not :distributor { return batches }
  var named = @read_named(state, code)
  if state.once_usable.get((@reader.owner, code)) is some(ids) { named.add_all(@unseal(ids)) }
  stock.known_in(code, batches, named, released)
}

fn not_released() -> error.Error {
  error.new(404, "This country has no released leaflet.", code: "not_released")
}

// ## What distributors don't see

pub fn Viewer.team(self, state: State) -> List<(Text, Seat)> {
  claim if succeeds { @seat.role is not :distributor }

  @refuse_distributor()
  state.team(@reader)
}

pub fn Viewer.requirements(self, state: State) -> Requirements {
  claim if succeeds { @seat.role is not :distributor }
  claim if succeeds { state.has_latest(@device(), result) }

  @refuse_distributor()
  @read_requirements(state)
}

// These are empty before the first release.
pub fn Viewer.released(self, state: State) -> Requirements {
  claim if succeeds { @seat.role is not :distributor }
  claim if succeeds {
    identical(result, state.saved_release(@device()) else Requirements {})
  }

  @refuse_distributor()
  @unseal(state.released.get(@reader.owner) else return Requirements {})
}

pub fn Viewer.revision(self, state: State, number: Int) -> Revision? {
  claim if succeeds { @seat.role is not :distributor }
  claim if succeeds { identical(result, state.saved_revision(@device(), number)) }

  @refuse_distributor()
  @unseal(try state.revisions.get((@reader.owner, number)))
}

pub fn Viewer.leaflet(self, state: State, id: Str) -> Leaflet? {
  claim if succeeds { @seat.role is not :distributor }
  claim if succeeds { identical(result, state.saved_leaflet(@device(), id)) }

  @refuse_distributor()
  @unseal(try state.leaflets.get((@reader.owner, id)))
}

pub fn Viewer.holdings(self, state: State) -> Map<Text, Holding> {
  claim if succeeds { @seat.role is not :distributor }

  @refuse_distributor()
  @rows_in(state.holdings)
}

pub fn Viewer.batches(self, state: State) -> List<Batch> {
  claim if succeeds { @seat.role is not :distributor }
  claim if succeeds { state.has_stock(@device(), result) }

  @refuse_distributor()
  @read_batches(state)
}

pub fn Viewer.demand(self, state: State) -> Map<CountryCode, Copies> {
  claim if succeeds { @seat.role is not :distributor }
  claim if succeeds { is_loaded(result, state.demand, @device()) }

  @refuse_distributor()
  @rows_in(state.demand)
}

// Returns none before the first release.
pub fn Viewer.current(self, state: State) -> Current? {
  claim if succeeds { @seat.role is not :distributor }
  claim if succeeds { state.has_current(@device(), result) }

  @refuse_distributor()
  @read_current(state)
}

// What the print order is made from. Returns none before the first release.
pub fn Viewer.basis(self, state: State) -> Basis? {
  claim if succeeds { @seat.role is not :distributor }
  claim if succeeds and result is some(basis) { state.has_basis(@device(), basis) }

  @refuse_distributor()
  @read_basis(state)
}

fn Viewer.refuse_distributor(self) {
  if not may(@seat.role, :see_everything) { fail not_allowed() }
}

// ## Reading rows

fn Viewer.read_requirements(self, state: State) -> Requirements {
  claim state.has_latest(@reader.owner, result)

  kept = state.released.read(@reader.owner, stored => @unseal(stored).wordings_to_keep())
  Requirements {
    papers: @rows_in(state.papers),
    countries: @rows_in(state.countries),
    statements: @rows_in(state.statements),
    kept: kept else Map(),
  }
}

fn Viewer.read_current(self, state: State) -> Current? {
  claim state.has_current(@reader.owner, result)

  released = @unseal(try state.released.get(@reader.owner))
  Current { released, latest: @read_requirements(state) }
}

fn Viewer.read_batches(self, state: State) -> List<Batch> {
  claim state.has_stock(@reader.owner, result)

  @rows_in(state.holdings).map((id, holding) => {
    Batch { id, leaflet: @released_leaflet(state, id), copies: holding.copies }
  })
}

fn Viewer.read_basis(self, state: State) -> Basis? {
  claim if result is some(basis) { state.has_basis(@reader.owner, basis) }

  entries = @unseal(try state.revisions.get((@reader.owner, @latest_number(state)))).leaflets
  var contents = Map<Text, Leaflet>()
  for at, entry in entries {
    invariant every done in entries[..at] {
      identical(contents.get(done.id), state.saved_leaflet(@reader.owner, done.id))
    }

    contents[entry.id] = @released_leaflet(state, entry.id)
  }

  Basis {
    demand: @rows_in(state.demand),
    entries,
    contents,
    batches: @read_batches(state),
    current: @read_current(state) else panic("a release saves its requirements"),
  }
}

// The ids that any revision has named for the country. `read` doesn't copy the revisions.
fn Viewer.read_named(self, state: State, code: CountryCode) -> Set<Text> {
  claim every id: Text { result.has(id) == state.has_named(@reader.owner, id, code) }

  var named = Set<Text>()
  keys = state.revisions.all().under(@reader.owner).keys()
  for at, key in keys {
    invariant every id in named { state.has_named(@reader.owner, id, code) }
    invariant every done in keys[..at] {
      state.saved_revision(@reader.owner, done.1) is some(revision) and every id: Text {
        if revision.names(id, code) { named.has(id) }
      }
    }

    prove key.0 == @reader.owner
    ids = state.revisions.read(key, stored => @unseal(stored).named_for(code))
    named.extend(ids else panic("the walk found this row"))
  }

  prove every number: Int {
    if state.saved_revision(@reader.owner, number) is not none { keys.has((@reader.owner, number)) }
  }

  named
}

fn Viewer.released_leaflet(self, state: State, id: Str) -> Leaflet {
  @unseal(state.leaflets.get((@reader.owner, id)) else panic("a released leaflet is never removed"))
}

// The device's rows, by the second part of their keys.
fn Viewer.rows_in<K: store.SavedKey + Key, T: Copy + Owned>(
  self,
  rows: store.Table<(Text, K), Private<T>>,
) -> Map<K, T> {
  claim is_loaded(result, rows, @reader.owner)

  var found = Map<K, T>()
  for row in rows.all().under(@reader.owner) {
    invariant every key: K {
      if _rest.rows_left().get((@reader.owner, key)) is none {
        identical(found.get(key), row_value(rows.row((@reader.owner, key)), @reader.owner))
      }
    }

    found[row.key().1] = @unseal(row.value())
  }

  found
}

fn Viewer.unseal<T>(self, stored: Private<T>) -> read T {
  stored.read(@reader) else panic("a row is kept under the id of the device that owns it")
}
