// Who may do what. Handlers look inside rows only through a Viewer, and don't test the caller
// themselves. What a Viewer is shown is in the parts, which share its private fields.
part access/member_views, access/staff_views, access/loading

import error
import server/http { SignedIn }
import server/private_rows { Private, Reader }
import server/saved_state { Tx }
import server/store
import ./leaflet { Leaflet, meets, total_lines }
import ./print_order { Basis, Share }
import ./requirements { CountryCode, Requirements }
import ./revision { Revision }
import ./state { Holding, Role, Seat, State, row_value, is_loaded }
import ./status { Current, is_usable }
import ./stock { Batch, Copies, Supply }

pub type Permission =
  | see_device
  | see_everything
  | change_team
  | count_stock
  | set_demand
  | change_requirements
  | release

table may(role: Role, permission: Permission) -> Bool {
  _            | :see_device          => true
  :distributor | _                    => false
  _            | :see_everything      => true
  :manager     | :change_team         => true
  :manager     | :count_stock         => true
  :manager     | :set_demand          => true
  :writer      | :change_requirements => true
  :approver    | :release             => true
  _            | _                    => false
}

// A member of one device's team.
pub check Viewer { reader: Reader, seat: Seat }

pub spec fn Viewer.device(self) -> Str { @reader.owner }

// An outsider gets 404, as if the device didn't exist. A member with the wrong role gets 403.
pub fn viewer_for(state: State, caller: SignedIn<Text>, device: Str, needed: Permission) -> Viewer {
  claim if succeeds { state.seat(result.reader.owner, caller.id) == result.seat }
  claim if succeeds { result.device() == device }
  claim if needed is :see_device { succeeds == (state.seat(device, caller.id) is not none) }

  seat = seat_for(state, caller.id, device, needed)
  Viewer { reader: private_rows.read_as(device), seat }
}

// The same, inside a change.
pub fn editor_for(state: State, tx: Tx, device: Str, needed: Permission) -> Viewer {
  claim if succeeds { state.seat(result.reader.owner, tx.user_id) == result.seat }
  claim if succeeds { result.device() == device }

  seat = seat_for(state, tx.user_id, device, needed)
  Viewer { reader: private_rows.read_as(device), seat }
}

// The upgrade runs before anyone can call, and has no caller. A claim in main.stet keeps this to
// it.
pub fn viewer_for_upgrade(device: Str) -> Viewer {
  Viewer { reader: private_rows.read_as(device), seat: Seat { role: :manager } }
}

// For a change that reads no private row.
pub fn permit(state: State, tx: Tx, device: Str, needed: Permission) {
  _ = seat_for(state, tx.user_id, device, needed)
}

fn seat_for(state: State, member: Str, device: Str, needed: Permission) -> Seat {
  seat = error.found(state.seat(device, member))
  if not may(seat.role, needed) { fail not_allowed() }
  seat
}

fn not_allowed() -> error.Error {
  error.forbidden("Your role doesn't allow that.", code: "not_allowed")
}

// ## What a distributor may see

fn Viewer.sees_everything(self) -> Bool { may(@seat.role, :see_everything) }

fn Viewer.refuse_distributor(self) {
  if not @sees_everything() { fail not_allowed() }
}

fn Viewer.refuse_foreign(self, code: CountryCode) {
  if not @seat.countries.has(code) { @refuse_distributor() }
}

spec fn Viewer.may_ask(self, code: CountryCode) -> Bool {
  @seat.role is not :distributor or @seat.countries.has(code)
}
