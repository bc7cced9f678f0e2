// A device is what a set of leaflets is for. Each has its own team, requirements and stock.
import error
import json { Json }
import server/http { Created, Reply, Request, Response, SignedIn }
import server/private_rows { Private }
import server/verbs { Verbs }
import ../access
import ../requirements { CountryCode }
import ../state { database, Device, DeviceName, Role, Seat }

pub fn add_routes(edit router: http.Router<Text>) {
  router.write("POST /devices", create)
  router.read("GET /devices", list)
  router.read("GET /devices/:device/team", show_team)
  router.write("PUT /devices/:device/team/:name", put_member)
  router.write("DELETE /devices/:device/team/:name", remove_member)
}

data NewDevice is Json { name: DeviceName }
data DeviceReply is Json { id: Text, name: Text, role: Role, countries: List<CountryCode> = [] }
data DevicesReply is Json { devices: List<DeviceReply>, next: Text? }
data Wanted is http.Query { from: Text = "" }

fn create(caller: SignedIn<Text>, request: Request, new: NewDevice) -> Response {
  database.write(request, caller, (state, tx) => {
    id = tx.new_id()
    state.devices.insert(id, Private(id, Device { name: new.name, created_by: tx.user_id }))
    state.put_seat(id, tx.user_id, Seat { role: :manager })
    Created(DeviceReply { id, name: new.name, role: :manager }).respond()
  })
}

fn list(caller: SignedIn<Text>, request: Request, wanted: Wanted) -> DevicesReply {
  database.read(request, state => {
    page = state.devices_of(caller.id, wanted.from, id => {
      own = access.viewer_for(state, caller, id, :see_device).membership(state)
      DeviceReply {
        id,
        name: own.device_name,
        role: own.seat.role,
        countries: own.seat.countries.keys(),
      }
    })

    DevicesReply { devices: page.items, next: page.next }
  })
}

data NewSeat is Json { role: Role, countries: List<CountryCode> = [] }
data MemberReply { name: Text, role: Role, countries: List<CountryCode> }
data TeamReply is Json { team: List<MemberReply> }

fn show_team(caller: SignedIn<Text>, request: Request, device: Str) -> TeamReply {
  seats = database.read(request, state => {
    access.viewer_for(state, caller, device, :see_everything).team(state)
  })

  members = database.members()
  team = seats.map(((id, seat)) => {
    member = members.get(id) else panic("accounts are never removed")
    MemberReply { name: member.name, role: seat.role, countries: seat.countries.keys() }
  })

  TeamReply { team }
}

fn put_member(
  caller: SignedIn<Text>,
  request: Request,
  device: Str,
  name: Str,
  new: NewSeat,
) -> Response {
  database.write(request, caller, (state, tx) => {
    access.permit(state, tx, device, :change_team)
    if (new.role is :distributor) == new.countries.is_empty() {
      fail error.bad_request("A distributor needs countries, and no other role has them.")
    }

    member = error.found(tx.members.by_name(name))
    state.put_seat(device, member.id, Seat { role: new.role, countries: Set.of(new.countries) })
    http.empty(204)
  })
}

fn remove_member(caller: SignedIn<Text>, request: Request, device: Str, name: Str) -> Response {
  database.write(request, caller, (state, tx) => {
    access.permit(state, tx, device, :change_team)
    member = error.found(tx.members.by_name(name))
    _ = error.found(state.seat(device, member.id))
    state.remove_seat(device, member.id)
    http.empty(204)
  })
}
