// A device is what a set of leaflets is for. Each has its own team, requirements and stock.
import error
import json { Json }
import settings
import server/http { Created, Later, Reply, Request, Response, SignedIn }
import server/verbs { Verbs }
import ../access
import ../device_key { DeviceKey }
import ../requirements { CountryCode }
import ../state { database, Device, DeviceName, Role, Seat }

pub fn add_routes(edit router: http.Router<Text>) {
  router.write("POST /devices", create)
  router.read("GET /devices", list)
  router.read("GET /devices/:device/team", show_team)
  router.write("PUT /devices/:device/team/:name", put_member)
  router.write("DELETE /devices/:device/team/:name", remove_member)
}

data NewDevice is Json { name: DeviceName, key: json.RawJson? = none }
data DeviceReply is Json { id: Text, name: Text, role: Role, countries: List<CountryCode> = [] }
data DevicesReply is Json { devices: List<DeviceReply>, next: Text? }
data Wanted is http.Query { from: Text = "" }

fn create(
  caller: SignedIn<Text>,
  request: Request,
  sent: Later<json.Doc>,
  wanted: Later<NewDevice>,
) -> Response {
  // A body that isn't JSON offers no key. If none is needed, `wanted` says what's wrong with it.
  offered = sent.read().at("key").as_text() catch _ { none }

  // This comes before the write, so that a repeat under an idempotency key is checked too.
  permit = settings.Given<DeviceKey>.get().admit(offered)
  new = wanted.read()

  // The store may save a hash of the body, which would let its reader test guesses at the key.
  keyless = json.encode(NewDevice { name: new.name })
  recorded = if new.key is none { request } else { request.with_body(keyless) }
  database.write(recorded, caller, (state, tx) => {
    id = tx.new_id()
    state.add_device(permit, id, Device { name: new.name, created_by: tx.user_id })
    Created(DeviceReply { id, name: new.name, role: :manager }).respond()
  })
}

fn list(caller: SignedIn<Text>, request: Request, wanted: Wanted) -> DevicesReply {
  database.read(request, state => {
    page = state.devices_of(caller.id, wanted.from, id => {
      own = access.viewer_for(state, caller, id, :see_device).membership(state)
      DeviceReply {
        id,
        name: own.device_name,
        role: own.seat.role,
        countries: own.seat.countries.keys(),
      }
    })

    DevicesReply { devices: page.items, next: page.next }
  })
}

data NewSeat is Json { role: Role, countries: List<CountryCode> = [] }
data MemberReply { name: Text, role: Role, countries: List<CountryCode> }
data TeamReply is Json { team: List<MemberReply> }

fn show_team(caller: SignedIn<Text>, request: Request, device: Str) -> TeamReply {
  seats = database.read(request, state => {
    access.viewer_for(state, caller, device, :see_everything).team(state)
  })

  members = database.members()
  team = seats.map(((id, seat)) => {
    member = members.get(id) else panic("accounts are never removed")
    MemberReply { name: member.name, role: seat.role, countries: seat.countries.keys() }
  })

  TeamReply { team }
}

fn put_member(
  caller: SignedIn<Text>,
  request: Request,
  device: Str,
  name: Str,
  new: NewSeat,
) -> Response {
  database.write(request, caller, (state, tx) => {
    access.permit(state, tx, device, :change_team)
    if (new.role is :distributor) == new.countries.is_empty() {
      fail error.bad_request("A distributor needs countries, and no other role has them.")
    }

    member = error.found(tx.members.by_name(name))
    state.put_seat(device, member.id, Seat { role: new.role, countries: Set.of(new.countries) })
    http.empty(204)
  })
}

fn remove_member(caller: SignedIn<Text>, request: Request, device: Str, name: Str) -> Response {
  database.write(request, caller, (state, tx) => {
    access.permit(state, tx, device, :change_team)
    member = error.found(tx.members.by_name(name))
    _ = error.found(state.seat(device, member.id))
    state.remove_seat(device, member.id)
    http.empty(204)
  })
}
