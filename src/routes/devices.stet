// A device is what a set of leaflets is for. Each has its own team, requirements and stock.
import json { Json }
import server/http { Created, Reply, Request, Response, SignedIn }
import server/private_rows { Private }
import server/verbs { Verbs }
import ../state { database, Device, DeviceName }

pub fn add_routes(edit router: http.Router<Text>) { router.write("POST /devices", create) }

data NewDevice is Json { name: DeviceName }
data DeviceReply is Json { id: Text, name: Text }

fn create(caller: SignedIn<Text>, request: Request, new: NewDevice) -> Response {
  database.write(request, caller, (state, tx) => {
    id = tx.new_id()
    state.devices.insert(id, Private(id, Device { name: new.name }))
    Created(DeviceReply { id, name: new.name }).respond()
  })
}
