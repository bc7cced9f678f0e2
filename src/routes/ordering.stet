// How many copies each country needs, and how to meet that from stock and by printing.
import error
import format { Flat }
import json { Json }
import server/http { Request, Response, SignedIn }
import server/private_rows { Private }
import server/verbs { Verbs }
import ../access
import ../limits
import ../print_order { Order }
import ../requirements { CountryCode }
import ../state { database }
import ../stock { Copies, Count }

pub fn add_routes(edit router: http.Router<Text>) {
  router.write("PUT /devices/:device/demand/:code", set_demand)
  router.read("GET /devices/:device/demand", show_demand)
  router.with(limits.more_memory_and_time, group => {
    group.read("GET /devices/:device/print-order", show_order)
  })
}

// The code needn't be one of the device's countries, since a launch is forecast early.
fn set_demand(
  caller: SignedIn<Text>,
  request: Request,
  device: Str,
  code: CountryCode,
  new: Count,
) -> Response {
  database.write(request, caller, (state, tx) => {
    access.permit(state, tx, device, :set_demand)
    if Copies.of(new.copies) is some(copies) {
      state.demand.put((device, code), Private(device, copies))
    } else {
      state.demand.remove((device, code))
    }

    http.empty(204)
  })
}

data DemandReply is Json { demand: Map<CountryCode, Copies> }

fn show_demand(caller: SignedIn<Text>, request: Request, device: Str) -> DemandReply {
  database.read(request, state => {
    DemandReply { demand: access.viewer_for(state, caller, device, :see_everything).demand(state) }
  })
}

data OrderReply is Json { revision: Int, order: Flat<Order> }

fn show_order(caller: SignedIn<Text>, request: Request, device: Str) -> OrderReply {
  database.read(request, state => {
    viewer = access.viewer_for(state, caller, device, :see_everything)
    basis = viewer.basis(state)
      else fail error.new(404, "Nothing has been released yet.", code: "not_released")
    OrderReply { revision: viewer.latest_number(state), order: Flat(print_order.make(basis)) }
  })
}
