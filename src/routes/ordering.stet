// How many copies each country needs, and how to meet that from stock and by printing.
import error
import format { Flat }
import json { Json }
import server/http { Request, Response, SignedIn }
import server/private_rows { Private }
import server/verbs { Verbs }
import ../access { Viewer }
import ../limits
import ../print_order { Basis, Order }
import ../requirements { CountryCode }
import ../revision { Proposal }
import ../state { database, State }
import ../status { Current }
import ../stock { Copies, Count }
import ./planning { blocked_response, work_out }

pub fn add_routes(edit router: http.Router<Text>) {
  router.write("PUT /devices/:device/demand/:code", set_demand)
  router.read("GET /devices/:device/demand", show_demand)
  router.with(limits.more_memory_and_time, group => {
    group.read("GET /devices/:device/print-order", show_order)
    group.read("GET /devices/:device/plan/print-order", show_preview)
  })
}

// ## Demand

// The code needn't be one of the device's countries, since a launch is forecast early.
fn set_demand(
  caller: SignedIn<Text>,
  request: Request,
  device: Str,
  code: CountryCode,
  new: Count,
) -> Response {
  database.write(request, caller, (state, tx) => {
    access.permit(state, tx, device, :set_demand)
    if Copies.of(new.copies) is some(copies) {
      state.demand.put((device, code), Private(device, copies))
    } else {
      state.demand.remove((device, code))
    }

    http.empty(204)
  })
}

data DemandReply is Json { demand: Map<CountryCode, Copies> }

fn show_demand(caller: SignedIn<Text>, request: Request, device: Str) -> DemandReply {
  database.read(request, state => {
    DemandReply { demand: access.viewer_for(state, caller, device, :see_everything).demand(state) }
  })
}

// ## Today's print order

data OrderReply is Json { revision: Int, order: Flat<Order> }

fn show_order(caller: SignedIn<Text>, request: Request, device: Str) -> OrderReply {
  database.read(request, state => {
    viewer = access.viewer_for(state, caller, device, :see_everything)
    basis = viewer.basis(state)
      else fail error.new(404, "Nothing has been released yet.", code: "not_released")
    OrderReply { revision: viewer.latest_number(state), order: Flat(print_order.make(basis)) }
  })
}

// ## The print order that would follow a release

data PreviewReply is Json { version: Int, order: Flat<Order> }

fn show_preview(caller: SignedIn<Text>, request: Request, device: Str) -> Response {
  database.read(request, state => {
    viewer = access.viewer_for(state, caller, device, :see_everything)
    match work_out(state, viewer) {
      :blocked(problems) => blocked_response(problems)
      :ready(proposal) => {
        order = print_order.make(basis_after(proposal, state, viewer))
        http.json_of(200, PreviewReply { version: state.version(device), order: Flat(order) })
      }
    }
  })
}

// A release changes neither the demand nor the stock, and leaves no edit waiting.
fn basis_after(proposal: Proposal, state: State, viewer: Viewer) -> Basis {
  Basis {
    demand: viewer.demand(state),
    entries: proposal.leaflets,
    contents: proposal.contents,
    batches: viewer.batches(state),
    current: Current { released: proposal.requirements, latest: proposal.requirements },
  }
}
