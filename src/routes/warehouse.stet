// How many copies of each released leaflet are in stock, and where they may be used today.
import error
import json { Json }
import server/http { Request, Response, SignedIn }
import server/private_rows { Private }
import server/verbs { Verbs }
import ../access { Viewer }
import ../limits
import ../requirements { CountryCode }
import ../state { database, Holding, State }
import ../status { Judge, is_usable }
import ../stock { Batch, Copies, Count }

pub fn add_routes(edit router: http.Router<Text>) {
  router.with(limits.more_memory, group => group.write("PUT /devices/:device/stock/:id", count))
  router.with(limits.more_memory_and_time, group => {
    group.read("GET /devices/:device/stock", list)
  })
}

fn count(caller: SignedIn<Text>, request: Request, device: Str, id: Str, new: Count) -> Response {
  database.write(request, caller, (state, tx) => {
    viewer = access.editor_for(state, tx, device, :count_stock)
    leaflet = error.found(viewer.leaflet(state, id))
    if Copies.of(new.copies) is some(copies) {
      state.holdings.put((device, id), Private(device, Holding {
        copies,
        weight: leaflet.weight(),
      }))
    } else {
      state.holdings.remove((device, id))
    }

    if viewer.holdings(state).values().sum(holding => holding.weight) > limits.stock_bytes.most {
      fail error.conflict("{limits.stock_bytes.message}", code: "too_much_text")
    }

    http.empty(204)
  })
}

data BatchReply {
  leaflet_id: Text,
  copies: Copies,
  usable_in: List<CountryCode>,
  on_hold_in: List<CountryCode>,
}

data StockReply is Json { stock: List<BatchReply> }

fn list(caller: SignedIn<Text>, request: Request, device: Str) -> StockReply {
  database.read(request, state => {
    StockReply { stock: shelf(state, access.viewer_for(state, caller, device, :see_everything)) }
  })
}

fn shelf(state: State, viewer: Viewer) -> List<BatchReply> {
  claim if succeeds {
    every reply in result {
      state.saved_leaflet(viewer.device(), reply.leaflet_id) is some(leaflet)
        and viewer.current(state) returns some(current)
        and state.has_current(viewer.device(), current)
        and every code: CountryCode {
          reply.usable_in.has(code) == is_usable(leaflet, current, code)
        }
    }
  }

  // Only a released leaflet can be in stock.
  current = viewer.current(state) else return []
  judge = Judge(current)
  viewer.batches(state).map(batch => reply_for(batch, judge))
}

fn reply_for(batch: Batch, judge: Judge) -> BatchReply {
  claim result.leaflet_id == batch.id
  claim every code: CountryCode {
    result.usable_in.has(code) == is_usable(batch.leaflet, judge.current, code)
  }

  reach = judge.reach(batch.leaflet, judge.current.released.countries.keys())
  BatchReply {
    leaflet_id: batch.id,
    copies: batch.copies,
    usable_in: reach.usable_in,
    on_hold_in: reach.on_hold_in(),
  }
}
