// A distributor's view: one country's released leaflet, which stock may be shipped there, and its
// share of the print order.
import format { Flat }
import json { Json }
import server/http { Request, SignedIn }
import server/verbs { Verbs }
import ../access
import ../limits
import ../print_order { Share }
import ../requirements { CountryCode }
import ../state { database }
import ../stock { Supply }

pub fn add_routes(edit router: http.Router<Text>) {
  router.with(limits.more_memory, group => {
    group.read("GET /devices/:device/countries/:code/leaflet", show)
  })

  // This takes as long as the whole print order.
  router.with(limits.more_memory_and_time, group => {
    group.read("GET /devices/:device/countries/:code/share", show_share)
  })
}

fn show(caller: SignedIn<Text>, request: Request, device: Str, code: CountryCode) -> Supply {
  database.read(request, state => {
    access.viewer_for(state, caller, device, :see_device).supply(state, code)
  })
}

data ShareReply is Json { revision: Int, share: Flat<Share> }

fn show_share(
  caller: SignedIn<Text>,
  request: Request,
  device: Str,
  code: CountryCode,
) -> ShareReply {
  database.read(request, state => {
    viewer = access.viewer_for(state, caller, device, :see_device)
    ShareReply { revision: viewer.latest_number(state), share: Flat(viewer.share(state, code)) }
  })
}
