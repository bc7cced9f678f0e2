// A distributor's view: one country's released leaflet, and which stock may be shipped there.
import server/http { Request, SignedIn }
import server/verbs { Verbs }
import ../access
import ../requirements { CountryCode }
import ../state { database }
import ../stock { Supply }

pub fn add_routes(edit router: http.Router<Text>) {
  router.read("GET /devices/:device/countries/:code/leaflet", show)
}

fn show(caller: SignedIn<Text>, request: Request, device: Str, code: CountryCode) -> Supply {
  database.read(request, state => {
    access.viewer_for(state, caller, device, :see_device).supply(state, code)
  })
}
