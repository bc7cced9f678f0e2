// Any leaflet that was ever released, as its text and as the printer's sheet.
import error
import server/http { Request, SignedIn }
import server/verbs { Verbs }
import ../access
import ../leaflet { Leaflet }
import ../limits
import ../sheet { Sheet }
import ../state { database }

pub fn add_routes(edit router: http.Router<Text>) {
  router.with(limits.more_memory, group => {
    group.read("GET /devices/:device/leaflets/:id", show_leaflet)
    group.read("GET /devices/:device/leaflets/:id/sheet", show_sheet)
  })
}

fn show_leaflet(caller: SignedIn<Text>, request: Request, device: Str, id: Str) -> Leaflet {
  database.read(request, state => {
    error.found(access.viewer_for(state, caller, device, :see_everything).leaflet(state, id))
  })
}

fn show_sheet(caller: SignedIn<Text>, request: Request, device: Str, id: Str) -> Sheet {
  database.read(request, state => {
    viewer = access.viewer_for(state, caller, device, :see_everything)
    sheet.lay_out(id, error.found(viewer.leaflet(state, id)))
  })
}
