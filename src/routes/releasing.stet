// Reviewing the plan, and releasing it as a revision.
import json { Json }
import server/http { Request, Response, SignedIn }
import server/verbs { Verbs }
import ../access { Viewer }
import ../leaflet { Leaflet }
import ../planner { Blocked }
import ../problems { Problem }
import ../revision { Entry, Proposal }
import ../state { database, State }
import ../stock { Disposition }

pub fn add_routes(edit router: http.Router<Text>) {
  router.read("GET /devices/:device/plan", show_plan)
}

// ## The plan

type Outcome = ready(Proposal) | blocked(List<Problem>)

fn work_out(state: State, viewer: Viewer) -> Outcome {
  proposal = revision.propose(viewer.requirements(state), [], []) catch Blocked(blocked) {
    return :blocked(blocked.problems)
  }

  :ready(proposal)
}

data PlanReply is Json {
  version: Int,
  is_fewest: Bool,
  leaflets: List<Entry>,
  stock: List<Disposition>,
  contents: Map<Text, Leaflet>,
}

fn show_plan(caller: SignedIn<Text>, request: Request, device: Str) -> Response {
  database.read(request, state => {
    match work_out(state, access.viewer_for(state, caller, device, :see_everything)) {
      :blocked(problems) => blocked_response(problems)
      :ready(Proposal { leaflets, stock, contents, is_fewest }) => {
        version = state.version(device)
        http.json_of(200, PlanReply { version, is_fewest, leaflets, stock, contents })
      }
    }
  })
}

fn blocked_response(problems: [Problem]) -> Response {
  body = json.object()
    .put("error", "blocked")
    .put("message", "The requirements can't be printed as they are.")
    .put("problems", problems)
  http.json(409, body.finish())
}
