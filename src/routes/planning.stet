// The plan, which is the set that would be released now. An approval and a preview work it out in
// the same way.
import json { Json }
import server/http { Request, Response, SignedIn }
import server/verbs { Verbs }
import ../access { Viewer }
import ../leaflet { Leaflet, upholds_bans }
import ../limits
import ../planner { Blocked }
import ../problems { Problem }
import ../requirements { Requirements }
import ../revision { Ban, Entry, Proposal }
import ../state { database, State }
import ../stock { Disposition }

pub fn add_routes(edit router: http.Router<Text>) {
  router.with(limits.more_memory_and_time, group => {
    group.read("GET /devices/:device/plan", show_plan)
  })
}

pub type Outcome = ready(Proposal) | blocked(List<Problem>)

pub fn work_out(state: State, viewer: Viewer) -> Outcome {
  // The proposal is for the writers' latest requirements, and judges all that's in stock.
  claim if succeeds and result is :ready(proposal) {
    state.has_latest(viewer.device(), proposal.requirements)
      and viewer.batches(state) returns batches
      and state.has_stock(viewer.device(), batches)
      and revision.accounts_for(proposal, batches)
      and revision.forgets_none(
        proposal,
        batches,
        state.saved_release(viewer.device()) else Requirements {},
      )
  }

  // Each released ban is either listed as lifted, or rules out all that it did.
  claim if succeeds and result is :ready(proposal) {
    viewer.released(state) returns released
      and identical(released, state.saved_release(viewer.device()) else Requirements {})
      and revision.lists_lifted(proposal.lifted_bans, released, proposal.requirements)
      and upholds_bans(released, proposal.requirements)
  }

  previous = viewer.revision(state, viewer.latest_number(state))?.leaflets else []
  proposal = revision.propose(
    viewer.requirements(state),
    viewer.batches(state),
    previous,
    viewer.released(state),
  ) catch Blocked(blocked) {
    return :blocked(blocked.problems)
  }

  proof leaflet.kept_wordings_uphold_bans(
    state.saved_release(viewer.device()) else Requirements {},
    proposal.requirements,
  )
  :ready(proposal)
}

// A plan is made from these tables alone. `State.rules` has each of them raise the version, so a
// table that's added here has to be added there.
pub proof fn the_version_covers_the_plan(a: State, b: State, viewer: Viewer) {
  require identical(a.papers, b.papers)
    and identical(a.countries, b.countries)
    and identical(a.statements, b.statements)
    and identical(a.revisions, b.revisions)
    and identical(a.leaflets, b.leaflets)
    and identical(a.released, b.released)
    and identical(a.holdings, b.holdings)
  claim if work_out(a, viewer) returns first and work_out(b, viewer) returns second {
    identical(first, second)
  }
}

data PlanReply is Json {
  version: Int,
  is_fewest: Bool,
  leaflets: List<Entry>,
  stock: List<Disposition>,
  contents: Map<Text, Leaflet>,
  lifted_bans: List<Ban>,
}

fn show_plan(caller: SignedIn<Text>, request: Request, device: Str) -> Response {
  database.read(request, state => {
    match work_out(state, access.viewer_for(state, caller, device, :see_everything)) {
      :blocked(problems) => blocked_response(problems)
      :ready(proposal) => {
        Proposal { leaflets, stock, contents, is_fewest, lifted_bans, .. } = proposal
        version = state.version(device)
        http.json_of(200, PlanReply { version, is_fewest, leaflets, stock, contents, lifted_bans })
      }
    }
  })
}

pub fn blocked_response(problems: [Problem]) -> Response {
  body = json.object()
    .put("error", "blocked")
    .put("message", "The requirements can't be printed as they are.")
    .put("problems", problems)
  http.json(409, body.finish())
}
