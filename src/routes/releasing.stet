// Reviewing the plan, and releasing it as a revision.
import error
import format { Flat }
import json { Json }
import server/http { Created, Reply, Request, Response, SignedIn }
import server/saved_state { Tx }
import server/verbs { Verbs }
import ../access { Viewer }
import ../leaflet { Leaflet, upholds_bans }
import ../limits
import ../planner { Blocked }
import ../print_order { Basis, Order }
import ../problems { Problem }
import ../requirements { Requirements }
import ../revision { Ban, Entry, Proposal, Revision }
import ../sheet { Sheet }
import ../state { database, State }
import ../status { Current }
import ../stock { Disposition }

pub fn add_routes(edit router: http.Router<Text>) {
  router.with(limits.more_memory_and_time, group => {
    group.read("GET /devices/:device/plan", show_plan)
    group.read("GET /devices/:device/plan/print-order", show_preview)
    group.write("POST /devices/:device/revisions", release)
  })

  router.with(limits.more_memory, group => {
    group.read("GET /devices/:device/revisions", list_revisions)
    group.read("GET /devices/:device/revisions/:number", show_revision)
    group.read("GET /devices/:device/leaflets/:id", show_leaflet)
    group.read("GET /devices/:device/leaflets/:id/sheet", show_sheet)
  })
}

// ## The plan

type Outcome = ready(Proposal) | blocked(List<Problem>)

fn work_out(state: State, viewer: Viewer) -> Outcome {
  // The proposal is for the writers' latest requirements, and judges all that's in stock.
  claim if succeeds and result is :ready(proposal) {
    state.has_latest(viewer.device(), proposal.requirements)
      and viewer.batches(state) returns batches
      and state.has_stock(viewer.device(), batches)
      and revision.accounts_for(proposal, batches)
      and revision.forgets_none(
        proposal,
        batches,
        state.saved_release(viewer.device()) else Requirements {},
      )
  }

  // Each released ban is either listed as lifted, or rules out all that it did.
  claim if succeeds and result is :ready(proposal) {
    viewer.released(state) returns released
      and identical(released, state.saved_release(viewer.device()) else Requirements {})
      and revision.lists_lifted(proposal.lifted_bans, released, proposal.requirements)
      and upholds_bans(released, proposal.requirements)
  }

  previous = viewer.revision(state, viewer.latest_number(state))?.leaflets else []
  proposal = revision.propose(
    viewer.requirements(state),
    viewer.batches(state),
    previous,
    viewer.released(state),
  ) catch Blocked(blocked) {
    return :blocked(blocked.problems)
  }

  proof leaflet.kept_wordings_uphold_bans(
    state.saved_release(viewer.device()) else Requirements {},
    proposal.requirements,
  )
  :ready(proposal)
}

// A plan is made from these tables alone. `State.rules` has each of them raise the version, so a
// table that's added here has to be added there.
pub proof fn the_version_covers_the_plan(a: State, b: State, viewer: Viewer) {
  require identical(a.papers, b.papers)
    and identical(a.countries, b.countries)
    and identical(a.statements, b.statements)
    and identical(a.revisions, b.revisions)
    and identical(a.leaflets, b.leaflets)
    and identical(a.released, b.released)
    and identical(a.holdings, b.holdings)
  claim if work_out(a, viewer) returns first and work_out(b, viewer) returns second {
    identical(first, second)
  }
}

data PlanReply is Json {
  version: Int,
  is_fewest: Bool,
  leaflets: List<Entry>,
  stock: List<Disposition>,
  contents: Map<Text, Leaflet>,
  lifted_bans: List<Ban>,
}

fn show_plan(caller: SignedIn<Text>, request: Request, device: Str) -> Response {
  database.read(request, state => {
    match work_out(state, access.viewer_for(state, caller, device, :see_everything)) {
      :blocked(problems) => blocked_response(problems)
      :ready(proposal) => {
        Proposal { leaflets, stock, contents, is_fewest, lifted_bans, .. } = proposal
        version = state.version(device)
        http.json_of(200, PlanReply { version, is_fewest, leaflets, stock, contents, lifted_bans })
      }
    }
  })
}

fn blocked_response(problems: [Problem]) -> Response {
  body = json.object()
    .put("error", "blocked")
    .put("message", "The requirements can't be printed as they are.")
    .put("problems", problems)
  http.json(409, body.finish())
}

// ## The print order that would follow

data PreviewReply is Json { version: Int, order: Flat<Order> }

fn show_preview(caller: SignedIn<Text>, request: Request, device: Str) -> Response {
  database.read(request, state => {
    viewer = access.viewer_for(state, caller, device, :see_everything)
    match work_out(state, viewer) {
      :blocked(problems) => blocked_response(problems)
      :ready(proposal) => {
        order = print_order.make(basis_after(proposal, state, viewer))
        http.json_of(200, PreviewReply { version: state.version(device), order: Flat(order) })
      }
    }
  })
}

// A release changes neither the demand nor the stock, and leaves no edit waiting.
fn basis_after(proposal: Proposal, state: State, viewer: Viewer) -> Basis {
  Basis {
    demand: viewer.demand(state),
    entries: proposal.leaflets,
    contents: proposal.contents,
    batches: viewer.batches(state),
    current: Current { released: proposal.requirements, latest: proposal.requirements },
  }
}

// ## Releasing

data Approval is Json { version: Int }

fn release(caller: SignedIn<Text>, request: Request, device: Str, approval: Approval) -> Response {
  // Planning is too slow to do inside a change. Its refusals wait for the change all the same, so
  // that a retry under an idempotency key gets its first answer.
  (planned_version, outcome) = database.read(request, state => {
    (state.version(device), work_out(state, access.viewer_for(state, caller, device, :release)))
  })

  database.write(request, caller, (state, tx) => {
    access.permit(state, tx, device, :release)
    approve(edit state, tx, device, approval, planned_version, outcome)
  })
}

fn approve(
  edit state: State,
  tx: Tx,
  device: Str,
  approval: Approval,
  planned_version: Int,
  outcome: Outcome,
) -> Response {
  // A plan is released exactly when it's ready, and is of both the reviewed and the saved version.
  claim if approval.version == planned_version == (old state).version(device)
      and outcome is :ready(proposal) {
    succeeds
      and state.revision_count(device) == (old state).revision_count(device) + 1
      and state.saved_revision(device, state.revision_count(device)) is some(saved)
      and saved.leaflets == proposal.leaflets
      and saved.stock == proposal.stock
      and identical(state.saved_release(device), some(proposal.requirements))
  } else {
    identical(state, old state)
  }

  if approval.version != planned_version or state.version(device) != planned_version {
    fail error.conflict("The plan has changed. Review it again.", code: "stale_plan")
  }

  match outcome {
    :blocked(problems) => blocked_response(problems)
    :ready(proposal) => {
      approver = tx.members.get(tx.user_id)?.name else panic("the caller is a member")
      released = state.release(device, proposal, approver, tx.now)
      Created(reply_for(state.latest_number(device), released)).respond()
    }
  }
}

// ## What has been released

data RevisionReply is Json {
  number: Int,
  approver: Text,
  released_at: Moment,
  leaflets: List<Entry>,
  stock: List<Disposition>,
}

fn reply_for(number: Int, released: Revision) -> RevisionReply {
  Revision { approver, released_at, leaflets, stock } = released
  RevisionReply { number, approver, released_at, leaflets, stock }
}

data Wanted is http.Query { from: Text = "" }
data RevisionsReply is Json { revisions: List<RevisionReply>, next: Text? }

fn list_revisions(
  caller: SignedIn<Text>,
  request: Request,
  device: Str,
  wanted: Wanted,
) -> RevisionsReply {
  database.read(request, state => {
    viewer = access.viewer_for(state, caller, device, :see_everything)
    newest_first = state.revisions.all().under(device).reversed()
    page = newest_first.page(wanted.from, limits.revisions_per_page, ((_, number), _) => {
      reply_for(number, try viewer.revision(state, number))
    })

    RevisionsReply { revisions: page.items, next: page.next }
  })
}

fn show_revision(
  caller: SignedIn<Text>,
  request: Request,
  device: Str,
  number: Int,
) -> RevisionReply {
  database.read(request, state => {
    viewer = access.viewer_for(state, caller, device, :see_everything)
    reply_for(number, error.found(viewer.revision(state, number)))
  })
}

fn show_leaflet(caller: SignedIn<Text>, request: Request, device: Str, id: Str) -> Leaflet {
  database.read(request, state => {
    error.found(access.viewer_for(state, caller, device, :see_everything).leaflet(state, id))
  })
}

fn show_sheet(caller: SignedIn<Text>, request: Request, device: Str, id: Str) -> Sheet {
  database.read(request, state => {
    viewer = access.viewer_for(state, caller, device, :see_everything)
    sheet.lay_out(id, error.found(viewer.leaflet(state, id)))
  })
}
