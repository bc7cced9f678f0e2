// Releasing the plan as a revision, and reading the revisions.
import error
import json { Json }
import server/http { Created, Request, Response, SignedIn }
import server/saved_state { Tx }
import server/verbs { Verbs }
import ../access
import ../limits
import ../revision { Entry, Revision }
import ../state { database, State }
import ../stock { Disposition }
import ./planning { Outcome, blocked_response, work_out }

pub fn add_routes(edit router: http.Router<Text>) {
  router.with(limits.more_memory_and_time, group => {
    group.write("POST /devices/:device/revisions", release)
  })

  router.with(limits.more_memory, group => {
    group.read("GET /devices/:device/revisions", list_revisions)
    group.read("GET /devices/:device/revisions/:number", show_revision)
  })
}

// ## Releasing

data Approval is Json { version: Int }

fn release(caller: SignedIn<Text>, request: Request, device: Str, approval: Approval) -> Response {
  // Planning is too slow to do inside a change. Its refusals wait for the change all the same, so
  // that a retry under an idempotency key gets its first answer.
  (planned_version, outcome) = database.read(request, state => {
    (state.version(device), work_out(state, access.viewer_for(state, caller, device, :release)))
  })

  database.write(request, caller, (state, tx) => {
    access.permit(state, tx, device, :release)
    approve(edit state, tx, device, approval, planned_version, outcome)
  })
}

fn approve(
  edit state: State,
  tx: Tx,
  device: Str,
  approval: Approval,
  planned_version: Int,
  outcome: Outcome,
) -> Response {
  // A plan is released exactly when it's ready, and is of both the reviewed and the saved version.
  claim if approval.version == planned_version == (old state).version(device)
      and outcome is :ready(proposal) {
    succeeds
      and state.revision_count(device) == (old state).revision_count(device) + 1
      and state.saved_revision(device, state.revision_count(device)) is some(saved)
      and saved.leaflets == proposal.leaflets
      and saved.stock == proposal.stock
      and identical(state.saved_release(device), some(proposal.requirements))
  } else {
    identical(state, old state)
  }

  if approval.version != planned_version or state.version(device) != planned_version {
    fail error.conflict("The plan has changed. Review it again.", code: "stale_plan")
  }

  match outcome {
    :blocked(problems) => blocked_response(problems)
    :ready(proposal) => {
      approver = tx.members.get(tx.user_id)?.name else panic("the caller is a member")
      released = state.release(device, proposal, approver, tx.now)
      Created(reply_for(state.latest_number(device), released)).respond()
    }
  }
}

// ## What has been released

data RevisionReply is Json {
  number: Int,
  approver: Text,
  released_at: Moment,
  leaflets: List<Entry>,
  stock: List<Disposition>,
}

fn reply_for(number: Int, released: Revision) -> RevisionReply {
  Revision { approver, released_at, leaflets, stock } = released
  RevisionReply { number, approver, released_at, leaflets, stock }
}

data Wanted is http.Query { from: Text = "" }
data RevisionsReply is Json { revisions: List<RevisionReply>, next: Text? }

fn list_revisions(
  caller: SignedIn<Text>,
  request: Request,
  device: Str,
  wanted: Wanted,
) -> RevisionsReply {
  database.read(request, state => {
    viewer = access.viewer_for(state, caller, device, :see_everything)
    newest_first = state.revisions.all().under(device).reversed()
    page = newest_first.page(wanted.from, limits.revisions_per_page, ((_, number), _) => {
      reply_for(number, try viewer.revision(state, number))
    })

    RevisionsReply { revisions: page.items, next: page.next }
  })
}

fn show_revision(
  caller: SignedIn<Text>,
  request: Request,
  device: Str,
  number: Int,
) -> RevisionReply {
  database.read(request, state => {
    viewer = access.viewer_for(state, caller, device, :see_everything)
    reply_for(number, error.found(viewer.revision(state, number)))
  })
}
