// Reviewing a plan, and releasing it as a revision.
import json
import tasks
import server/scenarios
import ../leaflet { Leaflet }
import ../main { with_server }
import ../samples { european, pump, pump_with_new_french }
import ./helpers { Team, pump_team }

test "the plan follows the requirements, and says what blocks it" with scenarios {
  with_server(() => {
    team = pump_team("ann")
    plan = team.plan()
    expect plan.json_at("leaflets.0.countries") == `["CH","DE","FR"]`
    expect plan.json_at("contents.{plan.text_at("leaflets.0.id")}") == json.encode(european())

    team.write_one("countries/US", `{"languages":["en","es"]}`)
    expect team.plan().status() == 409
    expect team.plan().json_at("problems")
      == `[{"problem":"missing_translation","country":"US","statement":"latex","language":"es"}]`
  })
}

test "the plan's version changes with each kind of edit, but not with a repeat" with scenarios {
  with_server(() => {
    team = pump_team("ann")
    version = team.plan().int_at("version")
    team.write(pump())
    expect team.plan().int_at("version") == version
    team.write(pump_with_new_french())
    team.write_one("papers/small", `{"capacity":21}`)
    team.write_one("countries/CH", `{"languages":["de"]}`)
    expect team.plan().int_at("version") == version + 3
  })
}

test "an approver releases the set that they reviewed, or nothing" with scenarios {
  with_server(() => {
    team = pump_team("ann")
    outdated = team.approval()
    expect team.writer.post("{team.path}/revisions", outdated).status() == 403
    team.write(pump_with_new_french())
    expect team.approve(outdated).text_at("error") == "stale_plan"

    reviewed = team.plan()
    released = team.release()
    expect released.json_at("leaflets") == reviewed.json_at("leaflets")
    expect released.int_at("number") == 1 and released.text_at("approver") == "ann-approver"

    guessed = json.object().put("version", team.plan().int_at("version") + 1).finish()
    team.write_one("papers/large", `{"capacity":39}`)
    expect team.approve(guessed).text_at("problems.0.problem") == "too_long"
    expect team.writer.get("{team.path}/revisions").int_at("revisions.size") == 1
  })
}

test "earlier revisions and their leaflets stay as they were" with scenarios {
  with_server(() => {
    team = pump_team("ann")
    Team { path, writer, .. } = team
    first = team.release()
    id = first.text_at("leaflets.0.id")
    team.write(pump_with_new_french())
    expect team.release().text_at("leaflets.0.replaces.0") == id
    expect writer.get("{path}/revisions/1").body == first.body
    expect json.decode<Leaflet>(writer.get("{path}/leaflets/{id}").body) == european()

    for _ in 3..=21 { _ = team.release() }
    page = writer.get("{path}/revisions")
    expect page.int_at("revisions.0.number") == 21
    expect writer.get("{path}/revisions?from={page.text_at("next")}").int_at("revisions.0.number")
      == 1
  })
}

test "two approvals and an edit at once release the reviewed set at most once" with scenarios {
  with_server(() => {
    team = pump_team("ann")
    (reviewed, approval) = (team.plan(), team.approval())
    replies = simulate(only: [], () => tasks.map_index(3, at => {
      if at == 1 { team.writer.delete("{team.path}/papers/small") } else { team.approve(approval) }
    }))

    statuses = replies.map(reply => reply.status()).sorted()
    expect statuses == [201, 204, 409] or statuses == [204, 409, 409]
    for reply in replies {
      if reply.status() == 201 {
        expect reply.json_at("leaflets") == reviewed.json_at("leaflets")
      }
    }
  })
}

test "whatever fails, an acknowledged release is kept and a retry makes no second one"
    with scenarios {
  with_server(() => {
    team = pump_team("ann")
    (approval, revisions) = (team.approval(), "{team.path}/revisions")
    approver = team.approver.with_header("idempotency-key", "first")
    first = simulate(() => approver.post(revisions, approval))
    if first.end is :status(201) { expect team.writer.get("{revisions}/1").body == first.body }

    retry = approver.post(revisions, approval)
    expect retry.status() == 201 and team.writer.get(revisions).int_at("revisions.size") == 1
    expect team.writer.get("{team.path}/leaflets/{retry.text_at("leaflets.0.id")}").status() == 200
  })
}
