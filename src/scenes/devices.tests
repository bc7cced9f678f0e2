// Making and listing devices, and choosing their teams.
import json
import random
import tasks
import server/scenarios { anonymous }
import ../main { with_server }
import ../requirements { code_count, nth_code }
import ./helpers { Team, hire, new_team, sign_up }

test "a device needs a name and someone who is signed in" with scenarios {
  with_server(() => {
    ann = sign_up("ann")
    expect ann.post("/devices", `{"name":"Pump"}`).status() == 201
    expect ann.post("/devices", `{"name":" "}`).status() == 400
    expect anonymous().post("/devices", `{"name":"Pump"}`).status() == 401
  })
}

test "a manager chooses the team" with scenarios {
  with_server(() => {
    Team { path, manager, writer, distributor, .. } = new_team("ann")
    expect writer.get("{path}/team").int_at("team.size") == 4
    expect distributor.get("/devices").text_at("devices.0.countries.0") == "DE"
    expect distributor.get("{path}/team").status() == 403
    expect writer.put("{path}/team/ann-writer", `{"role":"approver"}`).status() == 403
    expect manager.put("{path}/team/nobody", `{"role":"writer"}`).status() == 404
    expect manager.put("{path}/team/ann-de", `{"role":"distributor"}`).status() == 400
    expect manager.put("{path}/team/ann", `{"role":"writer"}`).status() == 409

    expect manager.delete("{path}/team/ann-writer").status() == 204
    expect writer.get("{path}/team").status() == 404
    expect writer.get("/devices").int_at("devices.size") == 0
  })
}

test "two managers who remove each other at once leave one" with scenarios {
  with_server(() => {
    Team { path, manager, .. } = new_team("ann")
    rivals = [(manager, "bo"), (hire(manager, path, "bo", `{"role":"manager"}`), "ann")]
    statuses = simulate(only: [], () => {
      tasks.map_index(2, at => rivals[at].0.delete("{path}/team/{rivals[at].1}").status())
    })

    expect statuses.sorted() == [204, 404]
  })
}

// No quota limits how many teams other people put a member on.
test "a member's devices are each listed once, in replies of at most 1 MB" (seed: u32)
    with scenarios {
  set_time_limit(2m)
  with_server(() => {
    (member, stranger) = (sign_up("ann"), sign_up("bo"))
    codes = List.filled_by(code_count, n => nth_code(n))
    var rng = random.new(seed), seated = List<Text>()
    for _ in 0..rng.below(500) {
      id = stranger.post("/devices", `{"name":"Pump"}`).text_at("id")
      countries = codes.first_items(1 + rng.below(4_000))
      seat = json.object().put("role", "distributor").put("countries", countries).finish()
      expect stranger.put("/devices/{id}/team/ann", seat).status() == 204
      seated.push(id)
    }

    var listed = List<Text>(), cursor = ""
    loop {
      body = member.get("/devices?from={cursor}").body
      expect body.size <= 1_000_000
      page = json.parse(body)
      for device in page.at("devices").items() { listed.push(device.at("id").text()) }
      cursor = page.at("next").opt_text() else break
    }

    expect listed == seated.sorted()
  })
}
