// Setting each country's demand.
import tasks
import server/scenarios { kill, start }
import ../main { with_server }
import ./helpers { Team, pump_team }

test "a manager sets the demand of any well-spelled code, and it's saved" with scenarios {
  with_server(() => {
    team = pump_team("ann")
    Team { path, manager, writer, distributor, .. } = team
    expect writer.get("{path}/demand").body == `{"demand":{}}`
    for (code, copies) in [
      ("JP", 700),
      ("AT", 1_000),
      ("DE", 1_000_000_000),
      ("AT", 0),
      ("FR", 0),
    ] {
      team.forecast(code, copies)
    }

    expect writer.put("{path}/demand/DE", `{"copies":1}`).status() == 403
    expect manager.put("{path}/demand/DE", `{"copies":-1}`).status() == 400
    expect manager.put("{path}/demand/DE", `{"copies":1000000001}`).status() == 400
    expect manager.put("{path}/demand/de", `{"copies":1}`).status() == 404
    expect distributor.get("{path}/demand").status() == 403

    kill()
    start([])
    expect writer.get("{path}/demand").body == `{"demand":{"DE":1000000000,"JP":700}}`
  })
}

test "demands that are set during an approval are all kept, and don't make it stale"
    with scenarios {
  with_server(() => {
    team = pump_team("ann")
    approval = team.approval()
    _ = simulate(only: [], () => tasks.map_index(3, at => {
      if at == 1 {
        expect team.approve(approval).status() == 201
      } else {
        team.forecast(["DE", "", "FR"][at], 100 + at)
      }
    }))

    expect team.writer.get("{team.path}/demand").json_at("demand") == `{"DE":100,"FR":102}`
  })
}
