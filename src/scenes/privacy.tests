// What others can't tell. Each of these plays its scene with and without a secret, and compares
// every reply to an outsider.
import server/scenarios { anonymous }
import server/two_worlds
import ../main { with_server }
import ../samples { saying }
import ./helpers { pump_team }

test "a distributor can't tell that another country's leaflet is in stock" with scenarios {
  set_time_limit(10m)
  two_worlds.run(with_server, worlds => {
    team = pump_team("ann")
    released = team.release()
    team.count(released.text_at("leaflets.0.id"), 500)
    for code in ["DE", "FR", "US"] { team.forecast(code, 400) }
    american = "{team.path}/stock/{released.text_at("leaflets.1.id")}"
    _ = worlds.secretly(
      owner: team.manager,
      outsiders: [team.distributor],
      () => team.manager.put(american, `{"copies":500}`),
    )
  })
}

test "a distributor can't tell what another country's leaflet says" with scenarios {
  set_time_limit(10m)
  two_worlds.run(with_server, worlds => {
    team = pump_team("ann")
    _ = worlds.secretly(owner: team.manager, outsiders: [team.distributor], () => {
      team.put_statement("prescription", saying("Rx only", ["US"], ["DE"]))
    })

    released = team.release()
    for at in 0..2 { team.count(released.text_at("leaflets.{at}.id"), 500) }
    for code in ["DE", "FR", "US"] { team.forecast(code, 400) }
  })
}

test "another team can't tell that a device has a release or stock" with scenarios {
  set_time_limit(10m)
  two_worlds.run(with_server, worlds => {
    (team, rival) = (pump_team("ann"), pump_team("bo"))
    _ = worlds.secretly(owner: team.manager, outsiders: [rival.manager, anonymous()], () => {
      team.count(team.release_first(out_of: 2), 500)
      team.plan()
    })

    rival.count(rival.release_first(out_of: 2), 500)
  })
}
