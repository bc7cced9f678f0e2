// A scene runs the real server on a simulated network, disk and clock. This file starts them, and
// has the two that cover every route. The others are in scenes/, by subject.
import server/access_test { Customer }
import server/request_search
import server/scenarios
import ./samples { statement_of }
import ./scenes/helpers { Team, hire, pump_team }

pub fn with_server(scene: fn()) { scenarios.run(main, scene) }

pub fn with_keyed_server(scene: fn()) {
  scenarios.run(main, settings: ["DEVICE_KEY=first-key"], scene)
}

// ## Every route
// These tests find each route by themselves, and copy the requests that the set-up sends.

fn set_up_customer(name: Str) -> Customer {
  team = pump_team(name)
  Team { path, manager, writer, approver, distributor } = team
  maker = statement_of([("de", "By {name}", 1)], ["DE"], [])
  team.write_statement("maker", maker)
  team.write_one("countries/JP", `{"languages":["ja"]}`)
  team.delete("countries/JP")
  team.write_statement("spare", maker)
  team.delete("statements/spare")

  team.count(team.release_first(out_of: 2), 500)
  team.forecast("DE", 800)
  spare = hire(manager, path, "{name}-spare", `{"role":"manager"}`)
  _ = hire(manager, path, "{name}-alps", `{"role":"distributor","countries":["CH","FR"]}`)
  own = "/devices/:device/countries/:code"
  Customer {
    people: [manager, writer, approver, distributor],
    refused: [(distributor, "/devices/:device/* except {own}/leaflet {own}/share")],
    leavers: [(spare, manager.new_request("DELETE", "{path}/team/{name}-spare", ""))],
  }
}

test "each route keeps teams apart" with scenarios {
  set_time_limit(10m)

  // An account belongs to no one team, since a distributor may work for several makers.
  access_test.run(with_server, set_up_customer, [
    :shared_input("PUT /devices/:device/team/:name", "name"),
  ])
}

test "no sequence of requests breaks a rule or panics" (seed: request_search.Seed) with scenarios {
  request_search.run(with_server, seed, set_up_customer)
}
