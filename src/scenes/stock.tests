// Counting stock, and what becomes of it as the requirements change.
import json
import server/scenarios
import ../main { with_server }
import ../samples { bandage, intro, pump_with_new_french, saying }
import ./helpers { Team, new_team, pump_team, stocked, team_with }

test "stock is kept, then held, used up and discarded as the wording changes" with scenarios {
  with_server(() => {
    team = pump_team("ann")
    Team { path, manager, .. } = team
    id = team.release_first(out_of: 2)
    team.count(id, 500)
    unchanged = team.release()
    expect unchanged.text_at("stock.0.action") == "keep"
    expect unchanged.json_at("leaflets.0.needs_printing") == "false"

    var reworded = pump_with_new_french()
    team.write(reworded)
    expect manager.get("{path}/stock").json_at("stock.0.usable_in") == `["DE"]`
    expect manager.get("{path}/stock").json_at("stock.0.on_hold_in") == `["CH","FR"]`

    reissued = team.release()
    expect reissued.text_at("stock.0.action") == "use_up"
    expect reissued.json_at("stock.0.usable_in") == `["DE"]`
    expect manager.get("{path}/stock").json_at("stock.0.on_hold_in") == "[]"

    reworded.statements["latex"].translations["de"].text = "neu"
    team.write(reworded)
    expect team.release().text_at("stock.0.action") == "discard"

    team.count(id, 0)
    expect team.release().int_at("stock.size") == 0
  })
}

test "a count has to be of a released leaflet, and outdates the plan" with scenarios {
  with_server(() => {
    team = pump_team("ann")
    id = team.release_first(out_of: 2)
    team.count(id, 500)
    expect team.manager.put("{team.path}/stock/unknown", `{"copies":1}`).status() == 404
    expect team.manager.put("{team.path}/stock/{id}", `{"copies":-1}`).status() == 400
    expect team.writer.put("{team.path}/stock/{id}", `{"copies":1}`).status() == 403

    approval = team.approval()
    team.count(id, 0)
    expect team.approve(approval).text_at("error") == "stale_plan"
  })
}

test "renaming a required statement discards its stock" with scenarios {
  with_server(() => {
    device = stocked(team_with(bandage()))
    team = device.team
    team.write_statement("01-intro", saying(intro, ["IE", "US"], []))
    team.delete("statements/intro")
    expect device.share() == "on_hold: takes 0, prints 0, lacks 1000"

    released = team.release()
    expect released.text_at("stock.0.action") == "discard"
    expect released.json_at("stock.0.withdrawn_in") == `["IE","US"]`
    expect device.share() == "usable: takes 0, prints 1000, lacks 0"
  })
}

test "a leaflet moves to a smaller paper only once its stock runs out" with scenarios {
  with_server(() => {
    team = new_team("ann")
    team.write_one("papers/b5", `{"capacity":40}`)
    team.write(bandage())
    expect team.plan().text_at("leaflets.0.paper") == "a5"

    id = stocked(team).id
    team.write_one("papers/a6", `{"capacity":10}`)
    expect team.outline() == "IE+US 1" and team.plan().text_at("leaflets.0.id") == id

    team.count(id, 0)
    expect team.outline() == "IE+US 1" and team.plan().text_at("leaflets.0.paper") == "a6"
    expect team.plan().json_at("leaflets.0.replaces") == json.encode([id])
  })
}

test "a country that's dropped and put back gets its stock again at the next release"
    with scenarios {
  with_server(() => {
    device = stocked(team_with(bandage()))
    team = device.team
    team.write_statement("intro", saying(intro, ["IE"], []))
    team.delete("countries/US")
    expect device.share() == "on_hold: takes 0, prints 0, lacks 1000"

    released = team.release()
    expect released.text_at("stock.0.action") == "keep"
    expect released.json_at("stock.0.usable_in") == `["IE"]`
    expect released.json_at("stock.0.withdrawn_in") == `["US"]`
    expect device.share() == "404 not_released"

    team.write(bandage())
    expect device.share() == "404 not_released"
    _ = team.release()
    expect device.share() == "usable: takes 1000, prints 0, lacks 0"
  })
}
