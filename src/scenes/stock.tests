// Counting stock, and what becomes of it as the requirements change.
import server/scenarios
import ../main { with_server }
import ../samples { pump_with_new_french }
import ./helpers { Team, pump_team }

test "stock is kept, then held, used up and discarded as the wording changes" with scenarios {
  with_server(() => {
    team = pump_team("ann")
    Team { path, manager, .. } = team
    id = team.release_first(out_of: 2)
    team.count(id, 500)
    unchanged = team.release()
    expect unchanged.text_at("stock.0.action") == "keep"
    expect unchanged.json_at("leaflets.0.needs_printing") == "false"

    var reworded = pump_with_new_french()
    team.write(reworded)
    expect manager.get("{path}/stock").json_at("stock.0.usable_in") == `["DE"]`
    expect manager.get("{path}/stock").json_at("stock.0.on_hold_in") == `["CH","FR"]`

    reissued = team.release()
    expect reissued.text_at("stock.0.action") == "use_up"
    expect reissued.json_at("stock.0.usable_in") == `["DE"]`
    expect manager.get("{path}/stock").json_at("stock.0.on_hold_in") == "[]"

    reworded.statements["latex"].translations["de"].text = "neu"
    team.write(reworded)
    expect team.release().text_at("stock.0.action") == "discard"

    team.count(id, 0)
    expect team.release().int_at("stock.size") == 0
  })
}

test "a count has to be of a released leaflet, and outdates the plan" with scenarios {
  with_server(() => {
    team = pump_team("ann")
    id = team.release_first(out_of: 2)
    team.count(id, 500)
    expect team.manager.put("{team.path}/stock/unknown", `{"copies":1}`).status() == 404
    expect team.manager.put("{team.path}/stock/{id}", `{"copies":-1}`).status() == 400
    expect team.writer.put("{team.path}/stock/{id}", `{"copies":1}`).status() == 403

    approval = team.approval()
    team.count(id, 0)
    expect team.approve(approval).text_at("error") == "stale_plan"
  })
}
