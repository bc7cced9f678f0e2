// What a distributor is told of their country's leaflet and its stock.
import json
import server/scenarios
import ../main { with_server }
import ../requirements { Country }
import ../samples { european, pump_with, pump_with_mark_banned_in, pump_with_new_french }
import ./helpers { Team, hire, pump_team }

test "a distributor gets the released leaflet of their own country alone" with scenarios {
  with_server(() => {
    team = pump_team("ann")
    Team { path, distributor, writer, .. } = team
    expect distributor.get("{path}/countries/DE/leaflet").text_at("error") == "not_released"

    id = team.release_first(out_of: 2)
    team.count(id, 500)
    own = distributor.get("{path}/countries/DE/leaflet")
    expect own.text_at("leaflet_id") == id and own.json_at("leaflet") == json.encode(european())
    expect own.text_at("status") == "usable" and own.text_at("stock.0.status") == "usable"
    expect distributor.get("{path}/countries/US/leaflet").status() == 403
    expect writer.get("{path}/countries/US/leaflet").text_at("stock.0.status") == "unusable"
    expect writer.get("{path}/countries/JP/leaflet").text_at("error") == "not_released"
  })
}

test "a distributor hears of a new ban before its leaflet is split off" with scenarios {
  with_server(() => {
    team = pump_team("ann")
    (id, german) = (team.release_first(out_of: 2), "{team.path}/countries/DE/leaflet")
    team.count(id, 500)
    team.write(pump_with_mark_banned_in("DE"))

    held = team.distributor.get(german)
    expect held.int_at("revision") == 1 and held.text_at("leaflet_id") == id
    expect held.text_at("status") == "on_hold" and held.text_at("stock.0.status") == "on_hold"

    expect team.release().json_at("stock.0.usable_in") == `["CH","FR"]`
    split = team.distributor.get(german)
    expect split.int_at("revision") == 2 and not split.contains("ce-mark")
    expect split.text_at("status") == "usable" and split.text_at("stock.0.status") == "unusable"
  })
}

test "a distributor sees stock that suits their country, or that a revision named for it"
    with scenarios {
  with_server(() => {
    team = pump_team("ann")
    american = "{team.path}/countries/US/leaflet"
    importer = hire(team.manager, team.path, "us", `{"role":"distributor","countries":["US"]}`)
    team.write(pump_with("ce-mark", it => it.forbidden_in.clear()))
    shared = team.release_first(out_of: 1)
    team.count(shared, 500)
    team.write(pump_with("latex", it => it.translations["en"].text = "new"))
    expect importer.get(american).text_at("stock.0.status") == "on_hold"

    // It was theirs two revisions ago, so they may still have copies.
    (_, _) = (team.release(), team.release())
    expect importer.get(american).json_at("stock")
      == `[{"leaflet_id":"ID","status":"unusable"}]`.replace("ID", shared)

    // Austria was never issued it. It can use it up, and is then told to stop.
    austrian = "{team.path}/countries/AT/leaflet"
    alpine = hire(team.manager, team.path, "at", `{"role":"distributor","countries":["AT"]}`)
    team.write_one("countries/AT", `{"languages":["de"]}`)
    var requirements = pump_with("latex", it => it.translations["en"].text = "new")
    requirements.statements["latex"].required_in.add("AT")
    team.write(requirements)
    expect team.release().json_at("stock.0.usable_in") == `["AT","CH","DE","FR"]`
    expect alpine.get(austrian).text_at("leaflet_id") != shared
    expect alpine.get(austrian).text_at("stock.0.status") == "usable"

    requirements.statements["ce-mark"].forbidden_in.add("AT")
    team.write(requirements)
    _ = team.release()
    expect alpine.get(austrian).text_at("stock.0.status") == "unusable"
  })
}

test "a distributor is told to stop using stock that was counted between revisions" with scenarios {
  with_server(() => {
    team = pump_team("ann")
    id = team.release_first(out_of: 2)

    // Austria joins as the leaflet is reissued, and only then are the old copies counted.
    austrian = "{team.path}/countries/AT/leaflet"
    alpine = hire(team.manager, team.path, "at", `{"role":"distributor","countries":["AT"]}`)
    var requirements = pump_with_new_french()
    requirements.countries["AT"] = Country { languages: ["de"] }
    requirements.statements["latex"].required_in.add("AT")
    team.write(requirements)
    _ = team.release()
    team.count(id, 500)
    expect alpine.get(austrian).text_at("stock.0.status") == "usable"

    requirements.statements["ce-mark"].forbidden_in.add("AT")
    team.write(requirements)
    for _ in 0..2 {
      _ = team.release()
      expect alpine.get(austrian).json_at("stock")
        == `[{"leaflet_id":"ID","status":"unusable"}]`.replace("ID", id)
    }
  })
}
