// Writing and deleting papers, countries and statements.
import server/scenarios
import ../main { with_server }
import ../samples { pump, statement_of }
import ./helpers { Team, pump_team }

test "requirements read back, and bad ones change nothing" with scenarios {
  with_server(() => {
    team = pump_team("ann")
    Team { path, writer, approver, .. } = team
    for (part, body) in [
      ("papers/small", `{"capacity":0}`),
      ("countries/DE", `{"languages":[]}`),
      ("countries/DE", `{"languages":["de","de"]}`),
      ("countries/DE", `{"languages":["DE"]}`),
      ("statements/ce-mark", `{"translations":{},"required_in":[]}`),
      ("statements/ce-mark", `{"translations":{},"required_in":["US"],"forbidden_in":["US"]}`),
      ("statements/ce-mark", `{"translations":{},"required_in":[],"forbidden_in":["UK"]}`),
    ] {
      expect writer.put("{path}/{part}", body).status() == 400
    }

    for translation in [
      `"DE":{"text":"a","lines":1}`,
      `"de":{"text":" ","lines":1}`,
      `"de":{"text":"a","lines":0}`,
    ] {
      body = `{"required_in":[],"forbidden_in":[],"translations":{` + translation + `}}`
      expect writer.put("{path}/statements/latex", body).status() == 400
    }

    expect approver.put("{path}/papers/small", `{"capacity":5}`).status() == 403
    expect team.read() == pump()
  })
}

test "deleting something never lifts a ban" with scenarios {
  with_server(() => {
    team = pump_team("ann")
    Team { path, writer, .. } = team
    team.delete("statements/latex")
    expect writer.delete("{path}/statements/latex").status() == 404
    expect writer.delete("{path}/statements/ce-mark").text_at("error") == "still_forbidden"
    expect writer.delete("{path}/countries/US").text_at("error") == "country_in_use"

    team.write_statement("ce-mark", statement_of([], [], []))
    team.delete("countries/US")
    team.delete("statements/ce-mark")
  })
}
