// A released leaflet as the printer gets it.
import server/scenarios { anonymous, kill, start, stored_rows }
import ../main { with_server }
import ../requirements { CountryCode, Language, Lines, Requirements, Wording }
import ../samples { gloves, statement_of }
import ./helpers { Team, new_team, team_with }

fn a5_team(name: Str, countries: [(CountryCode, Language)]) -> Team {
  team_with(Requirements { ..gloves(countries), statements: Map() }, name)
}

fn Team.write_latex(self, french: Wording, lines: Lines) {
  latex = statement_of([("de", "Enthält Latex.", 1), ("fr", french, lines)], ["DE", "FR"], [])
  @write_statement("latex", latex)
}

// Its leaflet takes 7 lines.
fn catheter_team() -> Team {
  team = a5_team("ann", [("DE", "de"), ("FR", "fr")])
  team.write_latex("Contient du latex.", 2)
  reuse = statement_of(
    [("de", "Nicht wiederverwenden.", 3), ("fr", "Ne pas réutiliser.", 1)],
    ["DE", "FR"],
    [],
  )
  team.write_statement("reuse", reuse)
  team
}

const catheter_sheet = `{"leaflet_id":"ID","paper":"a5","blocks":[{"language":"de","text":"Enthält Latex.","lines":1},{"language":"de","text":"Nicht wiederverwenden.","lines":3},{"language":"fr","text":"Contient du latex.","lines":2},{"language":"fr","text":"Ne pas réutiliser.","lines":1},{"text":"REF ID","lines":1}],"lines":8}`

test "a released leaflet's sheet outlasts edits, releases, a restart and its paper" with scenarios {
  with_server(() => {
    team = catheter_team()
    Team { path, writer, .. } = team
    first = team.release_first(out_of: 1)
    expect team.sheet(first).body == catheter_sheet.replace("ID", first)
    expect writer.get("{path}/revisions/1").int_at("leaflets.0.lines") == 7

    team.write_latex("Contient du latex naturel.", 3)
    second = team.plan().text_at("leaflets.0.id")
    expect team.sheet(second).status() == 404
    expect team.release_first(out_of: 1) == second
    reissued = team.sheet(second)
    expect reissued.json_at("blocks.2")
      == `{"language":"fr","text":"Contient du latex naturel.","lines":3}`
    expect reissued.json_at("blocks.4") == `{"text":"REF ID","lines":1}`.replace("ID", second)
    expect reissued.int_at("blocks.size") == 5 and reissued.int_at("lines") == 9
    expect team.sheet(first).body == catheter_sheet.replace("ID", first)

    kill()
    start([])
    expect team.sheet(first).body == catheter_sheet.replace("ID", first)

    // The order doesn't wait for an edit to the papers.
    team.forecast("DE", 1_000)
    team.write_one("papers/a4", `{"capacity":80}`)
    team.delete("papers/a5")
    expect writer.get("{path}/print-order").json_at("print")
      == `[{"leaflet_id":"ID","paper":"a5","copies":1000}]`.replace("ID", second)
    expect team.sheet(second).body == reissued.body

    third = team.plan().text_at("leaflets.0.id")
    expect third != first and third != second
    expect writer.get("{path}/plan/print-order").json_at("print")
      == `[{"leaflet_id":"ID","paper":"a4","copies":1000}]`.replace("ID", third)
  })
}

test "a sheet is allowed and refused as its leaflet is, and changes nothing" with scenarios {
  with_server(() => {
    (team, rival) = (catheter_team(), new_team("bo"))
    _ = team.release_first(out_of: 1)
    team.write_latex("Contient du latex naturel.", 3)
    id = team.release_first(out_of: 1)
    (released, unknown) = ("{team.path}/leaflets/{id}", "{team.path}/leaflets/9d736f5893afdd88")
    before = stored_rows()
    for member in [team.manager, team.writer, team.approver] {
      expect member.get("{released}/sheet").text_at("leaflet_id") == id
    }

    for (caller, leaflet, status) in [
      (team.distributor, released, 403),
      (team.distributor, unknown, 403),
      (team.writer, unknown, 404),
      (rival.manager, released, 404),
      (rival.manager, "{rival.path}/leaflets/{id}", 404),
      (anonymous(), released, 401),
    ] {
      refused = caller.get("{leaflet}/sheet")
      expect refused.status() == status and refused.body == caller.get(leaflet).body
    }

    expect stored_rows() == before
  })
}

test "a sheet goes by language and then by name, and has only what its leaflet does"
    with scenarios {
  with_server(() => {
    team = a5_team("bo", [("BR", "pt-br"), ("PT", "pt")])
    team.write_statement(
      "2-use",
      statement_of([("pt-br", "Use", 1), ("pt", "Utilize", 1)], ["BR", "PT"], []),
    )
    team.write_statement(
      "10-ce",
      statement_of([("pt-br", "Marca CE", 1), ("pt", "CE", 1)], ["PT"], []),
    )
    id = team.release_first(out_of: 1)
    expect team.sheet(id).body
      == `{"leaflet_id":"ID","paper":"a5","blocks":[{"language":"pt","text":"CE","lines":1},{"language":"pt","text":"Utilize","lines":1},{"language":"pt-br","text":"Use","lines":1},{"text":"REF ID","lines":1}],"lines":4}`.replace(
        "ID",
        id,
      )
    expect team.sheet(catheter_team().release_first(out_of: 1)).status() == 404
  })
}

test "a sheet keeps a repeated text, and its line break" with scenarios {
  with_server(() => {
    team = a5_team("ann", [("GB", "en")])
    storage = statement_of([("en", "Keep dry.\nKeep cool.", 2)], ["GB"], [])
    for name in ["a", "b"] { team.write_statement(name, storage) }
    id = team.release_first(out_of: 1)
    block = `{"language":"en","text":"Keep dry.\nKeep cool.","lines":2}`
    mark = `{"text":"REF ID","lines":1}`.replace("ID", id)
    expect team.sheet(id).json_at("blocks") == "[{block},{block},{mark}]"
    expect team.sheet(id).int_at("lines") == 5
  })
}

test "a leaflet that fills its paper has no mark, even once that paper has grown" with scenarios {
  with_server(() => {
    team = a5_team("ann", [("GB", "en")])
    team.write_statement("a", statement_of([("en", "Keep dry.", 40)], ["GB"], []))
    full = team.release_first(out_of: 1)
    unmarked = `{"leaflet_id":"ID","paper":"a5","blocks":[{"language":"en","text":"Keep dry.","lines":40}],"lines":40}`
    expect team.sheet(full).body == unmarked.replace("ID", full)

    team.write_one("papers/a5", `{"capacity":41}`)
    roomy = team.release_first(out_of: 1)
    expect team.sheet(roomy).text_at("blocks.1.text") == "REF {roomy}"
    expect team.sheet(roomy).int_at("lines") == 41
    expect team.sheet(full).body == unmarked.replace("ID", full)
  })
}
