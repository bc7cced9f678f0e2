// What a ban covers, for how long, and what the plan says when one is lifted.
import json
import server/scenarios { Reply, kill, start }
import ../main { with_server }
import ../requirements { Name, Translation, Wording }
import ../samples { bandage, for_children, inhaler, intro, saying, statement_of }
import ./helpers { Stocked, Team, hire, pump_team, stocked, team_with }

// What the distributor is told of the stock, and how many copies their share prints.
fn Stocked.in_america(self) -> Text {
  supply = @importer.get("{@team.path}/countries/US/leaflet")
  share = @importer.get("{@team.path}/countries/US/share")
  expect supply.text_at("stock.0.leaflet_id") == @id
  expect share.int_at("unmet") == 0
  "{supply.text_at("stock.0.status")}, prints {share.int_at("to_print")}"
}

// A statement that US forbids, whose text weighs this many bytes.
fn Team.write_heavy(self, name: Name, letter: Str, weight: Int) -> Reply {
  @put_statement(name, saying(letter.repeat(weight - 100), [], ["US"]))
}

fn Team.lifted_bans(self) -> Text {
  bans = json.parse(@plan().body)
    .at("lifted_bans")
    .items()
    .map(ban => { "{ban.at("country").text()} {ban.at("statement").text()}" })

  bans.join(", ")
}

// ## Forbidden wording

test "stock is withdrawn when its words are forbidden under a new name" with scenarios {
  with_server(() => {
    team = team_with(inhaler())
    Team { path, manager, .. } = team
    importer = hire(manager, path, "us", `{"role":"distributor","countries":["US"]}`)
    expect team.outline() == "IE+US 2"
    id = team.release_first(out_of: 1)
    team.count(id, 5_000)

    team.delete("statements/kids")
    team.write_statement("paediatric", saying(for_children, ["IE"], ["US"]))
    expect manager.get("{path}/stock").json_at("stock.0.usable_in") == "[]"
    expect manager.get("{path}/stock").json_at("stock.0.on_hold_in") == `["IE","US"]`

    expect team.outline() == "IE 2, US 1"
    second = team.release()
    for at in 0..2 {
      expect second.json_at("leaflets.{at}.needs_printing") == "true"
    }

    expect second.text_at("stock.0.action") == "discard"
    expect second.json_at("stock.0.withdrawn_in") == `["IE","US"]`
    expect importer.get("{path}/countries/US/leaflet").json_at("stock")
      == `[{"leaflet_id":"ID","status":"unusable"}]`.replace("ID", id)
  })
}

test "forbidden words split a leaflet whatever their length, but only if they're exact"
    with scenarios {
  with_server(() => {
    team = team_with(inhaler())
    var paediatric = statement_of([("en", for_children, 3)], [], ["US"])
    team.write_statement("paediatric", paediatric)
    expect team.outline() == "IE 2, US 1"

    for near in ["Safe for children", "safe for children.", "Safe for children. ", "children."] {
      paediatric.translations["en"].text = near
      team.write_statement("paediatric", paediatric)
      expect team.outline() == "IE+US 2"
    }
  })
}

test "forbidden words split a leaflet in any language, but only if they'd be printed"
    with scenarios {
  with_server(() => {
    team = team_with(inhaler())
    team.write_one("countries/DE", `{"languages":["de"]}`)
    var mark = statement_of([("de", "CE 0123", 1)], ["DE"], [])
    team.write_statement("mark", mark)
    team.write_statement("ce", saying("CE 0123", [], ["US"]))
    expect team.outline() is "DE 1, IE+US 2" | "DE+IE 3, US 1"

    mark.translations["de"].text = "CE-Zeichen 0123"
    mark.translations["en"] = Translation { text: "CE 0123", lines: 1 }
    team.write_statement("mark", mark)
    expect team.outline() == "DE+IE+US 3"
  })
}

test "a country that needs words that it forbids blocks the plan and the release" with scenarios {
  with_server(() => {
    team = team_with(inhaler())
    approval = json.object().put("version", team.plan().int_at("version") + 3).finish()
    team.write_statement("kids", saying(for_children, ["IE", "US"], []))
    team.write_statement("paediatric", saying(for_children, [], ["US"]))
    team.write_statement("under-12", saying(for_children, [], ["US"]))
    for reply in [team.plan(), team.approve(approval)] {
      expect reply.status() == 409 and reply.text_at("error") == "blocked"
      expect reply.json_at("problems")
        == `[{"problem":"forbidden_wording","country":"US","statement":"kids","language":"en"}]`
    }
  })
}

test "a ban misses a text whose accent is encoded another way" with scenarios {
  with_server(() => {
    team = team_with(bandage())
    team.write_statement("latex", saying("Sin l\u{e1}tex.", [], ["US"]))
    team.write_statement("rubber", saying("Sin la\u{301}tex.", ["IE"], []))
    expect team.outline() == "IE+US 2"
    team.write_statement("rubber", saying("Sin l\u{e1}tex.", ["IE"], []))
    expect team.outline() == "IE 2, US 1"
  })
}

test "a ban doesn't cover a leaflet's mark" with scenarios {
  with_server(() => {
    device = stocked(team_with(bandage()))
    Stocked { team, id, .. } = device
    sheet = team.sheet(id)
    team.write_statement("mark", saying("REF {id}", [], ["US"]))
    released = team.release()
    expect released.text_at("stock.0.action") == "keep"
    expect released.json_at("stock.0.usable_in") == `["IE","US"]`
    expect team.sheet(id).body == sheet.body
    expect device.share() == "usable: takes 1000, prints 0, lacks 0"
  })
}

// ## Kept wordings

test "recalled stock stays recalled as its statement is reworded, until the ban is lifted"
    with scenarios {
  with_server(() => {
    recall = stocked(team_with(inhaler()))
    team = recall.team
    team.delete("statements/kids")
    for text in [for_children[..], "Safe for children over 3.", "Safe for children over 6."] {
      team.write_statement("children", saying(text, ["IE"], ["US"]))
      expect team.lifted_bans() == ""
      expect team.release().text_at("stock.0.action") == "discard"
      expect recall.in_america() == "unusable, prints 1000"
      kill()
      start([])
    }

    team.write_statement("claim", saying(for_children, ["US"], []))
    expect team.plan().status() == 409 and team.plan().text_at("error") == "blocked"
    expect team.plan().json_at("problems")
      == `[{"problem":"forbidden_wording","country":"US","statement":"claim","language":"en"}]`

    team.delete("statements/claim")
    team.write_statement("children", saying("Safe for children over 6.", ["IE"], []))
    expect team.plan().json_at("lifted_bans") == `[{"country":"US","statement":"children"}]`
    expect team.plan().text_at("stock.0.action") == "use_up"
    expect team.release().json_at("stock.0.usable_in") == `["US"]`
    expect team.plan().json_at("lifted_bans") == "[]"

    // The old wordings went with the old ban.
    team.write_statement("children", saying("Safe for children over 6.", ["IE"], ["US"]))
    _ = team.release()
    expect recall.in_america() == "usable, prints 0"
  })
}

test "a kept wording splits a leaflet, and isn't shown in the requirements" with scenarios {
  with_server(() => {
    team = stocked(team_with(inhaler())).team
    var requirements = inhaler()
    requirements.statements["kids"] = saying(for_children, ["IE"], ["US"])
    team.write(requirements)
    _ = team.release()

    requirements.statements["kids"] = saying("Safe for children over 3.", [], ["US"])
    team.write(requirements)
    expect team.read() == requirements
    expect not team.writer.get("{team.path}/requirements").contains(for_children)

    team.write_statement("claim", saying(for_children, ["IE"], []))
    expect team.outline() == "IE 2, US 1"
  })
}

test "each kept wording that a statement no longer has counts once toward the 8 MB" with scenarios {
  set_time_limit(2m)
  with_server(() => {
    team = team_with(inhaler())
    var twice = saying("a".repeat(400_000 - 100), [], ["US"])
    twice.translations["fr"] = twice.translations["en"]
    team.write_statement("heavy", twice)
    _ = team.release()
    for letter in ["b", "c", "d", "e", "f", "g", "h", "i"] {
      expect team.write_heavy("heavy", letter, 900_000).status() == 204
      _ = team.release()
    }

    // The inhaler's own texts weigh 234 bytes.
    room = 8_000_000 - 234 - 400_000 - 8 * 900_000
    expect team.write_heavy("heavy", "j", room + 1).text_at("error") == "too_much_text"
    expect team.write_heavy("other", "j", room + 1).text_at("error") == "too_much_text"
    expect team.write_heavy("heavy", "j", room).status() == 204
    _ = team.release()
    expect team.write_heavy("heavy", "b", 900_000).status() == 204

    // They count until a release lifts the ban.
    team.write_statement("heavy", saying("b".repeat(900_000 - 100), [], []))
    expect team.write_heavy("other", "k", 101).text_at("error") == "too_much_text"
    _ = team.release()
    expect team.write_heavy("other", "k", 900_000).status() == 204
  })
}

// ## Lifted bans

test "the plan lists each ban that it would lift, and no other reply does" with scenarios {
  with_server(() => {
    team = stocked(team_with(inhaler())).team
    banned = saying(for_children, ["IE"], ["US"])
    team.write_statement("kids", banned)
    _ = team.release()

    from_old_copy = statement_of([("en", for_children, 2)], ["IE"], [])
    team.write_statement("kids", from_old_copy)
    expect team.lifted_bans() == "US kids"
    team.write_statement("kids", banned)
    expect team.lifted_bans() == ""

    team.write_statement("zinc", saying("Contains zinc.", [], ["US", "IE"]))
    _ = team.release()
    team.write_statement("kids", saying(for_children, ["IE"], []))
    team.write_statement("zinc", saying("Contains zinc.", [], []))
    team.write_statement("intro", saying(intro, ["IE"], []))
    team.delete("statements/zinc")
    team.delete("countries/US")
    expect team.lifted_bans() == "IE zinc, US kids, US zinc"

    expect not team.writer.get("{team.path}/plan/print-order").contains("lifted_bans")
    expect not team.release().contains("lifted_bans")
    expect not team.writer.get("{team.path}/revisions").contains("lifted_bans")
  })
}

test "renaming a forbidden statement lifts its ban, and loses its kept wordings" with scenarios {
  with_server(() => {
    team = stocked(team_with(inhaler())).team
    over_three: Wording = "Safe for children over 3."
    for text in [for_children, over_three] {
      team.write_statement("kids", saying(text, ["IE"], ["US"]))
      _ = team.release()
    }

    team.write_statement("children", saying(over_three, ["IE"], ["US"]))
    team.write_statement("kids", saying(over_three, ["IE"], []))
    team.delete("statements/kids")
    expect team.plan().text_at("stock.0.action") == "use_up"
    expect team.plan().json_at("stock.0.usable_in") == `["US"]`
    expect team.lifted_bans() == "US kids"

    // Until that's released, the old name can have them back.
    team.write_statement("kids", saying("Not for children.", [], ["US"]))
    team.write_statement("claim", saying(for_children, ["US"], []))
    expect team.plan().text_at("problems.0.problem") == "forbidden_wording"
  })
}

test "a renamed statement's stock stays recalled if the old name keeps its ban" with scenarios {
  with_server(() => {
    device = stocked(team_with(inhaler()))
    team = device.team
    over_three: Wording = "Safe for children over 3."
    for text in [for_children, over_three] {
      team.write_statement("kids", saying(text, ["IE"], ["US"]))
      _ = team.release()
    }

    team.write_statement("children", saying(over_three, ["IE"], ["US"]))
    team.write_statement("kids", saying(over_three, [], ["US"]))
    expect team.plan().json_at("lifted_bans") == "[]"
    expect team.release().text_at("stock.0.action") == "discard"
    expect device.share() == "usable: takes 0, prints 1000, lacks 0"
  })
}

test "a first plan lifts no ban" with scenarios {
  with_server(() => {
    expect pump_team("ann").plan().json_at("lifted_bans") == "[]"
  })
}
