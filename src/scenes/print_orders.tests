// Print orders, their previews and each country's share.
import json
import server/scenarios { Reply, kill, start }
import ../main { with_server }
import ../model { Plan }
import ../print_order { Amount, Order }
import ../requirements { Country, Language, Requirements, Wording }
import ../samples { bandage, for_children, gloves, saying }
import ./helpers { Team, team_with }

// A device whose leaflets a test knows by letter.
type Shop { team: Team, requirements: Requirements, ids: Map<Text, Text> = Map() }

fn new_shop(requirements: Requirements) -> Shop {
  Shop { team: team_with(requirements), requirements }
}

fn Shop.revise(edit self, change: fn(edit Requirements)) {
  change(edit @requirements)
  @team.write(@requirements)
}

fn Shop.reword(edit self, language: Language, text: Wording) {
  @revise(it => it.statements["latex"].translations[language].text = text)
}

// Gives this letter to the plan's one leaflet that has none yet.
fn Shop.name_planned(edit self, letter: Str) {
  planned = json.decode<Plan>(@team.plan().body).contents.keys()
  [id] = planned.filter(it => not @ids.values().has(it)) else panic("one leaflet is new")
  @ids[letter] = id
}

fn Shop.release(edit self, letter: Str) {
  @name_planned(letter)
  _ = @team.approve_as_previewed(@team.approval())
}

fn Shop.count(self, letter: Str, copies: Int) { @team.count(@ids[letter], copies) }

fn Shop.forecast(self, demand: [(Str, Int)]) {
  for (code, copies) in demand { @team.forecast(code, copies) }
}

fn Shop.get(self, part: Str) -> Reply { @team.writer.get("{@team.path}/{part}") }

// The order in a few words, with each list's leaflets in order of letter.
fn Shop.outline(self, part: Str) -> List<Text> {
  reply = @get(part)
  expect reply.status() == 200
  order = json.decode<Order>(reply.body)
  printed = order.print.map(run => Amount { leaflet_id: run.leaflet_id, copies: run.copies })
  expect order.print.all(run => run.paper == "a5")
  shares = order.countries.map(it => {
    "{it.country} {it.status.name}: takes {@spell(it.from_stock)}, prints {it.to_print}, lacks {it.unmet}"
  })

  shares + ["print {@spell(printed)}", "left {@spell(order.left_over)}"]
}

fn Shop.spell(self, amounts: [Amount]) -> Text {
  expect amounts.map(amount => copy amount.leaflet_id).is_sorted()
  words = amounts.map(amount => {
    letter = @ids.keys().first_where(it => @ids[it] == amount.leaflet_id) else panic("it's named")
    "{letter} {amount.copies}"
  })

  if words.is_empty() { "none" } else { words.sorted().join(" + ") }
}

test "an order follows the stock, an edit, a release and the demand" with scenarios {
  with_server(() => {
    var shop = new_shop(gloves([("AT", "de"), ("DE", "de"), ("FR", "fr")]))
    team = copy shop.team
    approval = team.approval()
    shop.name_planned("L")
    shop.forecast([("AT", 1_000), ("DE", 3_000), ("FR", 2_000)])
    unreleased = shop.get("print-order")
    expect unreleased.status() == 404 and unreleased.text_at("error") == "not_released"
    expect shop.outline("plan/print-order").last_items(2) == ["print L 6000", "left none"]
    _ = team.approve_as_previewed(approval)
    expect shop.get("print-order").int_at("revision") == 1
    expect shop.outline("print-order").last_items(2) == ["print L 6000", "left none"]
    shop.count("L", 5_000)
    expect shop.outline("print-order").last_items(2) == ["print L 1000", "left none"]

    // The French changes.
    shop.reword("fr", "nouveau")
    german: List<Text> = [
      "AT usable: takes L 1000, prints 0, lacks 0",
      "DE usable: takes L 3000, prints 0, lacks 0",
    ]
    expect shop.outline("print-order")
      == german + ["FR on_hold: takes none, prints 0, lacks 2000", "print none", "left L 1000"]
    shop.release("M")
    expect shop.get("print-order").int_at("revision") == 2
    expect shop.outline("print-order")
      == german + ["FR usable: takes none, prints 2000, lacks 0", "print M 2000", "left L 1000"]

    // The old leaflet is still used first once the new one is printed.
    shop.count("M", 10_000)
    french = "FR usable: takes M 2000, prints 0, lacks 0"
    expect shop.outline("print-order") == german + [french, "print none", "left L 1000 + M 8000"]
    share = `{"revision":2,"country":"DE","demand":3000,"status":"usable","from_stock":[{"leaflet_id":"ID","copies":3000}],"to_print":0,"unmet":0}`
    expect team.distributor.get("{team.path}/countries/DE/share").body
      == share.replace("ID", shop.ids["L"])
    for part in ["countries/FR/share", "demand", "print-order", "plan/print-order"] {
      expect team.distributor.get("{team.path}/{part}").status() == 403
    }

    // A launch is forecast, and Austria needs no more.
    shop.forecast([("JP", 700), ("AT", 0)])
    kill()
    start([])
    expect shop.get("demand").json_at("demand") == `{"DE":3000,"FR":2000,"JP":700}`
    launch = "JP not_released: takes none, prints 0, lacks 700"
    expect shop.outline("print-order")
      == [german[1], french, launch, "print none", "left L 2000 + M 8000"]

    japanese = shop.get("countries/JP/share")
    expect japanese.status() == 404 and japanese.text_at("error") == "not_released"
    expect shop.get("countries/AT/share").body
      == `{"revision":2,"country":"AT","demand":0,"status":"usable","from_stock":[],"to_print":0,"unmet":0}`

    before = shop.get("print-order")
    team.write_one("countries/IT", `{"languages":["it"]}`)
    blocked = shop.get("plan/print-order")
    expect blocked.status() == 409 and blocked.text_at("error") == "blocked"
    expect blocked.body == team.plan().body
    expect shop.get("print-order").body == before.body
  })
}

test "old batches that suit different countries are shared so that none is wasted" with scenarios {
  with_server(() => {
    var shop = new_shop(gloves([("DE", "de"), ("FR", "fr"), ("IT", "it")]))
    shop.release("A")
    shop.reword("de", "neu")
    shop.reword("it", "nuovo")
    shop.release("B")
    shop.reword("de", "latex in de")
    shop.release("C")
    for letter in ["A", "B"] { shop.count(letter, 3_000) }
    shop.forecast([("DE", 1_000), ("FR", 3_000), ("IT", 2_000)])
    expect shop.outline("print-order") == [
      "DE usable: takes A 1000, prints 0, lacks 0",
      "FR usable: takes A 2000 + B 1000, prints 0, lacks 0",
      "IT usable: takes B 2000, prints 0, lacks 0",
      "print none",
      "left none",
    ]

    for code in ["DE", "FR", "IT"] { shop.team.forecast(code, 1_000_000_000) }
    expect shop.outline("print-order").last_items(2) == ["print C 2999994000", "left none"]
  })
}

test "stock goes first to a country that can't print, and then to the one that owns it"
    with scenarios {
  with_server(() => {
    var requirements = bandage()
    requirements.countries["GB"] = Country { languages: ["en"] }
    requirements.statements["intro"].required_in.add("GB")
    var shop = new_shop(requirements)
    shop.release("P")
    shop.revise(it => it.statements["kids"] = saying(for_children, ["IE"], []))
    shop.release("Q")
    shop.count("P", 1_000)
    shop.forecast([("GB", 1_000), ("US", 1_500)])
    shop.revise(it => it.statements["kids"] = saying(for_children, ["IE"], ["US"]))
    expect shop.outline("print-order") == [
      "GB usable: takes none, prints 1000, lacks 0",
      "US on_hold: takes P 1000, prints 0, lacks 500",
      "print Q 1000",
      "left none",
    ]

    expect shop.outline("plan/print-order").last_items(2) == ["print P 1500", "left none"]
    expect json.decode<Order>(shop.get("plan/print-order").body).countries.all(it => it.unmet == 0)

    _ = shop.team.approve_as_previewed(shop.team.approval())
    for letter in ["P", "Q"] { shop.count(letter, 5_000) }
    american = "US usable: takes P 1500, prints 0, lacks 0"
    expect shop.outline("print-order") == [
      "GB usable: takes P 1000, prints 0, lacks 0",
      american,
      "print none",
      "left P 2500 + Q 5000",
    ]
    shop.count("P", 2_000)
    expect shop.outline("print-order") == [
      "GB usable: takes P 500 + Q 500, prints 0, lacks 0",
      american,
      "print none",
      "left Q 4500",
    ]
  })
}

test "a claim that no country requires is used up, and isn't printed after the next release"
    with scenarios {
  with_server(() => {
    var requirements = bandage()
    requirements.statements["mri"] = saying("MRI safe.", ["IE", "US"], [])
    var shop = new_shop(requirements)
    shop.release("L")
    shop.count("L", 1)
    shop.forecast([("US", 100_000)])
    shop.revise(it => it.statements["mri"] = saying("MRI safe.", ["IE"], []))
    expect shop.team.plan().text_at("stock.0.action") == "keep"

    shop.revise(it => it.statements["mri"] = saying("MRI safe.", [], []))
    share = "US usable: takes L 1, prints 99999, lacks 0"
    expect shop.outline("print-order") == [share, "print L 99999", "left none"]
    expect shop.team.outline() == "IE+US 1"
    plan = shop.team.plan()
    expect plan.json_at("leaflets.0.needs_printing") == "true"
    expect plan.json_at("leaflets.0.replaces") == json.encode([shop.ids["L"]])
    expect plan.text_at("stock.0.action") == "use_up"
    expect plan.json_at("stock.0.usable_in") == `["IE","US"]`

    shop.release("M")
    expect shop.outline("print-order") == [share, "print M 99999", "left none"]
  })
}
