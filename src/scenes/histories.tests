// Drawn histories of edits, counts, releases and restarts, whose every reply is compared with the
// model's. The choices are few, so that steps often undo each other and old stock comes back into
// use.
import json
import random
import server/scenarios { TestClient, kill, start }
import ../leaflet { Leaflet }
import ../main { with_server }
import ../model { Model, Plan, Shelf }
import ../print_order { Order, Share }
import ../requirements {
  Country, CountryCode, Language, Name, Paper, Requirements, Statement, Translation, Wording,
}
import ../samples { gloves, pump, saying, statement_of, translated }
import ../sheet { Sheet }
import ../stock { Supply }
import ./helpers { Team, hire, team_with }

const drawn_codes: List<CountryCode> = ["CH", "DE", "FR", "US"]
const drawn_languages: List<Language> = ["de", "en", "fr"]
const drawn_statements: List<Name> = ["battery", "ce-mark", "latex"]
const drawn_papers: List<Name> = ["large", "small"]

// `exporter` is a distributor for every country, and `reviewed` is the plan that the approver last
// looked at. `drafts` has all the requirements so far that could be printed. `shown` has the stock
// that the exporter has seen listed for each country, until it runs out.
type History {
  team: Team,
  exporter: TestClient,
  rng: random.Rng,
  model: Model,
  drafts: List<Requirements> = [],
  reviewed: Plan? = none,
  is_review_stale: Bool = false,
  shown: Set<(CountryCode, Text)> = Set(),
}

fn new_history(requirements: Requirements, seed: u32) -> History {
  team = team_with(requirements)
  everywhere = `{"role":"distributor","countries":["CH","DE","FR","US"]}`
  exporter = hire(team.manager, team.path, "exporter", everywhere)
  History { team, exporter, rng: random.new(seed), model: Model { latest: requirements } }
}

// ## Steps

fn History.pick<T: Copy + Owned>(edit self, choices: [T]) -> T { choices[@rng.below(choices.size)] }

fn History.take_step(edit self) {
  before = copy @model
  if not before.is_blocked() { @drafts.push_unique(before.latest) }

  // Blocked requirements are usually put right, or most histories would release nothing.
  match @rng.below(if before.is_blocked() { 60 } else { 21 }) {
    0 => @edit_paper()
    1..=2 => @edit_country()
    3..=9 => @edit_statement()
    10..=13 => @count()
    14 => @review()
    15 => @approve()
    16..=18 => {
      @review()
      @approve()
    }
    19 => {
      kill()
      start([])
    }
    else => @restore_draft()
  }

  if @model != before { @is_review_stale = true }
}

// Returns whether it was deleted.
fn History.try_delete(self, part: Str, exists: Bool, is_in_use: Bool) -> Bool {
  status = @team.writer.delete("{@team.path}/{part}").status()
  expect status == if not exists { 404 } else if is_in_use { 409 } else { 204 }
  status == 204
}

fn History.edit_paper(edit self) {
  name = @pick(drawn_papers)
  if @rng.below(4) == 0 {
    if @try_delete("papers/{name}", @model.latest.papers.has(name), false) {
      @model.latest.papers.swap_remove(name)
    }
  } else {
    least = if name == "large" { 50 } else { 20 }
    paper = Paper { capacity: least + 10 * @rng.below(4) }
    @team.write_one("papers/{name}", json.encode(paper))
    @model.latest.papers[name] = paper
  }
}

fn History.edit_country(edit self) {
  code = @pick(drawn_codes)
  is_named =
    @model.latest.statements.any((_, it) => it.required_in.has(code) or it.forbidden_in.has(code))
  if @rng.below(4) == 0 or not is_named {
    if @try_delete("countries/{code}", @model.latest.countries.has(code), is_named) {
      @model.latest.countries.swap_remove(code)
      return
    }
  }

  var languages: List<Language> = [@pick(drawn_languages)]
  languages.push_unique(@pick(drawn_languages))
  @team.write_one("countries/{code}", json.encode(Country { languages }))
  @model.latest.countries[code] = Country { languages }
}

fn History.edit_statement(edit self) {
  (name, language) = (@pick(drawn_statements), @pick(drawn_languages))
  code = @rng.choice(@model.latest.countries.keys()) else return
  approved = translated(name, drawn_languages)
  var statement = @model.latest.statements.get(name)
    else Statement { translations: approved, required_in: Set(), forbidden_in: Set() }
  match @rng.below(17) {
    0..=3 => {
      statement.forbidden_in.swap_remove(code)
      statement.required_in.add(code)
    }
    4..=5 => {
      statement.required_in.swap_remove(code)
      statement.forbidden_in.add(code)
    }
    6 => {
      statement.forbidden_in.swap_remove(code)
      statement.required_in.swap_remove(code)
    }
    7 => statement.translations[language] = Translation { ..approved[language], text: "reworded" }
    8 => statement.translations[language] = Translation { ..approved[language], lines: 9 }
    9 => statement.translations = approved
    10 => { statement.translations.swap_remove(language) }
    11..=15 => {
      // It takes the words of any statement in any language, and a country may then forbid it.
      text = translated(@pick(drawn_statements), [@pick(drawn_languages)]).values()[0].text
      statement.translations[language] = Translation { ..approved[language], text }
      if not statement.required_in.has(code) { statement.forbidden_in.add(code) }
    }
    else => {
      exists = @model.latest.statements.has(name)
      if @try_delete("statements/{name}", exists, not statement.forbidden_in.is_empty()) {
        @model.latest.statements.swap_remove(name)
      }

      return
    }
  }

  @team.write_statement(name, statement)
  @model.latest.statements[name] = statement
}

// Two statements trade three texts, and are required, forbidden, dropped and deleted. So a ban
// often outlasts the words that it began with, which `edit_statement` seldom brings about.
fn History.edit_claim(edit self) {
  texts: List<Wording> = ["Safe.", "Safer.", "Safest."]
  (name, code) = (@pick(drawn_statements[..2]), @pick(@model.latest.countries.keys()))
  var statement = @model.latest.statements.get(name) else saying(@pick(texts), [], [])
  choice = @rng.below(10)
  if choice < 4 {
    statement.translations["en"].text = @pick(texts)
  } else if choice < 9 {
    statement.required_in.swap_remove(code)
    statement.forbidden_in.swap_remove(code)
    if choice < 6 { statement.required_in.add(code) }
    if choice > 6 { statement.forbidden_in.add(code) }
  } else {
    statement.forbidden_in.clear()
  }

  @team.write_statement(name, statement)
  @model.latest.statements[name] = statement
  if choice == 9 {
    @team.delete("statements/{name}")
    @model.latest.statements.swap_remove(name)
  }
}

fn History.restore_draft(edit self) {
  draft = @rng.choice(@drafts) else panic("the pump can be printed")
  if draft == @model.latest { return }
  @team.write(draft)
  for name in @model.latest.statements.keys().filter(it => not draft.statements.has(it)) {
    @team.write_statement(name, statement_of([], [], []))
    @team.delete("statements/{name}")
  }

  for code in @model.latest.countries.keys().filter(it => not draft.countries.has(it)) {
    @team.delete("countries/{code}")
  }

  for name in @model.latest.papers.keys().filter(it => not draft.papers.has(it)) {
    @team.delete("papers/{name}")
  }

  @model.latest = draft
}

fn History.count(edit self) {
  id = @rng.choice(@model.leaflets.keys()) else return
  copies = @pick([0, 100, 100, 500])
  @team.count(id, copies)
  if copies == 0 { @model.copies.swap_remove(id) } else { @model.copies[id] = copies }
}

// This isn't one of the steps, since it mustn't make a review stale. Japan is never a country.
fn History.forecast(edit self) {
  (code, copies) = (@pick(drawn_codes + ["JP"]), @pick([0, 100, 200, 300, 600]))
  @team.forecast(code, copies)
  if copies == 0 { @model.demand.swap_remove(code) } else { @model.demand[code] = copies }
}

fn History.review(edit self) {
  if @model.is_blocked() { return }
  @reviewed = json.decode<Plan>(@team.plan().body)
  @is_review_stale = false
}

fn History.approve(edit self) {
  plan = @reviewed else return
  approval = json.object().put("version", plan.version).finish()
  if @is_review_stale {
    expect @team.approve(approval).text_at("error") == "stale_plan"
  } else {
    expect @model.frees_nothing_unlisted(plan)
    @model.release(plan)
    expect @team.approve_as_previewed(approval).int_at("number") == @model.revisions.size
    for entry in plan.leaflets { @check_sheet(entry.id) }
  }
}

// ## Checks against the model

fn History.check_replies(self) {
  plan = @team.plan()
  if @model.is_blocked() {
    expect plan.text_at("error") == "blocked"
  } else {
    @model.check_plan(json.decode<Plan>(plan.body))
  }

  expect json.decode<Shelf>(@team.manager.get("{@team.path}/stock").body) == @model.shelf()
  for code in drawn_codes { @check_supply(code) }
}

fn History.check_supply(self, code: CountryCode) {
  path = "{@team.path}/countries/{code}/leaflet"
  if code != "DE" { expect @team.distributor.get(path).status() == 403 }
  id = @model.issued_to(code) else {
    expect @exporter.get(path).text_at("error") == "not_released"
    return
  }

  expected = Supply {
    revision: @model.revisions.size,
    leaflet_id: id,
    status: @model.status(id, code),
    leaflet: @model.leaflets[id],
    stock: @model.verdicts(code),
  }

  own = expected.stock.filter(verdict => @model.is_own(verdict.leaflet_id, code))
  expect expected.status is not :unusable
  expect json.decode<Supply>(@team.writer.get(path).body) == expected
  expect json.decode<Supply>(@exporter.get(path).body) == Supply { ..expected, stock: own }
}

fn History.check_order(self) {
  demand = json.parse(@team.writer.get("{@team.path}/demand").body).at("demand")
  expect demand.decode<Map<CountryCode, Int>>() == @model.demand
  reply = @team.writer.get("{@team.path}/print-order")
  if @model.revisions.is_empty() {
    expect reply.text_at("error") == "not_released"
    for code in drawn_codes { @check_share(code, []) }
    return
  }

  order = json.decode<Order>(reply.body)
  expect reply.int_at("revision") == @model.revisions.size
  @model.check_order(order)
  for code in drawn_codes { @check_share(code, order.countries) }
}

fn History.check_share(self, code: CountryCode, shares: [Share]) {
  path = "{@team.path}/countries/{code}/share"
  if code != "DE" { expect @team.distributor.get(path).status() == 403 }
  reply = @exporter.get(path)
  id = @model.issued_to(code) else {
    expect reply.text_at("error") == "not_released"
    return
  }

  share = json.decode<Share>(reply.body)
  nothing = Share { ..share, country: code, demand: 0, from_stock: [], to_print: 0, unmet: 0 }
  expect share == (shares.first_where(it => it.country == code) else nothing)
  expect share.status == @model.status(id, code)
  expect reply.int_at("revision") == @model.revisions.size
  expect share.from_stock.all(amount => @model.is_own(amount.leaflet_id, code))
}

// A distributor may be shipping whatever they've been shown, so it can't just leave their list.
fn History.check_nothing_vanishes(edit self) {
  @shown.retain(((_, id)) => @model.copies.has(id))
  for code, _ in @model.released.countries {
    supply = json.decode<Supply>(@exporter.get("{@team.path}/countries/{code}/leaflet").body)
    listed = supply.stock.map(verdict => copy verdict.leaflet_id)
    expect @shown.all(((shown_in, id)) => shown_in != code or listed.has(id))
    for id in listed { @shown.add((code, id)) }
  }
}

// Each revision still says just what its approver reviewed.
fn History.check_revisions(self) {
  for at, reviewed in @model.revisions {
    saved = @team.writer.get("{@team.path}/revisions/{at + 1}")
    expect saved.json_at("leaflets") == json.encode(reviewed.leaflets)
    expect saved.json_at("stock") == json.encode(reviewed.stock)
  }

  for id, leaflet in @model.leaflets {
    expect json.decode<Leaflet>(@team.writer.get("{@team.path}/leaflets/{id}").body) == leaflet
    @check_sheet(id)
  }
}

fn History.check_sheet(self, id: Str) {
  sheet = json.decode<Sheet>(@team.sheet(id).body)
  expect sheet == @model.sheet(id) and sheet.lines <= @model.leaflets[id].capacity
}

// ## Tests

test "after any history, the plan, the stock, each supply and the order follow the rules" (
  seed: u32,
) with scenarios {
  set_time_limit(2m)
  with_server(() => {
    var history = new_history(pump(), seed)
    for _ in 0..60 {
      history.take_step()
      if history.rng.below(3) == 0 { history.forecast() }
      history.check_replies()
      history.check_order()
      history.check_nothing_vanishes()
    }

    history.check_revisions()
  })
}

test "however bans are reworded, moved and lifted, each reply follows the rules" (seed: u32)
    with scenarios {
  set_time_limit(2m)
  with_server(() => {
    var history = new_history(gloves([("DE", "en"), ("US", "en")]), seed)
    for _ in 0..40 {
      history.edit_claim()
      if history.rng.below(2) == 0 and not history.model.is_blocked() {
        history.review()
        history.approve()
        history.count()
      }

      history.check_replies()
      history.check_nothing_vanishes()
    }
  })
}
