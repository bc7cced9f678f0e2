// What the scenes in this folder share: a device's team, and the requests that its members send. A
// helper that only one file needs is at the top of that file.
import json
import server/scenarios { Reply, TestClient, anonymous, as_user }
import ../model { Plan }
import ../print_order { Share }
import ../requirements { Country, CountryCode, Name, Paper, Requirements, Statement }
import ../samples { pump }

// ## Making a team

// `path` is the device's own, and the distributor is Germany's.
pub data Team {
  path: Text,
  manager: TestClient,
  writer: TestClient,
  approver: TestClient,
  distributor: TestClient,
}

pub fn new_team(name: Str) -> Team {
  manager = sign_up(name)
  id = manager.post("/devices", json.object().put("name", "{name}'s pump").finish()).text_at("id")
  path = "/devices/{id}"
  Team {
    path,
    manager,
    writer: hire(manager, path, "{name}-writer", `{"role":"writer"}`),
    approver: hire(manager, path, "{name}-approver", `{"role":"approver"}`),
    distributor: hire(manager, path, "{name}-de", `{"role":"distributor","countries":["DE"]}`),
  }
}

pub fn team_with(requirements: Requirements, name: Str = "ann") -> Team {
  team = new_team(name)
  team.write(requirements)
  team
}

pub fn pump_team(name: Str) -> Team { team_with(pump(), name) }

pub fn sign_up(name: Str) -> TestClient { sign_in("/join", name) }

pub fn log_in(name: Str) -> TestClient { sign_in("/login", name) }

fn sign_in(route: Str, name: Str) -> TestClient {
  as_user(name).with_login(anonymous().post(route, "name={name}&password={name}+password", :form))
}

pub fn hire(manager: TestClient, path: Str, name: Str, seat: Str) -> TestClient {
  member = sign_up(name)
  expect manager.put("{path}/team/{name}", seat).status() == 204
  member
}

// ## Writing

pub fn Team.write(self, wanted: Requirements) {
  for name, paper in wanted.papers { @write_one("papers/{name}", json.encode(paper)) }
  for code, country in wanted.countries { @write_one("countries/{code}", json.encode(country)) }
  for name, it in wanted.statements { @write_statement(name, it) }
}

pub fn Team.write_statement(self, name: Name, statement: Statement) {
  expect @put_statement(name, statement).status() == 204
}

// For a test that needs the reply, which may be a refusal.
pub fn Team.put_statement(self, name: Name, statement: Statement) -> Reply {
  @writer.put("{@path}/statements/{name}", json.encode(statement))
}

pub fn Team.write_one(self, part: Str, body: Str) {
  expect @writer.put("{@path}/{part}", body).status() == 204
}

pub fn Team.delete(self, part: Str) { expect @writer.delete("{@path}/{part}").status() == 204 }

// The reply has to have these three parts, and no other.
pub fn Team.read(self) -> Requirements {
  reply = json.parse(@approver.get("{@path}/requirements").body)
  expect reply.root().entries().count() == 3
  Requirements {
    papers: reply.at("papers").decode<Map<Name, Paper>>(),
    countries: reply.at("countries").decode<Map<CountryCode, Country>>(),
    statements: reply.at("statements").decode<Map<Name, Statement>>(),
  }
}

// ## Reviewing and releasing

pub fn Team.plan(self) -> Reply { @approver.get("{@path}/plan") }

// Each planned leaflet's countries and lines.
pub fn Team.outline(self) -> Text {
  plan = json.decode<Plan>(@plan().body)
  expect plan.is_fewest
  plan.leaflets.map(entry => "{entry.countries.join("+")} {entry.lines}").join(", ")
}

pub fn Team.approval(self) -> Text {
  json.object().put("version", @plan().int_at("version")).finish()
}

pub fn Team.approve(self, approval: Str) -> Reply { @approver.post("{@path}/revisions", approval) }

// The order has to be just what the preview was, with the revision in place of the version.
pub fn Team.approve_as_previewed(self, approval: Str) -> Reply {
  preview = @approver.get("{@path}/plan/print-order").body
  released = @approve(approval)
  expect released.status() == 201
  version = `{"version":` + "{json.parse(approval).at("version").int()},"
  revision = `{"revision":` + "{released.int_at("number")},"
  expect preview.starts_with(version)
  expect @approver.get("{@path}/print-order").body == preview.replace(version, revision)
  released
}

pub fn Team.release(self) -> Reply {
  reply = @approve(@approval())
  expect reply.status() == 201
  reply
}

// Releases a plan that has this many leaflets, and returns the first one's id.
pub fn Team.release_first(self, out_of: Int) -> Text {
  released = @release()
  expect released.int_at("leaflets.size") == out_of
  released.text_at("leaflets.0.id")
}

pub fn Team.sheet(self, id: Str) -> Reply { @writer.get("{@path}/leaflets/{id}/sheet") }

// ## Stock and demand

pub fn Team.count(self, id: Str, copies: Int) {
  body = json.object().put("copies", copies).finish()
  expect @manager.put("{@path}/stock/{id}", body).status() == 204
}

pub fn Team.forecast(self, code: Str, copies: Int) {
  body = json.object().put("copies", copies).finish()
  expect @manager.put("{@path}/demand/{code}", body).status() == 204
}

// ## A leaflet that's in use

// The device's one leaflet is released, 5,000 are in stock, and US needs 1,000. `importer`
// distributes there.
pub data Stocked { team: Team, importer: TestClient, id: Text }

pub fn stocked(take team: Team) -> Stocked {
  importer = hire(team.manager, team.path, "us", `{"role":"distributor","countries":["US"]}`)
  id = team.release_first(out_of: 1)
  team.count(id, 5_000)
  team.forecast("US", 1_000)
  Stocked { team, importer, id }
}

// The US share in a few words, or its refusal. It may take no other leaflet.
pub fn Stocked.share(self) -> Text {
  reply = @importer.get("{@team.path}/countries/US/share")
  if reply.status() != 200 { return "{reply.status()} {reply.text_at("error")}" }
  share = json.decode<Share>(reply.body)
  expect share.from_stock.all(amount => amount.leaflet_id == @id)
  taken = share.from_stock.sum(amount => amount.copies)
  "{share.status.name}: takes {taken}, prints {share.to_print}, lacks {share.unmet}"
}
