// Starts the built server on data that was saved while bans went by name alone. replies.json has
// what that program replied. Each device has IE and US, and IE requires "kids".
// - "shared": US forbids "paediatric", which has the words of "kids". The two countries share a
//   leaflet, which is in stock.
// - "late": the same, but US joined after two leaflets with "kids" were replaced. One of those was
//   counted after the last release, so no revision names it for US. The other isn't counted yet.
// - "plain": US forbids "kids" itself.
import exec
import json
import settings
import web { Client }
import ./helpers { confirm, get, put, release, sign_in, start }
import ./old_data { approve_old_plan, plan_of, start_on }

const old_files = embed "before-wording-bans/data/"
const old_replies: [u8] = embed "before-wording-bans/replies.json"

data Team { manager: Client, approver: Client, distributor: Client }

fn supply(client: Client, was: json.Node, code: Str) -> json.Doc {
  get(client, "/devices/{was.at("id").text()}/countries/{code}/leaflet")
}

fn only_stock(was: json.Node, status: Str) -> Text {
  verdict = json.object().put("leaflet_id", was.at("leaflet_id").text()).put("status", status)
  "[{verdict.finish()}]"
}

fn Team.check_shared(self, was: json.Node) {
  (device, id) = (was.at("id").text(), was.at("leaflet_id").text())
  revision = get(@manager, "/devices/{device}/revisions/1")
  confirm("the first revision", revision.root().json(), was.at("revision").json())
  leaflet = get(@manager, "/devices/{device}/leaflets/{id}")
  confirm("the leaflet", leaflet.root().json(), was.at("leaflet").json())
  sheet = get(@manager, "/devices/{device}/leaflets/{id}/sheet")
  texts = sheet.at("blocks").items().map(block => block.at("text").text())
  confirm("its sheet", texts.join(" "), "Read this first. Safe for children. REF {id}")

  for (client, code, status) in [(@distributor, "US", "unusable"), (@manager, "IE", "usable")] {
    reply = supply(client, was, code)
    confirm("the leaflet for {code}", reply.at("leaflet").json(), was.at("leaflet").json())
    confirm("its status in {code}", reply.at("status").text(), status)
    confirm("the stock in {code}", reply.at("stock").json(), only_stock(was, status))
  }

  // The forbidden words are neither taken from stock nor printed again for US.
  put(@manager, "/devices/{device}/demand/US", `{"copies":700}`)
  share = get(@distributor, "/devices/{device}/countries/US/share").root().json()
  nothing = `{"revision":1,"country":"US","demand":700,"status":"unusable","from_stock":[],"to_print":0,"unmet":700}`
  confirm("the share for US", share, nothing)

  plan = plan_of(@approver, was)
  (irish, american) = (plan.at("leaflets").item(0), plan.at("leaflets").item(1))
  confirm("the next leaflet for IE", irish.at("id").text(), id)
  confirm("the stock's fate", plan.at("stock").item(0).at("action").text(), "keep")
  confirm("where it's usable", plan.at("stock").item(0).at("usable_in").json(), `["IE"]`)
  confirm("the other leaflet's countries", american.at("countries").json(), `["US"]`)
  confirm("its lines", american.at("lines").json(), "1")
  confirm("whether it's new", american.at("needs_printing").json(), "true")
  confirm("the version", plan.at("version").json(), "{was.at("plan").at("version").int() + 1}")
  confirm("approving the plan that was reviewed", approve_old_plan(@approver, was), "409")
}

fn Team.check_late(self, was: json.Node) {
  (device, warning) = (was.at("id").text(), only_stock(was, "unusable"))
  confirm("the old list", was.at("supply").at("stock").json(), only_stock(was, "usable"))
  confirm("the list now", supply(@distributor, was, "US").at("stock").json(), warning)

  // US was never shown this one, so it isn't theirs to know of.
  put(@manager, "/devices/{device}/stock/{was.at("uncounted_id").text()}", `{"copies":10}`)
  confirm("the list after a count", supply(@distributor, was, "US").at("stock").json(), warning)
  _ = release(@approver, device)
  confirm("the list after a release", supply(@distributor, was, "US").at("stock").json(), warning)
}

fn Team.check_plain(self, was: json.Node) {
  plan = plan_of(@approver, was)
  as_before = was.at("plan").json().trim_suffix("}") + `,"lifted_bans":[]}`
  confirm("a plan that's unaffected", plan.root().json(), as_before)
  confirm("its supply", supply(@distributor, was, "US").root().json(), was.at("supply").json())
  demand = get(@manager, "/devices/{was.at("id").text()}/demand")
  confirm("its demand", demand.at("demand").json(), `{}`)
  confirm("approving it", approve_old_plan(@approver, was), "201")
}

fn main() {
  (url, was) = (settings.url("URL") else panic("URL isn't set"), json.parse(old_replies))
  var server = start_on(old_files)
  team = Team {
    manager: sign_in(url, "/login", "mia"),
    approver: sign_in(url, "/login", "ada"),
    distributor: sign_in(url, "/login", "uma"),
  }

  team.check_plain(was.at("plain"))
  team.check_shared(was.at("shared"))

  // Another start changes nothing more.
  plan = plan_of(team.approver, was.at("shared"))
  _ = exec.stop(server, :kill, 0s)
  server = start()
  restarted = plan_of(team.approver, was.at("shared"))
  confirm("the plan after a restart", restarted.root().json(), plan.root().json())

  team.check_late(was.at("late"))
  _ = exec.stop(server, :kill, 0s)
}
