// Starts the built server on data that was saved before bans kept their wordings. replies.json has
// what that program replied. Each device has IE and US, and its first leaflet is in stock. The last
// edit to each hasn't been released.
// - "withdrawn": both required "mri", and now neither does. US has a demand.
// - "reworded": "kids" was renamed and forbidden in US, and is now reworded.
// - "lifted": US forbade "kids", and now doesn't.
// - "unaffected": US forbade "kids", which is now reworded and required nowhere.
import exec
import json
import settings
import web { Client }
import ./helpers { confirm, get, release, sign_in, start }
import ./old_data { approve_old_plan, plan_of, start_on }

const old_files = embed "before-kept-wordings/data/"
const old_replies: [u8] = embed "before-kept-wordings/replies.json"

fn check_reads_as_before(approver: Client, was: json.Node) {
  (device, id) = (was.at("id").text(), was.at("leaflet_id").text())
  replies: List<(Str, Url)> = [
    ("revision", "/devices/{device}/revisions/1"),
    ("leaflet", "/devices/{device}/leaflets/{id}"),
    ("sheet", "/devices/{device}/leaflets/{id}/sheet"),
    ("order", "/devices/{device}/print-order"),
  ]
  for (name, path) in replies {
    confirm("the {name}", get(approver, path).root().json(), was.at(name).json())
  }
}

fn check_withdrawn(approver: Client, was: json.Node) {
  plan = plan_of(approver, was)
  (entry, stock) = (plan.at("leaflets").item(0), plan.at("stock").item(0))
  confirm("the next leaflet's countries", entry.at("countries").json(), `["IE","US"]`)
  confirm("its lines", entry.at("lines").json(), "1")
  confirm("whether it's new", entry.at("needs_printing").json(), "true")
  confirm("what it replaces", entry.at("replaces").json(), "[{was.at("leaflet_id").json()}]")
  confirm("the stock's fate", stock.at("action").text(), "use_up")
  confirm("where it's usable", stock.at("usable_in").json(), `["IE","US"]`)
}

fn check_reworded(approver: Client, was: json.Node) {
  confirm(
    "the old plan's verdict",
    was.at("plan").at("stock").item(0).at("action").text(),
    "use_up",
  )
  revision = release(approver, was.at("id").text())
  confirm("the stock's fate", revision.at("stock").item(0).at("action").text(), "discard")
}

fn main() {
  (url, was) = (settings.url("URL") else panic("URL isn't set"), json.parse(old_replies))
  var server = start_on(old_files)
  approver = sign_in(url, "/login", "ada")
  for (name, status) in [
    ("withdrawn", "409"),
    ("reworded", "409"),
    ("lifted", "409"),
    ("unaffected", "201"),
  ] {
    check_reads_as_before(approver, was.at(name))
    confirm("approving the old plan of {name}", approve_old_plan(approver, was.at(name)), status)
  }

  check_withdrawn(approver, was.at("withdrawn"))
  check_reworded(approver, was.at("reworded"))
  plan = plan_of(approver, was.at("lifted"))
  confirm("the lifted bans", plan.at("lifted_bans").json(), `[{"country":"US","statement":"kids"}]`)

  // Another start makes no review stale.
  _ = exec.stop(server, :kill, 0s)
  server = start()
  confirm(
    "the plan after a restart",
    plan_of(approver, was.at("lifted")).root().json(),
    plan.root().json(),
  )
  _ = exec.stop(server, :kill, 0s)
}
