// What the scripts use to start the built server and to call it.
import exec
import json { Json }
import settings
import web { Client }

data Login is Json { name: Text, password: Text }
data Joined is Json { token: Text }
pub data Approval is Json { version: Int }

// Starts the server, and waits until it says that it's ready.
pub fn start() -> exec.Child {
  program = settings.program("PROGRAM") else panic("PROGRAM isn't set")
  options = exec.Start { output: :pipe, error: :inherit, overrides: exec.any_environment() }
  :started(server) = exec.start(program, options) else panic("the server didn't start")
  if Exec.stream(server, :output)?.next() is none { panic("the server didn't start") }
  server
}

// The route is /join or /login.
pub fn sign_in(url: Url, route: Url, name: Str) -> Client {
  var client = Client { site: web.site(url) }
  login = Login { name, password: "a long password" }
  client.auth =
    web.bearer_from_secret(client.post_json<Joined>(route, json.encode(login)).token, url)
  client
}

pub fn put(client: Client, path: Url, body: Str) {
  _ = client.request(path, web.Request { method: "PUT", body: :bytes("application/json", body) })
}

pub fn get(client: Client, path: Url) -> json.Doc {
  json.parse(client.request(path, web.Request { max_body: 200_000_000 }).body)
}

pub fn confirm(what: Str, found: Str, wanted: Str) {
  if found != wanted { panic("{what} is {found}, and should be {wanted}") }
}

pub fn release(approver: Client, device: Str) -> json.Doc {
  approval = Approval { version: get(approver, "/devices/{device}/plan").at("version").int() }
  reply =
    approver.post("/devices/{device}/revisions", :bytes("application/json", json.encode(approval)))
  json.parse(reply.body)
}
