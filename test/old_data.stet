// What the tests of upgrades share. Each has a folder with an earlier program's data, and with what
// that program replied in replies.json. `was` is one device's part of those replies.
import exec
import io
import json
import web { Client }
import ./helpers { Approval, get, start }

pub fn start_on(files: [(Str, [u8])]) -> exec.Child {
  io.make_folders("data")
  for (name, bytes) in files { io.save("data/{name}", bytes) }
  start()
}

pub fn plan_of(staff: Client, was: json.Node) -> json.Doc {
  get(staff, "/devices/{was.at("id").text()}/plan")
}

// Approves the plan that the earlier program showed, and returns the reply's status.
pub fn approve_old_plan(approver: Client, was: json.Node) -> Text {
  approval = json.encode(Approval { version: was.at("plan").at("version").int() })
  call = web.Request { method: "POST", body: :bytes("application/json", approval) }
  :response(reply) = approver.send("/devices/{was.at("id").text()}/revisions", call)
    else panic("the server didn't reply")
  "{reply.status}"
}
