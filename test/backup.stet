// Backs up the built server's data as README.md says to, and restores it.
import exec
import io
import json { Json }
import settings
import web { Client }
import ./helpers { confirm, get, put, release, sign_in, start }

data Device is Json { id: Text }

fn write_intro(writer: Client, device: Str, text: Str) {
  statement =
    `{"required_in":["IE","US"],"forbidden_in":[],"translations":{"en":{"text":"TEXT","lines":1}}}`
  put(writer, "/devices/{device}/statements/intro", statement.replace("TEXT", text))
}

fn copy_folder(from: Path, to: Path) {
  io.make_folders(to)
  for name in io.list_names(from) { io.copy_file("{from}/{name}", "{to}/{name}") }
}

fn main() {
  url = settings.url("URL") else panic("URL isn't set")
  var server = start()
  (manager, writer) = (sign_in(url, "/join", "mia"), sign_in(url, "/join", "will"))
  approver = sign_in(url, "/join", "ada")
  device = manager.post_json<Device>("/devices", `{"name":"Pump"}`).id
  put(manager, "/devices/{device}/team/will", `{"role":"writer"}`)
  put(manager, "/devices/{device}/team/ada", `{"role":"approver"}`)
  put(writer, "/devices/{device}/papers/a5", `{"capacity":40}`)
  put(writer, "/devices/{device}/countries/IE", `{"languages":["en"]}`)
  put(writer, "/devices/{device}/countries/US", `{"languages":["en"]}`)
  write_intro(writer, device, "Read this first.")
  first = release(approver, device)
  id = first.at("leaflets").item(0).at("id").text()
  put(manager, "/devices/{device}/stock/{id}", `{"copies":5000}`)
  put(manager, "/devices/{device}/demand/US", `{"copies":1000}`)

  _ = exec.stop(server, :term, 10s)
  copy_folder("data", "backup")
  server = start()
  write_intro(writer, device, "Read this before use.")
  confirm("the next revision's number", release(approver, device).at("number").json(), "2")

  _ = exec.stop(server, :term, 10s)
  io.remove_tree("data")
  io.rename("backup", "data")
  server = start()
  revisions = get(manager, "/devices/{device}/revisions").at("revisions").json()
  confirm("the list of revisions", revisions, "[{first.root().json()}]")
  taken = get(manager, "/devices/{device}/countries/US/share").at("from_stock").json()
  confirm("what US takes", taken, `[{"leaflet_id":"ID","copies":1000}]`.replace("ID", id))
  _ = exec.stop(server, :kill, 0s)
}
