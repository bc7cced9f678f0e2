// Tries the built server on real sockets and files. It runs in an empty folder, with the program's
// path in PROGRAM, a free port in PORT, and its address in URL.
import exec
import io
import json { Json }
import settings
import unix
import web { Client }
import ./helpers { confirm, get, put, release, sign_in, start }

data Device is Json { id: Text }

fn write_latex(writer: Client, device: Str, french: Str) {
  statement = `{"required_in":["DE","FR"],"forbidden_in":[],"translations":{"de":{"text":"Enthält Latex.","lines":1},"fr":{"text":"FRENCH","lines":1}}}`
  put(writer, "/devices/{device}/statements/latex", statement.replace("FRENCH", french))
}

fn french_in(supply: json.Doc) -> Text {
  supply.at("leaflet").at("statements").at("latex").at("fr").at("text").text()
}

// The replies that come from each kind of saved row.
fn read_back(staff: Client, distributor: Client, device: Str) -> Text {
  parts = ["requirements", "plan", "revisions", "stock", "team", "demand", "print-order"]
  replies = parts.map(part => get(staff, "/devices/{device}/{part}").root().json())
  (replies + [get(distributor, "/devices/{device}/countries/FR/leaflet").root().json()]).join("\n")
}

fn refuses_an_empty_key() {
  program = settings.program("PROGRAM") else panic("PROGRAM isn't set")
  empty = exec.EnvVar { name: "DEVICE_KEY", value: "" }
  options = exec.Start { settings: [empty], overrides: exec.any_environment() }
  ended = exec.run(program, options, timeout: 30s)
  if ended.status is not :exited(2) or not ended.error.contains("DEVICE_KEY") {
    panic("the server didn't refuse an empty DEVICE_KEY")
  }

  if io.exists("data") { panic("the server opened its data before it refused") }
}

fn main() {
  refuses_an_empty_key()

  url = settings.url("URL") else panic("URL isn't set")
  var server = start()
  (manager, writer) = (sign_in(url, "/join", "mia"), sign_in(url, "/join", "will"))
  (approver, distributor) = (sign_in(url, "/join", "ada"), sign_in(url, "/join", "fay"))

  // The sessions are really on the disk.
  _ = exec.stop(server, :kill, 0s)
  server = start()
  device = manager.post_json<Device>("/devices", `{"name":"Pump"}`).id
  put(manager, "/devices/{device}/team/will", `{"role":"writer"}`)
  put(manager, "/devices/{device}/team/ada", `{"role":"approver"}`)
  put(manager, "/devices/{device}/team/fay", `{"role":"distributor","countries":["FR"]}`)
  put(writer, "/devices/{device}/papers/a5", `{"capacity":40}`)
  put(writer, "/devices/{device}/countries/DE", `{"languages":["de"]}`)
  put(writer, "/devices/{device}/countries/FR", `{"languages":["fr"]}`)
  write_latex(writer, device, "Contient du latex.")

  // A leaflet is released and printed, and then the French changes.
  first = release(approver, device)
  id = first.at("leaflets").item(0).at("id").text()
  put(manager, "/devices/{device}/stock/{id}", `{"copies":5000}`)
  put(manager, "/devices/{device}/demand/DE", `{"copies":6000}`)
  sheet = get(manager, "/devices/{device}/leaflets/{id}/sheet")
  confirm("the mark", sheet.at("blocks").item(2).at("text").text(), "REF {id}")
  write_latex(writer, device, "Contient du latex naturel.")

  before = read_back(manager, distributor, device)
  _ = exec.stop(server, :kill, 0s)
  server = start()
  confirm("what's read after a kill", read_back(manager, distributor, device), before)

  held = get(distributor, "/devices/{device}/countries/FR/leaflet")
  confirm("the first leaflet's id", held.at("leaflet_id").text(), id)
  confirm("its status", held.at("status").text(), "on_hold")
  confirm("its French", french_in(held), "Contient du latex.")

  // The next revision builds on what was read from the disk.
  second = release(approver, device)
  confirm("what's replaced", second.at("leaflets").item(0).at("replaces").item(0).text(), id)
  confirm("the stock's fate", second.at("stock").item(0).at("action").text(), "use_up")
  confirm("where it's usable", second.at("stock").item(0).at("usable_in").json(), `["DE"]`)

  _ = exec.stop(server, :kill, 0s)
  server = start()
  reissued = get(distributor, "/devices/{device}/countries/FR/leaflet")
  confirm("the new French", french_in(reissued), "Contient du latex naturel.")
  confirm("the new leaflet's status", reissued.at("status").text(), "usable")
  confirm("the old stock's status", reissued.at("stock").item(0).at("status").text(), "unusable")
  old_sheet = get(manager, "/devices/{device}/leaflets/{id}/sheet")
  confirm("the old leaflet's sheet", old_sheet.root().json(), sheet.root().json())
  for number, sent in [first, second] {
    saved = get(manager, "/devices/{device}/revisions/{number + 1}")
    confirm("a saved revision", saved.root().json(), sent.root().json())
  }

  // On Windows, :term is a kill.
  stopped = exec.stop(server, :term, 10s)
  if stopped is not :exited(0) and Process.system() is not :windows {
    panic("the server didn't stop cleanly")
  }
}
