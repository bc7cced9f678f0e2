// Plans and releases on the built server, with as much in stock as the quota allows. Only the built
// program shows whether a request fits in its memory.
import exec
import json { Json }
import settings
import web { Client }
import ./helpers { confirm, get, put, release, sign_in, start }

data Created is Json { id: Text }
data Translation is Json { text: Text, lines: Int = 1 }

data Statement is Json {
  translations: Map<Text, Translation>,
  required_in: List<Text>,
  forbidden_in: List<Text> = [],
}

data Team { manager: Client, writer: Client, approver: Client }
data Device { team: read Team, id: Text }

fn Team.new_device(self) -> Device {
  id = @manager.post_json<Created>("/devices", `{"name":"Pump"}`).id
  put(@manager, "/devices/{id}/team/will", `{"role":"writer"}`)
  put(@manager, "/devices/{id}/team/ada", `{"role":"approver"}`)
  Device { team: self, id }
}

fn Device.write_paper(self, capacity: Int) {
  put(@team.writer, "/devices/{@id}/papers/sheet", json.object().put("capacity", capacity).finish())
}

fn Device.write_country(self, code: Str, languages: [Text]) {
  body = json.object().put("languages", languages).finish()
  put(@team.writer, "/devices/{@id}/countries/{code}", body)
}

fn Device.write_statement(self, name: Str, statement: Statement) {
  put(@team.writer, "/devices/{@id}/statements/{name}", json.encode(statement))
}

// Returns the ids of the set's leaflets.
fn Device.release(self) -> List<Text> {
  release(@team.approver, @id).at("leaflets").items().map(leaflet => leaflet.at("id").text())
}

fn Device.count(self, ids: [Text]) {
  for id in ids {
    put(@team.manager, "/devices/{@id}/stock/{id}", `{"copies":1000}`)
  }
}

// How many countries and lines each planned leaflet has, and whether it's new.
fn Device.outline(self) -> Text {
  entries = get(@team.approver, "/devices/{@id}/plan").at("leaflets").items().map(entry => {
    (countries, lines) = (entry.at("countries").items().count(), entry.at("lines").int())
    "{countries} on {lines}{if entry.at("needs_printing").bool() { " new" } else { "" }}"
  })

  entries.join(", ")
}

fn code_number(n: Int) -> Text { "{Char('A' + u8(n / 26))}{Char('A' + u8(n % 26))}" }

// Each release adds a statement in nine languages, until the stock takes 47.4 MB.
fn many_short_warnings(team: Team) {
  device = team.new_device()
  codes = List.filled_by(100, n => code_number(n))
  languages = List.filled_by(9, n => code_number(n).lower_ascii())
  device.write_paper(5_000)
  for at, code in codes { device.write_country(code, [copy languages[at % 9]]) }

  var ids = List<Text>()
  for number in 1..=490 {
    device.write_statement(warning_name(number), warning(number, languages, codes))
    if 401 <= number <= 489 { ids.append(device.release()) }
  }

  device.count(ids)
  confirm("the plan", device.outline(), "100 on 4410 new")
  _ = get(team.approver, "/devices/{device.id}/plan/print-order")
  _ = device.release()

  banned = Statement { ..warning(1, languages, codes[1..]), forbidden_in: ["AA"] }
  device.write_statement(warning_name(1), banned)
  confirm("the plan with a new ban", device.outline(), "1 on 489 new, 99 on 4410 new")
  _ = device.release()
}

fn warning_name(number: Int) -> Text { "{number.zero_pad(3)}-do-not-use-if-the-package-is-damaged" }

fn warning(number: Int, languages: [Text], required_in: [Text]) -> Statement {
  translations = Map.of(languages, language => {
    text = "Warning {number.zero_pad(3)} in {language}".pad_end(33, '.')
    (copy language, Translation { text })
  })

  Statement { translations, required_in }
}

fn main() {
  url = settings.url("URL") else panic("URL isn't set")
  server = start()
  team = Team {
    manager: sign_in(url, "/join", "mia"),
    writer: sign_in(url, "/join", "will"),
    approver: sign_in(url, "/join", "ada"),
  }

  many_short_warnings(team)
  _ = exec.stop(server, :kill, 0s)
}
