// Plans and releases on the built server, with as much in stock as the quota allows. Only the built
// program shows whether a request fits in its memory. Set SHAPES to draw more devices than usual.
import exec
import json { Json }
import random
import settings
import web { Client }
import /src/requirements { nth_code }
import ./helpers { confirm, get, put, release, sign_in, start }

data Created is Json { id: Text }
data Translation is Json { text: Text, lines: Int = 1 }

data Statement is Json {
  translations: Map<Text, Translation>,
  required_in: List<Text>,
  forbidden_in: List<Text> = [],
}

data Team { manager: Client, writer: Client, approver: Client }
data Device { team: read Team, id: Text }

fn Team.new_device(self) -> Device {
  id = @manager.post_json<Created>("/devices", `{"name":"Pump"}`).id
  put(@manager, "/devices/{id}/team/will", `{"role":"writer"}`)
  put(@manager, "/devices/{id}/team/ada", `{"role":"approver"}`)
  Device { team: self, id }
}

fn Device.write_paper(self, name: Str, capacity: Int) {
  put(
    @team.writer,
    "/devices/{@id}/papers/{name}",
    json.object().put("capacity", capacity).finish(),
  )
}

fn Device.write_country(self, code: Str, languages: [Text]) {
  body = json.object().put("languages", languages).finish()
  put(@team.writer, "/devices/{@id}/countries/{code}", body)
}

fn Device.write_statement(self, name: Str, statement: Statement) {
  put(@team.writer, "/devices/{@id}/statements/{name}", json.encode(statement))
}

// Returns the ids of the set's leaflets.
fn Device.release(self) -> List<Text> {
  release(@team.approver, @id).at("leaflets").items().map(leaflet => leaflet.at("id").text())
}

fn Device.count(self, ids: [Text]) {
  for id in ids {
    put(@team.manager, "/devices/{@id}/stock/{id}", `{"copies":1000}`)
  }
}

// How many countries and lines each planned leaflet has, and whether it's new.
fn Device.outline(self) -> Text {
  entries = get(@team.approver, "/devices/{@id}/plan").at("leaflets").items().map(entry => {
    (countries, lines) = (entry.at("countries").items().count(), entry.at("lines").int())
    "{countries} on {lines}{if entry.at("needs_printing").bool() { " new" } else { "" }}"
  })

  entries.join(", ")
}

// ## A device that was reported

// Each release adds a statement in nine languages, until the stock takes 47.4 MB.
fn many_short_warnings(team: Team) {
  device = team.new_device()
  codes = List.filled_by(100, n => nth_code(n))
  languages = List.filled_by(9, n => nth_code(n).lower_ascii())
  device.write_paper("sheet", 5_000)
  for at, code in codes { device.write_country(code, [copy languages[at % 9]]) }

  var ids = List<Text>()
  for number in 1..=490 {
    device.write_statement(warning_name(number), warning(number, languages, codes))
    if 401 <= number <= 489 { ids.append(device.release()) }
  }

  device.count(ids)
  confirm("the plan", device.outline(), "100 on 4410 new")
  _ = get(team.approver, "/devices/{device.id}/plan/print-order")
  _ = device.release()

  banned = Statement { ..warning(1, languages, codes[1..]), forbidden_in: ["AA"] }
  device.write_statement(warning_name(1), banned)
  confirm("the plan with a new ban", device.outline(), "1 on 489 new, 99 on 4410 new")
  _ = device.release()
}

fn warning_name(number: Int) -> Text { "{number.zero_pad(3)}-do-not-use-if-the-package-is-damaged" }

fn warning(number: Int, languages: [Text], required_in: [Text]) -> Statement {
  translations = Map.of(languages, language => {
    text = "Warning {number.zero_pad(3)} in {language}".pad_end(33, '.')
    (copy language, Translation { text })
  })

  Statement { translations, required_in }
}

// ## Drawn devices
// The quotas count a translation as its text plus 100 bytes, but the memory that it takes depends
// on its names, on how many share a statement, and on what JSON has to escape.

data Shape { names: List<Text>, languages: List<Text>, text_size: Int, padding: u8 }

fn pick(edit rng: random.Rng, choices: [Int]) -> Int { choices[rng.below(choices.size)] }

// It has as many statements as the quotas allow, apart from two small ones.
fn draw_shape(edit rng: random.Rng) -> Shape {
  languages = pick(edit rng, [1, 2, 3, 5, 9, 17, 33, 150])
  text_size = min(pick(edit rng, [7, 7, 7, 33, 160_000]), 160_000 / languages - 20)
  statements = min(498, 7_900_000 / (languages * (text_size + 100)))
  (name_size, language_size) = (pick(edit rng, [3, 64, 64]), pick(edit rng, [3, 35, 35]))
  Shape {
    names: List.filled_by(statements, n => n.zero_pad(name_size)),
    languages: List.filled_by(languages, n => n.zero_pad(language_size)),
    text_size,
    padding: if rng.below(2) == 0 { 'x' } else { 1 },
  }
}

// Five countries read all of the languages between them, and so do five more, who can't share a
// leaflet with those. So the set has each text twice. The last country needs none of them.
fn Device.write_shape(self, shape: Shape, is_forbidden: Bool) {
  Shape { names, languages, text_size, padding } = shape
  codes = List.filled_by(11, n => nth_code(n))
  for at, code in codes {
    first = at % min(5, languages.size)
    @write_country(
      code,
      List.filled_by((languages.size - first).ceil_div(5), n => copy languages[first + 5 * n]),
    )
  }

  small = Map.of(languages, language => (copy language, Translation { text: "x" }))
  @write_statement("common", Statement { translations: small, required_in: codes })
  own = Map.of(languages, language => (copy language, Translation { text: "y" }))
  @write_statement("own", Statement {
    translations: own,
    required_in: copy codes[..5],
    forbidden_in: copy codes[5..],
  })

  for number, name in names {
    var translations = Map<Text, Translation>()
    for at, language in languages {
      text = "{number}{if is_forbidden { "!" } else { "." }}{at}".pad_end(text_size, padding)
      translations[language] = Translation { text }
    }

    forbidden_in = copy codes.last_items(if is_forbidden { 1 } else { 0 })
    @write_statement(name, Statement { translations, required_in: copy codes[..10], forbidden_in })
  }
}

// The stock is planned while it could be printed again, and then beside requirements of another
// shape, all of them forbidden somewhere.
fn any_shape(team: Team, seed: Int) {
  Log.line("drawing device {seed}")
  var rng = random.new(seed), ids = List<Text>()
  (device, stocked, latest) = (team.new_device(), draw_shape(edit rng), draw_shape(edit rng))
  device.write_shape(stocked, is_forbidden: false)
  weight = stocked.languages.size * (stocked.names.size * (stocked.text_size + 100) + 202)
  room = min(500, 48_000_000 / weight)
  while ids.size < room {
    device.write_paper("{ids.size / 2 % 100}", 100_000 - ids.size)  // The smallest is chosen.
    ids.append(device.release())
  }

  device.count(ids[..room])
  put(team.manager, "/devices/{device.id}/demand/AA", `{"copies":1000}`)
  device.read_and_release()

  for name in stocked.names {
    removal = web.Request { method: "DELETE" }
    _ = team.writer.request("/devices/{device.id}/statements/{name}", removal)
  }

  device.write_shape(latest, is_forbidden: true)
  confirm("the number of leaflets", "{device.release().size}", "3")
  device.read_and_release()
}

// Calls each route that reads all of the stock. A refusal fails the script.
fn Device.read_and_release(self) {
  paths: List<Url> = [
    "/devices/{@id}/plan/print-order",
    "/devices/{@id}/print-order",
    "/devices/{@id}/stock",
    "/devices/{@id}/countries/AA/leaflet",
    "/devices/{@id}/countries/AA/share",
  ]
  for path in paths { _ = get(@team.manager, path) }
  _ = @release()
}

fn main() {
  url = settings.url("URL") else panic("URL isn't set")
  server = start()
  team = Team {
    manager: sign_in(url, "/join", "mia"),
    writer: sign_in(url, "/join", "will"),
    approver: sign_in(url, "/join", "ada"),
  }

  for seed in 0..(Env.get("SHAPES")?.to_int() else 2) { any_shape(team, seed) }
  many_short_warnings(team)
  _ = exec.stop(server, :kill, 0s)
}
