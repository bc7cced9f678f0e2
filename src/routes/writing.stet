// The writers' routes, which edit a device's papers, countries and statements.
//
// A body is read into NewPaper, NewCountry or NewStatement, even where the saved type has the same
// fields. Otherwise a caller could set any field that's later added to the saved one.
import error
import json { Json }
import server/http { Request, Response, SignedIn }
import server/private_rows { Private }
import server/verbs { Verbs }
import ../access
import ../limits
import ../requirements {
  Country, CountryCode, Language, Languages, Lines, Name, Paper, Requirements, Statement,
  Translation,
}
import ../state { database }

pub fn add_routes(edit router: http.Router<Text>) {
  router.read("GET /devices/:device/requirements", show)
  router.write("PUT /devices/:device/papers/:name", put_paper)
  router.write("DELETE /devices/:device/papers/:name", remove_paper)
  router.write("PUT /devices/:device/countries/:code", put_country)
  router.write("DELETE /devices/:device/countries/:code", remove_country)
  router.write("DELETE /devices/:device/statements/:name", remove_statement)
  router.with(limits.statement_body, group => {
    group.write("PUT /devices/:device/statements/:name", put_statement)
  })
}

data RequirementsReply is Json {
  papers: Map<Name, Paper>,
  countries: Map<CountryCode, Country>,
  statements: Map<Name, Statement>,
}

fn show(caller: SignedIn<Text>, request: Request, device: Str) -> RequirementsReply {
  database.read(request, state => {
    viewer = access.viewer_for(state, caller, device, :see_everything)
    Requirements { papers, countries, statements, .. } = take viewer.requirements(state)
    RequirementsReply { papers, countries, statements }
  })
}

// ## Papers

data NewPaper is Json { capacity: Lines }

fn put_paper(
  caller: SignedIn<Text>,
  request: Request,
  device: Str,
  name: Name,
  new: NewPaper,
) -> Response {
  database.write(request, caller, (state, tx) => {
    access.permit(state, tx, device, :change_requirements)
    state.papers.put((device, name), Private(device, Paper { capacity: new.capacity }))
    http.empty(204)
  })
}

fn remove_paper(caller: SignedIn<Text>, request: Request, device: Str, name: Name) -> Response {
  database.write(request, caller, (state, tx) => {
    access.permit(state, tx, device, :change_requirements)
    if not state.papers.has((device, name)) { fail error.not_found() }
    state.papers.remove((device, name))
    http.empty(204)
  })
}

// ## Countries

data NewCountry is Json { languages: Languages }

fn put_country(
  caller: SignedIn<Text>,
  request: Request,
  device: Str,
  code: CountryCode,
  new: NewCountry,
) -> Response {
  database.write(request, caller, (state, tx) => {
    access.permit(state, tx, device, :change_requirements)
    state.countries.put((device, code), Private(device, Country { languages: new.languages }))
    http.empty(204)
  })
}

fn remove_country(
  caller: SignedIn<Text>,
  request: Request,
  device: Str,
  code: CountryCode,
) -> Response {
  database.write(request, caller, (state, tx) => {
    current = access.editor_for(state, tx, device, :change_requirements).requirements(state)
    if not current.countries.has(code) { fail error.not_found() }
    if current.statements.any((_, it) => it.required_in.has(code) or it.forbidden_in.has(code)) {
      fail error.conflict("A statement still names this country.", code: "country_in_use")
    }

    state.countries.remove((device, code))
    http.empty(204)
  })
}

// ## Statements

// Neither list has a default, so that leaving one out of an edit can't lift a ban.
data NewStatement is Json {
  translations: Map<Language, Translation>,
  required_in: List<CountryCode>,
  forbidden_in: List<CountryCode>,
}

fn put_statement(
  caller: SignedIn<Text>,
  request: Request,
  device: Str,
  name: Name,
  new: NewStatement,
) -> Response {
  database.write(request, caller, (state, tx) => {
    current = access.editor_for(state, tx, device, :change_requirements).requirements(state)
    statement = new.checked(current.countries)
    if not has_room(current, name, statement) {
      fail error.conflict("{limits.statement_bytes.message}", code: "too_much_text")
    }

    state.statements.put((device, name), Private(device, statement))
    http.empty(204)
  })
}

// Data from before wordings were kept can be over the quota, so an edit that adds nothing is always
// allowed. Otherwise no ban there could be added or lifted.
fn has_room(take current: Requirements, name: Name, statement: Statement) -> Bool {
  weight_before = current.statement_weight(name)
  current.statements[name] = statement
  current.statement_weight(name) <= weight_before
    or current.statements.map((other, _) => current.statement_weight(other)).sum()
      <= limits.statement_bytes.most
}

fn NewStatement.checked(self, countries: Map<CountryCode, Country>) -> Statement {
  required_in = known_countries("required_in", @required_in, countries)
  forbidden_in = known_countries("forbidden_in", @forbidden_in, countries)
  if required_in.has_any(forbidden_in) {
    fail error.bad_request(
      "A country can't both require and forbid a statement.",
      code: "contradiction",
    )
  }

  // They're sorted so that the order they were sent in makes no difference to a leaflet.
  var translations = Map<Language, Translation>()
  for language in @translations.keys().sorted() { translations[language] = @translations[language] }
  Statement { translations, required_in, forbidden_in }
}

// A ban in "UK" would do nothing for a country that's listed as "GB", so it's refused.
fn known_countries(
  field: Str,
  codes: [CountryCode],
  countries: Map<CountryCode, Country>,
) -> Set<CountryCode> {
  if codes.find_where(code => not countries.has(code)) is some(at) {
    unknown = error.bad_request("isn't one of the device's countries", code: "unknown_country")
    fail error.with_field(unknown, "{field}[{at}]")
  }

  Set.of(codes)
}

fn remove_statement(caller: SignedIn<Text>, request: Request, device: Str, name: Name) -> Response {
  database.write(request, caller, (state, tx) => {
    current = access.editor_for(state, tx, device, :change_requirements).requirements(state)
    statement = current.statements.get(name) else fail error.not_found()

    // Its bans would go with it, and stock that has it would become usable in those countries.
    if not statement.forbidden_in.is_empty() {
      fail error.conflict("A country still forbids this statement.", code: "still_forbidden")
    }

    state.statements.remove((device, name))
    http.empty(204)
  })
}
