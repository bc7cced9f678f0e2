// Proves what a distributor's reply can't depend on. `Viewer.supply` is proved to make that reply
// as it's made here. Nothing calls this code.
import ./leaflet { Leaflet, meets }
import ./requirements { CountryCode, Requirements, Wording }
import ./rulebook { forbids_wording }
import ./status { Current }
import ./stock { Batch }

// Two devices look the same to a country's distributor if they agree on the revision's number, that
// country's leaflet, its requirements and which of its own leaflets are in stock. So the reply says
// nothing of papers, counts, other countries' requirements or other countries' stock.
pub proof fn a_reply_shows_only_its_own_country(
  code: CountryCode,
  revision: Int,
  id: Text,
  leaflet: Leaflet,
  a: View,
  b: View,
) {
  require ask_the_same(a.current.released, b.current.released, code)
  require ask_the_same(a.current.latest, b.current.latest, code)
  require a.own.size == b.own.size
  require every at, batch in a.own {
    batch.id == b.own[at].id and identical(batch.leaflet, b.own[at].leaflet)
  }

  claim identical(
    stock.supply(revision, id, leaflet, a.own, a.current, code),
    stock.supply(revision, id, leaflet, b.own, b.current, code),
  )

  others_make_no_difference(a.current.released, b.current.released, code)
  others_make_no_difference(a.current.latest, b.current.latest, code)
}

// `own` is the stock that `Viewer.visible_batches` shows.
pub data View { current: Current, own: List<Batch> }

// Whether a leaflet suits a country doesn't depend on anything that's asked of the others. That
// also goes for whether stock is the country's own.
pub proof fn others_make_no_difference(a: Requirements, b: Requirements, code: CountryCode) {
  require ask_the_same(a, b, code)
  claim every leaflet: Leaflet { meets(leaflet, a, code) == meets(leaflet, b, code) }
}

pub spec fn ask_the_same(a: Requirements, b: Requirements, code: CountryCode) -> Bool {
  a.countries.get(code) == b.countries.get(code)
    and asks_no_more(a, b, code)
    and asks_no_more(b, a, code)
    and every text: Wording {
      forbids_wording(a, code, text) == forbids_wording(b, code, text)
    }
}

// Whatever `a` forbids in the country by name, or requires in its languages, `b` does too.
spec fn asks_no_more(a: Requirements, b: Requirements, code: CountryCode) -> Bool {
  country = a.countries.get(code) else return true
  every name, statement in a.statements {
    (if statement.forbidden_in.has(code) {
      b.statements.get(name) is some(other) and other.forbidden_in.has(code)
    })
      and if statement.required_in.has(code) {
        b.statements.get(name) is some(other)
          and other.required_in.has(code)
          and every language in country.languages {
            statement.translations.get(language)?.text == other.translations.get(language)?.text
          }
      }
  }
}
