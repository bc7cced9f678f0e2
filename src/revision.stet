// A revision is a released set of leaflets, along with what becomes of the stock.
import json { Json }
import ./leaflet { Leaflet }
import ./planner
import ./requirements { CountryCode, Lines, Name, Requirements }
import ./stock { Batch, Disposition }

// One leaflet of a set. `replaces` has the other leaflets that its countries had in the revision
// before, which is how a split or a reissue shows.
pub data Entry is Json {
  id: Text,
  countries: List<CountryCode>,
  paper: Name,
  capacity: Lines,
  lines: Int,
  needs_printing: Bool,
  replaces: List<Text>,
}

pub data Revision {
  approver: Text,
  released_at: Moment,
  leaflets: List<Entry>,
  stock: List<Disposition>,
}

// The ids of the leaflet that this revision gave the country, and of the stock that it listed as
// usable there.
pub fn Revision.cleared_for(self, code: CountryCode) -> List<Text> {
  claim every id: Text { result.has(id) == @clears(id, code) }

  issued = @leaflets.filter_map(it => if it.countries.has(code) { copy it.id } else { none })
  issued + @stock.filter_map(it => if it.usable_in.has(code) { copy it.leaflet_id } else { none })
}

pub spec fn Revision.clears(self, id: Text, code: CountryCode) -> Bool {
  @leaflets.any(entry => entry.id == id and entry.countries.has(code))
    or @stock.any(listed => listed.leaflet_id == id and listed.usable_in.has(code))
}

// What would be released now. `contents` has each entry's leaflet, by id.
pub data Proposal {
  leaflets: List<Entry>,
  stock: List<Disposition>,
  contents: Map<Text, Leaflet>,
  is_fewest: Bool,
}

pub fn propose(requirements: Requirements, batches: [Batch], previous: [Entry]) -> Proposal {
  plentiful_first = batches.sorted_by(batch => -batch.copies).map(batch => copy batch.leaflet)
  plan = planner.plan(requirements, plentiful_first)
  var leaflets = List<Entry>(), contents = Map<Text, Leaflet>()
  for assignment in plan.assignments {
    planner.Assignment { leaflet, countries } = assignment
    id = leaflet.id()
    if contents.has(id) { panic("two leaflets have the same id") }
    replaced = previous.filter(it => it.id != id and it.countries.any(code => countries.has(code)))
    contents[id] = leaflet
    leaflets.push(Entry {
      id,
      countries,
      paper: leaflet.paper,
      capacity: leaflet.capacity,
      lines: leaflet.lines(),
      needs_printing: not batches.any(batch => batch.id == id),
      replaces: replaced.map(it => copy it.id),
    })
  }

  ids = contents.keys()
  dispositions = batches.map(batch => stock.dispose(batch, requirements, ids))
  Proposal { leaflets, stock: dispositions, contents, is_fewest: plan.is_fewest }
}
