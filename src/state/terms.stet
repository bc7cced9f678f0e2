// The terms in which claims say what's saved. None of this runs.
part of state

// ## Rows

// What's inside a private row. Returns none if there's no row, or it's another device's.
pub spec fn row_value<T: Copy>(stored: Private<T>?, device: Str) -> T? {
  (try stored).read(private_rows.read_as(device))
}

// The map has each of the device's rows, by the second part of its key, and nothing else.
pub spec fn is_loaded<K: store.SavedKey + Key, T: Copy + Owned>(
  map: Map<K, T>,
  rows: store.Table<(Text, K), Private<T>>,
  device: Str,
) -> Bool {
  every key: K {
    identical(map.get(key), row_value(rows.row((device, key)), device))
  }
}

// ## Requirements

pub spec fn State.saved_release(self, device: Str) -> Requirements? {
  row_value(@released.row(device), device)
}

// Whether these are the requirements as the writers have them now, with what the latest release
// left them.
pub spec fn State.has_latest(self, device: Str, latest: Requirements) -> Bool {
  is_loaded(latest.papers, @papers, device)
    and is_loaded(latest.countries, @countries, device)
    and is_loaded(latest.statements, @statements, device)
    and is_left_by(latest.kept, @saved_release(device) else Requirements {})
}

pub spec fn State.has_current(self, device: Str, current: Current?) -> Bool {
  identical(current?.released, @saved_release(device))
    and if current is some(both) { @has_latest(device, both.latest) }
}

// ## Revisions

pub spec fn State.saved_leaflet(self, device: Str, id: Str) -> Leaflet? {
  row_value(@leaflets.row((device, id)), device)
}

pub spec fn State.revision_count(self, device: Str) -> Int { @revisions.count_in(:under(device)) }

pub spec fn State.saved_revision(self, device: Str, number: Int) -> Revision? {
  if not (Int.min_value() <= number <= Int.max_value()) { return none }
  row_value(@revisions.row((device, number)), device)
}

pub spec fn State.has_released(self, device: Str, code: CountryCode) -> Bool {
  @revision_count(device) > 0
    and @saved_release(device) is some(released)
    and released.countries.has(code)
}

// Whether the latest revision gave the country this leaflet, under this id.
pub spec fn State.has_issued(
  self,
  device: Str,
  id: Str,
  leaflet: Leaflet,
  code: CountryCode,
) -> Bool {
  latest = @saved_revision(device, @revision_count(device)) else return false
  latest.leaflets.any(entry => entry.id == id and entry.countries.has(code))
    and identical(@saved_leaflet(device, id), some(leaflet))
}

// Whether any revision issued this leaflet to the country, listed it as usable there or
// withdrew it there.
pub spec fn State.has_named(self, device: Str, id: Text, code: CountryCode) -> Bool {
  any number: Int {
    @saved_revision(device, number) is some(revision) and revision.names(id, code)
  }
}

// ## Stock and print orders

pub spec fn State.is_in_stock(self, device: Str, batch: Batch) -> Bool {
  row_value(@holdings.row((device, batch.id)), device)?.copies == batch.copies
    and identical(@saved_leaflet(device, batch.id), some(batch.leaflet))
}

// Each batch is in stock as it says, and each leaflet that's in stock has one batch.
pub spec fn State.has_stock(self, device: Str, batches: [Batch]) -> Bool {
  has_each = every id: Text {
    if row_value(@holdings.row((device, id)), device) is not none {
      batches.any(batch => batch.id == id)
    }
  }

  has_each
    and batches.all_distinct(batch => batch.id)
    and every batch in batches { @is_in_stock(device, batch) }
}

// Whether this stock suited the country until bans went by wording.
pub spec fn State.was_once_usable(self, device: Str, id: Text, code: CountryCode) -> Bool {
  row_value(@once_usable.row((device, code)), device) is some(ids) and ids.has(id)
}

// Whether this is the device's demand, stock, latest revision and requirements.
pub spec fn State.has_basis(self, device: Str, basis: Basis) -> Bool {
  is_loaded(basis.demand, @demand, device)
    and @has_stock(device, basis.batches)
    and @has_current(device, basis.current)
    and identical(@saved_revision(device, @revision_count(device))?.leaflets, some(basis.entries))
    and every entry in basis.entries {
      identical(basis.contents.get(entry.id), @saved_leaflet(device, entry.id))
    }
}
