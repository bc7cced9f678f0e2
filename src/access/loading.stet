// Loads a device's rows into plain values. Nothing here tests the caller's role, so none of it is
// public.
part of access

fn Viewer.read_requirements(self, state: State) -> Requirements {
  claim state.has_latest(@reader.owner, result)

  kept = state.released.read(@reader.owner, stored => @unseal(stored).wordings_to_keep())
  Requirements {
    papers: @rows_in(state.papers),
    countries: @rows_in(state.countries),
    statements: @rows_in(state.statements),
    kept: kept else Map(),
  }
}

fn Viewer.read_current(self, state: State) -> Current? {
  claim state.has_current(@reader.owner, result)

  released = @unseal(try state.released.get(@reader.owner))
  Current { released, latest: @read_requirements(state) }
}

fn Viewer.read_batches(self, state: State) -> List<Batch> {
  claim state.has_stock(@reader.owner, result)

  @rows_in(state.holdings).map((id, holding) => {
    Batch { id, leaflet: @released_leaflet(state, id), copies: holding.copies }
  })
}

fn Viewer.read_basis(self, state: State) -> Basis? {
  claim if result is some(basis) { state.has_basis(@reader.owner, basis) }

  entries = @unseal(try state.revisions.get((@reader.owner, @latest_number(state)))).leaflets
  var contents = Map<Text, Leaflet>()
  for at, entry in entries {
    invariant every done in entries[..at] {
      identical(contents.get(done.id), state.saved_leaflet(@reader.owner, done.id))
    }

    contents[entry.id] = @released_leaflet(state, entry.id)
  }

  Basis {
    demand: @rows_in(state.demand),
    entries,
    contents,
    batches: @read_batches(state),
    current: @read_current(state) else panic("a release saves its requirements"),
  }
}

// The ids that any revision has named for the country. `read` doesn't copy the revisions.
fn Viewer.read_named(self, state: State, code: CountryCode) -> Set<Text> {
  claim every id: Text { result.has(id) == state.has_named(@reader.owner, id, code) }

  var named = Set<Text>()
  keys = state.revisions.all().under(@reader.owner).keys()
  for at, key in keys {
    invariant every id in named { state.has_named(@reader.owner, id, code) }
    invariant every done in keys[..at] {
      state.saved_revision(@reader.owner, done.1) is some(revision) and every id: Text {
        if revision.names(id, code) { named.has(id) }
      }
    }

    prove key.0 == @reader.owner
    ids = state.revisions.read(key, stored => @unseal(stored).named_for(code))
    named.extend(ids else panic("the walk found this row"))
  }

  prove every number: Int {
    if state.saved_revision(@reader.owner, number) is not none { keys.has((@reader.owner, number)) }
  }

  named
}

fn Viewer.released_leaflet(self, state: State, id: Str) -> Leaflet {
  @unseal(state.leaflets.get((@reader.owner, id)) else panic("a released leaflet is never removed"))
}

// The device's rows, by the second part of their keys.
fn Viewer.rows_in<K: store.SavedKey + Key, T: Copy + Owned>(
  self,
  rows: store.Table<(Text, K), Private<T>>,
) -> Map<K, T> {
  claim is_loaded(result, rows, @reader.owner)

  var found = Map<K, T>()
  for row in rows.all().under(@reader.owner) {
    invariant every key: K {
      if _rest.rows_left().get((@reader.owner, key)) is none {
        identical(found.get(key), row_value(rows.row((@reader.owner, key)), @reader.owner))
      }
    }

    found[row.key().1] = @unseal(row.value())
  }

  found
}

fn Viewer.unseal<T>(self, stored: Private<T>) -> read T {
  stored.read(@reader) else panic("a row is kept under the id of the device that owns it")
}
