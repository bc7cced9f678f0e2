// What only staff are shown. Each of these refuses a distributor.
part of access

pub fn Viewer.team(self, state: State) -> List<(Text, Seat)> {
  claim if succeeds { @seat.role is not :distributor }

  @refuse_distributor()
  state.team(@reader)
}

pub fn Viewer.requirements(self, state: State) -> Requirements {
  claim if succeeds { @seat.role is not :distributor }
  claim if succeeds { state.has_latest(@device(), result) }

  @refuse_distributor()
  @read_requirements(state)
}

// These are empty before the first release.
pub fn Viewer.released(self, state: State) -> Requirements {
  claim if succeeds { @seat.role is not :distributor }
  claim if succeeds {
    identical(result, state.saved_release(@device()) else Requirements {})
  }

  @refuse_distributor()
  @unseal(state.released.get(@reader.owner) else return Requirements {})
}

pub fn Viewer.revision(self, state: State, number: Int) -> Revision? {
  claim if succeeds { @seat.role is not :distributor }
  claim if succeeds { identical(result, state.saved_revision(@device(), number)) }

  @refuse_distributor()
  @unseal(try state.revisions.get((@reader.owner, number)))
}

pub fn Viewer.leaflet(self, state: State, id: Str) -> Leaflet? {
  claim if succeeds { @seat.role is not :distributor }
  claim if succeeds { identical(result, state.saved_leaflet(@device(), id)) }

  @refuse_distributor()
  @unseal(try state.leaflets.get((@reader.owner, id)))
}

pub fn Viewer.holdings(self, state: State) -> Map<Text, Holding> {
  claim if succeeds { @seat.role is not :distributor }

  @refuse_distributor()
  @rows_in(state.holdings)
}

pub fn Viewer.batches(self, state: State) -> List<Batch> {
  claim if succeeds { @seat.role is not :distributor }
  claim if succeeds { state.has_stock(@device(), result) }

  @refuse_distributor()
  @read_batches(state)
}

pub fn Viewer.demand(self, state: State) -> Map<CountryCode, Copies> {
  claim if succeeds { @seat.role is not :distributor }
  claim if succeeds { is_loaded(result, state.demand, @device()) }

  @refuse_distributor()
  @rows_in(state.demand)
}

// Returns none before the first release.
pub fn Viewer.current(self, state: State) -> Current? {
  claim if succeeds { @seat.role is not :distributor }
  claim if succeeds { state.has_current(@device(), result) }

  @refuse_distributor()
  @read_current(state)
}

// What the print order is made from. Returns none before the first release.
pub fn Viewer.basis(self, state: State) -> Basis? {
  claim if succeeds { @seat.role is not :distributor }
  claim if succeeds and result is some(basis) { state.has_basis(@device(), basis) }

  @refuse_distributor()
  @read_basis(state)
}
