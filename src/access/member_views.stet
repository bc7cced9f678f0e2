// What every member of a team is shown, even a distributor.
part of access

pub data Membership { device_name: Text, seat: Seat }

pub fn Viewer.membership(self, state: State) -> Membership {
  stored = state.devices.get(@reader.owner) else panic("a seat's device exists")
  Membership { device_name: @unseal(stored).name, seat: @seat }
}

// Returns 0 before the first release.
pub fn Viewer.latest_number(self, state: State) -> Int { state.latest_number(@reader.owner) }

// ## One country's leaflet, stock and share

pub fn Viewer.supply(self, state: State, code: CountryCode) -> Supply {
  claim if succeeds and @seat.role is :distributor { @seat.countries.has(code) }

  // The leaflet is the one that the latest revision gave the country, and is right for it.
  claim if succeeds {
    state.has_issued(@device(), result.leaflet_id, result.leaflet, code)
  }

  claim if succeeds and state.is_valid() {
    state.saved_release(@device()) is some(released)
      and meets(result.leaflet, released, code)
      and total_lines(result.leaflet) <= result.leaflet.capacity
  }

  // Nobody who may ask for a released country's leaflet is refused.
  claim if state.is_valid() and state.has_released(@device(), code) { succeeds == @may_ask(code) }

  // A refusal is always one of these two, so it names nothing.
  claim if fails refusal {
    identical(refusal, if @may_ask(code) { not_released() } else { not_allowed() })
  }

  // The reply is made from just these, and privacy.stet says how little of them shows in it.
  claim if succeeds {
    @read_current(state) is some(current)
      and identical(
        result,
        stock.supply(
          @latest_number(state),
          result.leaflet_id,
          result.leaflet,
          @visible_batches(state, code, current.released),
          current,
          code,
        ),
      )
  }

  @refuse_foreign(code)
  number = @latest_number(state)
  latest = @unseal(state.revisions.get((@reader.owner, number)) else fail not_released())
  prove if state.is_valid() { state.has_right_release(@device()) }
  prove identical(state.saved_revision(@device(), state.revision_count(@device())), some(latest))
  prove if state.is_valid() and state.has_released(@device(), code) {
    latest.leaflets.count(entry => entry.countries.has(code)) == 1
  }

  entry = latest.leaflets.first_where(it => it.countries.has(code)) else fail not_released()
  current = @read_current(state) else panic("a release saves its requirements")
  batches = @visible_batches(state, code, current.released)
  stock.supply(number, entry.id, @released_leaflet(state, entry.id), batches, current, code)
}

// The whole order is worked out, but only this country's entry leaves here.
pub fn Viewer.share(self, state: State, code: CountryCode) -> Share {
  claim if succeeds {
    result.country == code
      and @read_basis(state) is some(basis)
      and print_order.is_honest(result, basis)
  }

  // It's refused just as the country's leaflet is, and names only stock that's listed as usable
  // there.
  claim if @supply(state, code) fails refusal { fails same and identical(same, refusal) }
  claim if @supply(state, code) returns own {
    succeeds and every amount in result.from_stock {
      own.stock.any(it => it.leaflet_id == amount.leaflet_id and it.status is :usable)
    }
  }

  own = @supply(state, code)
  basis = @read_basis(state) else panic("a country's leaflet comes from a revision")
  spec visible = @visible_batches(state, code, basis.current.released)
  prove identical(@read_current(state), some(basis.current))
  prove identical(@read_batches(state), basis.batches)
  prove every batch in basis.batches {
    if is_usable(batch.leaflet, basis.current, code) {
      any shown in visible { identical(shown, batch) }
    }
  }

  print_order.share_of(basis, code, own.status)
}

fn Viewer.visible_batches(
  self,
  state: State,
  code: CountryCode,
  released: Requirements,
) -> List<Batch> {
  claim every batch in result { state.is_in_stock(@device(), batch) }

  // A distributor is shown all of their country's own stock, and no other.
  claim if @seat.role is :distributor {
    identical(result, @read_batches(state).filter(batch => {
      state.has_named(@device(), batch.id, code)
        or state.was_once_usable(@device(), batch.id, code)
        or meets(batch.leaflet, released, code)
    }))
  }

  batches = @read_batches(state)
  if @sees_everything() { return batches }
  var named = @read_named(state, code)
  if state.once_usable.get((@reader.owner, code)) is some(ids) { named.add_all(@unseal(ids)) }
  stock.known_in(code, batches, named, released)
}

fn not_released() -> error.Error {
  error.new(404, "This country has no released leaflet.", code: "not_released")
}
