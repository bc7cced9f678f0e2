// What may be done with leaflets that are already printed.
import json { Json }
import ./leaflet { Leaflet, meets }
import ./requirements { CountryCode, Requirements }
import ./rulebook { Rulebook }
import ./status { Current, Judge, Status, is_usable }

pub const max_copies = 1_000_000_000
pub type Copies = Int where 1 <= it <= max_copies
pub type CopiesOrNone = Int where 0 <= it <= max_copies

// The body of a request that sets a stock or a demand.
pub data Count is Json { copies: CopiesOrNone }

// The printed copies of one leaflet.
pub data Batch { id: Text, leaflet: Leaflet, copies: Copies }

// ## At a revision

// A leaflet that's kept is part of the new set. One that's used up isn't, but is still right
// somewhere.
pub type Action = keep | use_up | discard

// `withdrawn_in` has the countries where the leaflet was right until this revision. It's none in a
// revision that was saved without it.
pub data Disposition is Json {
  leaflet_id: Text,
  copies: Copies,
  action: Action,
  usable_in: List<CountryCode>,
  withdrawn_in: List<CountryCode>? = none,
}

pub fn Disposition.concerns(self, code: CountryCode) -> Bool {
  @usable_in.has(code) or (@withdrawn_in is some(codes) and codes.has(code))
}

// `latest` is about to take the place of `released`.
pub fn dispose(
  batch: Batch,
  latest: Rulebook,
  released: Rulebook,
  ids_in_set: [Text],
) -> Disposition {
  claim result.leaflet_id == batch.id and result.copies == batch.copies
  claim every code: CountryCode {
    result.usable_in.has(code) == meets(batch.leaflet, latest.requirements, code)
  }

  claim result.withdrawn_in is some(withdrawn) and every code: CountryCode {
    withdrawn.has(code)
      == (meets(batch.leaflet, released.requirements, code)
        and not meets(batch.leaflet, latest.requirements, code))
  }

  claim (result.action is :discard) == result.usable_in.is_empty()
  claim (result.action is :keep) == (ids_in_set.has(batch.id) and not result.usable_in.is_empty())

  usable_in = batch.leaflet.served_among(latest, latest.requirements.countries.keys())
  others = released.requirements.countries.keys().filter(code => not usable_in.has(code))
  withdrawn_in = batch.leaflet.served_among(released, others)

  action = action_for(not usable_in.is_empty(), ids_in_set.has(batch.id))
  Disposition { leaflet_id: batch.id, copies: batch.copies, action, usable_in, withdrawn_in }
}

table action_for(is_usable: Bool, is_in_set: Bool) -> Action {
  false | _     => :discard
  true  | true  => :keep
  true  | false => :use_up
}

// ## What a distributor is told

// The stock that a country's distributor may know of. `named` has the ids that were ever named for
// that country, which stay listed so that the distributor hears when to stop.
pub fn known_in(
  code: CountryCode,
  take batches: List<Batch>,
  named: Set<Text>,
  released: Requirements,
) -> List<Batch> {
  claim identical(
    result,
    (old batches).filter(batch => named.has(batch.id) or meets(batch.leaflet, released, code)),
  )

  rulebook = Rulebook(released)
  batches.retain(batch => named.has(batch.id) or batch.leaflet.serves(rulebook, code))
  batches
}

// All that one country's distributor is told. `status` is that of the country's released leaflet.
pub data Supply is Json {
  revision: Int,
  leaflet_id: Text,
  status: Status,
  leaflet: Leaflet,
  stock: List<Verdict>,
}

pub data Verdict { leaflet_id: Text, status: Status }

pub fn supply(
  revision: Int,
  leaflet_id: Str,
  leaflet: Leaflet,
  batches: [Batch],
  current: Current,
  code: CountryCode,
) -> Supply {
  claim result.revision == revision and result.leaflet_id == leaflet_id
  claim identical(result.leaflet, leaflet)
  claim (result.status is :usable) == is_usable(leaflet, current, code)
  claim result.status is not :not_released
  claim every verdict in result.stock { verdict.status is not :not_released }
  claim result.stock.size == batches.size
  claim every at, batch in batches {
    result.stock[at].leaflet_id == batch.id
      and (result.stock[at].status is :usable) == is_usable(batch.leaflet, current, code)
  }

  judge = Judge(current)
  Supply {
    revision,
    leaflet_id,
    status: judge.status(leaflet, code),
    leaflet,
    stock: batches.map(batch => Verdict {
      leaflet_id: batch.id,
      status: judge.status(batch.leaflet, code),
    }),
  }
}
