// Says how to meet the demand, from stock and by printing.
import json { Json }
import ./leaflet { Leaflet }
import ./requirements { CountryCode, Name }
import ./revision { Entry }
import ./rulebook { Rulebook }
import ./sharing { Fit, Lot, Need, Puzzle, Taken }
import ./stock { Batch, Copies, Current, Reach }

// All that an order is made from. `entries` is a revision's set, and `contents` has its leaflets by
// id. The order lists countries and stock in the order that they have here.
pub data Basis {
  demand: Map<CountryCode, Copies>,
  entries: List<Entry>,
  contents: Map<Text, Leaflet>,
  batches: List<Batch>,
  current: Current,
}

pub data Order is Json { countries: List<Share>, print: List<Run>, left_over: List<Amount> }

// How one country's demand is met.
pub data Share is Json {
  country: CountryCode,
  demand: Int,
  status: Standing,
  from_stock: List<Amount>,
  to_print: Int,
  unmet: Int,
}

// The status of a country's own leaflet, if it has one.
pub type Standing = usable | on_hold | unusable | not_released

pub data Amount { leaflet_id: Text, copies: Int }
pub data Run { leaflet_id: Text, paper: Name, copies: Int }

pub fn make(basis: Basis) -> Order {
  (markets, puzzle) = survey(basis)
  taken = sharing.best(puzzle)
  countries = List.filled_by(markets.size, at => share_for(markets[at], taken[at], basis.batches))
  Order {
    countries,
    print: runs(basis.entries, countries),
    left_over: left_over(basis.batches, taken),
  }
}

// The country's entry in the order. `status` is that of its own leaflet.
pub fn share_of(basis: Basis, code: CountryCode, status: stock.Status) -> Share {
  if not basis.demand.has(code) {
    return Share {
      country: code,
      demand: 0,
      status: standing_for(status),
      from_stock: [],
      to_print: 0,
      unmet: 0,
    }
  }

  order = make(basis)
  order.countries.first_where(share => share.country == code) else panic("each demand is listed")
}

// ## Who may use what

// A country that has a demand, and the id of its own leaflet.
data Market { code: CountryCode, demand: Copies, own_id: Text?, standing: Standing }

// The puzzle has a need for each market, and a lot for each batch.
fn survey(basis: Basis) -> (List<Market>, Puzzle) {
  Basis { demand, entries, contents, batches, current } = basis
  (released, latest) = (Rulebook(current.released), Rulebook(current.latest))
  codes = demand.keys()
  issued = entries.map(entry => {
    wanting = entry.countries.filter(code => demand.has(code))
    stock.reach(contents[entry.id], released, latest, wanting)
  })

  stocked = batches.map(batch => stock.reach(batch.leaflet, released, latest, codes))
  markets = codes.map(code => market_for(code, demand[code], entries, issued))
  needs = markets.map(market => need_for(market, batches, stocked))
  lots = batches.map(batch => {
    Lot { copies: batch.copies, is_retired: not entries.any(entry => entry.id == batch.id) }
  })

  (markets, Puzzle { needs, lots })
}

fn market_for(code: CountryCode, demand: Copies, entries: [Entry], issued: [Reach]) -> Market {
  at = entries.find_where(entry => entry.countries.has(code))
    else return Market { code, demand, own_id: none, standing: :not_released }
  Market { code, demand, own_id: entries[at].id, standing: standing_for(issued[at].status(code)) }
}

table standing_for(status: stock.Status) -> Standing {
  :usable   => :usable
  :on_hold  => :on_hold
  :unusable => :unusable
}

fn need_for(market: Market, batches: [Batch], stocked: [Reach]) -> Need {
  fits = List.filled_by(batches.size, at => {
    fit_for(stocked[at].usable_in.has(market.code), market.own_id == batches[at].id)
  })

  Need { copies: market.demand, can_print: market.standing is :usable, fits }
}

table fit_for(is_usable: Bool, is_own: Bool) -> Fit {
  false | _     => :unusable
  true  | false => :usable
  true  | true  => :own
}

// ## Writing it out

fn share_for(market: Market, taken: [Size], batches: [Batch]) -> Share {
  rest = market.demand - taken.sum()
  to_print = if market.standing is :usable { rest } else { 0 }
  Share {
    country: market.code,
    demand: market.demand,
    status: market.standing,
    from_stock: amounts(batches, at => taken[at]),
    to_print,
    unmet: rest - to_print,
  }
}

fn left_over(batches: [Batch], taken: Taken) -> List<Amount> {
  amounts(batches, at => batches[at].copies - sharing.total_from(taken, at))
}

fn amounts(batches: [Batch], copies_at: fn(Int) -> Int) -> List<Amount> {
  List
    .filled_by(batches.size, at => Amount { leaflet_id: batches[at].id, copies: copies_at(at) })
    .filter(amount => amount.copies != 0)
}

fn runs(entries: [Entry], shares: [Share]) -> List<Run> {
  all = entries.map(entry => {
    copies =
      shares.sum(share => if entry.countries.has(share.country) { share.to_print } else { 0 })
    Run { leaflet_id: entry.id, paper: entry.paper, copies }
  })

  all.filter(run => run.copies != 0).sorted_by(run => run.leaflet_id[..])
}
