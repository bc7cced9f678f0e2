// Says how to meet the demand, from stock and by printing.
import json { Json }
import ./leaflet { Leaflet }
import ./requirements { CountryCode, Name }
import ./revision { Entry }
import ./sharing { Fit, Lot, Need, Puzzle, Taken, is_sharing }
import ./status { Current, Judge, Reach, Status, is_usable }
import ./stock { Batch, Copies }

// All that an order is made from. `entries` is a revision's set, and `contents` has its leaflets by
// id. The order lists countries and stock in the order that they have here.
pub data Basis {
  demand: Map<CountryCode, Copies>,
  entries: List<Entry>,
  contents: Map<Text, Leaflet>,
  batches: List<Batch>,
  current: Current,
}

pub data Order is Json { countries: List<Share>, print: List<Run>, left_over: List<Amount> }

// How one country's demand is met. `status` is that of its own leaflet.
pub data Share is Json {
  country: CountryCode,
  demand: Int,
  status: Status,
  from_stock: List<Amount>,
  to_print: Int,
  unmet: Int,
}

pub data Amount { leaflet_id: Text, copies: Int }
pub data Run { leaflet_id: Text, paper: Name, copies: Int }

pub fn make(basis: Basis) -> Order {
  claim result.countries.map(share => share.country) == basis.demand.keys()
  claim every share in result.countries { is_honest(share, basis) }
  claim if basis.batches.all_distinct(batch => batch.id) { accounts_for_stock(result, basis) }

  // It's the best sharing of a puzzle that's proved to say just who may use what.
  claim if basis.batches.all_distinct(batch => batch.id) {
    takes(result, sharing.best(survey(basis).1), basis.batches)
  }

  claim wastes_nothing(result, survey(basis).1)

  (markets, puzzle) = survey(basis)
  taken = sharing.best(puzzle)
  countries = List.filled_by(markets.size, at => share_for(markets[at], taken[at], basis.batches))
  prove countries.sum(share => share.unmet) == sharing.unmet(puzzle, taken) by {
    prove every at, share in countries {
      share.unmet
        == if puzzle.needs[at].can_print { 0 } else { sharing.short_by(puzzle, taken, at) }
    }

    prove countries.sum(share => share.unmet)
      == range_list(0, countries.size).sum(at => countries[at].unmet)
  }

  prove countries.sum(share => share.to_print) == sharing.printed(puzzle, taken) by {
    prove every at, share in countries {
      share.to_print
        == if puzzle.needs[at].can_print { sharing.short_by(puzzle, taken, at) } else { 0 }
    }

    prove countries.sum(share => share.to_print)
      == range_list(0, countries.size).sum(at => countries[at].to_print)
  }

  Order {
    countries,
    print: runs(basis.entries, countries),
    left_over: left_over(basis.batches, taken),
  }
}

// The country's entry in the order. `status` is that of its own leaflet.
pub fn share_of(basis: Basis, code: CountryCode, status: Status) -> Share {
  claim result.country == code and is_honest(result, basis)

  if not basis.demand.has(code) {
    return Share { country: code, demand: 0, status, from_stock: [], to_print: 0, unmet: 0 }
  }

  order = make(basis)
  order.countries.first_where(share => share.country == code) else panic("each demand is listed")
}

// ## The rules of an order

pub spec fn Basis.may_take(self, id: Text, code: CountryCode) -> Bool {
  any batch in @batches { batch.id == id and is_usable(batch.leaflet, @current, code) }
}

spec fn Basis.own_id(self, code: CountryCode) -> Text? {
  @entries[try @entries.find_where(entry => entry.countries.has(code))].id
}

spec fn Basis.may_print(self, code: CountryCode) -> Bool {
  @own_id(code) is some(id) and @contents.get(id) is some(own) and is_usable(own, @current, code)
}

// The country's copies add up to its demand, it gets only leaflets that are usable there, and it
// goes without only if it can't print.
pub spec fn is_honest(share: Share, basis: Basis) -> Bool {
  share.demand == (basis.demand.get(share.country) else 0)
    and share.from_stock.sum(amount => amount.copies) + share.to_print + share.unmet == share.demand
    and (share.to_print == 0 or (share.to_print > 0 and basis.may_print(share.country)))
    and (share.unmet == 0 or (share.unmet > 0 and not basis.may_print(share.country)))
    and every amount in share.from_stock {
      amount.copies > 0 and basis.may_take(amount.leaflet_id, share.country)
    }
}

// Each copy in stock is either taken once or left over.
spec fn accounts_for_stock(order: Order, basis: Basis) -> Bool {
  every batch in basis.batches {
    copies_of(order.left_over, batch.id) >= 0
      and order.countries.sum(share => copies_of(share.from_stock, batch.id))
          + copies_of(order.left_over, batch.id)
        == batch.copies
  }
}

// No other sharing leaves less unmet, or saves any printing without leaving more.
spec fn wastes_nothing(order: Order, puzzle: Puzzle) -> Bool {
  unmet = order.countries.sum(share => share.unmet)
  printed = order.countries.sum(share => share.to_print)
  every other: Taken {
    if is_sharing(puzzle, other) {
      unmet <= sharing.unmet(puzzle, other)
        and (printed <= sharing.printed(puzzle, other) or unmet < sharing.unmet(puzzle, other))
    }
  }
}

spec fn takes(order: Order, taken: Taken, batches: [Batch]) -> Bool {
  every country, share in order.countries {
    every lot, batch in batches {
      copies_of(share.from_stock, batch.id) == sharing.cell(taken, country, lot)
    }
  }
}

spec fn copies_of(listed: [Amount], id: Text) -> Int {
  listed.sum(amount => if amount.leaflet_id == id { amount.copies } else { 0 })
}

spec fn describes(puzzle: Puzzle, basis: Basis) -> Bool {
  puzzle.needs.size == basis.demand.size
    and puzzle.lots.size == basis.batches.size
    and (every at, code in basis.demand.keys() { is_need_of(puzzle.needs[at], code, basis) })
    and every at, batch in basis.batches {
      puzzle.lots[at].copies == batch.copies
        and puzzle.lots[at].is_retired == every entry in basis.entries { entry.id != batch.id }
    }
}

spec fn is_need_of(need: Need, code: CountryCode, basis: Basis) -> Bool {
  basis.demand.get(code) == need.copies
    and need.can_print == basis.may_print(code)
    and need.fits.size == basis.batches.size
    and every at, batch in basis.batches {
      (need.fits[at] is not :unusable) == is_usable(batch.leaflet, basis.current, code)
        and (need.fits[at] is :own)
          == (is_usable(batch.leaflet, basis.current, code) and basis.own_id(code) == batch.id)
    }
}

// ## Who may use what

// A country that has a demand, and the id of its own leaflet.
data Market { code: CountryCode, demand: Copies, own_id: Text?, status: Status }

// The puzzle has a need for each market, and a lot for each batch.
fn survey(basis: Basis) -> (List<Market>, Puzzle) {
  claim describes(result.1, basis)
  claim result.0.size == basis.demand.size
  claim every at, market in result.0 {
    market.code == basis.demand.keys()[at]
      and market.demand == result.1.needs[at].copies
      and (market.status is :usable) == result.1.needs[at].can_print
  }

  Basis { demand, entries, contents, batches, current } = basis
  judge = Judge(current)
  codes = demand.keys()
  issued = entries.map(entry => {
    wanting = entry.countries.filter(code => demand.has(code))
    judge.reach(contents[entry.id], wanting)
  })

  stocked = batches.map(batch => judge.reach(batch.leaflet, codes))
  markets = codes.map(code => market_for(code, demand[code], entries, issued))
  needs = markets.map(market => need_for(market, batches, stocked))
  lots = batches.map(batch => {
    Lot { copies: batch.copies, is_retired: not entries.any(entry => entry.id == batch.id) }
  })

  (markets, Puzzle { needs, lots })
}

fn market_for(code: CountryCode, demand: Copies, entries: [Entry], issued: [Reach]) -> Market {
  at = entries.find_where(entry => entry.countries.has(code))
    else return Market { code, demand, own_id: none, status: :not_released }
  Market { code, demand, own_id: entries[at].id, status: issued[at].status(code) }
}

fn need_for(market: Market, batches: [Batch], stocked: [Reach]) -> Need {
  fits = List.filled_by(batches.size, at => {
    fit_for(stocked[at].usable_in.has(market.code), market.own_id == batches[at].id)
  })

  Need { copies: market.demand, can_print: market.status is :usable, fits }
}

table fit_for(is_usable: Bool, is_own: Bool) -> Fit {
  false | _     => :unusable
  true  | false => :usable
  true  | true  => :own
}

// ## Writing it out

fn share_for(market: Market, taken: [Size], batches: [Batch]) -> Share {
  rest = market.demand - taken.sum()
  to_print = if market.status is :usable { rest } else { 0 }
  Share {
    country: market.code,
    demand: market.demand,
    status: market.status,
    from_stock: amounts(batches, taken),
    to_print,
    unmet: rest - to_print,
  }
}

fn left_over(batches: [Batch], taken: Taken) -> List<Amount> {
  left =
    List.filled_by(batches.size, at => Size(batches[at].copies - sharing.total_from(taken, at)))
  amounts(batches, left)
}

fn amounts(batches: [Batch], copies: [Size]) -> List<Amount> {
  require copies.size == batches.size
  claim result.sum(amount => amount.copies) == copies.sum()
  claim every amount in result {
    amount.copies > 0
      and any at, batch in batches { batch.id == amount.leaflet_id and copies[at] > 0 }
  }

  claim if batches.all_distinct(batch => batch.id) {
    every at, batch in batches { copies_of(result, batch.id) == copies[at] }
  }

  var listed = List<Amount>()
  for at, batch in batches {
    invariant listed.sum(amount => amount.copies) == copies[..at].sum()
    invariant if batches.all_distinct(it => it.id) {
      every other, it in batches {
        copies_of(listed, it.id) == if other < at { copies[other] } else { 0 }
      }
    }

    if copies[at] > 0 {
      listed.push(Amount { leaflet_id: batch.id, copies: copies[at] })
    }
  }

  listed
}

fn runs(entries: [Entry], shares: [Share]) -> List<Run> {
  all = entries.map(entry => {
    copies =
      shares.sum(share => if entry.countries.has(share.country) { share.to_print } else { 0 })
    Run { leaflet_id: entry.id, paper: entry.paper, copies }
  })

  all.filter(run => run.copies != 0).sorted_by(run => run.leaflet_id[..])
}
