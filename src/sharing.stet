// Shares out the stock among the countries. This knows them only by position.
part prices

import graph
import ./stock { Copies }

// What a lot is to a country. It's `own` if it's usable there and is that country's own leaflet.
pub type Fit = unusable | usable | own

// One country's demand. `fits` has an entry for each lot.
pub data Need { copies: Copies, can_print: Bool, fits: List<Fit> }

// The stock of one leaflet. It's retired if the revision gives it to no country.
pub data Lot { copies: Copies, is_retired: Bool }

pub data Puzzle { needs: List<Need>, lots: List<Lot> }
  where every need in needs { need.fits.size == lots.size }

// `taken[country][lot]` is how many copies the country takes of that lot.
pub type Taken = List<List<Size>>

pub fn best(puzzle: Puzzle) -> Taken {
  claim is_best(puzzle, result)

  taken = cheapest_flow(puzzle)
  if not passes_check(puzzle, taken) { panic("the sharing isn't the best") }
  taken
}

// ## The rules of a sharing

// No country takes more than it needs or what it can't use, and no lot gives more than it has.
pub spec fn is_sharing(puzzle: Puzzle, taken: Taken) -> Bool {
  taken.size == puzzle.needs.size
    and (every country, need in puzzle.needs {
      taken[country].size == puzzle.lots.size
        and taken[country].sum() <= need.copies
        and every lot, fit in need.fits { fit is not :unusable or taken[country][lot] == 0 }
    })
    and every at, lot in puzzle.lots { taken_from(taken, at) <= lot.copies }
}

pub spec fn is_best(puzzle: Puzzle, taken: Taken) -> Bool {
  is_sharing(puzzle, taken) and every other: Taken {
    if is_sharing(puzzle, other) { not is_better(puzzle, other, taken) }
  }
}

pub spec fn is_better(puzzle: Puzzle, a: Taken, b: Taken) -> Bool {
  if unmet(puzzle, a) != unmet(puzzle, b) { return unmet(puzzle, a) < unmet(puzzle, b) }
  if printed(puzzle, a) != printed(puzzle, b) { return printed(puzzle, a) < printed(puzzle, b) }
  if used_up(puzzle, a) != used_up(puzzle, b) { return used_up(puzzle, a) > used_up(puzzle, b) }
  own_taken(puzzle, a) > own_taken(puzzle, b)
}

pub spec fn unmet(puzzle: Puzzle, taken: Taken) -> Int {
  range_list(0, puzzle.needs.size).sum(country => {
    if puzzle.needs[country].can_print { 0 } else { short_by(puzzle, taken, country) }
  })
}

pub spec fn printed(puzzle: Puzzle, taken: Taken) -> Int {
  range_list(0, puzzle.needs.size).sum(country => {
    if puzzle.needs[country].can_print { short_by(puzzle, taken, country) } else { 0 }
  })
}

spec fn used_up(puzzle: Puzzle, taken: Taken) -> Int {
  range_list(0, puzzle.needs.size).sum(country => {
    range_list(0, puzzle.lots.size).sum(lot => {
      if puzzle.lots[lot].is_retired { cell(taken, country, lot) } else { 0 }
    })
  })
}

spec fn own_taken(puzzle: Puzzle, taken: Taken) -> Int {
  range_list(0, puzzle.needs.size).sum(country => {
    range_list(0, puzzle.lots.size).sum(lot => {
      if puzzle.needs[country].fits[lot] is :own { cell(taken, country, lot) } else { 0 }
    })
  })
}

pub spec fn short_by(puzzle: Puzzle, taken: Taken, country: Int) -> Int {
  need = puzzle.needs.get(country) else return 0
  need.copies - (taken.get(country) else []).sum()
}

pub spec fn taken_from(taken: Taken, lot: Int) -> Int {
  range_list(0, taken.size).sum(country => cell(taken, country, lot))
}

pub spec fn cell(taken: Taken, country: Int, lot: Int) -> Int {
  taken.get(country)?.get(lot) else 0
}

// ## Finding one
// This only proposes a sharing, and the check in prices.stet decides.

// Each of the first three aims is to take the most copies of some kind, and one sharing can reach
// them all. `overall` adds those up, and breaks ties by countries' own leaflets.
type Aim = fewest_unmet | most_taken | most_used_up | overall

// Moving one copy can take every country off its own leaflet, so this outweighs all 676 codes.
const major = 1_000
const top_gain = 3 * major + 1

// What it's worth that this country takes one copy of this lot.
fn gain(aim: Aim, need: Need, lot: Lot, fit: Fit) -> Int {
  (rescues, uses_up) = (one_if(not need.can_print), one_if(lot.is_retired))
  match aim {
    :fewest_unmet => rescues
    :most_taken => 1
    :most_used_up => uses_up
    :overall => major * (rescues + 1 + uses_up) + one_if(fit is :own)
  }
}

fn one_if(holds: Bool) -> Int {
  if holds { 1 } else { 0 }
}

fn cheapest_flow(puzzle: Puzzle) -> Taken {
  // Copies flow from the source through a country and a lot to the sink. A country's node is its
  // position, and the lots follow.
  Puzzle { needs, lots } = puzzle
  (source, sink) = (needs.size + lots.size, needs.size + lots.size + 1)
  var links = List<Link>()
  for country, need in needs {
    links.push(Link { from: source, to: country, copies: need.copies })
    for lot, fit in need.fits {
      if fit is :unusable { continue }
      cost = top_gain - gain(:overall, need, lots[lot], fit)
      links.push(Link { from: country, to: needs.size + lot, copies: need.copies, cost })
    }
  }

  for at, lot in lots {
    links.push(Link { from: needs.size + at, to: sink, copies: lot.copies })
  }

  network = graph.Network.from_edges(sink + 1, links.map(link => (link.from, link.to)))
    else panic("each link joins two nodes")
  (capacities, costs) = (links.map(link => u32(link.copies)), links.map(link => u32(link.cost)))
  flow = network.min_cost_flow(source, sink, capacities, costs, Int.max_value())

  var taken = List.filled(needs.size, List.filled(lots.size, Size(0)))
  for at, link in links {
    if link.from < needs.size { taken[link.from][link.to - needs.size] = flow.edge_flows[at] }
  }

  taken
}

data Link { from: Int, to: Int, copies: Copies, cost: Int = 0 }
