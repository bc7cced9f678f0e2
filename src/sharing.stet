// Shares out the stock among the countries. This knows them only by position.
import graph
import ./stock { Copies }

// What a lot is to a country. It's `own` if it's usable there and is that country's own leaflet.
pub type Fit = unusable | usable | own

// One country's demand. `fits` has an entry for each lot.
pub data Need { copies: Copies, can_print: Bool, fits: List<Fit> }

// The stock of one leaflet. It's retired if the revision gives it to no country.
pub data Lot { copies: Copies, is_retired: Bool }

pub data Puzzle { needs: List<Need>, lots: List<Lot> }
  where every need in needs { need.fits.size == lots.size }

// `taken[country][lot]` is how many copies the country takes of that lot.
pub type Taken = List<List<Size>>

// The best sharing has the fewest copies unmet, then the fewest printed, then the most taken of
// retired lots, and then the most that countries take of their own.
pub fn best(puzzle: Puzzle) -> Taken {
  // Copies flow from the source through a country and a lot to the sink. A country's node is its
  // position, and the lots follow.
  Puzzle { needs, lots } = puzzle
  (source, sink) = (needs.size + lots.size, needs.size + lots.size + 1)
  var links = List<Link>()
  for country, need in needs {
    links.push(Link { from: source, to: country, copies: need.copies })
    for lot, fit in need.fits {
      if fit is :unusable { continue }
      cost = top_gain - gain(need, lots[lot], fit)
      links.push(Link { from: country, to: needs.size + lot, copies: need.copies, cost })
    }
  }

  for at, lot in lots {
    links.push(Link { from: needs.size + at, to: sink, copies: lot.copies })
  }

  network = graph.Network.from_edges(sink + 1, links.map(link => (link.from, link.to)))
    else panic("each link joins two nodes")
  (capacities, costs) = (links.map(link => u32(link.copies)), links.map(link => u32(link.cost)))
  flow = network.min_cost_flow(source, sink, capacities, costs, Int.max_value())

  var taken = List.filled(needs.size, List.filled(lots.size, Size(0)))
  for at, link in links {
    if link.from < needs.size { taken[link.from][link.to - needs.size] = flow.edge_flows[at] }
  }

  taken
}

data Link { from: Int, to: Int, copies: Copies, cost: Int = 0 }

// One sharing can reach the first three aims at once, so they weigh the same. Moving one copy can
// take each country off its own leaflet, so they each outweigh that for all 676 codes.
const major = 1_000
const top_gain = 3 * major + 1

// What it's worth that this country takes one copy of this lot.
fn gain(need: Need, lot: Lot, fit: Fit) -> Int {
  major * (one_if(not need.can_print) + 1 + one_if(lot.is_retired)) + one_if(fit is :own)
}

fn one_if(holds: Bool) -> Int {
  if holds { 1 } else { 0 }
}
