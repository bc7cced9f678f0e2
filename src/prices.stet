// Checks that a sharing is the best. Put a price on each copy of demand and of stock, so that no
// country gains more from a copy than its price and the lot's together. Then no sharing is worth
// more than all of those prices, and one that's worth as much can't be beaten.
part of sharing

fn passes_check(puzzle: Puzzle, taken: Taken) -> Bool {
  claim if result { is_best(puzzle, taken) }

  if not keeps_limits(puzzle, taken) { return false }
  if not (is_unbeaten(puzzle, taken, :fewest_unmet)
      and is_unbeaten(puzzle, taken, :most_taken)
      and is_unbeaten(puzzle, taken, :most_used_up)
      and is_unbeaten(puzzle, taken, :overall)) {
    return false
  }

  prove every other: Taken {
    if is_sharing(puzzle, other) { not is_better(puzzle, other, taken) }
  } by {
    aims_match_the_rules(puzzle, taken)
    aims_match_the_rules(puzzle, other)
  }

  true
}

fn keeps_limits(puzzle: Puzzle, taken: Taken) -> Bool {
  claim result == is_sharing(puzzle, taken)

  if taken.size != puzzle.needs.size { return false }
  for country, need in puzzle.needs {
    row = taken[country]
    if row.size != puzzle.lots.size or row.sum() > need.copies { return false }
    for lot, fit in need.fits {
      if fit is :unusable and row[lot] != 0 { return false }
    }
  }

  for at, lot in puzzle.lots {
    if total_from(taken, at) > lot.copies { return false }
  }

  true
}

// How many copies all of the countries take of this lot.
pub fn total_from(taken: Taken, lot: Size) -> Int {
  claim result == taken_from(taken, lot)

  var total = 0
  for row in taken { total += row[lot] }

  total
}

fn is_unbeaten(puzzle: Puzzle, taken: Taken, aim: Aim) -> Bool {
  proved require is_sharing(puzzle, taken)
  claim if result {
    every other: Taken {
      if is_sharing(puzzle, other) { worth(puzzle, other, aim) <= worth(puzzle, taken, aim) }
    }
  }

  lot_prices = find_prices(puzzle, taken, aim)
  need_prices = puzzle.needs.map(need => least_price(need, puzzle.lots, lot_prices, aim))
  var slack = 0
  for at, lot in puzzle.lots {
    invariant slack == range_list(0, at).sum(done => lot_prices[done] * puzzle.lots[done].copies)

    slack += Int(lot_prices[at]) * lot.copies
  }

  spec of_lots = slack
  for country, need in puzzle.needs {
    invariant slack
      == of_lots
        + range_list(0, country).sum(done => need_prices[done] * puzzle.needs[done].copies)
        - range_list(0, country).sum(done => row_worth(puzzle, taken, aim, done))

    slack += Int(need_prices[country]) * need.copies - worth_to(puzzle, taken, aim, country)
  }

  prove every other: Taken {
    if is_sharing(puzzle, other) {
      worth(puzzle, other, aim) <= total_price(puzzle, need_prices, lot_prices)
    }
  } by {
    prices_bound_a_sharing(puzzle, other, aim, need_prices, lot_prices)
  }

  slack <= 0
}

// The least that this demand can be priced at, given the lots' prices.
fn least_price(need: Need, lots: [Lot], lot_prices: [Size], aim: Aim) -> Size {
  require need.fits.size == lots.size and lot_prices.size == lots.size
  claim every at, fit in need.fits {
    fit is :unusable or gain(aim, need, lots[at], fit) <= result + lot_prices[at]
  }

  var price = 0
  for at, fit in need.fits {
    if fit is not :unusable {
      price = max(price, gain(aim, need, lots[at], fit) - lot_prices[at])
    }
  }

  price
}

fn worth_to(puzzle: Puzzle, taken: Taken, aim: Aim, country: Size) -> Int {
  claim result == row_worth(puzzle, taken, aim, country)

  need = puzzle.needs[country]
  var total = 0
  for at, lot in puzzle.lots {
    total += gain(aim, need, lot, need.fits[at]) * taken[country][at]
  }

  total
}

// A lot's price is the most that one more copy of it would gain. A country that's short would take
// it outright, and any other would swap it for a copy that goes to someone else. A chain of swaps
// has each country at most once.
fn find_prices(puzzle: Puzzle, taken: Taken, aim: Aim) -> List<Size> {
  claim result.size == puzzle.lots.size

  var prices = List.filled(puzzle.lots.size, Size(0))
  for _ in puzzle.needs {
    before = copy prices
    for country, need in puzzle.needs {
      gains = List.filled_by(prices.size, at => gain(aim, need, puzzle.lots[at], need.fits[at]))
      var given_up = if taken[country].sum() < need.copies { 0 } else { top_gain }
      for at, copies in taken[country] {
        if copies > 0 { given_up = min(given_up, gains[at] - prices[at]) }
      }

      for at, fit in need.fits {
        if fit is not :unusable { prices[at] = max(prices[at], gains[at] - given_up) }
      }
    }

    if prices == before { break }
  }

  prices
}

// ## Why that's enough

spec fn worth(puzzle: Puzzle, taken: Taken, aim: Aim) -> Int {
  range_list(0, puzzle.needs.size).sum(country => row_worth(puzzle, taken, aim, country))
}

spec fn row_worth(puzzle: Puzzle, taken: Taken, aim: Aim, country: Int) -> Int {
  range_list(0, puzzle.lots.size).sum(lot => cell_worth(puzzle, taken, aim, country, lot))
}

spec fn cell_worth(puzzle: Puzzle, taken: Taken, aim: Aim, country: Int, lot: Int) -> Int {
  if not (0 <= country < puzzle.needs.size and 0 <= lot < puzzle.lots.size) { return 0 }
  need = puzzle.needs[country]
  gain(aim, need, puzzle.lots[lot], need.fits[lot]) * cell(taken, country, lot)
}

spec fn row_price(taken: Taken, lot_prices: [Size], country: Int) -> Int {
  range_list(0, lot_prices.size).sum(lot => cell_price(taken, lot_prices, country, lot))
}

spec fn column_price(taken: Taken, lot_prices: [Size], lot: Int) -> Int {
  range_list(0, taken.size).sum(country => cell_price(taken, lot_prices, country, lot))
}

spec fn cell_price(taken: Taken, lot_prices: [Size], country: Int, lot: Int) -> Int {
  (lot_prices.get(lot) else 0) * cell(taken, country, lot)
}

spec fn total_price(puzzle: Puzzle, need_prices: [Size], lot_prices: [Size]) -> Int {
  if need_prices.size != puzzle.needs.size or lot_prices.size != puzzle.lots.size { return 0 }
  range_list(0, puzzle.needs.size).sum(at => need_prices[at] * puzzle.needs[at].copies)
    + range_list(0, puzzle.lots.size).sum(at => lot_prices[at] * puzzle.lots[at].copies)
}

proof fn prices_bound_a_sharing(
  puzzle: Puzzle,
  taken: Taken,
  aim: Aim,
  need_prices: [Size],
  lot_prices: [Size],
) {
  require is_sharing(puzzle, taken)
  require need_prices.size == puzzle.needs.size and lot_prices.size == puzzle.lots.size
  require every country, need in puzzle.needs {
    every at, fit in need.fits {
      fit is :unusable
        or gain(aim, need, puzzle.lots[at], fit) <= need_prices[country] + lot_prices[at]
    }
  }

  claim worth(puzzle, taken, aim) <= total_price(puzzle, need_prices, lot_prices)

  (countries, lots) = (range_list(0, puzzle.needs.size), range_list(0, puzzle.lots.size))
  prove every country in countries {
    row_worth(puzzle, taken, aim, country)
      <= need_prices[country] * puzzle.needs[country].copies + row_price(taken, lot_prices, country)
  } by {
    prove lots.sum(lot => cell(taken, country, lot)) == taken[country].sum()
    sum_le(
      lots,
      lot => cell_worth(puzzle, taken, aim, country, lot),
      lot => {
        need_prices[country] * cell(taken, country, lot)
          + cell_price(taken, lot_prices, country, lot)
      },
    )
  }

  prove every lot in lots {
    column_price(taken, lot_prices, lot) == lot_prices[lot] * taken_from(taken, lot)
  } by {
    sum_scaled(
      countries,
      lot_prices[lot],
      country => cell(taken, country, lot),
      country => cell_price(taken, lot_prices, country, lot),
    )
  }

  sum_by_rows_or_columns(
    countries,
    lots,
    (country, lot) => cell_price(taken, lot_prices, country, lot),
    country => row_price(taken, lot_prices, country),
    lot => column_price(taken, lot_prices, lot),
  )
  sum_le(
    lots,
    lot => column_price(taken, lot_prices, lot),
    lot => lot_prices[lot] * puzzle.lots[lot].copies,
  )
}

proof fn aims_match_the_rules(puzzle: Puzzle, taken: Taken) {
  require is_sharing(puzzle, taken)

  spec countries = range_list(0, puzzle.needs.size)
  claim unmet(puzzle, taken) + worth(puzzle, taken, :fewest_unmet)
    == countries.sum(at => if puzzle.needs[at].can_print { 0 } else { puzzle.needs[at].copies })
  claim unmet(puzzle, taken) + printed(puzzle, taken) + worth(puzzle, taken, :most_taken)
    == countries.sum(at => puzzle.needs[at].copies)
  claim worth(puzzle, taken, :most_used_up) == used_up(puzzle, taken)
  claim worth(puzzle, taken, :overall)
    == own_taken(puzzle, taken) + major * (
      worth(puzzle, taken, :fewest_unmet) + worth(puzzle, taken, :most_taken)
        + worth(puzzle, taken, :most_used_up)
    )
}
