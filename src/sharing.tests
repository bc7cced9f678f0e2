import random

// Copies unmet, copies printed, copies taken of retired lots, and copies that countries take of
// their own leaflets. The last two are negative, so that less is always better.
type Score = (Int, Int, Int, Int)

fn score(puzzle: Puzzle, taken: Taken) -> Score {
  var unmet = 0, printed = 0, retired = 0, own = 0
  for country, need in puzzle.needs {
    rest = need.copies - taken[country].sum()
    if need.can_print { printed += rest } else { unmet += rest }
    for lot, copies in taken[country] {
      if puzzle.lots[lot].is_retired { retired += copies }
      if need.fits[lot] is :own { own += copies }
    }
  }

  (unmet, printed, -retired, -own)
}

fn is_allowed(puzzle: Puzzle, taken: Taken) -> Bool {
  for country, need in puzzle.needs {
    if taken[country].sum() > need.copies { return false }
    for lot, fit in need.fits {
      if fit is :unusable and taken[country][lot] > 0 { return false }
    }
  }

  for at, lot in puzzle.lots {
    if taken.sum(row => Int(row[at])) > lot.copies { return false }
  }

  true
}

fn nothing_taken(puzzle: Puzzle) -> Taken {
  List.filled(puzzle.needs.size, List.filled(puzzle.lots.size, Size(0)))
}

fn every_sharing(puzzle: Puzzle) -> List<Taken> {
  var found: List<Taken> = [nothing_taken(puzzle)]
  for country in 0..puzzle.needs.size {
    for lot in 0..puzzle.lots.size {
      for at in 0..found.size {
        var taken = copy found[at]
        loop {
          taken[country][lot] += 1
          if not is_allowed(puzzle, taken) { break }
          found.push(taken)
        }
      }
    }
  }

  found
}

fn draw_puzzle(edit rng: random.Rng, countries: Size, lot_count: Size, most: Int) -> Puzzle {
  lots = List.filled_by(lot_count, _ => {
    Lot { copies: 1 + rng.below(most), is_retired: rng.below(2) == 0 }
  })

  needs = List.filled_by(countries, _ => {
    var fits = lots.map(_ => if rng.below(2) == 0 { Fit.usable } else { Fit.unusable })
    (can_print, own) = (rng.below(3) != 0, rng.below(lot_count + 1))
    if can_print and lots.get(own) is some(lot) and not lot.is_retired { fits[own] = :own }
    Need { copies: 1 + rng.below(most), can_print, fits }
  })

  Puzzle { needs, lots }
}

fn small_puzzle(seed: u32) -> Puzzle {
  var rng = random.new(seed)
  (countries, lot_count) = (rng.below(5), rng.below(5))
  draw_puzzle(edit rng, countries, lot_count, 3)
}

test "no other sharing is better" (seed: u32) {
  puzzle = small_puzzle(seed)
  taken = best(puzzle)
  expect is_allowed(puzzle, taken)
  expect score(puzzle, taken) == every_sharing(puzzle).map(other => score(puzzle, other)).min()
}

// The first country can only use the second one's lot, which sends that one to the third's, and so
// on. The last has a lot to spare.
test "one copy less to print is worth moving every country off its own leaflet" {
  needs = List.filled_by(250, country => {
    var fits = List.filled(250, Fit.unusable)
    fits[country] = :usable
    if country > 0 { fits[country - 1] = :own }
    Need { copies: 1_000_000_000, can_print: true, fits }
  })

  puzzle = Puzzle {
    needs,
    lots: List.filled(250, Lot { copies: 1_000_000_000, is_retired: false }),
  }

  expect score(puzzle, best(puzzle)) == (0, 0, 0, 0)
}

test "counts from one to a billion are shared out at the quotas" {
  var rng = random.new(each(1, 2, 3))
  var puzzle = draw_puzzle(edit rng, 250, 500, 1_000_000_000)
  for edit lot in puzzle.lots { lot.copies = 1 + rng.below(1_000_000_000 >> rng.below(30)) }
  expect is_allowed(puzzle, best(puzzle))
}

test "the check passes just the sharings that no other beats" (seed: u32) {
  var rng = random.new(seed)
  puzzle = draw_puzzle(edit rng, 3, 3, 3)
  least = score(puzzle, best(puzzle))
  for taken in every_sharing(puzzle) {
    expect passes_check(puzzle, taken) == (score(puzzle, taken) == least)
  }
}
