import random

// Countries that share no passage and have no clashes.
fn unrelated(capacity: Int, lengths: [Int]) -> Puzzle {
  Puzzle {
    capacity,
    lengths,
    needs: List.filled_by(lengths.size, country => List.filled(1, Size(country))),
    clashes: List.filled(lengths.size, List<Size>()),
  }
}

test "no countries need no groups" {
  expect pack(unrelated(10, [])) == Packing { groups: [], is_fewest: true }
}

test "a shared passage is counted once" {
  puzzle = Puzzle { capacity: 10, lengths: [8, 1, 1], needs: [[0, 1], [0, 2]], clashes: [[], []] }
  expect pack(puzzle).groups == [[0, 1]]
  expect pack(Puzzle { ..puzzle, capacity: 9 }).groups == [[0], [1]]
  expect pack(Puzzle { ..puzzle, clashes: [[1], [0]] }).groups == [[0], [1]]
}

test "the search beats the greedy start, and says so if it had no time to" {
  puzzle = unrelated(10, [5, 5, 4, 3, 3])
  expect pack(puzzle) == Packing { groups: [[0, 1], [2, 3, 4]], is_fewest: true }

  hurried = pack(puzzle, effort: 0)
  expect hurried.groups.size == 3 and not hurried.is_fewest
}

fn random_puzzle(seed: u32) -> Puzzle {
  var rng = random.new(seed), needs = List<List<Size>>(), clashes = List<List<Size>>()
  lengths = List.filled_by(10, _ => 1 + rng.below(6))
  for country in 0..rng.below(9) {
    needs.push(List.filled_by(10, passage => Size(passage)).filter(_ => rng.below(4) == 0))
    clashes.push([])
    for other in 0..country {
      if rng.below(6) == 0 {
        clashes[country].push(other)
        clashes[other].push(country)
      }
    }
  }

  longest = needs.map(passages => passages.sum(passage => lengths[passage])).max() else 0
  Puzzle { capacity: longest + rng.below(8), lengths, needs, clashes }
}

fn can_share(puzzle: Puzzle, group: [Size]) -> Bool {
  var passages = Set<Size>()
  for country in group { passages.extend(puzzle.needs[country]) }
  passages.keys().sum(passage => puzzle.lengths[passage]) <= puzzle.capacity
    and group.all(country => not puzzle.clashes[country].any(other => group.has(other)))
}

// The slow model, which tries every partition of the countries from `next` on.
fn fewest_groups(puzzle: Puzzle, groups: List<List<Size>>, next: Size) -> Int {
  if not groups.all(group => can_share(puzzle, group)) { return Int.max_value() }
  if next == puzzle.needs.size { return groups.size }
  var fewest = Int.max_value()
  for at in 0..=groups.size {
    var tried = copy groups
    if at == groups.size { tried.push([next]) } else { tried[at].push(next) }
    fewest = min(fewest, fewest_groups(puzzle, tried, next + 1))
  }

  fewest
}

test "it finds as few groups as trying every partition does" (seed: u32) {
  puzzle = random_puzzle(seed)
  packing = pack(puzzle)
  expect packing.is_fewest and packing.groups.size == fewest_groups(puzzle, [], 0)
}

test "wherever the search stops, each country is in one group that works" (seed: u32) {
  puzzle = random_puzzle(seed)
  for effort in [0, 200, 300, 500, limits.search_steps] {
    packing = pack(puzzle, effort)
    placed = packing.groups.flat_map(group => copy group).sorted()
    expect placed == List.filled_by(puzzle.needs.size, country => Size(country))
    expect packing.groups.all(group => can_share(puzzle, group))
    if packing.is_fewest { expect packing.groups.size == fewest_groups(puzzle, [], 0) }
  }
}
