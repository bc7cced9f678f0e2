// Divides countries among as few leaflets as it can. This is bin packing, except that some
// countries can't share a bin, and that a passage (one statement in one language) is printed only
// once however many of a bin's countries need it. Countries and passages are just numbers here.
import ./limits

pub data Puzzle {
  capacity: Int,
  lengths: List<Int>,         // each passage's lines
  needs: List<List<Size>>,    // each country's passages, which are distinct and fit in one bin
  clashes: List<List<Size>>,  // the countries that each can't share with, listed on both sides
}

// `is_fewest` is false if the search ran out of effort before it could rule out fewer groups.
pub data Packing { groups: List<List<Size>>, is_fewest: Bool }

pub fn pack(puzzle: Puzzle, effort: Int = limits.search_steps) -> Packing {
  var needed_by = List.filled(puzzle.lengths.size, List<Size>())
  for country, passages in puzzle.needs {
    for passage in passages { needed_by[passage].push(country) }
  }

  blank = Bin {
    has_passage: List.filled(puzzle.lengths.size, false),
    extra_lines: puzzle.needs.map(passages => passages.sum(passage => puzzle.lengths[passage])),
    is_barred: List.filled(puzzle.needs.size, false),
  }

  countries = List.filled_by(puzzle.needs.size, country => Size(country))
  longest_first = countries.sorted_by(country => -blank.extra_lines[country])
  var search = Search { puzzle, needed_by, blank, effort_left: effort }
  search.best = search.fill_greedily(longest_first)
  search.improve(longest_first)
  Packing {
    groups: search.best.map(group => group.sorted()).sorted(),
    is_fewest: not search.gave_up,
  }
}

// A group of countries that's being packed onto one leaflet.
type Bin {
  countries: List<Size> = [],
  lines: Int = 0,
  has_passage: List<Bool>,
  extra_lines: List<Int>,  // what each country would add by joining
  is_barred: List<Bool>,   // whether each country clashes with one that's here
}

type Search {
  puzzle: read Puzzle,
  needed_by: List<List<Size>>,  // each passage's countries
  blank: Bin,
  effort_left: Int,
  gave_up: Bool = false,
  bins: List<Bin> = [],  // the arrangement that's being tried
  best: List<List<Size>> = [],
}

fn Search.fits(self, bin: Bin, country: Size) -> Bool {
  not bin.is_barred[country] and bin.lines + bin.extra_lines[country] <= @puzzle.capacity
}

fn Search.joined(edit self, take bin: Bin, country: Size) -> Bin {
  bin.countries.push(country)
  bin.lines += bin.extra_lines[country]
  for other in @puzzle.clashes[country] { bin.is_barred[other] = true }
  for passage in @puzzle.needs[country] {
    if bin.has_passage[passage] { continue }
    bin.has_passage[passage] = true
    for other in @needed_by[passage] { bin.extra_lines[other] -= @puzzle.lengths[passage] }
    @effort_left -= @needed_by[passage].size
  }

  @effort_left -= @puzzle.lengths.size + @puzzle.needs.size
  bin
}

// Fills one bin at a time. Each begins with the longest country that's left, and then takes
// whichever adds the fewest lines.
fn Search.fill_greedily(edit self, longest_first: [Size]) -> List<List<Size>> {
  var groups = List<List<Size>>(), waiting = copy longest_first
  while not waiting.is_empty() {
    var bin = @joined(@blank, waiting.remove(0))
    loop {
      fitting = waiting.filter(country => @fits(bin, country))
      next = fitting.min_by(country => bin.extra_lines[country]) else break
      bin = @joined(bin, next)
      waiting.retain(country => country != next)
    }

    groups.push(bin.countries)
  }

  groups
}

// Tries every way of placing the waiting countries that could beat the best arrangement so far. The
// country with the fewest choices goes first, so that a dead end shows early.
fn Search.improve(edit self, waiting: [Size]) {
  claim terminates
  decreases waiting.size

  if @bins.size >= @best.size { return }
  if @effort_left <= 0 {
    @gave_up = true
    return
  }

  @effort_left -= waiting.size * @bins.size
  next = waiting.min_by(country => @bins.count(bin => @fits(bin, country))) else {
    @best = @bins.map(bin => copy bin.countries)
    return
  }

  rest = waiting.filter(country => country != next)
  choices = List.filled_by(@bins.size, at => at).filter(at => @fits(@bins[at], next))
  for at in choices.sorted_by(choice => @bins[choice].extra_lines[next]) {
    fuller = @joined(@bins[at], next)
    before = replace(edit @bins[at], fuller)

    // allow(deep-input): each level places one country, and there are only 676 two-letter codes
    @improve(rest)
    @bins[at] = before
    if @gave_up { return }
  }

  fresh = @joined(@blank, next)
  @bins.push(fresh)
  @improve(rest)
  _ = @bins.pop()
}
