// Divides countries among as few sheets as it can. This is bin packing, except that some countries
// can't share a sheet, and that a passage (one statement in one language) is printed only once
// however many of a sheet's countries need it. Countries and passages are just numbers here.

pub data Puzzle {
  capacity: Int,
  lengths: List<Int>,         // each passage's lines
  needs: List<List<Size>>,    // each country's passages, which are distinct and fit on one sheet
  clashes: List<List<Size>>,  // the countries that each can't share with, listed on both sides
}

// `is_fewest` is false if the search ran out of effort before it could rule out fewer groups.
pub data Packing { groups: List<List<Size>>, is_fewest: Bool }

// Effort is counted in steps and not in time, so that a puzzle always gets the same answer. An
// approver relies on that to release the very plan that they reviewed.
const usual_effort = 100_000_000

pub fn pack(puzzle: Puzzle, effort: Int = usual_effort) -> Packing {
  var needed_by = List.filled(puzzle.lengths.size, List<Size>())
  for country, passages in puzzle.needs {
    for passage in passages { needed_by[passage].push(country) }
  }

  blank = Sheet {
    has_passage: List.filled(puzzle.lengths.size, false),
    extra_lines: puzzle.needs.map(passages => passages.sum(passage => puzzle.lengths[passage])),
    is_barred: List.filled(puzzle.needs.size, false),
  }

  countries = List.filled_by(puzzle.needs.size, country => Size(country))
  longest_first = countries.sorted_by(country => -blank.extra_lines[country])
  var search = Search { puzzle, needed_by, blank, effort_left: effort }
  search.best = search.fill_greedily(longest_first)
  search.improve(longest_first)
  Packing {
    groups: search.best.map(group => group.sorted()).sorted(),
    is_fewest: not search.gave_up,
  }
}

type Sheet {
  countries: List<Size> = [],
  lines: Int = 0,
  has_passage: List<Bool>,
  extra_lines: List<Int>,  // what each country would add by joining
  is_barred: List<Bool>,   // whether each country clashes with one that's here
}

type Search {
  puzzle: read Puzzle,
  needed_by: List<List<Size>>,  // each passage's countries
  blank: Sheet,
  effort_left: Int,
  gave_up: Bool = false,
  sheets: List<Sheet> = [],  // the arrangement that's being tried
  best: List<List<Size>> = [],
}

fn Search.fits(self, sheet: Sheet, country: Size) -> Bool {
  not sheet.is_barred[country] and sheet.lines + sheet.extra_lines[country] <= @puzzle.capacity
}

fn Search.joined(edit self, take sheet: Sheet, country: Size) -> Sheet {
  sheet.countries.push(country)
  sheet.lines += sheet.extra_lines[country]
  for other in @puzzle.clashes[country] { sheet.is_barred[other] = true }
  for passage in @puzzle.needs[country] {
    if sheet.has_passage[passage] { continue }
    sheet.has_passage[passage] = true
    for other in @needed_by[passage] { sheet.extra_lines[other] -= @puzzle.lengths[passage] }
    @effort_left -= @needed_by[passage].size
  }

  @effort_left -= @puzzle.lengths.size + @puzzle.needs.size
  sheet
}

// Fills one sheet at a time. Each begins with the longest country that's left, and then takes
// whichever adds the fewest lines.
fn Search.fill_greedily(edit self, longest_first: [Size]) -> List<List<Size>> {
  var groups = List<List<Size>>(), waiting = copy longest_first
  while not waiting.is_empty() {
    var sheet = @joined(@blank, waiting.remove(0))
    loop {
      fitting = waiting.filter(country => @fits(sheet, country))
      next = fitting.min_by(country => sheet.extra_lines[country]) else break
      sheet = @joined(sheet, next)
      waiting.retain(country => country != next)
    }

    groups.push(sheet.countries)
  }

  groups
}

// Tries every way of placing the waiting countries that could beat the best arrangement so far. The
// country with the fewest choices goes first, so that a dead end shows early.
fn Search.improve(edit self, waiting: [Size]) {
  claim terminates
  decreases waiting.size

  if @sheets.size >= @best.size { return }
  if @effort_left <= 0 {
    @gave_up = true
    return
  }

  @effort_left -= waiting.size * @sheets.size
  next = waiting.min_by(country => @sheets.count(sheet => @fits(sheet, country))) else {
    @best = @sheets.map(sheet => copy sheet.countries)
    return
  }

  rest = waiting.filter(country => country != next)
  choices = List.filled_by(@sheets.size, at => at).filter(at => @fits(@sheets[at], next))
  for at in choices.sorted_by(choice => @sheets[choice].extra_lines[next]) {
    fuller = @joined(@sheets[at], next)
    before = replace(edit @sheets[at], fuller)

    // allow(deep-input): each level places one country, and there are only 676 two-letter codes
    @improve(rest)
    @sheets[at] = before
    if @gave_up { return }
  }

  fresh = @joined(@blank, next)
  @sheets.push(fresh)
  @improve(rest)
  _ = @sheets.pop()
}
