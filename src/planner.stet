// Chooses each country's leaflet. Countries that a leaflet in stock still serves keep to the stock,
// and the others share as few new leaflets as possible.
import ./leaflet { Leaflet, is_printable, meets }
import ./limits
import ./packing { Puzzle }
import ./problems { Problem }
import ./requirements { CountryCode, Language, Name, Requirements, Statement, Translation }
import ./rulebook { Countries, Rulebook }

pub data Assignment { leaflet: Leaflet, countries: List<CountryCode> }

// `is_fewest` says that no plan has fewer new leaflets. If it's false, that isn't known.
pub data Plan { assignments: List<Assignment>, is_fewest: Bool }

pub data Blocked { problems: List<Problem> }

// Where several leaflets in `stock` would do equally well, the earliest is used.
pub fn plan(
  requirements: Requirements,
  stock: [read Leaflet],
  max_bytes: Int = limits.set_bytes,
) -> Plan {
  claim if succeeds { is_sound(result.assignments, requirements, stock) }

  rulebook = Rulebook(requirements)
  found = problems.find(rulebook)
  if not found.is_empty() { fail Blocked { problems: found } }

  var assignments = assign_stock(rulebook, stock)
  unserved = requirements.countries.keys()
    .filter(code => not assignments.any(stocked => stocked.countries.has(code)))

  packed = packing.pack(puzzle_for(rulebook, unserved))
  var bytes = assignments.sum(stocked => stocked.leaflet.weight())
  for group in packed.groups {
    if bytes > max_bytes { break }
    countries = group.map(at => copy unserved[at])
    leaflet = compose(requirements, countries)
    bytes += leaflet.weight()
    assignments.push(Assignment { leaflet, countries })
  }

  if bytes > max_bytes { fail Blocked { problems: [:set_too_large] } }
  assignments.sort_by(assignment => assignment.countries[..])
  if not passes_check(assignments, rulebook, stock) { panic("the plan breaks a rule") }
  Plan { assignments, is_fewest: packed.is_fewest }
}

// ## The rules of a plan
// The steps further down only propose a plan, and this check decides.

pub spec fn is_sound(
  assignments: [Assignment],
  requirements: Requirements,
  stock: [read Leaflet],
) -> Bool {
  each_has_one = every code, _ in requirements.countries {
    assignments.count(assignment => assignment.countries.has(code)) == 1
  }

  each_is_right = every assignment in assignments {
    is_printable(assignment.leaflet, requirements)
      and not assignment.countries.is_empty()
      and every code in assignment.countries { meets(assignment.leaflet, requirements, code) }
  }

  stock_comes_first = every assignment in assignments {
    stock.has(assignment.leaflet) or every stocked in stock {
      not is_printable(stocked, requirements)
        or every code in assignment.countries { not meets(stocked, requirements, code) }
    }
  }

  each_has_one and each_is_right and stock_comes_first
}

fn passes_check(assignments: [Assignment], rulebook: Rulebook, stock: [read Leaflet]) -> Bool {
  claim result == is_sound(assignments, rulebook.requirements, stock)

  requirements = rulebook.requirements
  for code, _ in requirements.countries {
    if assignments.count(assignment => assignment.countries.has(code)) != 1 { return false }
  }

  for assignment in assignments {
    Assignment { leaflet, countries } = assignment
    if countries.is_empty() or not leaflet.can_be_printed(requirements) { return false }
    served = leaflet.served_among(rulebook, countries)
    if not countries.all(code => served.has(code)) { return false }
  }

  new = assignments.filter(assignment => not stock.has(assignment.leaflet))
  not stock.any(stocked => could_stand_in(stocked, rulebook, new))
}

// Whether the leaflet could be printed again for a country of one of these assignments.
fn could_stand_in(stocked: Leaflet, rulebook: Rulebook, new: [Assignment]) -> Bool {
  claim result
    == (is_printable(stocked, rulebook.requirements) and any assignment in new {
      any code in assignment.countries { meets(stocked, rulebook.requirements, code) }
    })

  if not stocked.can_be_printed(rulebook.requirements) { return false }
  codes = new.flat_map(assignment => copy assignment.countries)
  not stocked.served_among(rulebook, codes).is_empty()
}

// ## Leaflets in stock

type Candidate { leaflet: read Leaflet, countries: List<CountryCode> }

// Repeatedly takes the leaflet that serves the most countries that have none yet. Stock that can't
// be printed again is left out of the set, though it may still be used up.
fn assign_stock(rulebook: Rulebook, stock: [read Leaflet]) -> List<Assignment> {
  requirements = rulebook.requirements
  codes = requirements.countries.keys()
  var assignments = List<Assignment>()
  var candidates = stock.filter(leaflet => leaflet.can_be_printed(requirements)).map(leaflet => {
    Candidate { leaflet, countries: leaflet.served_among(rulebook, codes) }
  })

  loop {
    candidates.retain(candidate => not candidate.countries.is_empty())
    widest = candidates.find_min_by(candidate => -candidate.countries.size) else return assignments
    chosen = candidates.remove(widest)
    for edit other in candidates {
      other.countries.retain(code => not chosen.countries.has(code))
    }

    assignments.push(Assignment { leaflet: chosen.leaflet, countries: chosen.countries })
  }
}

// ## New leaflets

// Numbers these countries and the passages that they need.
fn puzzle_for(rulebook: Rulebook, codes: [CountryCode]) -> Puzzle {
  requirements = rulebook.requirements
  var lengths = List<Int>(), needs = List.filled(codes.size, List<Size>())
  var clashes = List.filled(codes.size, Set<Size>())
  var objectors = List.filled(codes.size, Countries())  // who forbids a text that each one needs
  for _, statement in requirements.statements {
    requiring = positions(codes, statement.required_in)
    for language, translation in statement.translations {
      objecting = rulebook.forbidding(translation.text)
      for country in requiring {
        if requirements.needs_language(codes[country], language) {
          needs[country].push(lengths.size)
          objectors[country].add_all(objecting)
        }
      }

      lengths.push(translation.lines)
    }

    for forbidding in positions(codes, statement.forbidden_in) {
      clashes[forbidding].extend(requiring)
      for country in requiring { clashes[country].add(forbidding) }
    }
  }

  for country, code in codes {
    for other, other_code in codes {
      if objectors[country].has(other_code) or objectors[other].has(code) {
        clashes[country].add(other)
      }
    }
  }

  capacity = requirements.largest_capacity()
  Puzzle { capacity, lengths, needs, clashes: clashes.map(others => others.keys()) }
}

fn positions(codes: [CountryCode], wanted: Set<CountryCode>) -> List<Size> {
  List.filled_by(codes.size, at => Size(at)).filter(at => wanted.has(codes[at]))
}

// Puts just what these countries need on the smallest paper that holds it.
fn compose(requirements: Requirements, countries: [CountryCode]) -> Leaflet {
  var statements = Map<Name, Map<Language, Translation>>(), lines = 0
  for name, statement in requirements.statements {
    requiring = countries.filter(code => statement.required_in.has(code))
    for language, translation in statement.translations {
      if requiring.any(code => requirements.needs_language(code, language)) {
        statements.get_or_insert(name, Map())[language] = translation
        lines += translation.lines
      }
    }
  }

  fitting = requirements.papers.entry_list().filter(paper => paper.value.capacity >= lines)
  smallest = fitting.min_by(paper => paper.value.capacity) else panic("each group fits some paper")
  Leaflet { paper: smallest.key, capacity: smallest.value.capacity, statements }
}
