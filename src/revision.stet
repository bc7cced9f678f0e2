// A revision is a released set of leaflets, along with what becomes of the stock.
import json { Json }
import ./leaflet { Leaflet, is_all_required, is_approved, is_printable, meets, total_lines }
import ./planner { Assignment }
import ./requirements { CountryCode, Lines, Name, Requirements }
import ./rulebook { Rulebook }
import ./stock { Batch, Disposition }

// One leaflet of a set. `replaces` has the other leaflets that its countries had in the revision
// before, which is how a split or a reissue shows.
pub data Entry is Json {
  id: Text,
  countries: List<CountryCode>,
  paper: Name,
  capacity: Lines,
  lines: Int,
  needs_printing: Bool,
  replaces: List<Text>,
}

pub data Revision {
  approver: Text,
  released_at: Moment,
  leaflets: List<Entry>,
  stock: List<Disposition>,
}

// Roughly how many bytes this takes to store, apart from its leaflets' texts.
pub fn Revision.weight(self) -> Int {
  names = @leaflets.sum(entry => entry.countries.size + entry.replaces.size)
    + @stock.sum(listed => listed.usable_in.size + (listed.withdrawn_in?.size else 0))
  200 * (@leaflets.size + @stock.size) + 40 * names
}

// The ids of the leaflet that this revision gave the country, and of the stock that it listed as
// usable there or withdrew there.
pub fn Revision.named_for(self, code: CountryCode) -> List<Text> {
  claim every id: Text { result.has(id) == @names(id, code) }

  issued = @leaflets.filter_map(it => if it.countries.has(code) { copy it.id } else { none })
  issued + @stock.filter_map(it => if it.concerns(code) { copy it.leaflet_id } else { none })
}

pub spec fn Revision.names(self, id: Text, code: CountryCode) -> Bool {
  @leaflets.any(entry => entry.id == id and entry.countries.has(code))
    or @stock.any(listed => listed.leaflet_id == id and listed.concerns(code))
}

// ## The rules of a set

pub spec fn gives_each_one(entries: [Entry], requirements: Requirements) -> Bool {
  every code, _ in requirements.countries { entries.count(entry => entry.countries.has(code)) == 1 }
}

// The entry describes this leaflet, which is approved and is right for each of its countries. This
// leaves out `is_all_required`, so that it holds of revisions that were saved before that rule.
pub spec fn is_right(entry: Entry, leaflet: Leaflet, requirements: Requirements) -> Bool {
  is_described = entry.paper == leaflet.paper
    and entry.capacity == leaflet.capacity
    and entry.lines == total_lines(leaflet)

  is_described
    and is_approved(leaflet, requirements)
    and not entry.countries.is_empty()
    and every code in entry.countries { meets(leaflet, requirements, code) }
}

pub proof fn equal_leaflet_is_right(
  entry: Entry,
  a: Leaflet,
  b: Leaflet,
  requirements: Requirements,
) {
  require a == b and is_right(entry, b, requirements)
  claim is_right(entry, a, requirements)

  leaflet.equal_leaflets_meet_alike(a, b, requirements)
  leaflet.equal_leaflets_print_alike(a, b, requirements)
}

// ## Bans that a release would lift

pub data Ban is Json { country: CountryCode, statement: Name }

// The list has just the bans that `released` has and `next` doesn't. They go by name, so one whose
// statement was renamed counts.
pub spec fn lists_lifted(bans: [Ban], released: Requirements, next: Requirements) -> Bool {
  every ban: Ban { bans.has(ban) == ban.is_lifted(released, next) }
}

spec fn Ban.is_lifted(self, released: Requirements, next: Requirements) -> Bool {
  released.forbids(@country, @statement) and not next.forbids(@country, @statement)
}

pub fn lifted_bans(released: Requirements, next: Requirements) -> List<Ban> {
  claim lists_lifted(result, released, next)

  var lifted = List<Ban>()
  for name, statement in released.statements {
    invariant every ban: Ban {
      lifted.has(ban) == (not _rest.has(ban.statement) and ban.is_lifted(released, next))
    }

    spec earlier = lifted
    for country in statement.forbidden_in {
      invariant every ban: Ban {
        lifted.has(ban)
          == (earlier.has(ban)
            or (ban.statement == name
              and not _rest.has(ban.country)
              and ban.is_lifted(released, next)))
      }

      if not next.forbids(country, name) { lifted.push(Ban { country, statement: name }) }
    }
  }

  lifted.sort_by(ban => (ban.country[..], ban.statement[..]))
  lifted
}

// ## What would be released now

// `contents` has each entry's leaflet, by id. A proposal keeps the requirements that it was checked
// against, so that a release saves those very ones.
pub type Proposal {
  pub readonly requirements: Requirements,
  pub readonly leaflets: List<Entry>,
  pub readonly stock: List<Disposition>,
  pub readonly contents: Map<Text, Leaflet>,
  pub readonly is_fewest: Bool,
  pub readonly lifted_bans: List<Ban>,
}
  claim gives_each_one(@leaflets, @requirements)
  claim every entry in @leaflets {
    @contents.get(entry.id) is some(leaflet) and is_right(entry, leaflet, @requirements)
  }

  // An order prints only the set's leaflets, so none may have a claim that has been withdrawn.
  claim every entry in @leaflets {
    @contents.get(entry.id) is some(leaflet) and is_all_required(leaflet, @requirements)
  }

  // The set has no other leaflets, and none twice.
  claim @contents.keys() == @leaflets.map(entry => entry.id)

// `previous` and `released` are the latest revision's entries and requirements.
pub fn propose(
  take requirements: Requirements,
  batches: [Batch],
  previous: [Entry],
  released: Requirements,
) -> Proposal {
  claim if succeeds { identical(result.requirements, old requirements) }
  claim if succeeds { accounts_for(result, batches) }
  claim if succeeds { forgets_none(result, batches, released) }
  claim if succeeds {
    lists_lifted(result.lifted_bans, released, result.requirements)
  }

  // The stock is most of what a plan holds in memory, so this sorts borrows of it and not copies.
  var plentiful_first: List<read Batch> = batches.map(batch => batch)
  plentiful_first.sort_by(batch => -batch.copies)
  plan = planner.plan(requirements, plentiful_first.map(batch => batch.leaflet))
  leaflets = plan.assignments.map(assignment => entry_for(assignment, batches, previous))
  ids = leaflets.map(entry => copy entry.id)
  contents = leaflets_by_id(ids, plan.assignments)

  // A batch that's in the set is the leaflet that was checked, so it's usable somewhere.
  prove every at, entry in leaflets {
    every batch in batches {
      if batch.id == entry.id {
        (contents.get(batch.id) is some(content) and batch.leaflet == content)
          and meets(batch.leaflet, requirements, entry.countries[0])
      }
    }
  } by {
    prove identical(contents.get(ids[at]), some(plan.assignments[at].leaflet))
    prove batch.leaflet == plan.assignments[at].leaflet
    leaflet.equal_leaflets_meet_alike(batch.leaflet, plan.assignments[at].leaflet, requirements)
  }

  (next, last) = (Rulebook(requirements), Rulebook(released))
  dispositions = batches.map(batch => stock.dispose(batch, next, last, ids))
  prove every batch in batches {
    ids.has(batch.id) == leaflets.any(entry => entry.id == batch.id)
  }

  prove every at, batch in batches {
    if leaflets.any(entry => entry.id == batch.id) {
      not dispositions[at].usable_in.is_empty()
        and contents.get(batch.id) is some(content)
        and batch.leaflet == content
    }
  }

  lifted = lifted_bans(released, requirements)
  Proposal {
    requirements,
    leaflets,
    stock: dispositions,
    contents,
    is_fewest: plan.is_fewest,
    lifted_bans: lifted,
  }
}

// Each batch is listed once, in order. No country gets a new leaflet if one in stock is right for
// it and can be printed again.
pub spec fn accounts_for(proposal: Proposal, batches: [Batch]) -> Bool {
  stock_comes_first = every entry in proposal.leaflets {
    entry.needs_printing == not batches.any(batch => batch.id == entry.id)
      and (not entry.needs_printing or is_unserved(entry.countries, batches, proposal.requirements))
  }

  stock_comes_first
    and proposal.stock.size == batches.size
    and every at, batch in batches { is_judged(proposal.stock[at], batch, proposal) }
}

// A batch is named for just the countries that it suited until now, or will suit from now on. So
// one that a distributor has been shown can't drop off their list when this is released.
pub spec fn forgets_none(proposal: Proposal, batches: [Batch], released: Requirements) -> Bool {
  proposal.stock.size == batches.size and every at, batch in batches {
    every code: CountryCode {
      proposal.stock[at].concerns(code)
        == (meets(batch.leaflet, released, code)
          or meets(batch.leaflet, proposal.requirements, code))
    }
  }
}

spec fn is_unserved(codes: [CountryCode], batches: [Batch], requirements: Requirements) -> Bool {
  every batch in batches {
    not is_printable(batch.leaflet, requirements)
      or every code in codes { not meets(batch.leaflet, requirements, code) }
  }
}

// The batch is kept exactly when it's in the set, and discarded exactly when it's usable nowhere.
spec fn is_judged(listed: Disposition, batch: Batch, proposal: Proposal) -> Bool {
  is_in_set = proposal.leaflets.any(entry => entry.id == batch.id)
  usable_where_right = every code: CountryCode {
    listed.usable_in.has(code) == meets(batch.leaflet, proposal.requirements, code)
  }

  listed.leaflet_id == batch.id
    and listed.copies == batch.copies
    and usable_where_right
    and (listed.action is :discard) == listed.usable_in.is_empty()
    and (listed.action is :keep) == is_in_set
    and (not is_in_set
      or (proposal.contents.get(batch.id) is some(content) and batch.leaflet == content))
}

fn entry_for(assignment: Assignment, batches: [Batch], previous: [Entry]) -> Entry {
  claim result.countries == assignment.countries
  claim result.paper == assignment.leaflet.paper and result.capacity == assignment.leaflet.capacity
  claim result.lines == total_lines(assignment.leaflet)
  claim result.needs_printing == not batches.any(batch => batch.id == result.id)
  claim every batch in batches { batch.id != result.id or batch.leaflet == assignment.leaflet }
  claim if result.needs_printing {
    every batch in batches { batch.leaflet != assignment.leaflet }
  }

  Assignment { leaflet, countries } = assignment
  id = leaflet.id()
  needs_printing = not batches.any(batch => batch.id == id)

  // An id is a short hash, so it's never taken on trust.
  if batches.any(batch => batch.id == id and batch.leaflet != leaflet) {
    panic("two leaflets have the same id")
  }

  if needs_printing and batches.any(batch => batch.leaflet == leaflet) {
    panic("a leaflet has two ids")
  }

  replaced = previous.filter(it => it.id != id and it.countries.any(code => countries.has(code)))
  Entry {
    id,
    countries,
    paper: leaflet.paper,
    capacity: leaflet.capacity,
    lines: leaflet.lines(),
    needs_printing,
    replaces: replaced.map(it => copy it.id),
  }
}

fn leaflets_by_id(ids: [Text], assignments: [Assignment]) -> Map<Text, Leaflet> {
  require ids.size == assignments.size
  claim result.keys() == ids
  claim every at, id in ids { identical(result.get(id), some(assignments[at].leaflet)) }

  var contents = Map<Text, Leaflet>()
  for at, id in ids {
    if contents.has(id) { panic("two leaflets have the same id") }
    contents[id] = assignments[at].leaflet
  }

  contents
}
