// A slow, plain model of one device, written from SPEC.md and NOTES.md. It shares the server's data
// types but none of its logic, so don't replace these functions with calls to the real ones.
import json { Json }
import ./leaflet { Leaflet }
import ./print_order { Amount, Order, Run }
import ./requirements { CountryCode, Language, Name, Requirements }
import ./revision { Ban, Entry }
import ./sheet { Block, Sheet }
import ./status { Status }
import ./stock { Disposition, Verdict }

// The replies of the plan and stock routes.
pub data Plan is Json {
  version: Int,
  is_fewest: Bool,
  leaflets: List<Entry>,
  stock: List<Disposition>,
  contents: Map<Text, Leaflet>,
  lifted_bans: List<Ban>,
}

pub data Shelf is Json { stock: List<Shelved> }

pub data Shelved {
  leaflet_id: Text,
  copies: Int,
  usable_in: List<CountryCode>,
  on_hold_in: List<CountryCode>,
}

pub data Model {
  latest: Requirements,
  released: Requirements = Requirements {},
  revisions: List<Plan> = [],
  kept: Map<Name, List<Text>> = Map(),   // the wordings that releases have left to each statement
  leaflets: Map<Text, Leaflet> = Map(),  // all that were ever released
  copies: Map<Text, Int> = Map(),
  demand: Map<CountryCode, Int> = Map(),
  once_suited: Set<(Text, CountryCode)> = Set(),  // stock, as each revision found it
}

// ## The rules

// Each statement that the country requires, in each of its languages.
fn needs(requirements: Requirements, code: CountryCode) -> List<(Name, Language)> {
  requirements.statements.keys()
    .filter(name => requirements.statements[name].required_in.has(code))
    .flat_map(name => requirements.countries[code].languages.map(it => (copy name, copy it)))
}

fn bans(requirements: Requirements, code: CountryCode, name: Name) -> Bool {
  requirements.statements.get(name) is some(statement) and statement.forbidden_in.has(code)
}

fn wordings(requirements: Requirements, name: Name) -> List<Text> {
  requirements.statements[name].translations.values().map(it => Text(it.text))
}

// Every translation and every kept wording of every statement that the country forbids.
fn Model.banned_texts(self, requirements: Requirements, code: CountryCode) -> List<Text> {
  requirements.statements.keys()
    .filter(name => bans(requirements, code, name))
    .flat_map(name => wordings(requirements, name) + (@kept.get(name) else []))
}

fn Model.suits(self, leaflet: Leaflet, requirements: Requirements, code: CountryCode) -> Bool {
  requirements.countries.has(code)
    and not leaflet.statements.keys().any(name => bans(requirements, code, name))
    and not leaflet.statements.values()
      .flat_map(it => it.values())
      .any(printed => { @banned_texts(requirements, code).has(printed.text) })
    and needs(requirements, code).all(((name, language)) => {
      approved = requirements.statements[name].translations.get(language)?.text
      approved is not none and leaflet.statements.get(name)?.get(language)?.text == approved
    })
}

fn length(leaflet: Leaflet) -> Int {
  leaflet.statements.values().flat_map(it => it.values()).sum(it => Int(it.lines))
}

fn can_be_printed(leaflet: Leaflet, requirements: Requirements) -> Bool {
  requirements.papers.get(leaflet.paper)?.capacity == leaflet.capacity
    and length(leaflet) <= leaflet.capacity
    and leaflet.statements.keys().all(name => {
      requirements.countries.keys().any(code => needs(requirements, code).any(it => it.0 == name))
    })
    and leaflet.statements.all((name, translations) => translations.all((language, printed) => {
      requirements.statements.get(name)?.translations.get(language) == printed
    }))
}

fn Model.can_share(self, requirements: Requirements, codes: [CountryCode]) -> Bool {
  var lines = 0
  for (name, language) in Set.of(codes.flat_map(code => needs(requirements, code))) {
    if codes.any(code => bans(requirements, code, name)) { return false }
    printed = requirements.statements[name].translations.get(language) else return false
    if codes.any(code => @banned_texts(requirements, code).has(printed.text)) { return false }
    lines += printed.lines
  }

  requirements.papers.any((_, paper) => paper.capacity >= lines)
}

// Tries every way of adding the waiting countries to these groups, or to new ones.
fn Model.fewest(
  self,
  requirements: Requirements,
  groups: [List<CountryCode>],
  waiting: [CountryCode],
) -> Int {
  next = waiting.first() else return groups.size
  var best = groups.size + waiting.size
  for at in 0..=groups.size {
    var tried = copy groups
    if at == groups.size { tried.push([]) }
    tried[at].push(next)
    if @can_share(requirements, tried[at]) {
      best = min(best, @fewest(requirements, tried, waiting[1..]))
    }
  }

  best
}

// ## What the routes should say

pub fn Model.is_blocked(self) -> Bool {
  @latest.papers.is_empty() or @latest.countries.keys().any(code => {
    needs(@latest, code).is_empty() or not @can_share(@latest, [code])
  })
}

// Several plans may be right, so this tests the one that was given.
pub fn Model.check_plan(self, plan: Plan) {
  codes = @latest.countries.keys().sorted()
  expect plan.leaflets.flat_map(entry => copy entry.countries).sorted() == codes
  expect plan.leaflets.map(entry => copy entry.id).sorted() == plan.contents.keys().sorted()
  for entry in plan.leaflets { @check_entry(entry, plan.contents[entry.id]) }

  reprintable =
    @copies.keys().map(id => copy @leaflets[id]).filter(it => can_be_printed(it, @latest))
  unserved = codes.filter(code => not reprintable.any(leaflet => @suits(leaflet, @latest, code)))
  new = plan.leaflets.filter(entry => entry.needs_printing)
  expect new.flat_map(entry => copy entry.countries).sorted() == unserved
  expect plan.is_fewest and new.size == @fewest(@latest, [], unserved)

  expect plan.stock.map(it => copy it.leaflet_id) == @copies.keys().sorted()
  for Disposition { leaflet_id, copies, action, usable_in, withdrawn_in } in plan.stock {
    expect copies == @copies[leaflet_id]
    expect usable_in == codes.filter(code => @suits(@leaflets[leaflet_id], @latest, code))
    expect withdrawn_in == @released.countries.keys().sorted().filter(code => {
      @suits(@leaflets[leaflet_id], @released, code) and not usable_in.has(code)
    })

    expect (action is :keep) == plan.contents.has(leaflet_id)
    expect (action is :discard) == usable_in.is_empty()
  }

  expect plan.lifted_bans == @released.countries.keys().sorted().flat_map(country => {
    @released.statements.keys()
      .sorted()
      .filter(name => bans(@released, country, name) and not bans(@latest, country, name))
      .map(statement => Ban { country, statement })
  })
}

// No stock that a released ban rules out becomes usable there, unless the plan lists that ban.
pub fn Model.frees_nothing_unlisted(self, plan: Plan) -> Bool {
  plan.stock.all(listed => listed.usable_in.all(country => {
    printed = @leaflets[listed.leaflet_id].statements
    texts = printed.values().flat_map(it => it.values()).map(it => Text(it.text))
    @kept.all((statement, kept) => {
      is_recalled = bans(@released, country, statement)
        and (printed.has(statement) or kept.any(text => texts.has(text)))
      not is_recalled or plan.lifted_bans.has(Ban { country, statement })
    })
  }))
}

fn Model.check_entry(self, entry: Entry, leaflet: Leaflet) {
  Entry { id, countries, paper, capacity, lines, needs_printing, replaces } = entry
  expect not countries.is_empty() and countries.all(code => @suits(leaflet, @latest, code))
  expect can_be_printed(leaflet, @latest)
  expect paper == leaflet.paper and capacity == leaflet.capacity and lines == length(leaflet)
  expect needs_printing == not @copies.has(id)
  expect @leaflets.all((known_id, known) => (known_id == id) == (known == leaflet))

  earlier = countries.filter_map(code => @issued_to(code)).filter(other => other != id)
  expect replaces.sorted() == Set.of(earlier).keys().sorted()
}

// The id of the country's leaflet in the latest revision.
pub fn Model.issued_to(self, code: CountryCode) -> Text? {
  (try @revisions.last()).leaflets.first_where(entry => entry.countries.has(code))?.id
}

pub fn Model.status(self, id: Str, code: CountryCode) -> Status {
  match (@suits(@leaflets[id], @released, code), @suits(@leaflets[id], @latest, code)) {
    (true, true) => :usable
    (true, false) => :on_hold
    (false, _) => :unusable
  }
}

pub fn Model.shelf(self) -> Shelf {
  codes = @released.countries.keys().sorted()
  Shelf {
    stock: @copies.keys().sorted().map(id => Shelved {
      leaflet_id: id,
      copies: @copies[id],
      usable_in: codes.filter(code => @status(id, code) is :usable),
      on_hold_in: codes.filter(code => @status(id, code) is :on_hold),
    }),
  }
}

pub fn Model.verdicts(self, code: CountryCode) -> List<Verdict> {
  @copies.keys().sorted().map(id => Verdict { leaflet_id: id, status: @status(id, code) })
}

// Whether the country's distributor may know of this stock.
pub fn Model.is_own(self, id: Str, code: CountryCode) -> Bool {
  @suits(@leaflets[id], @released, code)
    or @once_suited.has((copy id, code))
    or @revisions.any(revision => {
      revision.leaflets.any(entry => entry.id == id and entry.countries.has(code))
        or revision.stock.any(it => it.leaflet_id == id and it.usable_in.has(code))
    })
}

pub fn Model.release(edit self, plan: Plan) {
  for id, _ in @copies {
    for code, _ in @released.countries {
      if @suits(@leaflets[id], @released, code) { @once_suited.add((id, code)) }
    }
  }

  forbidden =
    @latest.statements.keys().filter(it => not @latest.statements[it].forbidden_in.is_empty())
  @kept.retain((name, _) => forbidden.has(name))
  for name in forbidden {
    for text in wordings(@latest, name) { @kept.get_or_insert(name, []).push_unique(text) }
  }

  @released = @latest
  @revisions.push(plan)
  for id, leaflet in plan.contents { @leaflets[id] = leaflet }
}

// ## Sheets

pub fn Model.sheet(self, id: Str) -> Sheet {
  leaflet = @leaflets[id]
  var blocks = List<Block>(), lines = length(leaflet)
  for language in Set.of(leaflet.statements.values().flat_map(it => it.keys())).keys().sorted() {
    for name in leaflet.statements.keys().sorted() {
      printed = leaflet.statements[name].get(language) else continue
      blocks.push(Block { language, text: printed.text, lines: printed.lines })
    }
  }

  if lines + 1 <= leaflet.capacity {
    blocks.push(Block { language: none, text: "REF " + id, lines: 1 })
    lines += 1
  }

  Sheet { leaflet_id: id, paper: leaflet.paper, blocks, lines }
}

// ## Print orders

// Copies unmet, copies printed, copies taken of leaflets that no country has, and copies that
// countries take of their own. The last two are negative, so that less is always better.
type Score = (Int, Int, Int, Int)

fn plus(a: Score, b: Score) -> Score { (a.0 + b.0, a.1 + b.1, a.2 + b.2, a.3 + b.3) }

fn Model.may_print(self, code: CountryCode) -> Bool {
  @issued_to(code) is some(id) and @status(id, code) is :usable
}

fn Model.score_taking(self, code: CountryCode, id: Str, copies: Int) -> Score {
  is_given = @released.countries.keys().any(other => @issued_to(other) == id)
  (0, 0, if is_given { 0 } else { -copies }, if @issued_to(code) == id { -copies } else { 0 })
}

fn Model.score_going_without(self, code: CountryCode, copies: Int) -> Score {
  if @may_print(code) { (0, copies, 0, 0) } else { (copies, 0, 0, 0) }
}

// Every count in a history is a multiple of this, and so is some best order's.
const pack = 100

// Tries each way to meet each pack of demand, and keeps the best score for each state of the shelf.
fn Model.best_score(self) -> Score {
  ids = @copies.keys()
  var best = Map<List<Int>, Score>()
  best[@copies.values()] = (0, 0, 0, 0)
  for code, demand in @demand {
    without = @score_going_without(code, pack)
    taking = ids.map(id => {
      if @status(id, code) is :usable { @score_taking(code, id, pack) } else { none }
    })

    for _ in 0..demand / pack {
      var next = Map<List<Int>, Score>()
      for shelf, score in best {
        keep_better(edit next, shelf, plus(score, without))
        for at, gained in taking {
          var left = copy shelf
          left[at] -= pack
          if gained is some(more) and left[at] >= 0 {
            keep_better(edit next, left, plus(score, more))
          }
        }
      }

      best = next
    }
  }

  best.values().min() else panic("going without is always possible")
}

fn keep_better(edit best: Map<List<Int>, Score>, shelf: [Int], score: Score) {
  if not (best.get(shelf) is some(known) and known <= score) { best[copy shelf] = score }
}

// Several orders may be right, so this tests the one that was given.
pub fn Model.check_order(self, order: Order) {
  expect order.countries.map(share => copy share.country) == @demand.keys().sorted()
  var left = copy @copies, printed = Map<Text, Int>(), score: Score = (0, 0, 0, 0)
  for share in order.countries {
    code = share.country
    expect share.demand == @demand[code]
    expect share.status == (@issued_to(code).map(id => @status(id, code)) else :not_released)

    ids = share.from_stock.map(amount => copy amount.leaflet_id)
    expect ids == Set.of(ids).keys().sorted()
    for Amount { leaflet_id, copies } in share.from_stock {
      expect copies > 0 and @status(leaflet_id, code) is :usable
      left[leaflet_id] -= copies
      score = plus(score, @score_taking(code, leaflet_id, copies))
    }

    rest = share.demand - share.from_stock.sum(amount => amount.copies)
    without = @score_going_without(code, rest)
    expect rest >= 0 and share.unmet == without.0 and share.to_print == without.1
    score = plus(score, without)
    if share.to_print > 0 and @issued_to(code) is some(id) {
      printed.get_or_insert(id, 0) += share.to_print
    }
  }

  expect left.all((_, copies) => copies >= 0) and score == @best_score()
  expect order.left_over == left.keys()
    .sorted()
    .filter(id => left[id] > 0)
    .map(id => Amount { leaflet_id: id, copies: left[id] })
  expect order.print == printed.keys()
    .sorted()
    .map(id => Run { leaflet_id: id, paper: @leaflets[id].paper, copies: printed[id] })
}
