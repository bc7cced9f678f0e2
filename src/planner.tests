import random
import ./requirements { Country, Paper }
import ./samples { european, printed, pump, pump_with, pump_with_new_french, translated }

fn borrowed(stock: [Leaflet]) -> List<read Leaflet> { stock.map(leaflet => leaflet) }

fn outline(requirements: Requirements, stock: [Leaflet]) -> Text {
  plan(requirements, borrowed(stock)).assignments
    .map(it => "{it.countries.join("+")} on {it.leaflet.paper}")
    .join(", ")
}

test "compatible countries share a leaflet, on the smallest paper that holds it" {
  expect outline(pump(), []) == "CH+DE+FR on large, US on small"
  expect plan(pump(), []).assignments[0].leaflet == european()
  expect outline(pump_with("ce-mark", it => it.forbidden_in.clear()), []) == "CH+DE+FR+US on large"
}

test "a leaflet is split when it outgrows the paper" {
  var requirements = pump_with("ce-mark", it => it.forbidden_in.clear())
  requirements.papers["large"] = Paper { capacity: 49 }
  expect outline(requirements, []) == "CH+DE+FR on large, US on small"
}

test "a country keeps to its stock, even if it could share a new leaflet" {
  german = printed(["ce-mark", "latex"], ["de"])
  expect outline(pump(), [german]) == "CH+FR on large, DE on large, US on small"
  expect outline(pump(), [german, european()]) == "CH+DE+FR on large, US on small"
}

test "stock that has old wording is reissued" {
  reissued = plan(pump_with_new_french(), [european()]).assignments[0]
  expect reissued.countries == ["CH", "DE", "FR"] and reissued.leaflet != european()
}

test "a device with no countries has no leaflets" {
  expect outline(Requirements { papers: pump().papers }, [european()]) == ""
}

test "a problem or an oversized set blocks the plan" {
  expect plan(Requirements {}, []) fails Blocked { problems: [:no_paper] }

  stock = each(List<Leaflet>(), [european()])
  bytes = plan(pump(), borrowed(stock)).assignments.sum(it => it.leaflet.weight())
  expect plan(pump(), borrowed(stock), max_bytes: bytes).assignments.size == 2
  expect plan(pump(), borrowed(stock), max_bytes: bytes - 1) fails Blocked {
    problems: [:set_too_large],
  }
}

test "the check refuses each kind of wrong plan" {
  europe = Assignment { leaflet: european(), countries: ["CH", "DE", "FR"] }
  america = Assignment { leaflet: printed(["latex"], ["en"]), countries: ["US"] }
  cramped = Assignment { ..europe, leaflet: Leaflet { ..european(), paper: "small", capacity: 20 } }
  requirements = pump()
  rulebook = Rulebook(requirements)
  expect passes_check([europe, america], rulebook, [])
  expect not passes_check([europe], rulebook, [])
  expect not passes_check([europe, america, america], rulebook, [])
  expect not passes_check([europe, Assignment { ..europe, countries: ["US"] }], rulebook, [])
  expect not passes_check([europe, america, Assignment { ..america, countries: [] }], rulebook, [])
  expect not passes_check([cramped, america], rulebook, [])
  expect not passes_check([europe, america], rulebook, [printed(["ce-mark", "latex"], ["de"])])
}

// Each country fits the large paper by itself, so these can always be planned.
fn random_requirements(edit rng: random.Rng) -> Requirements {
  languages: List<Language> = ["de", "en", "fr"]
  var requirements = Requirements {}
  requirements.papers["large"] = Paper { capacity: 80 + rng.below(30) }
  requirements.papers["small"] = Paper { capacity: 10 + rng.below(50) }
  for code in ["AT", "BE", "CH", "DE", "FR", "US"] {
    var spoken = copy languages
    rng.shuffle(edit spoken)
    requirements.countries[code] = Country { languages: copy spoken[..1 + rng.below(2)] }
  }

  codes = requirements.countries.keys()
  for name in ["everywhere", "a", "b", "c"] {
    required_in = Set.of(codes.filter(_ => name == "everywhere" or rng.below(2) == 0))
    forbidden_in = Set.of(codes.filter(code => not required_in.has(code) and rng.below(4) == 0))
    translations = translated(name, languages)
    requirements.statements[name] = Statement { translations, required_in, forbidden_in }
  }

  requirements
}

// `plan` panics if its proposal fails the check, so returning at all is most of this test.
test "a plan is always found, and needs nothing new once it's in stock" (seed: u32) {
  var rng = random.new(seed), stock = List<Leaflet>()
  papers = random_requirements(edit rng).papers
  for _ in 0..4 {
    requirements = Requirements { ..random_requirements(edit rng), papers }
    for assignment in plan(requirements, borrowed(stock)).assignments {
      stock.push_unique(assignment.leaflet)
    }

    expect plan(requirements, borrowed(stock)).assignments.all(again => stock.has(again.leaflet))
  }
}
