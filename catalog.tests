import random
import ./tests/helpers { coin }

test "a chain starts at the outermost guard, wherever that was declared" {
  catalog = Catalog([coin("body", "header"), coin("open"), coin("header", "open")])
  expect catalog.chain_to("open") == Chain { next: 1, last: 1 }
  expect catalog.chain_to("body") == Chain { next: 1, last: 0, waiting: 2 }
}

test "a chain has its test's guards in order, however the guards branch" (seed: Int) {
  var rng = random.new(seed)
  reach = rng.between(1, 6)
  var tests = List.filled_by(40, at => {
    coin("{at}", if at < reach { none } else { "{at - rng.between(1, reach)}" })
  })

  rng.shuffle(edit tests)
  catalog = Catalog(tests)
  for test in tests {
    var chain = catalog.chain_to(test.name)
    expect tests[chain.next].guard is none
    catalog.guards.each_waiting(copy chain, guarded => {
      expect tests[guarded].guard == tests[chain.next].name
      chain = catalog.guards.rest_of(chain)
      expect chain.next == guarded
    })

    expect chain.waiting == 0 and tests[chain.next].name == test.name
  }
}

test "each name has to mean one test" {
  expect Catalog([coin("a"), coin("a")]) fails :duplicate_test("a")
  expect Catalog([coin("a", "b")]) fails :unknown_test("b")
  expect Catalog([coin("a")]).chain_to("b") fails :unknown_test("b")
}

test "guards can't go round in a circle" {
  expect Catalog([coin("a", "a")]) fails :guard_cycle("a")
  expect Catalog([coin("a", "b"), coin("b", "c"), coin("c", "b")]) fails :guard_cycle("a")
}

test "a cost has to be a finite number that isn't negative" {
  cost = each(-0.1, F64.infinity(), 0.0 / 0.0)
  expect Catalog([Test { ..coin("a"), cost }]) fails :bad_cost("a")
}

test "a chance has to be from 0 to 1" {
  chance = each(-0.1, 1.1, 0.0 / 0.0)
  expect Catalog([Test { ..coin("a"), chance }]) fails :bad_chance("a")
}

test "a test may be free, and its result may be certain" {
  expect Catalog([Test { name: "a", cost: 0.0, chance: each(0.0, 1.0) }]) succeeds
}

test "the costs have to add up to a finite number" {
  cost = F64.max_value()
  expect Catalog([Test { ..coin("a"), cost }, Test { ..coin("b"), cost }]) fails :costs_overflow
}

test "checking takes about as long as reading the tests, however their guards are arranged" {
  // Each test's guard is one of the `reach` before it, which makes one chain, a deep tree or a
  // bush. Work that grew with the square of their number would run out of time.
  reach = each(1, 10, 200_000)
  var rng = random.new(reach)
  var tests = List.filled_by(200_000, at => {
    coin("{at}", if at == 0 { none } else { "{at - 1 - rng.below(min(reach, at))}" })
  })

  match each("guards first", "guards last", "shuffled") {
    "guards last" => tests.reverse()
    "shuffled" => rng.shuffle(edit tests)
    else => {}
  }

  expect Catalog(tests) succeeds
  expect Catalog(tests + [coin("last", "last")]) fails :guard_cycle("last")
}

// Follows each test's guards in turn, and reports the first that lead nowhere or go round.
fn first_guard_fault(tests: [Test]) -> PlanError? {
  for first in tests {
    var seen = Set.of([first.name]), guard = copy first.guard
    while guard is some(name) {
      test = tests.first_where(other => other.name == name) else return PlanError.unknown_test(name)
      if not seen.add(name) { return PlanError.guard_cycle(first.name) }
      guard = test.guard
    }
  }

  none
}

test "every way to guard four tests is accepted, or refused for its first fault" {
  tests = ["a", "b", "c", "d"].map(name => coin(name, each(none, "a", "b", "c", "d", "unknown")))
  var fault: PlanError? = none
  _ = Catalog(tests) catch e { fault = e }
  expect fault == first_guard_fault(tests)
}
