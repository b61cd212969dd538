// Tests that wait for a guard to pass, or to fail.
import checkorder { Formula, Limits, Test }
import random
import ../model { Problem }
import ./checks { has_costs, spam_tests }
import ./helpers { coin, is_exactly, trace_run }

test "a guard runs though the formula doesn't name it, and its failure is its test's too" {
  strategy = checkorder.plan(:test("link is listed"), spam_tests)
  expect trace_run(strategy, Set.of(["link is listed"])) == (["has link"], false)
  expect trace_run(strategy, Set.of(["has link", "link is listed"]))
    == (["has link", "link is listed"], true)
}

test "a bound on the worst cost counts guards, and leaves out the tests that can't run" {
  strategy = checkorder.plan(:test("link is listed"), spam_tests, Limits { table_size: 0 })
  expect strategy.worst_cost == :at_most(41.0)
}

const list_tests: List<Test> = [
  Test { name: "v4", cost: 1.0, chance: 0.75 },
  Test { name: "old list", cost: 20.0, chance: 0.25, guard: "v4" },
  Test { name: "new list", cost: 60.0, chance: 0.5, guard: "v4", guard_must_fail: true },
]

const lists: List<Formula> = [:test("old list"), :test("new list")]

test "one guard chooses between a test that needs it to pass and one that needs it to fail" {
  strategy = checkorder.plan(:any_of(lists), list_tests)
  expect strategy.is_known_best and has_costs(strategy, 31.0, 61.0)
  expect trace_run(strategy, Set.of(["v4", "old list"])) == (["v4", "old list"], true)
  expect trace_run(strategy, Set.of(["v4", "new list"])) == (["v4", "old list"], false)
  expect trace_run(strategy, Set.of(["new list"])) == (["v4", "new list"], true)
  expect trace_run(strategy, Set.of(["old list"])) == (["v4", "new list"], false)
}

test "tests that need opposite results from one guard are known not to pass together" {
  strategy = checkorder.plan(:all_of(lists), list_tests)
  expect strategy.is_known_best and has_costs(strategy, 0.0, 0.0)
  expect strategy.start().next() == :answer(false)
}

test "a guard that can't run hasn't failed, with or without the search and the table" {
  tests: List<Test> = [
    coin("a"),
    Test { name: "b", cost: 2.0, chance: 0.5, guard: "a" },
    Test { name: "c", cost: 8.0, chance: 0.5, guard: "b", guard_must_fail: true },
  ]

  best = checkorder.plan(:test("c"), tests)
  expect best.is_known_best and has_costs(best, 4.0, 11.0)
  guessed = checkorder.plan(:test("c"), tests, Limits { search_size: 0, table_size: 0 })
  expect guessed.expected_cost is :about(mean) and (mean - 4.0).abs() <= 0.01
  expect guessed.worst_cost == :at_most(11.0) and not guessed.is_known_best
  for strategy in [best, guessed] {
    expect trace_run(strategy, Set.of(["c"])) == (["a"], false)
    expect trace_run(strategy, Set.of(["a", "b", "c"])) == (["a", "b"], false)
    expect trace_run(strategy, Set.of(["a"])) == (["a", "b", "c"], false)
    expect trace_run(strategy, Set.of(["a", "c"])) == (["a", "b", "c"], true)
  }
}

test "a guard that has to fail is planned like the opposite test that has to pass" (seed: Int) {
  // The chances are whole 64ths, so that both plans round alike.
  Problem { formula, tests } = model.dense_problem(seed, 8, 2)
  unguarded =
    tests.map(test => Test { ..test, chance: (64.0 * test.chance).round() / 64.0, guard: none })
  var rng = random.new(seed)
  guards = List.filled_by(3, at => {
    Test { name: "g{at}", cost: 10.0 * rng.float(), chance: F64(rng.below(65)) / 64.0 }
  })

  guarded = unguarded.map(test => Test { ..test, guard: rng.choice(guards)?.name })
  opposites = guarded.map(test => Test { ..test, guard_must_fail: true })
    + guards.map(guard => Test { ..guard, chance: 1.0 - guard.chance })

  limits = Limits { search_size: each(0, 1_000_000) }
  expect is_exactly(
    checkorder.plan(formula, opposites, limits).expected_cost,
    checkorder.plan(formula, guarded + guards, limits).expected_cost.amount(),
  )
}

test "unknown guards and circles of guards are refused, whatever their kinds" {
  x = Test { ..coin("x"), guard: "y", guard_must_fail: true }
  y = Test { ..coin("y"), guard: "x", guard_must_fail: each(false, true) }
  expect checkorder.plan(:test("x"), [x, y]) fails :guard_cycle("x")
  expect checkorder.plan(:test("x"), [x]) fails :unknown_test("y")
}
