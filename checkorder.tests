import random
import sim
import tasks
import ./model { Problem, World }
import ./tests/helpers { alike, coin, is_exactly, named, trace_run }

const spam_tests: List<Test> = [
  Test { name: "has link", cost: 1.0, chance: 0.25 },
  Test { name: "link is listed", cost: 40.0, chance: 0.5, guard: "has link" },
  Test { name: "new sender", cost: 4.0, chance: 0.5 },
  Test { name: "reads as spam", cost: 100.0, chance: 0.25 },
]

const spam = Formula.any_of([
  :all_of([:test("reads as spam"), :test("new sender")]),
  :all_of([:test("link is listed"), :test("new sender")]),
])

// Checks one run against the spec's three rules, and that it keeps to the formula's own tests.
// Returns what it cost.
fn checked_cost(strategy: Strategy, problem: Problem, world: World) -> F64 {
  (ran, answer) = trace_run(strategy, world.passing)
  expect answer == problem.answer(world)
  expect Set.of(ran).size == ran.size
  for at, name in ran {
    expect problem.needs(name)
    test = problem.test_named(name)
    if test.guard is some(guard) {
      expect ran[..at].has(guard) and world.passing.has(guard) != test.guard_must_fail
    }
  }

  ran.sum(name => problem.test_named(name).cost)
}

test "the next test depends on the results so far" {
  strategy = plan(spam, spam_tests)
  expect trace_run(strategy, Set.of(["new sender", "has link", "link is listed"])).1
  expect not trace_run(strategy, Set()).0.has("reads as spam")
}

test "a guard runs though the formula doesn't name it, and its failure is its test's too" {
  strategy = plan(:test("link is listed"), spam_tests)
  expect trace_run(strategy, Set.of(["link is listed"])) == (["has link"], false)
  expect trace_run(strategy, Set.of(["has link", "link is listed"]))
    == (["has link", "link is listed"], true)
}

data LookupDown {}

test "a test that can't be run ends the evaluation with the caller's own failure" {
  strategy = plan(spam, spam_tests)
  expect strategy.evaluate(_ => fail LookupDown {}) fails LookupDown {}
}

test "a copy of a run carries on by itself" {
  strategy = plan(:test("new sender"), spam_tests)
  var passed = strategy.start(), failed = copy passed
  expect passed.next() == :check("new sender")
  passed.record(true)
  failed.record(false)
  expect passed.next() == :answer(true) and failed.next() == :answer(false)
}

test "a run that has its answer refuses another result" {
  sim.allow_panics(1)
  strategy = plan(:test("new sender"), spam_tests, Limits { table_size: each(0, 1_000) })
  expect tasks.isolated(() => {
    var run = strategy.start()
    run.record(true)
    run.record(false)
  }) fails tasks.StopReport { .. }
}

test "a test may itself evaluate the strategy, which starts afresh" {
  strategy = plan(spam, spam_tests)
  passing: Set<Text> = Set.of(["new sender", "reads as spam"])
  alone = trace_run(strategy, passing)
  var ran = List<Text>()
  answer = strategy.evaluate(name => {
    expect trace_run(strategy, passing) == alone
    ran.push(name)
    passing.has(name)
  })

  expect (ran, answer) == alone
}

fn is_close(a: F64, b: F64) -> Bool { (a - b).abs() <= 1e-9 * max(a, b) }

// Checks the run in every world, and returns the expected and worst costs that were seen.
fn measure(strategy: Strategy, problem: Problem) -> (F64, F64) {
  var expected = 0.0, worst = 0.0
  for world in problem.worlds() {
    cost = checked_cost(strategy, problem, world)
    expected += world.chance * cost
    worst = max(worst, cost)
  }

  (expected, worst)
}

test "every run keeps the rules, and the costs are those of all the runs" (seed: Int) {
  plain = model.random_problem(seed, 7)
  problem = each(plain, plain.with_failures(seed))

  // The ratio rule alone, a search that's cut short, and a full one.
  strategy = plan(problem.formula, problem.tests, Limits { search_size: each(0, 60, 1_000_000) })
  (expected, worst) = measure(strategy, problem)
  expect is_exactly(strategy.expected_cost, expected) and is_exactly(strategy.worst_cost, worst)
}

test "a strategy with no table keeps the rules too, and its costs are near the real ones" {
  seed = each(0..12)
  plain = model.random_problem(seed, 7)
  problem = each(plain, plain.with_failures(seed))
  strategy = plan(problem.formula, problem.tests, Limits { table_size: 0 })
  (expected, worst) = measure(strategy, problem)

  // The standard error of 10,000 samples is at most 0.005 of their range, so this is four of them.
  expect (strategy.expected_cost.amount() - expected).abs() <= 0.02 * worst

  // The worst cost can be many times the expected one, so that alone would say little.
  expect (strategy.expected_cost.amount() - expected).abs() <= 0.002 * expected
  expect worst <= strategy.worst_cost.amount() or is_close(worst, strategy.worst_cost.amount())
}

test "costs that aren't exact say so" {
  strategy = plan(spam, spam_tests, Limits { table_size: 3 })
  expect strategy.expected_cost is :about(_)
  expect "{strategy.expected_cost}".starts_with("about ")
  expect "{strategy.worst_cost}" == "at most 145"
}

test "a formula that needs no tests costs nothing" {
  strategy = plan(:all_of([]), [])
  expect strategy.start().next() == :answer(true)
  expect strategy.expected_cost == :exact(0.0) and strategy.worst_cost == :exact(0.0)
}

test "runs that are left with the same formula share their steps" {
  tests = alike(40)
  strategy = plan(:at_least(20, named(tests)), tests)

  // Before it's settled, up to 19 tests can have passed and up to 20 can have failed.
  expect strategy.steps.layers.sum(layer => layer.size) == 20 * 21
  expect strategy.worst_cost == :exact(40.0)
}

test "no strategy is cheaper than the one that the search finds" (seed: Int) {
  plain = model.random_problem(seed, 5)
  problem = each(plain, plain.with_failures(seed))
  strategy = plan(problem.formula, problem.tests)
  expect strategy.is_known_best
  expect is_exactly(strategy.expected_cost, problem.lowest_expected_cost())
}

test "a strategy with a table runs no test once the answer is certain" (seed: Int) {
  problem = each(model.random_problem(seed, 5), model.dense_problem(seed, 4, 4)).with_failures(seed)
  strategy = plan(problem.formula, problem.tests, Limits { search_size: each(0, 60, 1_000_000) })
  worlds = problem.worlds()
  for world in worlds {
    ran = trace_run(strategy, world.passing).0
    for count in 0..ran.size { expect not problem.is_certain(ran[..count], world, worlds) }
  }
}

test "the search and the ratio rule both see what a repeated test is worth" {
  tests: List<Test> = [
    Test { name: "shared", cost: 3.0, chance: 0.5 },
    Test { name: "a", cost: 2.0, chance: 0.5 },
    Test { name: "b", cost: 2.0, chance: 0.5 },
  ]

  formula =
    Formula.any_of([:all_of([:test("a"), :test("shared")]), :all_of([:test("b"), :test("shared")])])

  best = plan(formula, tests)
  expect best.start().next() == :check("shared") and best.expected_cost == :exact(4.5)
  guessed = plan(formula, tests, Limits { search_size: 0 })
  expect guessed.expected_cost == :exact(4.5) and not guessed.is_known_best
}

test "the search sees that rules which share a test fail together, where the ratio rule doesn't" {
  tests = ["shared", "a", "b"].map(name => Test { name, cost: 2.0, chance: 0.5 })
    + [Test { name: "other", cost: 3.0, chance: 0.5 }]

  rules = ["a", "b"].map(name => Formula.all_of([:test(name), :test("shared")]))
  formula = Formula.all_of([:any_of(rules), :test("other")])
  expect plan(formula, tests).expected_cost == :exact(4.25)
  expect plan(formula, tests, Limits { search_size: 0 }).expected_cost == :exact(4.75)
}

test "of two tests with the same expected cost, the one with the lower worst cost is first" {
  tests = ["a", "b", "c", "d"].map(name => Test { name, cost: 1.0, chance: 1.0 })
  strategy = plan(
    :any_of([
      :all_of([:test("a"), :test("b")]),
      :all_of([:test("b"), :test("c")]),
      :all_of([:test("c"), :test("d")]),
    ]),
    tests,
  )

  // Starting with a would also cost 2 on average, but if it failed, all four might have to run.
  expect strategy.start().next() == :check("b")
  expect strategy.expected_cost == :exact(2.0) and strategy.worst_cost == :exact(3.0)
}

test "a search that's cut short does no worse than the ratio rule" (seed: Int, budget: u8) {
  plain = model.random_problem(seed, 7)
  problem = each(plain, plain.with_failures(seed))
  partial = plan(problem.formula, problem.tests, Limits { search_size: budget }).expected_cost
  guessed = plan(problem.formula, problem.tests, Limits { search_size: 0 }).expected_cost
  expect partial.amount() <= guessed.amount() or is_close(partial.amount(), guessed.amount())
}

test "the ratio rule is the best order for one group of unguarded tests" (seed: Int) {
  tests = model.random_problem(seed, 7).tests.map(test => Test { ..test, guard: none })
  for count in 1..=tests.size {
    formula = Formula.at_least(count, named(tests))
    guessed = plan(formula, tests, Limits { search_size: 0 })
    expect is_exactly(guessed.expected_cost, plan(formula, tests).expected_cost.amount())
  }
}

test "a full tie goes to the test that's first in the formula, however the tests are listed" {
  order: List<Text> = each(["a", "b", "c"], ["b", "c", "a"], ["c", "a", "b"], ["c", "b", "a"])
  parts = order.map(name => Formula.test(name))
  tests = [coin("a"), coin("b"), coin("c")]
  expect trace_run(plan(:any_of(parts), tests), Set()).0 == order
  expect trace_run(plan(:all_of(parts), tests), Set.of(order)).0 == order
  expect trace_run(plan(:at_least(2, parts), tests), Set.of(order[..1])).0 == order
}

test "a part that's settled no longer counts in a tie" {
  formula = Formula.any_of([:all_of([:test("free"), :test("b")]), :test("a"), :test("b")])
  tests = [coin("a"), coin("b"), Test { ..coin("free"), cost: 0.0 }]
  expect trace_run(plan(formula, tests), Set()).0 == ["free", "a", "b"]
  expect trace_run(plan(formula, tests), Set.of(["free"])).0 == ["free", "b", "a"]
}

test "a search limit of 0 or less leaves the ratio rule, with exact costs" {
  strategy = plan(spam, spam_tests, Limits { search_size: each(0, -1, Int.min_value()) })
  (expected, worst) = measure(strategy, Problem { formula: spam, tests: spam_tests })
  expect not strategy.is_known_best
  expect is_exactly(strategy.expected_cost, expected) and is_exactly(strategy.worst_cost, worst)
}

test "a table limit of 0 or less leaves no table, and so no claim to be the best" {
  strategy = plan(spam, spam_tests, Limits { table_size: each(0, -1, Int.min_value()) })
  (_, worst) = measure(strategy, Problem { formula: spam, tests: spam_tests })
  expect not strategy.is_known_best
  expect strategy.expected_cost is :about(_) and strategy.worst_cost == :at_most(worst)
}

test "the nesting limit can be lowered, but not raised" {
  (nesting, deepest) = each((0, 0), (1_000, 1_000), (Int.max_value(), 10_000))
  var formula = Formula.test("has link")
  for _ in 0..deepest { formula = :not(formula) }
  expect plan(formula, spam_tests, Limits { nesting }) succeeds
  expect plan(:not(formula), spam_tests, Limits { nesting }) fails :too_deep
}

test "the largest limits are as good as none" {
  limits = Limits { search_size: Int.max_value(), table_size: Int.max_value() }
  strategy = plan(spam, spam_tests, limits)
  expect strategy.is_known_best and strategy.expected_cost == :exact(53.25)
}

// Follows a run down every branch, and returns the expected and worst costs of its ends. Unlike
// `measure`, it takes time for each path, and not for each world.
fn measure_paths(run: Run, problem: Problem, spent: F64 = 0.0, chance: F64 = 1.0) -> (F64, F64) {
  max_depth 100

  :check(name) = run.next() else return (chance * spent, spent)
  test = problem.test_named(name)
  var expected = 0.0, worst = 0.0
  for (passed, odds) in [(true, test.chance), (false, 1.0 - test.chance)] {
    var branch = copy run
    branch.record(passed)
    (share, most) = measure_paths(branch, problem, spent + test.cost, chance * odds)
    expected += share
    worst = max(worst, most)
  }

  (expected, worst)
}

test "the costs are those of all the runs, with too many tests to search" (seed: Int) {
  set_time_limit(120s)
  problem = model.dense_problem(seed, 20, 5)
  strategy = plan(problem.formula, problem.tests, Limits { search_size: 5_000 })
  (expected, worst) = measure_paths(strategy.start(), problem)
  expect is_exactly(strategy.expected_cost, expected) and is_exactly(strategy.worst_cost, worst)
}

test "no strategy is cheaper than the search's, up to 13 tests" {
  set_time_limit(120s)
  (count, has_failures) = (each(6..=13), each(false, true))
  for seed in 0..(14 - count) {
    plain = model.dense_problem(100 * count + seed, count, 3)
    problem = if has_failures { plain.with_failures(seed) } else { plain }
    strategy = plan(problem.formula, problem.tests)
    lowest = problem.lowest_cost_by_table()
    expect strategy.is_known_best and is_exactly(strategy.expected_cost, lowest)
    expect is_close(measure_paths(strategy.start(), problem).0, lowest)
  }
}

// The smallest limit that's enough, found by halving.
fn least_limit(is_enough: fn(Int) -> Bool) -> Int {
  var low = 0, high = 1_000_000
  while low < high {
    middle = (low + high) / 2
    if is_enough(middle) { high = middle } else { low = middle + 1 }
  }

  low
}

test "a plan tells the truth where its search or its table is close to running out" {
  set_time_limit(120s)
  seed = each(0..30)
  plain = model.dense_problem(seed, 7, 3)
  problem = each(plain, plain.with_failures(seed))
  Problem { formula, tests } = problem
  lowest = problem.lowest_cost_by_table()
  search_need =
    least_limit(size => plan(formula, tests, Limits { search_size: size }).is_known_best)
  for search_size in [search_need / 2, search_need - 1, search_need, search_need + 1] {
    table_need = least_limit(table_size => {
      plan(formula, tests, Limits { search_size, table_size }).worst_cost is :exact(_)
    })

    for table_size in table_need - 1..=table_need + 1 {
      strategy = plan(formula, tests, Limits { search_size, table_size })
      (expected, worst) = measure_paths(strategy.start(), problem)
      expect strategy.is_known_best == (search_size >= search_need and table_size >= table_need)
      expect is_close(expected, lowest) or (expected > lowest and not strategy.is_known_best)
      if table_size >= table_need {
        expect is_exactly(strategy.expected_cost, expected)
        expect is_exactly(strategy.worst_cost, worst)
      } else {
        expect strategy.expected_cost is :about(_)
        expect strategy.worst_cost is :at_most(bound) and (worst <= bound or is_close(worst, bound))
      }
    }
  }
}

test "a sampled cost is within 2% of the real one, where the runs spread out" {
  set_time_limit(120s)
  problem = model.dense_problem(each(0..20), 20, 5)
  strategy = plan(problem.formula, problem.tests, Limits { search_size: 0, table_size: 0 })
  (expected, worst) = measure_paths(strategy.start(), problem)
  expect strategy.expected_cost is :about(mean) and (mean - expected).abs() <= 0.02 * expected
  expect strategy.worst_cost is :at_most(bound) and (worst <= bound or is_close(worst, bound))
}

test "a costly test counts in a sampled cost, though one run in 800 reaches it" {
  tests: List<Test> = [
    Test { name: "rare", cost: 1.0, chance: 0.00125 },
    Test { name: "costly", cost: 1e6, chance: 0.5, guard: "rare" },
  ]

  strategy = plan(:test("costly"), tests, Limits { table_size: 0 })
  expect strategy.expected_cost is :about(mean) and (mean / 1_251.0 - 1.0).abs() <= 0.01
}

test "the same input gives the same sampled cost" {
  Problem { formula, tests } = model.dense_problem(each(0..3), 20, 5)
  limits = Limits { search_size: 0, table_size: 0 }
  first = plan(formula, tests, limits).expected_cost
  expect first is :about(_) and plan(formula, tests, limits).expected_cost == first
}

test "a not leaves a formula's tests, their order and its costs as they were" (seed: Int) {
  problem = model.dense_problem(seed, 6, 3).with_failures(seed)
  limits = Limits { search_size: each(0, 1_000_000) }
  strategy = plan(problem.formula, problem.tests, limits)
  opposite = plan(:not(problem.formula), problem.tests, limits)
  expect opposite.expected_cost == strategy.expected_cost
  expect opposite.worst_cost == strategy.worst_cost
  for world in problem.worlds() {
    (ran, answer) = trace_run(strategy, world.passing)
    expect trace_run(opposite, world.passing) == (ran, not answer)
  }
}

test "the ratio rule is still the best order for one group, whichever of it is negated" (
  seed: Int,
) {
  tests = model.random_problem(seed, 7).tests.map(test => Test { ..test, guard: none })
  for count in 1..=tests.size {
    group = Formula.at_least(count, named(tests))
    formula = Problem { formula: group, tests }.with_failures(seed).formula
    guessed = plan(formula, tests, Limits { search_size: 0 })
    expect is_exactly(guessed.expected_cost, plan(formula, tests).expected_cost.amount())
  }
}

test "a guard that has to fail is planned like the opposite test that has to pass" (seed: Int) {
  // The chances are whole 64ths, so that both plans round alike.
  Problem { formula, tests } = model.dense_problem(seed, 8, 2)
  unguarded =
    tests.map(test => Test { ..test, chance: (64.0 * test.chance).round() / 64.0, guard: none })
  var rng = random.new(seed)
  guards = List.filled_by(3, at => {
    Test { name: "g{at}", cost: 10.0 * rng.float(), chance: F64(rng.below(65)) / 64.0 }
  })

  guarded = unguarded.map(test => Test { ..test, guard: rng.choice(guards)?.name })
  opposites = guarded.map(test => Test { ..test, guard_must_fail: true })
    + guards.map(guard => Test { ..guard, chance: 1.0 - guard.chance })

  limits = Limits { search_size: each(0, 1_000_000) }
  expect is_exactly(
    plan(formula, opposites, limits).expected_cost,
    plan(formula, guarded + guards, limits).expected_cost.amount(),
  )
}

test "a bound on the worst cost counts guards, and leaves out the tests that can't run" {
  strategy = plan(:test("link is listed"), spam_tests, Limits { table_size: 0 })
  expect strategy.worst_cost == :at_most(41.0)
}
