// The search finds the best strategy, and sees what the ratio rule misses.
import checkorder { Formula, Limits, Test }
import ../model
import ./checks { is_close, measure_paths }
import ./helpers { is_exactly, trace_run }

test "no strategy is cheaper than the one that the search finds" (seed: Int) {
  plain = model.random_problem(seed, 5)
  problem = each(plain, plain.with_failures(seed))
  strategy = checkorder.plan(problem.formula, problem.tests)
  expect strategy.is_known_best
  expect is_exactly(strategy.expected_cost, problem.lowest_expected_cost())
}

test "no strategy is cheaper than the search's, up to 13 tests" {
  set_time_limit(120s)
  (count, has_failures) = (each(6..=13), each(false, true))
  for seed in 0..(14 - count) {
    plain = model.dense_problem(100 * count + seed, count, 3)
    problem = if has_failures { plain.with_failures(seed) } else { plain }
    strategy = checkorder.plan(problem.formula, problem.tests)
    lowest = problem.lowest_cost_by_table()
    expect strategy.is_known_best and is_exactly(strategy.expected_cost, lowest)
    expect is_close(measure_paths(strategy.start(), problem).0, lowest)
  }
}

test "a strategy with a table runs no test once the answer is certain" (seed: Int) {
  problem = each(model.random_problem(seed, 5), model.dense_problem(seed, 4, 4)).with_failures(seed)
  strategy =
    checkorder.plan(problem.formula, problem.tests, Limits { search_size: each(0, 60, 1_000_000) })
  worlds = problem.worlds()
  for world in worlds {
    ran = trace_run(strategy, world.passing).0
    for count in 0..ran.size { expect not problem.is_certain(ran[..count], world, worlds) }
  }
}

test "the search and the ratio rule both see what a repeated test is worth" {
  tests: List<Test> = [
    Test { name: "shared", cost: 3.0, chance: 0.5 },
    Test { name: "a", cost: 2.0, chance: 0.5 },
    Test { name: "b", cost: 2.0, chance: 0.5 },
  ]

  formula =
    Formula.any_of([:all_of([:test("a"), :test("shared")]), :all_of([:test("b"), :test("shared")])])

  best = checkorder.plan(formula, tests)
  expect best.start().next() == :check("shared") and best.expected_cost == :exact(4.5)
  guessed = checkorder.plan(formula, tests, Limits { search_size: 0 })
  expect guessed.expected_cost == :exact(4.5) and not guessed.is_known_best
}

test "the search sees that rules which share a test fail together, where the ratio rule doesn't" {
  tests = ["shared", "a", "b"].map(name => Test { name, cost: 2.0, chance: 0.5 })
    + [Test { name: "other", cost: 3.0, chance: 0.5 }]

  rules = ["a", "b"].map(name => Formula.all_of([:test(name), :test("shared")]))
  formula = Formula.all_of([:any_of(rules), :test("other")])
  expect checkorder.plan(formula, tests).expected_cost == :exact(4.25)
  expect checkorder.plan(formula, tests, Limits { search_size: 0 }).expected_cost == :exact(4.75)
}

test "a search that's cut short does no worse than the ratio rule" (seed: Int, budget: u8) {
  plain = model.random_problem(seed, 7)
  problem = each(plain, plain.with_failures(seed))
  partial =
    checkorder.plan(problem.formula, problem.tests, Limits { search_size: budget }).expected_cost
  guessed = checkorder.plan(problem.formula, problem.tests, Limits { search_size: 0 }).expected_cost
  expect partial.amount() <= guessed.amount() or is_close(partial.amount(), guessed.amount())
}
