// Next tests whose expected costs are the same, or differ only by rounding.
import checkorder { Formula, Strategy, Test }
import random
import ../model { Problem }
import ./helpers { coin, is_exactly, trace_run }

test "of two tests with the same expected cost, the one with the lower worst cost is first" {
  tests = ["a", "b", "c", "d"].map(name => Test { name, cost: 1.0, chance: 1.0 })
  strategy = checkorder.plan(
    :any_of([
      :all_of([:test("a"), :test("b")]),
      :all_of([:test("b"), :test("c")]),
      :all_of([:test("c"), :test("d")]),
    ]),
    tests,
  )

  // Starting with a would also cost 2 on average, but if it failed, all four might have to run.
  expect strategy.start().next() == :check("b")
  expect strategy.expected_cost == :exact(2.0) and strategy.worst_cost == :exact(3.0)
}

test "a full tie goes to the test that's first in the formula, however the tests are listed" {
  order: List<Text> = each(["a", "b", "c"], ["b", "c", "a"], ["c", "a", "b"], ["c", "b", "a"])
  parts = order.map(name => Formula.test(name))
  tests = [coin("a"), coin("b"), coin("c")]
  expect trace_run(checkorder.plan(:any_of(parts), tests), Set()).0 == order
  expect trace_run(checkorder.plan(:all_of(parts), tests), Set.of(order)).0 == order
  expect trace_run(checkorder.plan(:at_least(2, parts), tests), Set.of(order[..1])).0 == order
}

test "a part that's settled no longer counts in a tie" {
  formula = Formula.any_of([:all_of([:test("free"), :test("b")]), :test("a"), :test("b")])
  tests = [coin("a"), coin("b"), Test { ..coin("free"), cost: 0.0 }]
  expect trace_run(checkorder.plan(formula, tests), Set()).0 == ["free", "a", "b"]
  expect trace_run(checkorder.plan(formula, tests), Set.of(["free"])).0 == ["free", "b", "a"]
}

const choice =
  Formula.any_of([:all_of([:test("a"), :test("b")]), :all_of([:not(:test("a")), :test("c")])])

// Plans it with these costs.
fn plan_choice(a: F64, b: F64, c: F64) -> Strategy {
  tests: List<Test> = [
    Test { name: "a", cost: a, chance: 0.2 },
    Test { name: "b", cost: b, chance: 0.2 },
    Test { name: "c", cost: c, chance: 0.5 },
  ]

  checkorder.plan(choice, tests)
}

// Far less than the margin for ties, so that the wrong choice would show.
const rounding = 1e-14

test "a tie goes to the lower worst cost, however it rounds" {
  (a, b, c) = each((2.0, 1.0, 2.0), (20.0, 10.0, 20.0), (0.2, 0.1, 0.2))
  strategy = plan_choice(a, b, c)
  expect strategy.start().next() == :check("a") and strategy.is_known_best
  expect is_exactly(strategy.expected_cost, 3.8 * b, rounding)
  expect is_exactly(strategy.worst_cost, 4.0 * b, rounding)
}

test "a small saving is no tie, in any unit" {
  (c, unit) = (each(1.999, 2.0 - 1e-10), each(1.0, 1e-200, 1e200))
  strategy = plan_choice(2.0 * unit, unit, c * unit)
  expect strategy.start().next() == :check("c")
  expect is_exactly(strategy.expected_cost, (c + 1.8) * unit, rounding)
  expect is_exactly(strategy.worst_cost, (c + 3.0) * unit, rounding)
}

// Costs of 1 or 2 and chances in whole tenths, which often tie, and seldom add up exactly as
// floats.
fn round_problem(seed: Int) -> Problem {
  var rng = random.new(seed)
  var problem = model.dense_problem(seed, rng.between(3, 4), 2).with_failures(seed)

  // In few drawn formulas does the order change the worst cost, as it does in this one.
  if rng.chance(0.5) {
    tests = ["a", "b", "c"].map(name => coin(name))
    problem = Problem { formula: choice, tests }
  }

  for edit test in problem.tests {
    test.cost = F64(rng.between(1, 2))
    test.chance = F64(rng.between(0, 10)) / 10.0
  }

  problem
}

test "the expected and worst costs are those that exact arithmetic would choose" {
  set_time_limit(120s)
  for seed in 0..5_000 {
    problem = round_problem(seed)
    strategy = checkorder.plan(problem.formula, problem.tests)
    (expected, worst) = problem.best_costs_without_rounding()
    expect is_exactly(strategy.expected_cost, expected, rounding)
    expect strategy.worst_cost == :exact(worst)
  }
}

// The tests that run in each world, with every cost multiplied by `unit`.
fn runs_in_unit(problem: Problem, unit: F64) -> List<List<Text>> {
  tests = problem.tests.map(test => Test { ..test, cost: test.cost * unit })
  strategy = checkorder.plan(problem.formula, tests)
  problem.worlds().map(world => trace_run(strategy, world.passing).0)
}

test "a best strategy is the same in any unit of cost" {
  set_time_limit(120s)
  unit = each(10.0, 0.1, 1.0 / 3.0, 1e-200, 1e200)
  for seed in 0..2_000 {
    problem = round_problem(seed)
    expect runs_in_unit(problem, unit) == runs_in_unit(problem, 1.0)
  }
}
