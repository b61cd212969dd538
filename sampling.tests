import ./checkorder { Limits }
import ./formula { Formula }
import ./model { Problem }
import ./residual as residuals
import ./tests/checks { is_close, measure, measure_paths, spam, spam_tests }
import ./tests/helpers { alike, named }

test "costs that aren't exact say so" {
  strategy = checkorder.plan(spam, spam_tests, Limits { table_size: 3 })
  expect strategy.expected_cost is :about(_)
  expect "{strategy.expected_cost}".starts_with("about ")
  expect "{strategy.worst_cost}" == "at most 145"
}

test "a strategy with no table keeps the rules too, and its costs are near the real ones" {
  seed = each(0..12)
  plain = model.random_problem(seed, 7)
  problem = each(plain, plain.with_failures(seed))
  strategy = checkorder.plan(problem.formula, problem.tests, Limits { table_size: 0 })
  (expected, worst) = measure(strategy, problem)

  // The standard error of 10,000 samples is at most 0.005 of their range, so this is four of them.
  expect (strategy.expected_cost.amount() - expected).abs() <= 0.02 * worst

  // The worst cost can be many times the expected one, so that alone would say little.
  expect (strategy.expected_cost.amount() - expected).abs() <= 0.002 * expected
  expect worst <= strategy.worst_cost.amount() or is_close(worst, strategy.worst_cost.amount())
}

test "a sampled cost is within 2% of the real one, where the runs spread out" {
  set_time_limit(120s)
  problem = model.dense_problem(each(0..20), 20, 5)
  strategy =
    checkorder.plan(problem.formula, problem.tests, Limits { search_size: 0, table_size: 0 })
  (expected, worst) = measure_paths(strategy.start(), problem)
  expect strategy.expected_cost is :about(mean) and (mean - expected).abs() <= 0.02 * expected
  expect strategy.worst_cost is :at_most(bound) and (worst <= bound or is_close(worst, bound))
}

test "a costly test counts in a sampled cost, though one run in 800 reaches it" {
  tests: List<Test> = [
    Test { name: "rare", cost: 1.0, chance: 0.00125 },
    Test { name: "costly", cost: 1e6, chance: 0.5, guard: "rare" },
  ]

  strategy = checkorder.plan(:test("costly"), tests, Limits { table_size: 0 })
  expect strategy.expected_cost is :about(mean) and (mean / 1_251.0 - 1.0).abs() <= 0.01
}

test "the same input gives the same sampled cost" {
  Problem { formula, tests } = model.dense_problem(each(0..3), 20, 5)
  limits = Limits { search_size: 0, table_size: 0 }
  first = checkorder.plan(formula, tests, limits).expected_cost
  expect first is :about(_) and checkorder.plan(formula, tests, limits).expected_cost == first
}

// How far each of `count` cohorts is from the ratio rule's exact cost, as a fraction of that. A
// large formula may only get one, so each has to be close.
fn cohort_errors(formula: Formula, tests: [Test], count: Size) -> List<F64> {
  :exact(real) = checkorder.plan(formula, tests, Limits { search_size: 0 }).expected_cost
    else panic("the table fits")
  catalog = Catalog(tests)
  :open(start) = residuals.start(formula, catalog) else panic("the formula is open")
  var rng = random.new(1), work = 0.0
  List.filled_by(count, _ => cohort_cost(start, catalog, edit rng, edit work) / real - 1.0)
}

test "one cohort is within 1% on a chain of guards, alone or as part of a formula" {
  var tests = alike(152, 0.95)
  for at in 1..150 { tests[at].guard = "{at - 1}" }
  chain = Formula.all_of(named(tests[..150]))
  formula = each(
    chain,
    Formula.any_of([chain, :test("150")]),
    Formula.all_of([chain, :any_of([:test("150"), :test("151")])]),
  )

  expect cohort_errors(formula, tests, 5).all(error => error.abs() <= 0.01)
}

test "a cohort's runs don't drift in number, as they part and meet again" {
  tests = alike(200)
  expect cohort_errors(:at_least(100, named(tests)), tests, 10).all(error => error.abs() <= 0.05)
}

test "cohorts that spread out are right on average, and as close as ten separate runs" {
  tests = alike(120)
  formula = Formula.at_least(3, tests.chunks(3).map(clause => Formula.all_of(named(clause))))
  errors = cohort_errors(formula, tests, 200)

  // One run's standard deviation is about half of the mean. For ten runs that's 0.16, and for all
  // 2,000 it's 0.011.
  expect (errors.sum(error => error * error) / 200.0).sqrt() <= 0.17
  expect (errors.sum() / 200.0).abs() <= 0.033
}
