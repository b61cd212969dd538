// What a plan does at, near and beyond each of its limits.
import checkorder { Formula, Limits }
import ../model { Problem }
import ./checks { has_costs, is_close, measure, measure_paths, spam, spam_tests }
import ./helpers { coin, is_exactly, trace_run }

test "a search limit of 0 or less leaves the ratio rule, with exact costs" {
  strategy = checkorder.plan(spam, spam_tests, Limits { search_size: each(0, -1, Int.min_value()) })
  (expected, worst) = measure(strategy, Problem { formula: spam, tests: spam_tests })
  expect not strategy.is_known_best
  expect is_exactly(strategy.expected_cost, expected) and is_exactly(strategy.worst_cost, worst)
}

test "a table limit of 0 or less leaves no table, and so no claim to be the best" {
  strategy = checkorder.plan(spam, spam_tests, Limits { table_size: each(0, -1, Int.min_value()) })
  (_, worst) = measure(strategy, Problem { formula: spam, tests: spam_tests })
  expect not strategy.is_known_best
  expect strategy.expected_cost is :about(_) and strategy.worst_cost == :at_most(worst)
}

test "a formula that's settled from the start needs no search and no table to be the best" {
  (count, answer) = each((0, true), (2, false))
  limits = Limits { search_size: 0, table_size: 0 }
  strategy = checkorder.plan(:at_least(count, [:test("a")]), [coin("a")], limits)
  expect trace_run(strategy, Set()) == ([], answer)
  expect has_costs(strategy, 0.0, 0.0) and strategy.is_known_best
}

test "the largest limits are as good as none" {
  limits = Limits { search_size: Int.max_value(), table_size: Int.max_value() }
  strategy = checkorder.plan(spam, spam_tests, limits)
  expect strategy.is_known_best and strategy.expected_cost == :exact(53.25)
}

// The smallest limit that's enough, found by halving.
fn least_limit(is_enough: fn(Int) -> Bool) -> Int {
  var low = 0, high = 1_000_000
  while low < high {
    middle = (low + high) / 2
    if is_enough(middle) { high = middle } else { low = middle + 1 }
  }

  low
}

test "a plan tells the truth where its search or its table is close to running out" {
  set_time_limit(120s)
  seed = each(0..30)
  plain = model.dense_problem(seed, 7, 3)
  problem = each(plain, plain.with_failures(seed))
  Problem { formula, tests } = problem
  lowest = problem.lowest_cost_by_table()
  search_need =
    least_limit(size => checkorder.plan(formula, tests, Limits { search_size: size }).is_known_best)
  for search_size in [search_need / 2, search_need - 1, search_need, search_need + 1] {
    table_need = least_limit(table_size => {
      checkorder.plan(formula, tests, Limits { search_size, table_size }).worst_cost is :exact(_)
    })

    for table_size in table_need - 1..=table_need + 1 {
      strategy = checkorder.plan(formula, tests, Limits { search_size, table_size })
      (expected, worst) = measure_paths(strategy.start(), problem)
      expect strategy.is_known_best == (search_size >= search_need and table_size >= table_need)
      expect is_close(expected, lowest) or (expected > lowest and not strategy.is_known_best)
      if table_size >= table_need {
        expect is_exactly(strategy.expected_cost, expected)
        expect is_exactly(strategy.worst_cost, worst)
      } else {
        expect strategy.expected_cost is :about(_)
        expect strategy.worst_cost is :at_most(bound) and (worst <= bound or is_close(worst, bound))
      }
    }
  }
}

test "the nesting limit can be lowered, but not raised" {
  (nesting, deepest) = each((0, 0), (1_000, 1_000), (Int.max_value(), 10_000))
  var formula = Formula.test("has link")
  for _ in 0..deepest { formula = :not(formula) }
  expect checkorder.plan(formula, spam_tests, Limits { nesting }) succeeds
  expect checkorder.plan(:not(formula), spam_tests, Limits { nesting }) fails :too_deep
}
