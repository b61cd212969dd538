// Formulas with nots, and the answers that those make certain.
import checkorder { Formula, Limits, Test }
import ../model
import ./checks { has_costs }
import ./helpers { alike, coin, trace_run }

test "a test that's both plain and under a not is run and paid for once" {
  tests: List<Test> = [
    Test { name: "known", cost: 8.0, chance: 0.5 },
    Test { name: "forged", cost: 4.0, chance: 0.25 },
    Test { name: "listed", cost: 40.0, chance: 0.5 },
  ]

  formula = Formula.any_of([
    :all_of([:test("known"), :test("forged")]),
    :all_of([:not(:test("known")), :test("listed")]),
  ])

  strategy = checkorder.plan(formula, tests)
  expect strategy.is_known_best and has_costs(strategy, 30.0, 48.0)
  expect trace_run(strategy, Set.of(["known", "forged"])) == (["known", "forged"], true)
  expect trace_run(strategy, Set.of(["known", "listed"])) == (["known", "forged"], false)
  expect trace_run(strategy, Set.of(["listed"])) == (["known", "listed"], true)
  expect trace_run(strategy, Set.of(["forged"])) == (["known", "listed"], false)
}

test "the not of a test that can't run is true" {
  tests: List<Test> = [
    Test { name: "link", cost: 1.0, chance: 0.25 },
    Test { name: "listed", cost: 40.0, chance: 0.5, guard: "link" },
  ]

  strategy = checkorder.plan(:not(:test("listed")), tests)
  expect strategy.is_known_best and has_costs(strategy, 11.0, 41.0)
  expect trace_run(strategy, Set.of(["listed"])) == (["link"], true)
  expect trace_run(strategy, Set.of(["link"])) == (["link", "listed"], true)
  expect trace_run(strategy, Set.of(["link", "listed"])) == (["link", "listed"], false)
}

test "a negated at-least with a negated part has its best order, with or without the search" {
  tests: List<Test> = [
    Test { name: "a", cost: 2.0, chance: 0.75 },
    Test { name: "b", cost: 8.0, chance: 0.125 },
    Test { name: "c", cost: 7.0, chance: 0.25 },
  ]

  formula = Formula.not(:at_least(2, [:test("a"), :not(:test("b")), :test("c")]))
  search_size = each(1_000_000, 0)
  strategy = checkorder.plan(formula, tests, Limits { search_size })
  expect strategy.is_known_best == (search_size > 0) and has_costs(strategy, 10.90625, 17.0)
  expect trace_run(strategy, Set.of(["a"])) == (["a", "b"], false)
  expect trace_run(strategy, Set.of(["a", "b"])) == (["a", "b", "c"], true)
  expect trace_run(strategy, Set()) == (["a", "c"], true)
  expect trace_run(strategy, Set.of(["c"])) == (["a", "c", "b"], false)
}

test "the and of a thousand nots has exact costs, and is true just when every test fails" {
  tests = alike(1_000)
  strategy = checkorder.plan(:all_of(tests.map(test => Formula.not(:test(test.name)))), tests)
  expect has_costs(strategy, 2.0, 1_000.0)
  expect strategy.evaluate(_ => false)
  for test in tests { expect not strategy.evaluate(name => name == test.name) }
}

test "each not is one level of nesting" {
  var formula = Formula.test("a")
  for _ in 0..10_000 { formula = :not(formula) }
  strategy = checkorder.plan(formula, [coin("a")])
  expect strategy.is_known_best and has_costs(strategy, 1.0, 1.0)
  expect trace_run(strategy, Set.of(["a"])) == (["a"], true)
    and trace_run(strategy, Set()) == (["a"], false)
  expect checkorder.plan(:not(formula), [coin("a")]) fails :too_deep
  expect checkorder.plan(:all_of([formula]), [coin("a")]) fails :too_deep
}

test "an unknown test is refused under a not" {
  expect checkorder.plan(:not(:test("b")), [coin("a")]) fails :unknown_test("b")
}

test "a test whose two results lead to the same place isn't paid for" {
  (a, b) = (Formula.test("a"), Formula.test("b"))
  formula = Formula.any_of([:all_of([a, b]), :all_of([:not(a), b])])
  strategy = checkorder.plan(formula, [coin("a"), Test { ..coin("b"), cost: 10.0 }])
  expect strategy.is_known_best and has_costs(strategy, 10.0, 10.0)
  expect trace_run(strategy, Set.of(["b"])) == (["b"], true)
  expect trace_run(strategy, Set.of(["a"])) == (["b"], false)
}

test "not even a free test runs if the answer is certain" {
  parts: List<Formula> = [:test("a"), :not(:test("a"))]
  (formula, answer) = each((Formula.any_of(parts), true), (Formula.all_of(parts), false))
  strategy = checkorder.plan(formula, [Test { ..coin("a"), cost: 0.0 }])
  expect strategy.is_known_best and has_costs(strategy, 0.0, 0.0)
  expect strategy.start().next() == :answer(answer)
}

test "a result that was given no chance keeps the answer from being certain" {
  tests: List<Test> = [Test { name: "a", cost: 0.0, chance: 1.0 }, Test { ..coin("b"), cost: 0.0 }]
  formula = Formula.all_of([:any_of([:test("b"), :not(:test("b"))]), :test("a")])
  strategy = checkorder.plan(formula, tests)
  expect trace_run(strategy, Set.of(["a"])).1 and not trace_run(strategy, Set()).1
}

test "a not leaves a formula's tests, their order and its costs as they were" (seed: Int) {
  problem = model.dense_problem(seed, 6, 3).with_failures(seed)
  limits = Limits { search_size: each(0, 1_000_000) }
  strategy = checkorder.plan(problem.formula, problem.tests, limits)
  opposite = checkorder.plan(:not(problem.formula), problem.tests, limits)
  expect opposite.expected_cost == strategy.expected_cost
  expect opposite.worst_cost == strategy.worst_cost
  for world in problem.worlds() {
    (ran, answer) = trace_run(strategy, world.passing)
    expect trace_run(opposite, world.passing) == (ran, not answer)
  }
}
