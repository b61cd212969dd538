// Formulas that are too wide, too deep or too tangled to search, planned as a user would.
import checkorder { Formula, Limits, Strategy, Test }
import random
import ../model
import ./checks { trace_batches }
import ./helpers { alike, named, trace_run }

// Small enough that an unoptimized build soon reaches them.
const limits = Limits { search_size: 20_000, table_size: 50_000 }

// Runs the strategy, checks that no test runs twice, and returns the answer.
fn answer_when(strategy: Strategy, passes: fn(Int) -> Bool) -> Bool {
  var ran = Set<Text>()
  strategy.evaluate(name => {
    expect ran.add(name)
    passes(name.to_int() else panic("the tests are named by number"))
  })
}

test "an or of a thousand tests has exact costs" {
  tests = alike(1_000)
  strategy = checkorder.plan(:any_of(named(tests)), tests, limits)
  expect strategy.expected_cost == :exact(2.0) and strategy.worst_cost == :exact(1_000.0)
  expect answer_when(strategy, at => at == 999) and not answer_when(strategy, _ => false)
}

test "a chain of a thousand guards runs in order" {
  var tests = alike(1_000)
  for at in 1..1_000 { tests[at].guard = "{at - 1}" }
  strategy = checkorder.plan(:test("999"), tests)
  expect strategy.is_known_best and strategy.worst_cost == :exact(1_000.0)
  names = tests.map(test => test.name)
  expect trace_run(strategy, Set.of(names)) == (names, true)
}

test "a long chain of guards that the formula doesn't need is soon checked" {
  var tests = alike(200_000)
  for at in 1..tests.size { tests[at].guard = "{at - 1}" }
  expect checkorder.plan(:test("0"), tests).worst_cost == :exact(1.0)
}

test "the deepest formula that's allowed can be planned and run, singly or in batches" {
  set_time_limit(120s)
  var formula = Formula.test("0")
  for level in 1..=10_000 {
    parts: List<Formula> = [formula, :test("{level % 3}")]
    formula = if level % 2 == 0 { :all_of(parts) } else { :any_of(parts) }
  }

  strategy = checkorder.plan(formula, alike(3), each(Limits {}, Limits { table_size: 0 }))
  expect answer_when(strategy, at => at != 2) and not answer_when(strategy, at => at != 1)
  expect trace_batches(strategy, 3, ["0", "1"]) == ("[1, 2] [0]", true)
  expect trace_batches(strategy, 3, ["1"]) == ("[1, 2] [0]", false)
  expect trace_batches(strategy, 3, []) == ("[1, 2]", false)
}

test "the deepest formula can be planned and run when every other level is a not" {
  set_time_limit(120s)
  var formula = Formula.test("0")
  for level in 1..=5_000 { formula = :not(:all_of([formula, :test("{level % 3}")])) }
  strategy = checkorder.plan(formula, alike(3), each(Limits {}, Limits { table_size: 0 }))
  for results in 0..8 {
    passes = [0, 1, 2].map(at => (results >> at) % 2 == 1)
    var answer = passes[0]
    for level in 1..=5_000 { answer = not (answer and passes[level % 3]) }
    expect answer_when(strategy, at => passes[at]) == answer
  }
}

test "a tangle of repeated tests that fits in no table is still answered" {
  set_time_limit(120s)
  var rng = random.new(1)
  clauses = List.filled_by(80, _ => List.filled_by(6, _ => rng.below(50)))
  formula = Formula.any_of(clauses.map(clause => {
    Formula.all_of(clause.map(at => Formula.test("{at}")))
  }))

  strategy = checkorder.plan(formula, alike(50), limits)
  expect strategy.expected_cost is :about(_) and strategy.worst_cost == :at_most(50.0)
  for _ in 0..100 {
    results = List.filled_by(50, _ => rng.chance(0.5))
    expect answer_when(strategy, at => results[at])
      == clauses.any(clause => clause.all(at => results[at]))
  }
}

test "the default search is enough for any one group of 14 tests" {
  set_time_limit(120s)
  tests = alike(14)
  expect checkorder.plan(:at_least(each(1..=14), named(tests)), tests).is_known_best
}

test "the default search is enough for nested groups of 14 tests" {
  set_time_limit(120s)
  seed = each(0..10)
  plain = model.dense_problem(seed, 14, 0)
  problem = each(plain, plain.with_failures(seed))
  tests = problem.tests.map(test => Test { ..test, guard: none })
  expect checkorder.plan(problem.formula, tests).is_known_best
}

test "the default search gives up on a majority of 15 tests" {
  set_time_limit(120s)
  tests = alike(15)
  strategy = checkorder.plan(:at_least(8, named(tests)), tests)
  expect not strategy.is_known_best and strategy.worst_cost == :exact(15.0)
}
