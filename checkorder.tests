// Evaluating one test at a time, and the costs that a strategy reports. tests/ has other topics.
import sim
import tasks
import ./model
import ./tests/checks { has_costs, measure, measure_paths, spam, spam_tests }
import ./tests/helpers { alike, coin, is_exactly, named, rising, trace_run }

test "the next test depends on the results so far" {
  strategy = plan(spam, spam_tests)
  expect trace_run(strategy, Set.of(["new sender", "has link", "link is listed"])).1
  expect not trace_run(strategy, Set()).0.has("reads as spam")
}

test "names that differ in case, or are empty, are different tests" {
  tests = [Test { ..coin("a"), cost: 4.0 }, Test { ..coin("A"), cost: 2.0 }, coin("")]
  strategy = plan(:any_of(named(tests)), tests)
  expect has_costs(strategy, 3.0, 7.0)
  expect trace_run(strategy, Set.of(["a"])) == (["", "A", "a"], true)
}

data LookupDown {}

test "a test that can't be run ends the evaluation with the caller's own failure" {
  strategy = plan(spam, spam_tests)
  expect strategy.evaluate(_ => fail LookupDown {}) fails LookupDown {}
}

test "a copy of a run carries on by itself" {
  strategy = plan(:test("new sender"), spam_tests)
  var passed = strategy.start(), failed = copy passed
  expect passed.next() == :check("new sender")
  passed.record(true)
  failed.record(false)
  expect passed.next() == :answer(true) and failed.next() == :answer(false)
}

// Gives every test the same result. Returns the names that were asked for, and the answer.
fn finish(edit run: Run, passed: Bool) -> (List<Text>, Bool) {
  var asked = List<Text>()
  loop {
    match run.next() {
      :answer(answer) => return (asked, answer)
      :check(name) => asked.push(name)
    }

    run.record(passed)
  }
}

test "a copy that's made partway through a large at-least carries on by itself" {
  tests = rising(120)
  strategy = plan(:at_least(3, named(tests)), tests, each(Limits {}, Limits { table_size: 0 }))
  var first = strategy.start()
  expect first.next() == :check("1")
  first.record(true)

  var second = copy first
  expect finish(edit first, true) == (["2", "3"], true)
  (asked, answer) = finish(edit second, false)
  expect asked.size == 118 and not answer
}

test "a run that has its answer refuses another result" {
  sim.allow_panics(1)
  strategy = plan(:test("new sender"), spam_tests, Limits { table_size: each(0, 1_000) })
  expect tasks.isolated(() => {
    var run = strategy.start()
    run.record(true)
    run.record(false)
  }) fails tasks.StopReport { .. }
}

test "a test may itself evaluate the strategy, which starts afresh" {
  strategy = plan(spam, spam_tests)
  passing: Set<Text> = Set.of(["new sender", "reads as spam"])
  alone = trace_run(strategy, passing)
  var ran = List<Text>()
  answer = strategy.evaluate(name => {
    expect trace_run(strategy, passing) == alone
    ran.push(name)
    passing.has(name)
  })

  expect (ran, answer) == alone
}

test "every run keeps the rules, and the costs are those of all the runs" (seed: Int) {
  plain = model.random_problem(seed, 7)
  problem = each(plain, plain.with_failures(seed))

  // The ratio rule alone, a search that's cut short, and a full one.
  strategy = plan(problem.formula, problem.tests, Limits { search_size: each(0, 60, 1_000_000) })
  (expected, worst) = measure(strategy, problem)
  expect is_exactly(strategy.expected_cost, expected) and is_exactly(strategy.worst_cost, worst)
}

test "a formula that needs no tests costs nothing" {
  strategy = plan(:all_of([]), [])
  expect strategy.start().next() == :answer(true)
  expect strategy.expected_cost == :exact(0.0) and strategy.worst_cost == :exact(0.0)
}

test "runs that are left with the same formula share their steps" {
  tests = alike(40)
  strategy = plan(:at_least(20, named(tests)), tests)

  // Before it's settled, up to 19 tests can have passed and up to 20 can have failed.
  expect strategy.steps.layers.sum(layer => layer.size) == 20 * 21
  expect strategy.worst_cost == :exact(40.0)
}

test "the costs are those of all the runs, with too many tests to search" (seed: Int) {
  set_time_limit(120s)
  problem = model.dense_problem(seed, 20, 5)
  strategy = plan(problem.formula, problem.tests, Limits { search_size: 5_000 })
  (expected, worst) = measure_paths(strategy.start(), problem)
  expect is_exactly(strategy.expected_cost, expected) and is_exactly(strategy.worst_cost, worst)
}
