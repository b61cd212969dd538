import ./model { Problem, World }

const spam_tests: List<Test> = [
  Test { name: "has link", cost: 1.0, chance: 0.25 },
  Test { name: "link is listed", cost: 40.0, chance: 0.5, guard: "has link" },
  Test { name: "new sender", cost: 4.0, chance: 0.5 },
  Test { name: "reads as spam", cost: 100.0, chance: 0.25 },
]

const spam = Formula.any_of([
  :all_of([:test("reads as spam"), :test("new sender")]),
  :all_of([:test("link is listed"), :test("new sender")]),
])

// The names of the tests that run, in order, and the answer.
fn trace_run(strategy: Strategy, passing: Set<Text>) -> (List<Text>, Bool) {
  var ran = List<Text>()
  answer = strategy.evaluate(name => {
    ran.push(name)
    passing.has(name)
  })

  (ran, answer)
}

// Checks one run against the spec's three rules, and returns what it cost.
fn checked_cost(strategy: Strategy, problem: Problem, world: World) -> F64 {
  (ran, answer) = trace_run(strategy, world.passing)
  expect answer == problem.answer(world)
  expect Set.of(ran).size == ran.size
  for at, name in ran {
    if problem.test_named(name).guard is some(guard) {
      expect ran[..at].has(guard) and world.passing.has(guard)
    }
  }

  ran.sum(name => problem.test_named(name).cost)
}

test "the next test depends on the results so far" {
  strategy = plan(spam, spam_tests)
  expect trace_run(strategy, Set.of(["new sender", "has link", "link is listed"])).1
  expect not trace_run(strategy, Set()).0.has("reads as spam")
}

test "a guard runs though the formula doesn't name it, and its failure is its test's too" {
  strategy = plan(:test("link is listed"), spam_tests)
  expect trace_run(strategy, Set.of(["link is listed"])) == (["has link"], false)
  expect trace_run(strategy, Set.of(["has link", "link is listed"]))
    == (["has link", "link is listed"], true)
}

data LookupDown {}

test "a test that can't be run ends the evaluation with the caller's own failure" {
  strategy = plan(spam, spam_tests)
  expect strategy.evaluate(_ => fail LookupDown {}) fails LookupDown {}
}

test "a copy of a run carries on by itself" {
  strategy = plan(:test("new sender"), spam_tests)
  var passed = strategy.start(), failed = copy passed
  expect passed.next() == :check("new sender")
  passed.record(true)
  failed.record(false)
  expect passed.next() == :answer(true) and failed.next() == :answer(false)
}

test "every run gives the whole formula's answer, repeats no test and obeys guards" (seed: Int) {
  problem = model.random_problem(seed, 7)
  strategy = plan(problem.formula, problem.tests)
  for world in problem.worlds() { _ = checked_cost(strategy, problem, world) }
}
