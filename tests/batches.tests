// Evaluating in batches, as a user would.
import checkorder { Formula, Limits, Strategy, Test }
import random
import sim
import tasks
import ../model { Problem, World }
import ./checks { trace_batches }
import ./helpers { alike, coin, is_exactly, named, plan_all_of, rising, trace_run }

fn likely(name: Str, cost: F64) -> Test { Test { name, cost, chance: 0.75 } }

const five: List<Test> = [
  likely("a", 1.0),
  likely("b", 2.0),
  likely("c", 4.0),
  likely("d", 8.0),
  likely("e", 16.0),
]

const all_five: List<Text> = ["a", "b", "c", "d", "e"]

test "tests that usually pass share a trip, and the costs are those of one at a time" {
  strategy = plan_all_of(five)
  expect trace_batches(strategy, 3, all_five) == ("[a, b, c] [d, e]", true)
  expect trace_batches(strategy, 3, ["a", "c", "d", "e"]) == ("[a, b, c]", false)
  expect strategy.expected_cost == :exact(13.1875) and strategy.worst_cost == :exact(31.0)
}

test "a size below 1 counts as 1" {
  size = each(1, 0, -5, Int.min_value())
  expect trace_batches(plan_all_of(five), size, all_five) == ("[a] [b] [c] [d] [e]", true)
}

test "a size that's enough for every test makes one batch" {
  size = each(5, Int.max_value())
  expect trace_batches(plan_all_of(five), size, all_five) == ("[a, b, c, d, e]", true)
}

fn plan_pair(chance: F64) -> Strategy {
  plan_all_of([Test { name: "a", cost: 1.0, chance }, Test { name: "b", cost: 2.0, chance }])
}

test "a batch ends where the likelier results would give the answer" {
  strategy = plan_pair(each(0.0, 0.25, 0.5 - F64.epsilon()))
  expect trace_batches(strategy, 2, ["b"]) == ("[a]", false)
  expect trace_batches(strategy, 2, ["a", "b"]) == ("[a] [b]", true)
}

test "an even chance is taken to pass" {
  expect trace_batches(plan_pair(0.5), 2, ["a", "b"]) == ("[a, b]", true)
  expect trace_batches(plan_pair(0.5), 2, ["b"]) == ("[a, b]", false)
}

test "a result is used only if the strategy reaches its test" {
  tests: List<Test> = [
    Test { name: "known", cost: 8.0, chance: 0.75 },
    Test { name: "forged", cost: 4.0, chance: 0.25 },
    Test { name: "listed", cost: 40.0, chance: 0.5 },
  ]

  formula = Formula.any_of([
    :all_of([:test("known"), :test("forged")]),
    :all_of([:not(:test("known")), :test("listed")]),
  ])

  strategy = checkorder.plan(formula, tests)
  passing: List<Text> = each([], ["forged"], ["listed"], ["forged", "listed"])
  expect trace_batches(strategy, 2, passing + ["known"])
    == ("[known, forged]", passing.has("forged"))

  expect trace_batches(strategy, 2, passing) == ("[known, forged] [listed]", passing.has("listed"))
}

test "an earlier result is followed in place of the likelier one, and takes no room" {
  tests = [
    likely("a", 1.0),
    likely("b", 4.0),
    likely("c", 2.0),
    Test { name: "d", cost: 16.0, chance: 0.5 },
  ]

  formula = Formula.all_of([:any_of([:test("a"), :test("c")]), :any_of([:test("b"), :test("d")])])
  strategy = checkorder.plan(formula, tests)
  passing: List<Text> = each([], ["c"], ["d"], ["c", "d"])
  expect trace_batches(strategy, 2, passing + ["b"]) == ("[a, b] [c]", passing.has("c"))
  expect trace_batches(strategy, 2, passing) == ("[a, b] [c, d]", passing.size == 2)
}

test "an answer that's certain from the start asks for no batch" {
  strategy = checkorder.plan(:any_of([:test("a"), :not(:test("a"))]), [coin("a")])
  expect trace_batches(strategy, 2, []) == ("", true)
}

data LookupDown { first: Text }

test "a batch that can't be run ends the evaluation with the caller's own failure" {
  (size, batch_count) = each((3, 2), (1, 4))
  var asked = 0
  expect plan_all_of(five).evaluate_in_batches(size, names => {
    asked += 1
    if names.has("d") { fail LookupDown { first: names[0] } }
    names.map(_ => true)
  }) fails LookupDown { first: "d" }

  expect asked == batch_count
}

test "the wrong number of results is caught, even if the first would settle the answer" {
  sim.allow_panics(1)
  strategy = plan_all_of(five)
  (count, passed) = (each(0, 2, 4), each(true, false))
  expect tasks.isolated(() => {
    strategy.evaluate_in_batches(3, names => {
      List.filled(if names[0] == "a" { count } else { names.size }, passed)
    })
  }) fails tasks.StopReport { .. }
}

test "a thousand tests make ten batches of 100, with or without the search and the table" {
  set_time_limit(120s)
  tests = alike(1_000, 0.75)
  strategy = plan_all_of(tests, each(Limits {}, Limits { search_size: 0, table_size: 0 }))
  var batches = List<List<Text>>()
  expect strategy.evaluate_in_batches(100, names => {
    batches.push(names)
    names.map(_ => true)
  })

  expect batches.size == 10 and batches.all(batch => batch.size == 100)
  expect trace_run(strategy, Set.of(tests.map(test => test.name)))
    == (batches.flat_map(batch => batch), true)
}

test "a large at-least has the same batches with or without a table" {
  (tests, table_size) = (rising(120), each(1_000_000, 0))
  strategy = checkorder.plan(:at_least(3, named(tests)), tests, Limits { table_size })
  expect trace_batches(strategy, 2, ["1", "4", "7"]) == ("[1, 2] [3, 4] [5] [6] [7]", true)
  if table_size > 0 {
    expect is_exactly(strategy.expected_cost, 24.0, 1e-12)
    expect strategy.worst_cost == :exact(7_260.0)
  } else {
    expect strategy.expected_cost is :about(mean) and (mean / 24.0 - 1.0).abs() <= 0.01
    expect strategy.worst_cost == :at_most(7_260.0)
  }
}

test "a batch ends before a test whose guard is in it" {
  var tests = copy five
  tests[2].guard = "a"
  strategy = plan_all_of(tests, each(Limits {}, Limits { table_size: 0 }))
  expect trace_batches(strategy, 5, all_five) == ("[a, b] [c, d, e]", true)
  expect trace_batches(strategy, 5, ["b", "c", "d", "e"]) == ("[a, b]", false)
}

test "a batch doesn't go on past a test that waits for its guard" {
  tests = [
    Test { name: "g", cost: 1.0, chance: 0.9 },
    Test { ..likely("x", 2.0), guard: "g" },
    Test { name: "h", cost: 4.0, chance: 0.9 },
    Test { ..likely("y", 8.0), guard: "h" },
  ]

  strategy = checkorder.plan(:all_of([:test("x"), :test("y")]), tests)
  expect trace_batches(strategy, 100, ["g", "x", "h", "y"]) == ("[g] [x, h] [y]", true)
}

test "a test waits for a guard that's given no chance of ruling it out, of either kind" {
  guard_must_fail = each(false, true)
  tests: List<Test> = [
    Test { name: "guard", cost: 1.0, chance: if guard_must_fail { 0.0 } else { 1.0 } },
    Test { ..likely("a", 2.0), guard: "guard", guard_must_fail },
  ]

  strategy = checkorder.plan(:test("a"), tests)
  passing: List<Text> = each(["a"], ["guard", "a"])
  is_allowed = passing.has("guard") != guard_must_fail
  expect trace_batches(strategy, 2, passing)
    == if is_allowed { ("[guard] [a]", true) } else { ("[guard]", false) }
}

test "a guard's result from an earlier batch counts before the strategy has reached it" {
  tests = [
    likely("a", 1.0),
    likely("b", 8.0),
    likely("c", 2.0),
    Test { ..likely("d", 16.0), guard: "b" },
  ]

  strategy = checkorder.plan(:all_of([:any_of([:test("a"), :test("c")]), :test("d")]), tests)
  expect trace_batches(strategy, 3, ["b", "c", "d"]) == ("[a, b] [c, d]", true)
}

test "a batch may itself evaluate the strategy, which starts with no results" {
  strategy = plan_all_of(five)
  expect strategy.evaluate_in_batches(3, names => {
    expect trace_batches(strategy, 2, ["a", "b"]) == ("[a, b] [c, d]", false)
    names.map(_ => true)
  })
}

// The batches that the rules give, found slowly. For each one, it follows the strategy from its
// start to its answer.
fn plain_batches(
  strategy: Strategy,
  problem: Problem,
  size: Int,
  world: World,
) -> List<List<Text>> {
  var batches = List<List<Text>>()
  loop {
    asked = batches.flat_map(batch => batch)
    var ahead = List<Test>()
    _ = strategy.evaluate(name => {
      if asked.has(name) { return world.passing.has(name) }
      test = problem.test_named(name)
      ahead.push(test)
      not test.chance < 0.5
    })

    if ahead.is_empty() { return batches }
    if ahead.find_where(test => ahead.any(other => test.guard == other.name)) is some(at) {
      ahead.truncate(at)
    }

    batches.push(ahead.first_items(max(size, 1)).map(test => test.name))
  }
}

// Checks one evaluation against the rules that must always hold, and returns its batches.
fn checked_batches(
  strategy: Strategy,
  problem: Problem,
  size: Int,
  world: World,
) -> List<List<Text>> {
  var batches = List<List<Text>>(), asked = Set<Text>()
  answer = strategy.evaluate_in_batches(size, names => {
    expect 1 <= names.size <= max(size, 1)
    for name in names {
      expect problem.needs(name)
      test = problem.test_named(name)
      if test.guard is some(guard) {
        expect asked.has(guard) and world.passing.has(guard) != test.guard_must_fail
      }
    }

    for name in names { expect asked.add(name) }
    batches.push(names)
    names.map(name => world.passing.has(name))
  })

  expect answer == problem.answer(world)
  expect answer == strategy.evaluate(name => world.passing.has(name))
  batches
}

test "every evaluation keeps the rules, and asks for the batches that a plain model does" (
  seed: Int,
) {
  problem = each(model.random_problem(seed, 6), model.dense_problem(seed, 6, 3)).with_failures(seed)
  limits = each(Limits {}, Limits { search_size: 0 }, Limits { search_size: 0, table_size: 0 })
  strategy = checkorder.plan(problem.formula, problem.tests, limits)
  for world in problem.worlds() {
    for size in [0, 2, 3, Int.max_value()] {
      expect checked_batches(strategy, problem, size, world)
        == plain_batches(strategy, problem, size, world)
    }
  }
}

test "batches are the plain model's with too many tests to search" (seed: Int, size: u8) {
  problem = model.dense_problem(seed, 20, 5).with_failures(seed)
  strategy = checkorder.plan(problem.formula, problem.tests, Limits { search_size: 0 })
  var rng = random.new(seed)
  for _ in 0..20 {
    passing = Set.of(problem.tests.filter(_ => rng.chance(0.5)).map(test => test.name))
    world = World { passing, chance: 1.0 }
    expect checked_batches(strategy, problem, size, world)
      == plain_batches(strategy, problem, size, world)
  }
}

test "batches are the plain model's where long stretches of results are already known" {
  set_time_limit(120s)
  seed = each(0..4)
  var rng = random.new(seed)
  tests = List.filled_by(90, at => Test {
    name: "{at}",
    cost: (if at < 40 { 1.0 } else { 20.0 }) + rng.float(),
    chance: 0.45 + 0.3 * rng.float(),
    guard: if at > 0 and rng.chance(0.1) { "{at - 1}" } else { none },
  })

  parts = named(tests)
  rules = parts[..40].chunks(2).map(rule => Formula.all_of(rule))
  formula = Formula.all_of([:at_least(rng.between(1, 3), rules), :at_least(20, copy parts[40..])])
  problem = Problem { formula, tests }
  limits = Limits { search_size: 0, table_size: if seed == 0 { 0 } else { 1_000_000 } }
  strategy = checkorder.plan(formula, tests, limits)
  for size in 3..40 {
    passing = Set.of(tests.filter(_ => rng.chance(0.4)).map(test => test.name))
    world = World { passing, chance: 1.0 }
    expect checked_batches(strategy, problem, size, world)
      == plain_batches(strategy, problem, size, world)
  }
}
