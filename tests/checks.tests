// Helpers that several .tests files share: a sample problem, and checks of a strategy's runs.
import checkorder { Formula, Run, Strategy, Test }
import ../model { Problem, World }
import ./helpers { trace_run }

pub const spam_tests: List<Test> = [
  Test { name: "has link", cost: 1.0, chance: 0.25 },
  Test { name: "link is listed", cost: 40.0, chance: 0.5, guard: "has link" },
  Test { name: "new sender", cost: 4.0, chance: 0.5 },
  Test { name: "reads as spam", cost: 100.0, chance: 0.25 },
]

pub const spam = Formula.any_of([
  :all_of([:test("reads as spam"), :test("new sender")]),
  :all_of([:test("link is listed"), :test("new sender")]),
])

pub fn is_close(a: F64, b: F64) -> Bool { (a - b).abs() <= 1e-9 * max(a, b) }

pub fn has_costs(strategy: Strategy, expected: F64, worst: F64) -> Bool {
  strategy.expected_cost == :exact(expected) and strategy.worst_cost == :exact(worst)
}

// Checks one run against the spec's three rules, and that it keeps to the formula's own tests.
// Returns what it cost.
fn checked_cost(strategy: Strategy, problem: Problem, world: World) -> F64 {
  (ran, answer) = trace_run(strategy, world.passing)
  expect answer == problem.answer(world)
  expect Set.of(ran).size == ran.size
  for at, name in ran {
    expect problem.needs(name)
    test = problem.test_named(name)
    if test.guard is some(guard) {
      expect ran[..at].has(guard) and world.passing.has(guard) != test.guard_must_fail
    }
  }

  ran.sum(name => problem.test_named(name).cost)
}

// Checks the run in every world, and returns the expected and worst costs that were seen.
pub fn measure(strategy: Strategy, problem: Problem) -> (F64, F64) {
  var expected = 0.0, worst = 0.0
  for world in problem.worlds() {
    cost = checked_cost(strategy, problem, world)
    expected += world.chance * cost
    worst = max(worst, cost)
  }

  (expected, worst)
}

// Follows a run down every branch, and returns the expected and worst costs of its ends. Unlike
// `measure`, it takes time for each path, and not for each world.
pub fn measure_paths(
  run: Run,
  problem: Problem,
  spent: F64 = 0.0,
  chance: F64 = 1.0,
) -> (F64, F64) {
  max_depth 100

  :check(name) = run.next() else return (chance * spent, spent)
  test = problem.test_named(name)
  var expected = 0.0, worst = 0.0
  for (passed, odds) in [(true, test.chance), (false, 1.0 - test.chance)] {
    var branch = copy run
    branch.record(passed)
    (share, most) = measure_paths(branch, problem, spent + test.cost, chance * odds)
    expected += share
    worst = max(worst, most)
  }

  (expected, worst)
}

// The batches that are asked for, written as "[a, b] [c]", and the answer.
pub fn trace_batches(strategy: Strategy, size: Int, passing: [Text]) -> (Text, Bool) {
  var batches = List<Text>()
  answer = strategy.evaluate_in_batches(size, names => {
    batches.push("[{names.join(", ")}]")
    names.map(name => passing.has(name))
  })

  (batches.join(" "), answer)
}
