// Random problems, and slow, plain answers to them. It shares no logic with the package.
import random
import ./formula { Formula, Test }

pub data Problem { formula: Formula, tests: List<Test> }

// Up to `most_tests` tests, with repeats, guards, ties, free tests and certain ones.
pub fn random_problem(seed: Int, most_tests: Int) -> Problem {
  var rng = random.new(seed)
  count = rng.between(2, most_tests)
  tests = random_tests(edit rng, count)
  Problem { formula: random_group(edit rng, count, 3), tests }
}

// Names every one of its `count` tests, and then `repeats` of them again. No part is settled from
// the start, so it's as hard as its size says.
pub fn dense_problem(seed: Int, count: Int, repeats: Int) -> Problem {
  var rng = random.new(seed)
  tests = random_tests(edit rng, count)
  var parts = tests.map(test => Formula.test(test.name))
  for _ in 0..repeats { parts.push(:test("t{rng.below(count)}")) }
  while parts.size > 1 {
    rng.shuffle(edit parts)
    group = parts.split_off(max(parts.size - rng.between(2, 4), 0))
    parts.push(:at_least(rng.between(1, group.size), group))
  }

  Problem { formula: parts[0], tests }
}

fn random_tests(edit rng: random.Rng, count: Int) -> List<Test> {
  var tests = List<Test>()
  for at in 0..count {
    cost = if rng.chance(0.3) { F64(rng.below(3)) } else { 100.0 * rng.float().powi(3) }
    chance = if rng.chance(0.3) { F64(rng.below(3)) / 2.0 } else { rng.float() }
    guard: Text? = if at > 0 and rng.chance(0.3) { "t{rng.below(at)}" } else { none }
    tests.push(Test { name: "t{at}", cost, chance, guard })
  }

  rng.shuffle(edit tests)
  tests
}

fn random_group(edit rng: random.Rng, test_count: Int, levels: Int) -> Formula {
  var parts = List<Formula>()
  for _ in 0..if rng.chance(0.03) { rng.below(2) } else { rng.between(2, 4) } {
    parts.push(
      if levels > 1 and rng.chance(0.4) {
        random_group(edit rng, test_count, levels - 1)
      } else {
        :test("t{rng.below(test_count)}")
      }
    )
  }

  match rng.below(20) {
    0 => :at_least(rng.between(-1, parts.size + 1), parts)
    1..=5 => :at_least(2, parts)
    6..=12 => :all_of(parts)
    else => :any_of(parts)
  }
}

// The same problem, with nots around some of its parts, and with some guards that have to fail.
// Tests with no guard may say that too, which has to mean nothing.
pub fn Problem.with_failures(self, seed: Int) -> Problem {
  var rng = random.new(~seed)
  formula = with_nots(@formula, edit rng)
  Problem { formula, tests: @tests.map(test => Test { ..test, guard_must_fail: rng.chance(0.5) }) }
}

fn with_nots(formula: Formula, edit rng: random.Rng) -> Formula {
  var changed: Formula = match formula {
    :test(_) | :not(_) => formula
    :all_of(parts) => :all_of(parts.map(part => with_nots(part, edit rng)))
    :any_of(parts) => :any_of(parts.map(part => with_nots(part, edit rng)))
    :at_least(count, parts) => :at_least(count, parts.map(part => with_nots(part, edit rng)))
  }

  while rng.chance(0.4) { changed = :not(changed) }
  changed
}

// One way that the tests could turn out, if every one of them could be run.
pub data World { passing: Set<Text>, chance: F64 }

pub fn Problem.worlds(self) -> List<World> {
  var worlds: List<World> = [World { passing: Set(), chance: 1.0 }]
  for test in @tests {
    worlds = worlds.flat_map(world => [
      World {
        passing: world.passing.union(Set.of([test.name])),
        chance: world.chance * test.chance,
      },
      World { passing: world.passing, chance: world.chance * (1.0 - test.chance) },
    ])
  }

  worlds
}

pub fn Problem.test_named(self, name: Str) -> Test {
  @tests.first_where(test => test.name == name) else panic("no test is named {name}")
}

// Whether the formula names this test, or needs it as a guard.
pub fn Problem.needs(self, name: Str) -> Bool { @is_needed_by(@formula, name) }

fn Problem.is_needed_by(self, formula: Formula, name: Str) -> Bool {
  match formula {
    :test(other) => other == name
      or (@test_named(other).guard is some(guard) and @is_needed_by(:test(guard), name))
    :all_of(parts) | :any_of(parts) | :at_least(_, parts) =>
      parts.any(part => @is_needed_by(part, name))
    :not(part) => @is_needed_by(part, name)
  }
}

// Evaluates the whole formula.
pub fn Problem.answer(self, world: World) -> Bool { @is_true(@formula, world) }

fn Problem.is_true(self, formula: Formula, world: World) -> Bool {
  match formula {
    :test(name) => @can_run(name, world) and world.passing.has(name)
    :all_of(parts) => parts.all(part => @is_true(part, world))
    :any_of(parts) => parts.any(part => @is_true(part, world))
    :at_least(count, parts) => parts.count(part => @is_true(part, world)) >= count
    :not(part) => not @is_true(part, world)
  }
}

// A test can't run if its guard gave the other result, or if its guard can't run.
fn Problem.can_run(self, name: Str, world: World) -> Bool {
  max_depth 100

  test = @test_named(name)
  guard = test.guard else return true
  @can_run(guard, world) and world.passing.has(guard) != test.guard_must_fail
}

// Whether the results of the tests that `ran` in this world are enough to tell the answer.
pub fn Problem.is_certain(self, ran: [Text], world: World, worlds: [World]) -> Bool {
  answer = @answer(world)
  worlds.all(other => {
    ran.any(name => other.passing.has(name) != world.passing.has(name)) or @answer(other) == answer
  })
}

// The lowest expected cost of any strategy. It tries every order of the tests, and never looks at
// the formula other than to evaluate it.
pub fn Problem.lowest_expected_cost(self) -> F64 { @lowest_cost(@worlds(), Map()) }

// `worlds` are those that agree with the results so far.
fn Problem.lowest_cost(self, worlds: [World], results: Map<Text, Bool>) -> F64 {
  answer = @answer(worlds[0])
  if worlds.all(world => @answer(world) == answer) { return 0.0 }

  var lowest = F64.infinity()
  for test in @tests {
    if results.has(test.name) { continue }
    if test.guard is some(guard) and results.get(guard) != (not test.guard_must_fail) { continue }

    var cost = test.cost
    for (passed, chance) in [(true, test.chance), (false, 1.0 - test.chance)] {
      var more_results = copy results
      more_results[test.name] = passed
      left = worlds.filter(world => world.passing.has(test.name) == passed)
      cost += chance * @lowest_cost(left, more_results)
    }

    lowest = min(lowest, cost)
  }

  lowest
}

// The same cost, in 3^n steps for n tests, which is quick enough for a dozen or so. Each
// set of results is a number in base 3, whose digits are 0 for a test that failed, 1 for one that
// passed and 2 for one that hasn't run. So running a test leads to a lower number.
pub fn Problem.lowest_cost_by_table(self) -> F64 {
  places = List.filled_by(@tests.size, at => Int(3).pow(at))
  guards = @tests.map(test => @tests.find_where(other => test.guard == other.name))
  var answers = List<Bool?>(), costs = List<F64>()
  for results in 0..Int(3).pow(@tests.size) {
    var answer: Bool? = none, lowest = F64.infinity(), have_all_run = true
    for at, test in @tests {
      if results / places[at] % 3 != 2 { continue }
      have_all_run = false
      (passed, failed) = (results - places[at], results - 2 * places[at])
      if answers[passed] == answers[failed] { answer = answers[passed] }
      needed = if test.guard_must_fail { 0 } else { 1 }
      if guards[at] is some(guard) and results / places[guard] % 3 != needed { continue }
      cost = test.cost + test.chance * costs[passed] + (1.0 - test.chance) * costs[failed]
      lowest = min(lowest, cost)
    }

    if have_all_run {
      var passing = Set<Text>()
      for at, test in @tests {
        if results / places[at] % 3 == 1 { passing.add(test.name) }
      }

      answer = @answer(World { passing, chance: 1.0 })
    }

    answers.push(answer)
    costs.push(if answer is none { lowest } else { 0.0 })
  }

  costs[costs.size - 1]
}

// The lowest expected cost, and the worst cost if each tie goes to the lower one. It's for whole
// costs and chances in whole tenths, and works in integers.
pub fn Problem.best_costs_without_rounding(self) -> (F64, F64) {
  scale = Int(10).pow(@tests.size)
  (expected, worst) = @best_whole_costs(@worlds(), Map(), scale)
  (F64(expected) / F64(scale), F64(worst))
}

// The expected cost is multiplied by `scale`.
fn Problem.best_whole_costs(
  self,
  worlds: [World],
  results: Map<Text, Bool>,
  scale: Int,
) -> (Int, Int) {
  answer = @answer(worlds[0])
  if worlds.all(world => @answer(world) == answer) { return (0, 0) }

  var choices = List<(Int, Int)>()
  for test in @tests {
    if results.has(test.name) { continue }
    if test.guard is some(guard) and results.get(guard) != (not test.guard_must_fail) { continue }

    (cost, pass_tenths) = (whole(test.cost), whole(10.0 * test.chance))
    var expected = cost * scale, worst = 0
    for (passed, tenths) in [(true, pass_tenths), (false, 10 - pass_tenths)] {
      var more_results = copy results
      more_results[test.name] = passed
      left = worlds.filter(world => world.passing.has(test.name) == passed)
      rest = @best_whole_costs(left, more_results, scale / 10)
      expected += tenths * rest.0
      worst = max(worst, cost + rest.1)
    }

    choices.push((expected, worst))
  }

  choices.min() else panic("an answer that's in doubt has a test to run")
}

fn whole(number: F64) -> Int { number.round().to_int() else panic("{number} is too large") }

test "the two ways to find the lowest cost agree" (seed: Int) {
  plain = random_problem(seed, 5)
  problem = each(plain, plain.with_failures(seed))
  expect problem.lowest_cost_by_table() == problem.lowest_expected_cost()
}
