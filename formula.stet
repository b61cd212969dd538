// What a caller describes: the tests, and the condition that they make up.

// One check that passes or fails, independently of the others.
pub data Test {
  name: Text,
  // Any unit will do, as long as all the tests use the same one.
  cost: F64,
  // The chance that it passes, from 0 to 1. With a guard, it's the chance once that lets it run.
  chance: F64,
  // The test that has to run and pass before this one may run. Otherwise this one counts as failed.
  guard: Text? = none,
  // Whether the guard has to run and fail instead. A guard that can't run hasn't done that.
  guard_must_fail: Bool = false,
}

// A condition on tests, which it names.
pub type Formula =
  | test(Text)
  | all_of(List<Formula>)
  | any_of(List<Formula>)
  | at_least(Int, List<Formula>)
  | not(Formula)

// Planning recurses over a formula, so its nesting has to fit on the stack.
pub const max_nesting = 10_000

// Why a plan was refused. A case that holds a text holds the name of the test at fault.
pub type PlanError =
  | duplicate_test(Text)
  | unknown_test(Text)
  | bad_cost(Text)
  | bad_chance(Text)
  | guard_cycle(Text)
  | costs_overflow
  | too_deep

PlanError is Shown {
  fn text(self) -> Text {
    match self {
      :duplicate_test(name) => "two tests are named \"{name}\""
      :unknown_test(name) => "no test is named \"{name}\""
      :bad_cost(name) => "the cost of \"{name}\" has to be finite, and 0 or more"
      :bad_chance(name) => "the chance of \"{name}\" has to be from 0 to 1"
      :guard_cycle(name) => "the guards of \"{name}\" go round in a circle"
      :costs_overflow => "the tests' costs are too large to add up"
      :too_deep =>
        "the formula is nested more than {max_nesting} deep, or more than its limits allow"
    }
  }
}

// What follows defines the terms that the claims use. `passing` names the tests that count as
// passed, in one of the ways that things could turn out.

// The answer that evaluating the whole formula gives.
pub spec fn Formula.holds(self, passing: Set<Text>) -> Bool {
  match self {
    :test(name) => passing.has(name)
    :all_of(parts) => every part in parts { part.holds(passing) }
    :any_of(parts) => any part in parts { part.holds(passing) }
    :at_least(count, parts) => parts.count(part => part.holds(passing)) >= count
    :not(part) => not part.holds(passing)
  }
}

// A test counts as passed only if it can run.
pub spec fn is_possible(passing: Set<Text>, tests: [Test]) -> Bool {
  every test in tests {
    if passing.has(test.name) { can_run(test.name, passing, tests, tests.size) }
  }
}

// Whether the test with this name has no guard, or one that can run and gives the result that it
// needs. It follows at most `steps` guards.
pub spec fn can_run(name: Str, passing: Set<Text>, tests: [Test], steps: Int) -> Bool {
  decreases max(steps + 1, 0)

  steps >= 0 and every test in tests {
    if test.name == name and test.guard is some(guard) {
      passing.has(guard) != test.guard_must_fail and can_run(guard, passing, tests, steps - 1)
    }
  }
}

pub spec fn have_different_names(tests: [Test]) -> Bool {
  every j in 0..tests.size {
    every i in 0..j { tests[i].name != tests[j].name }
  }
}

// Whether it names only these tests, and is nested at most `levels` deep.
pub spec fn Formula.is_valid(self, tests: [Test], levels: Int) -> Bool {
  levels >= 0 and match self {
    :test(name) => any test in tests { test.name == name }
    :all_of(parts) | :any_of(parts) | :at_least(_, parts) => every part in parts {
      part.is_valid(tests, levels - 1)
    }
    :not(part) => part.is_valid(tests, levels - 1)
  }
}

pub spec fn are_valid(tests: [Test]) -> Bool {
  have_different_names(tests)
    and (every test in tests { test.cost.is_finite() and test.cost >= 0.0 })
    and (every test in tests { 0.0 <= test.chance <= 1.0 })
    and (2.0 * total_cost(tests)).is_finite()
    // Only a cycle could give a test more guards than there are tests.
    and every test in tests { guards_end(test.name, tests, tests.size) }
}

pub spec fn total_cost(tests: [Test]) -> F64 {
  last = tests.last() else return 0.0
  total_cost(tests[..tests.size - 1]) + last.cost
}

// Whether a test has this name, and following at most `steps` guards leads to one that has none.
pub spec fn guards_end(name: Str, tests: [Test], steps: Int) -> Bool {
  decreases max(steps + 1, 0)

  steps >= 0 and any test in tests {
    test.name == name and if test.guard is some(guard) { guards_end(guard, tests, steps - 1) }
  }
}

pub proof fn guards_end_within_more(name: Str, tests: [Test], steps: Int, more: Int) {
  about guards_end(name, tests, steps), guards_end(name, tests, more)
  claim if steps <= more and guards_end(name, tests, steps) { guards_end(name, tests, more) }
}

// One test that has run.
pub data Outcome { name: Text, passed: Bool }

pub spec fn agrees_with(passing: Set<Text>, history: [Outcome]) -> Bool {
  every outcome in history { passing.has(outcome.name) == outcome.passed }
}

pub spec fn has_run(name: Str, history: [Outcome]) -> Bool {
  any outcome in history { outcome.name == name }
}

// Whether the test with this name has no guard, or one that has run and given the result that it
// needs.
pub spec fn guard_has_allowed(name: Str, history: [Outcome], tests: [Test]) -> Bool {
  every test in tests {
    if test.name == name and test.guard is some(guard) {
      any outcome in history {
        outcome.name == guard and outcome.passed != test.guard_must_fail
      }
    }
  }
}

// If a run has kept to the guards, each of its tests can run wherever its results hold.
pub proof fn what_ran_can_run(
  name: Str,
  passing: Set<Text>,
  history: [Outcome],
  tests: [Test],
  steps: Int,
) {
  require have_different_names(tests), agrees_with(passing, history)
  require every outcome in history { guard_has_allowed(outcome.name, history, tests) }
  claim if has_run(name, history) and guards_end(name, tests, steps) {
    can_run(name, passing, tests, steps)
  }

  decreases max(steps + 1, 0)

  if steps >= 0 and tests.first_where(test => test.name == name)?.guard is some(guard) {
    what_ran_can_run(guard, passing, history, tests, steps - 1)
  }
}
