// What a caller describes: the tests, and the condition that they make up.

// One check that passes or fails, independently of the others.
pub data Test {
  name: Text,
  // Any unit will do, as long as all the tests use the same one.
  cost: F64,
  // The chance that it passes, from 0 to 1. With a guard, it's the chance once that has passed.
  chance: F64,
  // The test that has to pass before this one may run. If that fails, this one counts as failed.
  guard: Text? = none,
}

// A condition on tests, which it names.
pub type Formula =
  | test(Text)
  | all_of(List<Formula>)
  | any_of(List<Formula>)
  | at_least(Int, List<Formula>)

// Planning recurses over a formula, so its nesting has to fit on the stack.
pub const max_nesting = 10_000

// Why a plan was refused. A case that holds a text holds the name of the test at fault.
pub type PlanError =
  | duplicate_test(Text)
  | unknown_test(Text)
  | bad_cost(Text)
  | bad_chance(Text)
  | guard_cycle(Text)
  | costs_overflow
  | too_deep

PlanError is Shown {
  fn text(self) -> Text {
    match self {
      :duplicate_test(name) => "two tests are named \"{name}\""
      :unknown_test(name) => "no test is named \"{name}\""
      :bad_cost(name) => "the cost of \"{name}\" has to be finite, and 0 or more"
      :bad_chance(name) => "the chance of \"{name}\" has to be from 0 to 1"
      :guard_cycle(name) => "the guards of \"{name}\" go round in a circle"
      :costs_overflow => "the tests' costs are too large to add up"
      :too_deep => "the formula is nested more than {max_nesting} deep"
    }
  }
}

// What follows defines the terms that the claims use. `passing` names the tests that count as
// passed, in one of the ways that things could turn out.

// The answer that evaluating the whole formula gives.
pub spec fn Formula.holds(self, passing: Set<Text>) -> Bool {
  match self {
    :test(name) => passing.has(name)
    :all_of(parts) => every part in parts { part.holds(passing) }
    :any_of(parts) => any part in parts { part.holds(passing) }
    :at_least(count, parts) => parts.count(part => part.holds(passing)) >= count
  }
}

// A test counts as passed only if its guard does.
pub spec fn is_possible(passing: Set<Text>, tests: [Test]) -> Bool {
  every test in tests {
    if passing.has(test.name) and test.guard is some(guard) { passing.has(guard) }
  }
}

pub spec fn have_different_names(tests: [Test]) -> Bool {
  every j in 0..tests.size {
    every i in 0..j { tests[i].name != tests[j].name }
  }
}

// One test that has run.
pub data Outcome { name: Text, passed: Bool }

pub spec fn agrees_with(passing: Set<Text>, history: [Outcome]) -> Bool {
  every outcome in history { passing.has(outcome.name) == outcome.passed }
}

pub spec fn has_run(name: Str, history: [Outcome]) -> Bool {
  any outcome in history { outcome.name == name }
}

// Whether the test with this name has no guard, or one that has run and passed.
pub spec fn guard_has_passed(name: Str, history: [Outcome], tests: [Test]) -> Bool {
  every test in tests {
    if test.name == name and test.guard is some(guard) {
      any outcome in history { outcome.name == guard and outcome.passed }
    }
  }
}
