// Plans how to evaluate a condition whose tests have different costs and odds, so that the answer
// is reached at low expected cost. Call `plan` once, and `evaluate` for each item to be checked.

pub module

import ./catalog { Catalog }
import ./costs
import ./decisions { Link, Table }
import ./formula as formulas
import ./ratio
import ./residual as residuals

pub type Test = formulas.Test
pub type Formula = formulas.Formula
pub type PlanError = formulas.PlanError

// Says which test to run next, given the results so far.
pub type Strategy {
  pub readonly expected_cost: F64,
  // The most that any run costs, even one whose results were given no chance.
  pub readonly worst_cost: F64,
  tests: List<Test>,
  steps: Table,
}

// `tests` has to have each test that the formula names, and their guards. It may have others.
pub fn plan(formula: Formula, tests: [Test]) -> Strategy fails PlanError {
  start = residuals.start(formula, Catalog(tests))
  steps = decisions.tabulate(start, residual => ratio.next_test(residual, tests))
  exact = costs.of_table(steps, tests)
  Strategy { expected_cost: exact.expected, worst_cost: exact.worst, tests, steps }
}

// Returns the formula's answer. It calls `passes` with the name of each test that it needs, and
// stops if that fails.
pub fn Strategy.evaluate<E>(self, passes: fn(Str) -> Bool fails E) -> Bool fails E {
  var run = @start()
  loop {
    match run.next() {
      :answer(answer) => return answer
      :check(name) => run.record(passes(name))
    }
  }
}

// One evaluation, for a caller who runs the tests in a loop of their own. A copy carries on by
// itself, so copies can explore both results of a test.
pub type Run { strategy: read Strategy, position: Link }

pub type Next = check(Str) | answer(Bool)

pub fn Strategy.start(self) -> Run { Run { strategy: self, position: @steps.first } }

// The name of the test to run now, or else the formula's answer.
pub fn Run.next(self) -> Next {
  match @position {
    :settled(answer) => :answer(answer)
    :step(place) => :check(@strategy.tests[@strategy.steps.step_at(place).test].name)
  }
}

// Moves on, given the result of the test that `next` names.
pub fn Run.record(edit self, passed: Bool) {
  require @next() is :check(_)

  :step(place) = @position else panic("a run that has its answer has no test to record")
  step = @strategy.steps.step_at(place)
  @position = if passed { step.if_passed } else { step.if_failed }
}
