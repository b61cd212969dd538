// Plans how to evaluate a condition whose tests have different costs and odds, so that the answer
// is reached at low expected cost. Call `plan` once, and `evaluate` for each item to be checked.

pub module

import ./catalog { Catalog }
import ./formula as formulas
import ./ratio
import ./residual as residuals { Residual, State }

pub type Test = formulas.Test
pub type Formula = formulas.Formula
pub type PlanError = formulas.PlanError

// Says which test to run next, given the results so far.
pub type Strategy { tests: List<Test>, first: Position }

// How far a run has got.
type Position = settled(Bool) | unplanned(Residual, Size)

// `tests` has to have each test that the formula names, and their guards. It may have others.
pub fn plan(formula: Formula, tests: [Test]) -> Strategy fails PlanError {
  state = residuals.start(formula, Catalog(tests))
  Strategy { tests, first: by_ratio_rule(state, tests) }
}

fn by_ratio_rule(take state: State, tests: [Test]) -> Position {
  match take state {
    :settled(answer) => :settled(answer)
    :open(residual) => {
      test = ratio.next_test(residual, tests)
      :unplanned(residual, test)
    }
  }
}

// Returns the formula's answer. It calls `passes` with the name of each test that it needs, and
// stops if that fails.
pub fn Strategy.evaluate<E>(self, passes: fn(Str) -> Bool fails E) -> Bool fails E {
  var run = @start()
  loop {
    match run.next() {
      :answer(answer) => return answer
      :check(name) => run.record(passes(name))
    }
  }
}

// One evaluation, for a caller who runs the tests in a loop of their own. A copy carries on by
// itself, so copies can explore both results of a test.
pub type Run { strategy: read Strategy, position: Position }

pub type Next = check(Str) | answer(Bool)

pub fn Strategy.start(self) -> Run { Run { strategy: self, position: @first } }

// The name of the test to run now, or else the formula's answer.
pub fn Run.next(self) -> Next {
  match @position {
    :settled(answer) => :answer(answer)
    :unplanned(_, test) => :check(@strategy.tests[test].name)
  }
}

// Moves on, given the result of the test that `next` names.
pub fn Run.record(edit self, passed: Bool) {
  require @next() is :check(_)

  @position = match @position {
    :settled(_) => panic("a run that has its answer has no test to record")
    :unplanned(residual, test) => by_ratio_rule(residual.after(test, passed), @strategy.tests)
  }
}
