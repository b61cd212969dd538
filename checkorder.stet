// Plans how to evaluate a condition whose tests have different costs and odds, so that the answer
// is reached at low expected cost. Call `plan` once, and `evaluate` for each item to be checked.

pub module

import ./catalog { Catalog }
import ./costs
import ./decisions { Link, Table }
import ./formula as formulas
import ./ratio
import ./residual as residuals { Residual, State }
import ./search { Search }

pub type Test = formulas.Test
pub type Formula = formulas.Formula
pub type PlanError = formulas.PlanError
pub type Cost = costs.Cost

// How much memory planning may use. A formula's size is how many times it names a test, guards
// included. Reaching a limit never makes a plan fail.
pub data Limits {
  // For the search: the sizes of the partly evaluated formulas, added up. Past this, the ratio rule
  // takes over. The default is usually enough for about 14 tests.
  search_size: Int = 1_000_000,
  // For writing the strategy out: its steps, plus the sizes of the formulas that wait for a step.
  // Past this, each run applies the ratio rule as it goes, and the costs aren't exact.
  table_size: Int = 1_000_000,
}

// Says which test to run next, given the results so far.
pub type Strategy {
  pub readonly expected_cost: Cost,
  // The most that any run costs, even one whose results were given no chance.
  pub readonly worst_cost: Cost,
  // Whether the search finished, so that no strategy has a lower expected cost.
  pub readonly is_known_best: Bool,
  tests: List<Test>,
  steps: Table,
  first: Position,
}

// How far a run has got. Without a table, that's the formula that's left and its next test.
type Position = planned(Link) | unplanned(Residual, Size)

// `tests` has to have each test that the formula names, and their guards. It may have others.
pub fn plan(formula: Formula, tests: [Test], limits: Limits = Limits {}) -> Strategy
    fails PlanError {
  start = match residuals.start(formula, Catalog(tests)) {
    :settled(answer) => return with_table(Table.empty(), :settled(answer), tests, true)
    :open(residual) => residual
  }

  var search = Search(limits.search_size)
  is_known_best = search.best_test(start, tests) is not none
  written = decisions.tabulate(start, limits.table_size, left => {
    search.best_test(left, tests) else ratio.next_test(left, tests)
  })

  (steps, first) = written else return without_table(start, tests)
  with_table(steps, first, tests, is_known_best)
}

fn with_table(take steps: Table, first: Link, tests: [Test], is_known_best: Bool) -> Strategy {
  exact = costs.of_table(steps, first, tests)
  Strategy {
    expected_cost: :exact(exact.expected),
    worst_cost: :exact(exact.worst),
    is_known_best,
    tests,
    steps,
    first: :planned(first),
  }
}

fn without_table(start: Residual, tests: [Test]) -> Strategy {
  Strategy {
    expected_cost: :about(costs.sampled_mean(start, tests)),
    worst_cost: :at_most(costs.of_every_test(start, tests)),
    is_known_best: false,
    tests,
    steps: Table.empty(),
    first: by_ratio_rule(:open(start), tests),
  }
}

fn by_ratio_rule(take state: State, tests: [Test]) -> Position {
  match take state {
    :settled(answer) => :planned(:settled(answer))
    :open(residual) => {
      test = ratio.next_test(residual, tests)
      :unplanned(residual, test)
    }
  }
}

// Returns the formula's answer. It calls `passes` with the name of each test that it needs, and
// stops if that fails.
pub fn Strategy.evaluate<E>(self, passes: fn(Str) -> Bool fails E) -> Bool fails E {
  var run = @start()
  loop {
    match run.next() {
      :answer(answer) => return answer
      :check(name) => run.record(passes(name))
    }
  }
}

// One evaluation, for a caller who runs the tests in a loop of their own. A copy carries on by
// itself, so copies can explore both results of a test.
pub type Run { strategy: read Strategy, position: Position }

pub type Next = check(Str) | answer(Bool)

pub fn Strategy.start(self) -> Run { Run { strategy: self, position: @first } }

// The name of the test to run now, or else the formula's answer.
pub fn Run.next(self) -> Next {
  match @position {
    :planned(:settled(answer)) => :answer(answer)
    :planned(:step(place)) => :check(@strategy.tests[@strategy.steps.step_at(place).test].name)
    :unplanned(_, test) => :check(@strategy.tests[test].name)
  }
}

// Moves on, given the result of the test that `next` names.
pub fn Run.record(edit self, passed: Bool) {
  require @next() is :check(_)

  @position = match @position {
    :planned(:settled(_)) => panic("a run that has its answer has no test to record")
    :planned(:step(place)) => {
      step = @strategy.steps.step_at(place)
      :planned(if passed { step.if_passed } else { step.if_failed })
    }
    :unplanned(residual, test) => by_ratio_rule(residual.after(test, passed), @strategy.tests)
  }
}
