// Plans how to evaluate a condition whose tests have different costs and odds, so that the answer
// is reached at low expected cost. Call `plan` once, and `evaluate` for each item to be checked.
//
// This file has the public calls. Its parts have the steps of a run (position.stet), the making of
// batches (batches.stet) and the terms of the claims about runs (run_terms.stet).

pub module

part batches, position, run_terms

import ./catalog { Catalog }
import ./costs { Costs, expected_from, is_bound, worst_from }
import ./decisions { Link, Table }
import ./formula as formulas {
  Outcome, agrees_with, are_valid, guard_has_allowed, has_run, is_possible, max_nesting,
}
import ./ratio
import ./remainder { Remainder, SharedRanking, in_full }
import ./residual as residuals { Residual, State, follows, state_is_sound, state_names, state_size }
import ./sampling
import ./search { Search }

pub type Test = formulas.Test
pub type Formula = formulas.Formula
pub type PlanError = formulas.PlanError
pub type Cost = costs.Cost

// How much memory and stack planning may use. A formula's size is how many times it names a test,
// guards included. Reaching a limit on size never makes a plan fail.
pub data Limits {
  // For the search: the sizes of the partly evaluated formulas, added up. Past this, the ratio rule
  // takes over. The default is usually enough for about 14 tests.
  search_size: Int = 1_000_000,
  // For writing the strategy out: its steps, plus the sizes of the formulas that wait for a step.
  // Past this, each run applies the ratio rule as it goes, and the costs aren't exact.
  table_size: Int = 1_000_000,
  // A formula that's nested deeper than this is refused. It can only be lowered, and a web page has
  // to lower it to 1,000.
  nesting: Int = max_nesting,
}

// Says which test to run next, given the results so far. Its costs, and `is_known_best`, are about
// running one test at a time.
pub type Strategy {
  pub readonly expected_cost: Cost,
  // The most that any run costs, even one whose results were given no chance.
  pub readonly worst_cost: Cost,
  // Whether the search finished and its table fitted, so that no strategy has a lower expected
  // cost, and no test runs once the answer is certain.
  pub readonly is_known_best: Bool,
  catalog: Catalog,
  steps: Table,
  first: Position,
  formula: ProofOnly<Formula>,
}
  claim are_valid(@catalog.tests) and @steps.is_for(@catalog.tests)
  claim state_at(@first, @steps) is some(state) and follows(state, [], @formula, @catalog.tests)
  claim match @first {
    :planned(link) => identical(
      @expected_cost,
      Cost.exact(expected_from(link, @steps, @catalog.tests)),
    )
      and identical(@worst_cost, Cost.exact(worst_from(link, @steps, @catalog.tests)))
      and @steps.is_short(link)
      and @steps.has_short_links()
    :unplanned(_, remainder, ranking) => @expected_cost is :about(_)
      and remainder.residual(ranking) is some(start)
      and @worst_cost is :at_most(bound)
      and is_bound(bound, start, @catalog.tests)
      and not @is_known_best
  }

// `tests` has to have each test that the formula names, and their guards. It may have others.
pub fn plan(formula: Formula, tests: [Test], limits: Limits = Limits {}) -> Strategy
    fails PlanError {
  // All valid input is accepted, whatever its size and the limits, and the rest is refused.
  claim succeeds == (are_valid(tests) and formula.is_valid(tests, min(limits.nesting, max_nesting)))
  claim if succeeds {
    result.formula == formula and identical(result.catalog.tests, tests)
  }

  claim terminates
  claim never panics except [residuals.add_sizes, "deep recursion", "deep values"]

  catalog = Catalog(tests)
  start = match residuals.start(formula, catalog, min(limits.nesting, max_nesting)) {
    :settled(answer) =>
      return with_table(Table.empty(tests), :settled(answer), formula, catalog, true)
    :open(residual) => residual
  }

  var search = Search(limits.search_size)
  is_known_best = search.best_test(start, catalog) is not none
  written = decisions.tabulate(start, catalog, limits.table_size, (left, among) => {
    search.best_test(left, among) else ratio.next_test(left, among)
  })

  (steps, first) = written else return without_table(start, formula, catalog)
  with_table(steps, first, formula, catalog, is_known_best)
}

fn with_table(
  take steps: Table,
  start: Link,
  formula: Formula,
  take catalog: Catalog,
  is_known_best: Bool,
) -> Strategy {
  proved require are_valid(catalog.tests) and steps.is_for(catalog.tests)
  proved require steps.state_at(start) is some(state) and follows(state, [], formula, catalog.tests)

  first = steps.skip_needless_steps(start)
  exact = costs.of_table(steps, first, catalog.tests)
  Strategy {
    expected_cost: :exact(exact.expected),
    worst_cost: :exact(exact.worst),
    is_known_best,
    catalog,
    steps,
    first: :planned(first),
    formula: proof_only(formula),
  }
}

fn without_table(start: Residual, formula: Formula, take catalog: Catalog) -> Strategy {
  proved require are_valid(catalog.tests) and follows(:open(start), [], formula, catalog.tests)

  var left = Remainder.formula(start), ranking: SharedRanking = none
  test = left.next_test_of_run(edit ranking, catalog)
  Strategy {
    expected_cost: :about(sampling.mean_cost(start, catalog)),
    worst_cost: :at_most(costs.of_every_test(start, catalog)),
    is_known_best: false,
    steps: Table.empty(catalog.tests),
    first: :unplanned(test, left, ranking),
    catalog,
    formula: proof_only(formula),
  }
}

// Returns the formula's answer. It calls `passes` with the name of each test that it needs, and
// stops if that fails.
pub fn Strategy.evaluate<E>(self, passes: fn(Str) -> Bool fails E) -> Bool fails E {
  // The answer is the whole formula's, whatever the tests that didn't run would have said.
  claim every passing: Set<Text> {
    if succeeds
        and is_possible(passing, @catalog.tests)
        and every run_test(name, _) returned passed { passing.has(name) == passed } {
      result == @formula.holds(passing)
    }
  }

  // No test runs twice.
  claim before run_test(name, _) { not run_test(name, _) called }

  // A guarded test runs only after its guard has run and given the result that it needs.
  claim before run_test(name, _) {
    every test in @catalog.tests {
      if test.name == name and test.guard is some(guard) {
        any run_test(ran, _) returned passed { ran == guard and passed != test.guard_must_fail }
      }
    }
  }

  // A test that couldn't be run is never taken to have passed or failed, and nothing runs after it.
  claim fails == run_test failed
  claim before run_test(_, _) { run_test never failed }

  var run = @start()
  loop {
    invariant every outcome in run.history {
      any run_test(name, _) returned passed { name == outcome.name and passed == outcome.passed }
    }

    invariant every run_test(name, _) returned _ { has_run(name, run.history) }
    invariant run_test never failed
    decreases run.size_left()

    match run.next() {
      :answer(answer) => return answer
      :check(name) => run.record(run_test(name, passes))
    }
  }
}

// Claims can't name a closure's calls, so every call of `passes` has to go through here.
fn run_test<E>(name: Str, passes: fn(Str) -> Bool fails E) -> Bool fails E { passes(name) }

// Returns the same answer as `evaluate`, but asks for up to `size` tests at a time, some of which
// may turn out not to be needed. `results_of` runs the tests that it's given the names of, and has
// to return one result for each, in that order. If it fails, so does the evaluation.
pub fn Strategy.evaluate_in_batches<E>(
  self,
  size: Int,
  results_of: fn([Text]) -> List<Bool> fails E,
) -> Bool fails E {
  // The answer is the whole formula's, whatever the tests that weren't asked for would have said.
  claim every passing: Set<Text> {
    if succeeds
        and is_possible(passing, @catalog.tests)
        and every run_batch(names, _) returned results {
          every at, name in names { results.get(at) == passing.has(name) }
        } {
      result == @formula.holds(passing)
    }
  }

  // No test is asked for twice, in one batch or in two.
  claim before run_batch(names, _) { has_no_repeats(names) }
  claim before run_batch(names, _) {
    every run_batch(earlier, _) returned _ {
      every name in names { not earlier.has(name) }
    }
  }

  // No batch is empty, or larger than the size.
  claim before run_batch(names, _) { 1 <= names.size <= max(size, 1) }

  // A guarded test is asked for only after an earlier batch has given the result that it needs.
  claim before run_batch(names, _) {
    every test in @catalog.tests {
      if names.has(test.name) and test.guard is some(guard) {
        was_given(guard, not test.guard_must_fail)
      }
    }
  }

  // A batch that couldn't be run fails the evaluation, and nothing is asked for after it.
  claim fails == run_batch failed
  claim before run_batch(_, _) { run_batch never failed }

  // The wrong number of results never leads to an answer.
  claim if succeeds {
    every run_batch(names, _) returned results { results.size == names.size }
  }

  var run = @start(), known = Map<Text, Bool>(), shortcuts = List<Shortcut>()
  loop {
    invariant identical(run.strategy, self) and are_safe_to_take(shortcuts, self)
    invariant are_known(run.history, known)
    invariant every name, passed in known { was_given(name, passed) }
    invariant every run_batch(names, _) returned results {
      results.size == names.size and every name in names { known.has(name) }
    }

    invariant run_batch never failed
    decreases run.size_left()

    match run.next() {
      :answer(answer) => return answer
      :check(name) => {
        if not known.has(name) {
          batch = run.next_batch(max(size, 1), known, edit shortcuts)
          keep_results(edit known, batch, run_batch(batch, results_of))
          prove batch[0] == name and known.has(batch[0])
        }

        run.record(known.get(name) else panic("a batch begins with the test that's needed"))
      }
    }
  }
}

// As with `run_test`, every call of `results_of` has to go through here.
fn run_batch<E>(names: [Text], results_of: fn([Text]) -> List<Bool> fails E) -> List<Bool> fails E {
  results_of(names)
}

// One evaluation, for a caller who runs the tests in a loop of their own. A copy carries on by
// itself, so copies can explore both results of a test.
pub type Run { strategy: read Strategy, position: Position, history: ProofOnly<List<Outcome>> }
  claim can_be_at(@position, @history, @strategy)

pub type Next = check(Str) | answer(Bool)

pub fn Strategy.start(self) -> Run {
  claim identical(result.strategy, self) and result.history.is_empty()

  Run { strategy: self, position: @first, history: proof_only([]) }
}

// The name of the test to run now, or else the formula's answer.
pub fn Run.next(self) -> Next {
  // The answer is the whole formula's, whatever the tests that didn't run would have said.
  claim every passing: Set<Text> {
    if result is :answer(answer)
        and is_possible(passing, @strategy.catalog.tests)
        and agrees_with(passing, @history) {
      answer == @strategy.formula.holds(passing)
    }
  }

  // No test runs twice.
  claim if result is :check(name) { not has_run(name, @history) }

  // A guarded test runs only after its guard has run and given the result that it needs.
  claim if result is :check(name) { guard_has_allowed(name, @history, @strategy.catalog.tests) }

  claim never panics

  if @position is :planned(:settled(answer)) { return :answer(answer) }
  test = @next_test() else panic("a run with no answer has a next test")
  :check(test.name)
}

// Moves on, given the result of the test that `next` names.
pub inline fn Run.record(edit self, passed: Bool) {
  require @next() is :check(_)
  claim (old self).next() is :check(name) and @history == old @history + [Outcome { name, passed }]
  claim identical(@strategy, old @strategy)
  claim @comes_from(old self)
  claim @size_left() < (old self).size_left()
  claim terminates
  claim never panics except ["deep recursion"]

  spec outcomes = @position.outcomes(passed, @strategy)
  prove (@history + outcomes)[@history.size..] == outcomes
  @history = proof_only(@history + outcomes)
  @position.advance(passed, @strategy)
}
