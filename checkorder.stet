// Plans how to evaluate a condition whose tests have different costs and odds, so that the answer
// is reached at low expected cost. Call `plan` once, and `evaluate` for each item to be checked.

pub module

part shortcut

import ./catalog { Catalog }
import ./costs { Costs, expected_from, is_bound, worst_from }
import ./decisions { Link, Table }
import ./formula as formulas {
  Outcome, agrees_with, are_valid, guard_has_allowed, has_run, is_possible, max_nesting,
}
import ./ratio
import ./remainder { Remainder, SharedRanking, in_full }
import ./residual as residuals { Residual, State, follows, state_is_sound, state_names, state_size }
import ./sampling
import ./search { Search }

pub type Test = formulas.Test
pub type Formula = formulas.Formula
pub type PlanError = formulas.PlanError
pub type Cost = costs.Cost

// How much memory and stack planning may use. A formula's size is how many times it names a test,
// guards included. Reaching a limit on size never makes a plan fail.
pub data Limits {
  // For the search: the sizes of the partly evaluated formulas, added up. Past this, the ratio rule
  // takes over. The default is usually enough for about 14 tests.
  search_size: Int = 1_000_000,
  // For writing the strategy out: its steps, plus the sizes of the formulas that wait for a step.
  // Past this, each run applies the ratio rule as it goes, and the costs aren't exact.
  table_size: Int = 1_000_000,
  // A formula that's nested deeper than this is refused. It can only be lowered, and a web page has
  // to lower it to 1,000.
  nesting: Int = max_nesting,
}

// Says which test to run next, given the results so far. Its costs, and `is_known_best`, are about
// running one test at a time.
pub type Strategy {
  pub readonly expected_cost: Cost,
  // The most that any run costs, even one whose results were given no chance.
  pub readonly worst_cost: Cost,
  // Whether the search finished and its table fitted, so that no strategy has a lower expected
  // cost, and no test runs once the answer is certain.
  pub readonly is_known_best: Bool,
  catalog: Catalog,
  steps: Table,
  first: Position,
  formula: ProofOnly<Formula>,
}
  claim are_valid(@catalog.tests) and @steps.is_for(@catalog.tests)
  claim state_at(@first, @steps) is some(state) and follows(state, [], @formula, @catalog.tests)
  claim match @first {
    :planned(link) => identical(
      @expected_cost,
      Cost.exact(expected_from(link, @steps, @catalog.tests)),
    )
      and identical(@worst_cost, Cost.exact(worst_from(link, @steps, @catalog.tests)))
      and @steps.is_short(link)
      and @steps.has_short_links()
    :unplanned(_, remainder, ranking) => @expected_cost is :about(_)
      and remainder.residual(ranking) is some(start)
      and @worst_cost is :at_most(bound)
      and is_bound(bound, start, @catalog.tests)
      and not @is_known_best
  }

// How far a run has got. Without a table, that's its next test and the formula that's left. The
// test is first so that positions that differ are quick to compare.
type Position = planned(Link) | unplanned(Size, Remainder, SharedRanking)

// `tests` has to have each test that the formula names, and their guards. It may have others.
pub fn plan(formula: Formula, tests: [Test], limits: Limits = Limits {}) -> Strategy
    fails PlanError {
  // All valid input is accepted, whatever its size and the limits, and the rest is refused.
  claim succeeds == (are_valid(tests) and formula.is_valid(tests, min(limits.nesting, max_nesting)))
  claim if succeeds {
    result.formula == formula and identical(result.catalog.tests, tests)
  }

  claim terminates
  claim never panics except [residuals.add_sizes, "deep recursion", "deep values"]

  catalog = Catalog(tests)
  start = match residuals.start(formula, catalog, min(limits.nesting, max_nesting)) {
    :settled(answer) =>
      return with_table(Table.empty(tests), :settled(answer), formula, catalog, true)
    :open(residual) => residual
  }

  var search = Search(limits.search_size)
  is_known_best = search.best_test(start, catalog) is not none
  written = decisions.tabulate(start, catalog, limits.table_size, (left, among) => {
    search.best_test(left, among) else ratio.next_test(left, among)
  })

  (steps, first) = written else return without_table(start, formula, catalog)
  with_table(steps, first, formula, catalog, is_known_best)
}

fn with_table(
  take steps: Table,
  start: Link,
  formula: Formula,
  take catalog: Catalog,
  is_known_best: Bool,
) -> Strategy {
  proved require are_valid(catalog.tests) and steps.is_for(catalog.tests)
  proved require steps.state_at(start) is some(state) and follows(state, [], formula, catalog.tests)

  first = steps.skip_needless_steps(start)
  exact = costs.of_table(steps, first, catalog.tests)
  Strategy {
    expected_cost: :exact(exact.expected),
    worst_cost: :exact(exact.worst),
    is_known_best,
    catalog,
    steps,
    first: :planned(first),
    formula: proof_only(formula),
  }
}

fn without_table(start: Residual, formula: Formula, take catalog: Catalog) -> Strategy {
  proved require are_valid(catalog.tests) and follows(:open(start), [], formula, catalog.tests)

  Strategy {
    expected_cost: :about(sampling.mean_cost(start, catalog)),
    worst_cost: :at_most(costs.of_every_test(start, catalog)),
    is_known_best: false,
    steps: Table.empty(catalog.tests),
    first: by_ratio_rule(:open(:formula(start)), none, catalog),
    catalog,
    formula: proof_only(formula),
  }
}

fn by_ratio_rule(
  take state: State<Remainder>,
  take ranking: SharedRanking,
  catalog: Catalog,
) -> Position {
  proved require in_full(state, ranking) is some(full) and state_is_sound(full, catalog.tests)

  match take state {
    :settled(answer) => :planned(:settled(answer))
    :open(remainder) => {
      left = remainder.rank(:run, true, edit ranking, catalog) else remainder
      test = left.next_test(ranking, catalog)
      :unplanned(test, left, ranking)
    }
  }
}

// Returns the formula's answer. It calls `passes` with the name of each test that it needs, and
// stops if that fails.
pub fn Strategy.evaluate<E>(self, passes: fn(Str) -> Bool fails E) -> Bool fails E {
  // The answer is the whole formula's, whatever the tests that didn't run would have said.
  claim every passing: Set<Text> {
    if succeeds
        and is_possible(passing, @catalog.tests)
        and every run_test(name, _) returned passed { passing.has(name) == passed } {
      result == @formula.holds(passing)
    }
  }

  // No test runs twice.
  claim before run_test(name, _) { not run_test(name, _) called }

  // A guarded test runs only after its guard has run and given the result that it needs.
  claim before run_test(name, _) {
    every test in @catalog.tests {
      if test.name == name and test.guard is some(guard) {
        any run_test(ran, _) returned passed { ran == guard and passed != test.guard_must_fail }
      }
    }
  }

  // A test that couldn't be run is never taken to have passed or failed, and nothing runs after it.
  claim fails == run_test failed
  claim before run_test(_, _) { run_test never failed }

  var run = @start()
  loop {
    invariant every outcome in run.history {
      any run_test(name, _) returned passed { name == outcome.name and passed == outcome.passed }
    }

    invariant every run_test(name, _) returned _ { has_run(name, run.history) }
    invariant run_test never failed
    decreases run.size_left()

    match run.next() {
      :answer(answer) => return answer
      :check(name) => run.record(run_test(name, passes))
    }
  }
}

// Claims can't name a closure's calls, so every call of `passes` has to go through here.
fn run_test<E>(name: Str, passes: fn(Str) -> Bool fails E) -> Bool fails E { passes(name) }

// Returns the same answer as `evaluate`, but asks for up to `size` tests at a time, some of which
// may turn out not to be needed. `results_of` runs the tests that it's given the names of, and has
// to return one result for each, in that order. If it fails, so does the evaluation.
pub fn Strategy.evaluate_in_batches<E>(
  self,
  size: Int,
  results_of: fn([Text]) -> List<Bool> fails E,
) -> Bool fails E {
  // The answer is the whole formula's, whatever the tests that weren't asked for would have said.
  claim every passing: Set<Text> {
    if succeeds
        and is_possible(passing, @catalog.tests)
        and every run_batch(names, _) returned results {
          every at, name in names { results.get(at) == passing.has(name) }
        } {
      result == @formula.holds(passing)
    }
  }

  // No test is asked for twice, in one batch or in two.
  claim before run_batch(names, _) { has_no_repeats(names) }
  claim before run_batch(names, _) {
    every run_batch(earlier, _) returned _ {
      every name in names { not earlier.has(name) }
    }
  }

  // No batch is empty, or larger than the size.
  claim before run_batch(names, _) { 1 <= names.size <= max(size, 1) }

  // A guarded test is asked for only after an earlier batch has given the result that it needs.
  claim before run_batch(names, _) {
    every test in @catalog.tests {
      if names.has(test.name) and test.guard is some(guard) {
        was_given(guard, not test.guard_must_fail)
      }
    }
  }

  // A batch that couldn't be run fails the evaluation, and nothing is asked for after it.
  claim fails == run_batch failed
  claim before run_batch(_, _) { run_batch never failed }

  // The wrong number of results never leads to an answer.
  claim if succeeds {
    every run_batch(names, _) returned results { results.size == names.size }
  }

  var run = @start(), known = Map<Text, Bool>(), shortcuts = List<Shortcut>()
  loop {
    invariant identical(run.strategy, self) and are_safe_to_take(shortcuts, self)
    invariant are_known(run.history, known)
    invariant every name, passed in known { was_given(name, passed) }
    invariant every run_batch(names, _) returned results {
      results.size == names.size and every name in names { known.has(name) }
    }

    invariant run_batch never failed
    decreases run.size_left()

    match run.next() {
      :answer(answer) => return answer
      :check(name) => {
        if not known.has(name) {
          batch = run.next_batch(max(size, 1), known, edit shortcuts)
          keep_results(edit known, batch, run_batch(batch, results_of))
          prove batch[0] == name and known.has(batch[0])
        }

        run.record(known.get(name) else panic("a batch begins with the test that's needed"))
      }
    }
  }
}

// As with `run_test`, every call of `results_of` has to go through here.
fn run_batch<E>(names: [Text], results_of: fn([Text]) -> List<Bool> fails E) -> List<Bool> fails E {
  results_of(names)
}

// The tests with no known result that the run would name from here on, if each gave its likelier
// result.
fn Run.next_batch(
  self,
  size: Int,
  known: Map<Text, Bool>,
  edit shortcuts: List<Shortcut>,
) -> List<Text> {
  proved require are_safe_to_take(shortcuts, @strategy)
  proved require size >= 1 and are_known(@history, known)
  proved require @next() is :check(name) and not known.has(name)
  claim @next() is :check(name) and result.size >= 1 and result[0] == name
  claim are_safe_to_take(shortcuts, @strategy)
  claim result.size <= size and has_no_repeats(result)
  claim every name in result { may_be_asked_for(name, known, @strategy.catalog.tests) }
  claim terminates
  claim never panics except ["deep recursion", "deep values"]

  var ahead = copy self, batch = List<Text>()
  while ahead.next_test() is some(test) {
    invariant identical(ahead.strategy, @strategy) and are_safe_to_take(shortcuts, @strategy)
    invariant batch.size < size and has_no_repeats(batch)
    invariant if batch.is_empty() { identical(ahead, self) } else { @next() == :check(batch[0]) }
    invariant every name in batch { has_run(name, ahead.history) }
    invariant every name in batch { may_be_asked_for(name, known, @strategy.catalog.tests) }
    decreases ahead.size_left()

    if known.has(test.name) {
      ahead.skip_known(known, edit shortcuts)
      continue
    }

    // A guard that isn't known to allow its test is in this batch, and may yet rule it out.
    if test.guard is some(guard) and known.get(guard) != (not test.guard_must_fail) { break }
    batch.push(test.name)

    // Stopping before the next step saves applying the ratio rule, where there's no table.
    if batch.size == size { break }
    ahead.record(test.chance >= 0.5)
  }

  batch
}

fn keep_results(edit known: Map<Text, Bool>, batch: [Text], results: [Bool]) {
  proved require has_no_repeats(batch)
  claim results.size == batch.size
  claim every at, name in batch { known.get(name) == results[at] }
  claim every other: Text {
    batch.has(other) or known.get(other) == (old known).get(other)
  }

  if results.size != batch.size {
    panic("a batch needs one result for each test: asked for {batch.size}, got {results.size}")
  }

  for at, name in batch { known[name] = results[at] }
}

// One evaluation, for a caller who runs the tests in a loop of their own. A copy carries on by
// itself, so copies can explore both results of a test.
pub type Run { strategy: read Strategy, position: Position, history: ProofOnly<List<Outcome>> }
  claim can_be_at(@position, @history, @strategy)

pub type Next = check(Str) | answer(Bool)

pub fn Strategy.start(self) -> Run {
  claim identical(result.strategy, self) and result.history.is_empty()

  Run { strategy: self, position: @first, history: proof_only([]) }
}

// The name of the test to run now, or else the formula's answer.
pub fn Run.next(self) -> Next {
  // The answer is the whole formula's, whatever the tests that didn't run would have said.
  claim every passing: Set<Text> {
    if result is :answer(answer)
        and is_possible(passing, @strategy.catalog.tests)
        and agrees_with(passing, @history) {
      answer == @strategy.formula.holds(passing)
    }
  }

  // No test runs twice.
  claim if result is :check(name) { not has_run(name, @history) }

  // A guarded test runs only after its guard has run and given the result that it needs.
  claim if result is :check(name) { guard_has_allowed(name, @history, @strategy.catalog.tests) }

  claim never panics

  match @position {
    :planned(:settled(answer)) => :answer(answer)
    :planned(:step(place)) =>
      :check(@strategy.catalog.tests[@strategy.steps.step_at(place).test].name)
    :unplanned(test, _, _) => :check(@strategy.catalog.tests[test].name)
  }
}

// The test that `next` names. It's none once the run has its answer.
fn Run.next_test(self) -> read Test? {
  match @position {
    :planned(:settled(_)) => none
    :planned(:step(place)) => @strategy.catalog.tests[@strategy.steps.step_at(place).test]
    :unplanned(test, _, _) => @strategy.catalog.tests[test]
  }
}

// Moves on, given the result of the test that `next` names.
pub fn Run.record(edit self, passed: Bool) {
  require @next() is :check(_)
  claim (old self).next() is :check(name) and @history == old @history + [Outcome { name, passed }]
  claim identical(@strategy, old @strategy)
  claim @comes_from(old self)
  claim @size_left() < (old self).size_left()
  claim terminates
  claim never panics except ["deep recursion"]

  spec outcomes = @position.outcomes(passed, @strategy)
  position = @position.after(passed, @strategy)
  prove (@history + outcomes)[@history.size..] == outcomes
  @history = proof_only(@history + outcomes)
  @position = position
}

fn Position.after(self, passed: Bool, strategy: Strategy) -> Position {
  proved require state_at(self, strategy.steps) is some(:open(residual))
    and residual.is_sound(strategy.catalog.tests)
  claim size_at(result, strategy) < size_at(self, strategy)
  claim if @unplanned_state() is some(state) {
    result.unplanned_state() is some(left) and every test: Size {
      if state_names(left, test, strategy.catalog.tests) {
        state_names(state, test, strategy.catalog.tests)
      }
    }
  }

  claim every history: ProofOnly<List<Outcome>> {
    if can_be_at(self, history, strategy) {
      can_be_at(result, history + @outcomes(passed, strategy), strategy)
    }
  }

  match self {
    :planned(:settled(_)) => panic("a run that has its answer has no test to record")
    :planned(:step(place)) => {
      step = strategy.steps.step_at(place)
      :planned(if passed { step.if_passed } else { step.if_failed })
    }
    :unplanned(test, remainder, ranking) => by_ratio_rule(
      remainder.after(test, passed, ranking, strategy.catalog),
      ranking,
      strategy.catalog,
    )
  }
}

// What this result adds to a run's history.
spec fn Position.outcomes(self, passed: Bool, strategy: Strategy) -> [Outcome] {
  if @test_name(strategy) is some(name) { [Outcome { name, passed }] } else { [] }
}

// The name of the test that runs here. It's none at an answer.
spec fn Position.test_name(self, strategy: Strategy) -> Text? {
  test = match self {
    :planned(link) => (try strategy.steps.step_from(link)).test
    :unplanned(test, _, _) => test
  }

  (try strategy.catalog.tests.get(test)).name
}

// What's left to find out at a position. It's none for a position that makes no sense.
spec fn state_at(position: Position, steps: Table) -> State<Residual>? {
  match position {
    :planned(link) => steps.state_at(link)
    :unplanned(test, remainder, ranking) => if remainder.may_run(test, ranking) {
      in_full(:open(remainder), ranking)
    } else {
      none
    }
  }
}

// Whether a run that has had these results can rightly be at this position.
spec fn can_be_at(position: Position, history: [Outcome], strategy: Strategy) -> Bool {
  opaque

  state_at(position, strategy.steps) is some(state)
    and follows(state, history, strategy.formula, strategy.catalog.tests)
    and (every outcome in history {
      guard_has_allowed(outcome.name, history, strategy.catalog.tests)
    })
    and if strategy.is_known_best { position is :planned(link) and strategy.steps.is_short(link) }
}

// Whether a batch has given this result for the test.
spec fn was_given(name: Str, passed: Bool) -> Bool {
  any run_batch(names, _) returned results {
    any at, asked in names { asked == name and results.get(at) == passed }
  }
}

spec fn has_no_repeats(names: [Text]) -> Bool {
  every j in 0..names.size {
    every i in 0..j { names[i] != names[j] }
  }
}

spec fn are_known(history: [Outcome], known: Map<Text, Bool>) -> Bool {
  every outcome in history { known.get(outcome.name) == outcome.passed }
}

// Whether the test has no result yet, and its guard is known to have given the one that it needs.
spec fn may_be_asked_for(name: Str, known: Map<Text, Bool>, tests: [Test]) -> Bool {
  not known.has(name) and every test in tests {
    if test.name == name and test.guard is some(guard) {
      known.get(guard) == (not test.guard_must_fail)
    }
  }
}

spec fn size_at(position: Position, strategy: Strategy) -> Int {
  if state_at(position, strategy.steps) is some(state) { state_size(state) } else { 0 }
}

spec fn Run.size_left(self) -> Int { size_at(@position, @strategy) }

internal spec fn Run.tests(self) -> [Test] { @strategy.catalog.tests }

internal spec fn Run.outcomes(self) -> [Outcome] { @history }

internal spec fn Run.is_known_best(self) -> Bool { @strategy.is_known_best }

// Whether things could still turn out as `passing` says, and the whole formula would then have this
// answer.
internal spec fn Run.could_end_with(self, passing: Set<Text>, answer: Bool) -> Bool {
  is_possible(passing, @strategy.catalog.tests)
    and agrees_with(passing, @history)
    and @strategy.formula.holds(passing) == answer
}

// The costs from here on, by the table. It's none for a run that's applying the ratio rule.
internal spec fn Run.costs_left(self) -> Costs? {
  :planned(link) = @position else return none
  Costs {
    expected: expected_from(link, @strategy.steps, @strategy.catalog.tests),
    worst: worst_from(link, @strategy.steps, @strategy.catalog.tests),
  }
}

// What's left to find out. It's none at a table's step.
internal spec fn Run.unplanned_state(self) -> State<Residual>? { @position.unplanned_state() }

spec fn Position.unplanned_state(self) -> State<Residual>? {
  match self {
    :planned(:step(_)) => none
    :planned(:settled(answer)) => State.settled(answer)
    :unplanned(_, remainder, ranking) => in_full(:open(remainder), ranking)
  }
}
