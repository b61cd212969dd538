// Claims that take more than one call to state. Nothing here ever runs.
import ./checkorder { Formula, Limits, Run, Strategy, Test }
import ./costs { cost_of }
import ./formula as formulas { agrees_with, has_run, is_possible }
import ./residual { state_names }

// An evaluation ends, and without a panic, if the caller's closure does. On `evaluate` itself these
// claims would also be asked of every caller's closure.
pub fn evaluation_ends(strategy: Strategy, passing: Set<Text>) -> Bool {
  claim terminates
  claim never panics except ["deep recursion"]

  strategy.evaluate(name => passing.has(name))
}

data NoResult {}

// The same where a test can't be run. `evaluate`'s own claims are only proved for the closures that
// the package gives it, so this also makes them cover one that fails.
pub fn failing_evaluation_ends(strategy: Strategy, results: Map<Text, Bool>) -> Bool? {
  claim terminates
  claim never panics except ["deep recursion"]

  strategy.evaluate(name => results.get(name) else fail NoResult {}) catch _ { none }
}

// An evaluation in batches ends too, and without a panic if each test gets a result.
pub fn batches_end(strategy: Strategy, size: Int, passing: Set<Text>) -> Bool {
  claim terminates
  claim never panics except ["deep recursion"]

  strategy.evaluate_in_batches(size, names => results_in(passing, names))
}

fn results_in(passing: Set<Text>, names: [Text]) -> List<Bool> {
  claim result.size == names.size
  claim every at, name in names { result[at] == passing.has(name) }

  names.map(name => passing.has(name))
}

// Its answer is the one that evaluating one test at a time gives.
pub fn batches_give_the_same_answer(strategy: Strategy, size: Int, passing: Set<Text>) -> Bool {
  claim if is_possible(passing, strategy.start().tests()) { result }

  one_at_a_time = strategy.evaluate(name => passing.has(name))
  prove every checkorder.run_test(name, _) returned passed { passing.has(name) == passed }
  in_batches = strategy.evaluate_in_batches(size, names => results_in(passing, names))
  prove every checkorder.run_batch(names, _) returned results {
    every at, name in names { results.get(at) == passing.has(name) }
  }

  in_batches == one_at_a_time
}

// This makes `evaluate_in_batches`'s claims cover a closure that fails, or returns any number of
// results. Each batch gets the next reply, whatever it asked for.
pub fn failing_batches_end(strategy: Strategy, size: Int, take replies: List<List<Bool>>) -> Bool? {
  claim terminates
  claim never panics except [checkorder.keep_results, "deep recursion"]

  strategy.evaluate_in_batches(size, _ => replies.pop() else fail NoResult {}) catch _ { none }
}

// An exact cost is the one that's found by following a run down every branch.
pub fn exact_costs_are_real(formula: Formula, tests: [Test], limits: Limits) -> ProofOnly<Bool> {
  claim if succeeds { result }

  strategy = checkorder.plan(formula, tests, limits)
  (expected, worst) = costs_of_all_branches(strategy.start(), tests)
  proof_only(
    (if strategy.expected_cost is :exact(cost) { identical(cost, expected) })
      and if strategy.worst_cost is :exact(cost) { identical(cost, worst) }
  )
}

// Whatever its tests' results, no run costs more than an exact worst cost.
pub fn no_run_costs_more(
  formula: Formula,
  tests: [Test],
  limits: Limits,
  passing: Set<Text>,
) -> Bool {
  claim if succeeds { result }

  strategy = checkorder.plan(formula, tests, limits)
  :exact(worst) = strategy.worst_cost else return true
  cost_of_branch(strategy.start(), tests, passing) <= worst
}

// Nor does one cost more than a worst cost that's only a bound.
pub fn no_run_passes_a_bound(
  formula: Formula,
  tests: [Test],
  limits: Limits,
  passing: Set<Text>,
) -> ProofOnly<Bool> {
  claim if succeeds { result }

  strategy = checkorder.plan(formula, tests, limits)
  :at_most(bound) = strategy.worst_cost else return proof_only(true)
  var run = strategy.start(), ran = List<Text>()
  spec first = run.unplanned_state() else :settled(false)
  while run.next() is :check(name) {
    invariant identical(run.tests(), tests)
    invariant run.unplanned_state() is some(state) and every at: Size {
      if state_names(state, at, tests) { state_names(first, at, tests) }
    }

    invariant every at, test in tests {
      if ran.has(test.name) { state_names(first, at, tests) }
    }

    ran.push(name)
    run.record(passing.has(name))
  }

  proof_only(cost_of(ran, tests) <= bound)
}

// Whatever the results so far, a strategy that's known to be best asks for another test only if the
// whole formula could still be true, and could still be false.
pub fn no_test_runs_once_certain(strategy: Strategy, results: [Bool]) -> ProofOnly<Bool> {
  claim result

  var run = strategy.start(), passing = Set<Text>()
  for passed in results {
    :check(name) = run.next() else break
    if passed { passing.add(name) }
    run.record(passed)
  }

  if not strategy.is_known_best or run.next() is :answer(_) { return proof_only(true) }
  (if_true, if_false) = (way_to(true, run, passing), way_to(false, run, passing))
  proof_only(
    if_true is some(one)
      and run.could_end_with(one, true)
      and if_false is some(other)
      and run.could_end_with(other, false)
  )
}

// The tests that pass on some branch that ends with this answer. `passing` has those so far.
fn way_to(answer: Bool, run: Run, passing: Set<Text>) -> Set<Text>? {
  proved require have_passed(passing, run)
  claim if result is some(way) { run.could_end_with(way, answer) }
  claim if run.next() == :answer(answer) { result is not none }
  claim if run.is_known_best() and run.next() is :check(_) { result is not none }

  :check(name) = run.next() else {
    prove every test in run.tests() {
      if passing.has(test.name) {
        formulas.can_run(test.name, passing, run.tests(), run.tests().size)
      }
    } by {
      formulas.what_ran_can_run(test.name, passing, run.outcomes(), run.tests(), run.tests().size)
    }

    return if run.next() == :answer(answer) { copy passing } else { none }
  }

  var with_test = copy passing
  with_test.add(name)

  // allow(may-not-terminate): every run ends, as `evaluation_ends` shows.
  way_to(answer, after(run, true), with_test) else way_to(answer, after(run, false), passing)
}

// Whether these are just the tests that have run and passed.
spec fn have_passed(passing: Set<Text>, run: Run) -> Bool {
  agrees_with(passing, run.outcomes()) and every name in passing { has_run(name, run.outcomes()) }
}

// The expected and worst costs from here on.
fn costs_of_all_branches(run: Run, tests: [Test]) -> (F64, F64) {
  proved require identical(run.tests(), tests)
  claim if run.costs_left() is some(left) { identical(result, (left.expected, left.worst)) }

  :check(name) = run.next() else return (0.0, 0.0)
  test = test_named(name, tests)

  // allow(may-not-terminate): every run ends, as `evaluation_ends` shows.
  (if_passed, worst_if_passed) = costs_of_all_branches(after(run, true), tests)
  (if_failed, worst_if_failed) = costs_of_all_branches(after(run, false), tests)
  (
    test.cost + test.chance * if_passed + (1.0 - test.chance) * if_failed,
    test.cost + max(worst_if_passed, worst_if_failed),
  )
}

// What the rest of the run costs if just these tests pass, added from the last test to the first.
fn cost_of_branch(run: Run, tests: [Test], passing: Set<Text>) -> F64 {
  proved require identical(run.tests(), tests)
  claim if run.costs_left() is some(left) { 0.0 <= result <= left.worst }

  :check(name) = run.next() else return 0.0
  cost = test_named(name, tests).cost
  (if_passed, if_failed) = (after(run, true), after(run, false))
  prove cost.is_finite() and cost >= 0.0
  prove if run.costs_left() is some(left) {
    if_passed.costs_left() is some(a)
      and if_failed.costs_left() is some(b)
      and a.worst >= 0.0
      and b.worst >= 0.0
      and identical(left.worst, cost + max(a.worst, b.worst))
  }

  // allow(may-not-terminate): every run ends, as `evaluation_ends` shows.
  rest = cost_of_branch(if passing.has(name) { if_passed } else { if_failed }, tests, passing)
  proof within_worst(
    cost,
    rest,
    if_passed.costs_left()?.worst else 0.0,
    if_failed.costs_left()?.worst else 0.0,
  )
  cost + rest
}

// Rounding never makes a smaller sum the larger one.
proof fn within_worst(cost: F64, rest: F64, a: F64, b: F64) {
  claim if cost.is_finite()
      and cost >= 0.0
      and rest >= 0.0
      and a >= 0.0
      and b >= 0.0
      and (rest <= a or rest <= b) {
    0.0 <= cost + rest <= cost + max(a, b)
  }
}

fn after(run: Run, passed: Bool) -> Run {
  var branch = copy run
  branch.record(passed)
  branch
}

fn test_named(name: Str, tests: [Test]) -> read Test {
  proved require any test in tests { test.name == name }

  tests.first_where(test => test.name == name) else panic("no test is named {name}")
}
