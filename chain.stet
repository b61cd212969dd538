// A test with its guards, as one part of a formula. guards.stet finds and follows them.
import ./formula { Test, can_run, is_possible }

// The tests that decide whether one test counts as passed: itself, its guard, that one's guard and
// so on. It has to pass, and each guard has to give the result that the test behind it needs.
pub data Chain {
  // The only one that may run now.
  next: Size,
  // The one that the formula names.
  last: Size,
  // How many wait behind `next`. Chains overlap, so listing them in each would take time and memory
  // that grow with the square of their length.
  waiting: Size = 0,
}

// What follows defines the terms that the claims use. -1 stands for no test.

pub spec fn passes(test: Int, passing: Set<Text>, tests: [Test]) -> Bool {
  0 <= test < tests.size and passing.has(tests[test].name)
}

pub spec fn is_unguarded(test: Int, tests: [Test]) -> Bool {
  0 <= test < tests.size and tests[test].guard is none
}

pub spec fn is_guarded_by(test: Int, guard: Int, tests: [Test]) -> Bool {
  0 <= test < tests.size and 0 <= guard < tests.size and tests[test].guard == tests[guard].name
}

// Whether this result from its guard lets the test run.
pub spec fn is_allowed_by(test: Int, guard_passed: Bool, tests: [Test]) -> Bool {
  0 <= test < tests.size and guard_passed != tests[test].guard_must_fail
}

pub spec fn guard_of(test: Int, tests: [Test]) -> Int {
  claim result == -1 or is_guarded_by(test, result, tests)

  name = tests.get(test)?.guard else return -1
  tests.find_where(other => other.name == name) else -1
}

pub spec fn nth_guard(test: Int, steps: Int, tests: [Test]) -> Int {
  claim if steps >= 1 { -1 <= result < tests.size }

  if steps <= 0 { test } else { guard_of(nth_guard(test, steps - 1, tests), tests) }
}

pub spec fn Chain.holds(self, passing: Set<Text>, tests: [Test]) -> Bool {
  passes(@last, passing, tests)
    and every steps in 0..@waiting { is_allowed(nth_guard(@last, steps, tests), passing, tests) }
}

spec fn is_allowed(test: Int, passing: Set<Text>, tests: [Test]) -> Bool {
  is_allowed_by(test, passes(guard_of(test, tests), passing, tests), tests)
}

pub spec fn Chain.names(self, test: Int, tests: [Test]) -> Bool {
  @next == test or any steps in 0..@waiting { nth_guard(@last, steps, tests) == test }
}

// Its tests exist, and following guards from the last leads to `next`.
pub spec fn Chain.is_sound(self, tests: [Test]) -> Bool {
  @next < tests.size and @last < tests.size and nth_guard(@last, @waiting, tests) == @next
}

// It's this test's, and starts at a test that has no guard.
pub spec fn Chain.is_whole(self, test: Int, tests: [Test]) -> Bool {
  @last == test and @is_sound(tests) and is_unguarded(@next, tests)
}

// If a test counts as passed, its guards have all given the results that were needed.
pub proof fn guards_allow(test: Int, steps: Int, passing: Set<Text>, tests: [Test]) {
  require is_possible(passing, tests), steps >= 0, nth_guard(test, steps, tests) >= 0
  claim if passes(test, passing, tests) {
    can_run(tests[nth_guard(test, steps, tests)].name, passing, tests, tests.size - steps)
      and every fewer in 0..steps { is_allowed(nth_guard(test, fewer, tests), passing, tests) }
  }

  if steps > 0 { guards_allow(test, steps - 1, passing, tests) }
}

pub proof fn has_earlier_guards(test: Int, fewer: Int, steps: Int, tests: [Test]) {
  claim if fewer <= steps and nth_guard(test, steps, tests) >= 0 {
    nth_guard(test, fewer, tests) >= 0
  }
}

pub proof fn one_guard_further(test: Int, steps: Int, tests: [Test]) {
  require steps >= 0
  claim nth_guard(test, steps + 1, tests) == nth_guard(guard_of(test, tests), steps, tests)
}
