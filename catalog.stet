// Checks a caller's tests, and numbers them. The rest of the package knows a test by its position.
import ./formula {
  PlanError, Test, are_valid, can_run, guards_end, have_different_names, is_possible, total_cost,
}
import ./guards { Guards, guard_of, has_earlier_guards, nth_guard }

pub type Catalog { pub readonly tests: List<Test>, positions: Map<Text, Size>, guards: Guards }
  claim @guards.is_for(@tests)
  claim have_different_names(@tests)
  claim every position, test in @tests { @positions.get(test.name) == position }
  claim every name, position in @positions {
    position < @tests.size and @tests[position].name == name
  }

// The tests that decide whether one test counts as passed: itself, its guard, that one's guard and
// so on. It has to pass, and each guard has to give the result that the test behind it needs.
pub data Chain {
  // The only one that may run now.
  next: Size,
  // The one that the formula names.
  last: Size,
  // How many wait behind `next`. Chains overlap, so listing them in each would take time and memory
  // that grow with the square of their length.
  waiting: Size = 0,
}

// The chain without its next test.
pub inline fn Catalog.rest_of(self, chain: Chain) -> Chain {
  proved require chain.is_sound(@tests) and chain.waiting >= 1
  claim result.is_sound(@tests)
    and result.last == chain.last
    and result.waiting == chain.waiting - 1

  waiting = chain.waiting - 1
  if waiting == 0 { return Chain { next: chain.last, last: chain.last } }
  stretch = @guards.last_stretch(chain.last, waiting)
  Chain { next: stretch[stretch.size - 1], last: chain.last, waiting }
}

// Visits the tests that wait in the chain, in the order that they'd run.
pub inline fn Catalog.each_waiting(self, chain: Chain, visit: fn(Size)) {
  proved require chain.is_sound(@tests)

  if chain.waiting == 0 { return }
  var steps = chain.waiting - 1
  while steps > 0 {
    proof has_earlier_guards(chain.last, steps, chain.waiting, @tests)
    stretch = @guards.last_stretch(chain.last, steps)
    for test in reverse stretch { visit(test) }
    steps -= stretch.size
  }

  visit(chain.last)
}

pub fn Catalog.new(tests: [Test]) -> Catalog fails PlanError {
  claim succeeds == are_valid(tests)
  claim if succeeds { identical(result.tests, tests) }

  var positions = Map<Text, Size>(), total = 0.0
  for position, test in tests {
    invariant every i in 0..position { positions.get(tests[i].name) == i }
    invariant every name, i in positions { i < position and tests[i].name == name }
    invariant identical(total, total_cost(tests[..position]))

    if not (test.cost.is_finite() and test.cost >= 0.0) { fail :bad_cost(test.name) }
    if not 0.0 <= test.chance <= 1.0 { fail :bad_chance(test.name) }
    prove if positions.get(test.name) is some(earlier) {
      earlier < position and tests[earlier].name == test.name
    }

    if positions.has(test.name) { fail :duplicate_test(test.name) }
    positions[test.name] = position
    total += test.cost
  }

  // No run costs more than the total. Doubling it leaves room for rounding.
  if not (2.0 * total).is_finite() { fail :costs_overflow }

  guards = Guards(tests.map(test => positions.get(try test.guard)), tests)
  catalog = Catalog { tests, positions, guards }

  // A bad guard is refused even on a test that the formula doesn't use.
  catalog.check_guards()
  catalog
}

// Follows each test's guards, but only as far as a test that's already been checked.
fn Catalog.check_guards(self) fails PlanError {
  claim succeeds == every test in @tests { guards_end(test.name, @tests, @tests.size) }

  var is_checked = List.filled(@tests.size, false)
  for position, test in @tests {
    invariant is_checked.size == @tests.size and checked_guards_end(is_checked, @tests)

    // Each test in `waiting` is guarded by the one after it, and the last by `next`.
    var next = position, waiting = List<Size>()
    while not is_checked[next] and @tests[next].guard is some(guard) {
      invariant next < @tests.size and (waiting.first() else next) == position
      invariant every at, guarded in waiting {
        is_guarded_by(guarded, waiting.get(at + 1) else next, @tests)
      }

      invariant guards_end(test.name, @tests, @tests.size)
        == guards_end(@tests[next].name, @tests, @tests.size - waiting.size)

      if waiting.size >= @tests.size { fail :guard_cycle(test.name) }
      waiting.push(next)
      next = @position_of(guard)
    }

    is_checked[next] = true
    for at, guarded in reverse waiting {
      invariant is_checked[waiting.get(at) else next]

      is_checked[guarded] = true
    }
  }
}

pub fn Catalog.chain_to(self, name: Str) -> Chain fails PlanError {
  proved require are_valid(@tests)
  claim succeeds == any test in @tests { test.name == name }
  claim if succeeds {
    result.is_sound(@tests) and is_unguarded(result.next, @tests)
  }

  claim every passing: Set<Text> {
    if succeeds and is_possible(passing, @tests) {
      result.holds(passing, @tests) == passing.has(name)
    }
  }

  last = @position_of(name)
  var chain = Chain { next: last, last }
  while @tests[chain.next].guard is some(guard) {
    invariant guards_end(@tests[chain.next].name, @tests, @tests.size - chain.waiting)
    invariant every passing: Set<Text> {
      if is_possible(passing, @tests) and passing.has(name) {
        chain.holds(passing, @tests)
          and can_run(@tests[chain.next].name, passing, @tests, @tests.size - chain.waiting)
      }
    }

    decreases @tests.size - chain.waiting

    chain.waiting += 1
    chain.next = @position_of(guard)
  }

  chain
}

fn Catalog.position_of(self, name: Str) -> Size fails PlanError {
  @positions.get(name) else fail :unknown_test(name)
}

pub spec fn passes(test: Int, passing: Set<Text>, tests: [Test]) -> Bool {
  0 <= test < tests.size and passing.has(tests[test].name)
}

pub spec fn is_unguarded(test: Int, tests: [Test]) -> Bool {
  0 <= test < tests.size and tests[test].guard is none
}

pub spec fn is_guarded_by(test: Int, guard: Int, tests: [Test]) -> Bool {
  0 <= test < tests.size and 0 <= guard < tests.size and tests[test].guard == tests[guard].name
}

// Whether this result from its guard lets the test run.
pub spec fn is_allowed_by(test: Int, guard_passed: Bool, tests: [Test]) -> Bool {
  0 <= test < tests.size and guard_passed != tests[test].guard_must_fail
}

pub spec fn Chain.holds(self, passing: Set<Text>, tests: [Test]) -> Bool {
  passes(@last, passing, tests)
    and every steps in 0..@waiting { is_allowed(nth_guard(@last, steps, tests), passing, tests) }
}

spec fn is_allowed(test: Int, passing: Set<Text>, tests: [Test]) -> Bool {
  is_allowed_by(test, passes(guard_of(test, tests), passing, tests), tests)
}

pub spec fn Chain.names(self, test: Int, tests: [Test]) -> Bool {
  @next == test or any steps in 0..@waiting { nth_guard(@last, steps, tests) == test }
}

// Its tests exist, and following guards from the last leads to `next`.
pub spec fn Chain.is_sound(self, tests: [Test]) -> Bool {
  @next < tests.size and @last < tests.size and nth_guard(@last, @waiting, tests) == @next
}

// No checked test has more guards to follow than there are checked tests.
spec fn checked_guards_end(is_checked: [Bool], tests: [Test]) -> Bool {
  every at, test in tests {
    if is_checked.get(at) == true {
      guards_end(test.name, tests, is_checked.count(is_it => is_it))
    }
  }
}
