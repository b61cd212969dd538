// Checks a caller's tests, and numbers them. The rest of the package knows a test by its position.
import ./chain { Chain, is_guarded_by, is_unguarded }
import ./formula {
  PlanError, Test, are_valid, can_run, guards_end, have_different_names, is_possible, total_cost,
}
import ./guards { Guards }

pub type Catalog {
  pub readonly tests: List<Test>,
  positions: Map<Text, Size>,
  pub readonly guards: Guards,
}
  claim @guards.is_for(@tests)
  claim have_different_names(@tests)
  claim every position, test in @tests { @positions.get(test.name) == position }
  claim every name, position in @positions {
    position < @tests.size and @tests[position].name == name
  }

pub fn Catalog.new(tests: [Test]) -> Catalog fails PlanError {
  claim succeeds == are_valid(tests)
  claim if succeeds { identical(result.tests, tests) }

  var positions = Map<Text, Size>(), total = 0.0
  for position, test in tests {
    invariant every i in 0..position { positions.get(tests[i].name) == i }
    invariant every name, i in positions { i < position and tests[i].name == name }
    invariant identical(total, total_cost(tests[..position]))

    if not (test.cost.is_finite() and test.cost >= 0.0) { fail :bad_cost(test.name) }
    if not 0.0 <= test.chance <= 1.0 { fail :bad_chance(test.name) }
    prove if positions.get(test.name) is some(earlier) {
      earlier < position and tests[earlier].name == test.name
    }

    if positions.has(test.name) { fail :duplicate_test(test.name) }
    positions[test.name] = position
    total += test.cost
  }

  // No run costs more than the total. Doubling it leaves room for rounding.
  if not (2.0 * total).is_finite() { fail :costs_overflow }

  guards = Guards(tests.map(test => positions.get(try test.guard)), tests)
  catalog = Catalog { tests, positions, guards }

  // A bad guard is refused even on a test that the formula doesn't use.
  catalog.check_guards()
  catalog
}

// Follows each test's guards, but only as far as a test that's already been checked.
fn Catalog.check_guards(self) fails PlanError {
  claim succeeds == every test in @tests { guards_end(test.name, @tests, @tests.size) }

  var is_checked = List.filled(@tests.size, false)
  for position, test in @tests {
    invariant is_checked.size == @tests.size and checked_guards_end(is_checked, @tests)

    // Each test in `waiting` is guarded by the one after it, and the last by `next`.
    var next = position, waiting = List<Size>()
    while not is_checked[next] and @tests[next].guard is some(guard) {
      invariant next < @tests.size and (waiting.first() else next) == position
      invariant every at, guarded in waiting {
        is_guarded_by(guarded, waiting.get(at + 1) else next, @tests)
      }

      invariant guards_end(test.name, @tests, @tests.size)
        == guards_end(@tests[next].name, @tests, @tests.size - waiting.size)

      if waiting.size >= @tests.size { fail :guard_cycle(test.name) }
      waiting.push(next)
      next = @position_of(guard)
    }

    is_checked[next] = true
    for at, guarded in reverse waiting {
      invariant is_checked[waiting.get(at) else next]

      is_checked[guarded] = true
    }
  }
}

pub fn Catalog.chain_to(self, name: Str) -> Chain fails PlanError {
  proved require are_valid(@tests)
  claim succeeds == any test in @tests { test.name == name }
  claim if succeeds {
    result.is_sound(@tests) and is_unguarded(result.next, @tests)
  }

  claim every passing: Set<Text> {
    if succeeds and is_possible(passing, @tests) {
      result.holds(passing, @tests) == passing.has(name)
    }
  }

  last = @position_of(name)
  var chain = Chain { next: last, last }
  while @tests[chain.next].guard is some(guard) {
    invariant guards_end(@tests[chain.next].name, @tests, @tests.size - chain.waiting)
    invariant every passing: Set<Text> {
      if is_possible(passing, @tests) and passing.has(name) {
        chain.holds(passing, @tests)
          and can_run(@tests[chain.next].name, passing, @tests, @tests.size - chain.waiting)
      }
    }

    decreases @tests.size - chain.waiting

    chain.waiting += 1
    chain.next = @position_of(guard)
  }

  chain
}

fn Catalog.position_of(self, name: Str) -> Size fails PlanError {
  @positions.get(name) else fail :unknown_test(name)
}

// No checked test has more guards to follow than there are checked tests.
spec fn checked_guards_end(is_checked: [Bool], tests: [Test]) -> Bool {
  every at, test in tests {
    if is_checked.get(at) == true {
      guards_end(test.name, tests, is_checked.count(is_it => is_it))
    }
  }
}
