// Checks a caller's tests, and numbers them. The rest of the package knows a test by its position.
import ./chain { Chain, guards_allow, is_unguarded }
import ./formula { PlanError, Test, are_valid, have_different_names, is_possible, total_cost }
import ./guards { Guards }

pub type Catalog {
  pub readonly tests: List<Test>,
  positions: Map<Text, Size>,
  pub readonly guards: Guards,
}
  claim @guards.is_for(@tests)
  claim have_different_names(@tests)
  claim every position, test in @tests { @positions.get(test.name) == position }
  claim every name, position in @positions {
    position < @tests.size and @tests[position].name == name
  }

pub fn Catalog.new(tests: [Test]) -> Catalog fails PlanError {
  claim succeeds == are_valid(tests)
  claim if succeeds { identical(result.tests, tests) }

  var positions = Map<Text, Size>(), total = 0.0
  for position, test in tests {
    invariant every i in 0..position { positions.get(tests[i].name) == i }
    invariant every name, i in positions { i < position and tests[i].name == name }
    invariant identical(total, total_cost(tests[..position]))

    if not (test.cost.is_finite() and test.cost >= 0.0) { fail :bad_cost(test.name) }
    if not 0.0 <= test.chance <= 1.0 { fail :bad_chance(test.name) }
    prove if positions.get(test.name) is some(earlier) {
      earlier < position and tests[earlier].name == test.name
    }

    if positions.has(test.name) { fail :duplicate_test(test.name) }
    positions[test.name] = position
    total += test.cost
  }

  // No run costs more than the total. Doubling it leaves room for rounding.
  if not (2.0 * total).is_finite() { fail :costs_overflow }

  // A bad guard is refused even on a test that the formula doesn't use.
  guards = Guards(tests.map(test => positions.get(try test.guard)), tests)
  Catalog { tests, positions, guards }
}

pub fn Catalog.chain_to(self, name: Str) -> Chain fails PlanError {
  proved require are_valid(@tests)
  claim succeeds == any test in @tests { test.name == name }
  claim if succeeds {
    result.is_sound(@tests) and is_unguarded(result.next, @tests)
  }

  claim every passing: Set<Text> {
    if succeeds and is_possible(passing, @tests) {
      result.holds(passing, @tests) == passing.has(name)
    }
  }

  chain = @guards.chain_to(@positions.get(name) else fail :unknown_test(name))
  prove every passing: Set<Text> {
    if is_possible(passing, @tests) { chain.holds(passing, @tests) == passing.has(name) }
  } by {
    guards_allow(chain.last, chain.waiting, passing, @tests)
  }

  chain
}
