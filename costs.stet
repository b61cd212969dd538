// What it costs to follow a strategy.
import ./catalog { Catalog }
import ./decisions { Link, Place, Table, height }
import ./formula { Test, are_valid }
import ./residual { Residual }

// A cost, and how well it's known.
pub type Cost = exact(F64) | about(F64) | at_most(F64)

Cost is Shown {
  fn text(self) -> Text {
    match self {
      :exact(amount) => "{amount}"
      :about(amount) => "about {amount}"
      :at_most(amount) => "at most {amount}"
    }
  }
}

// The number alone, whether or not it's exact.
pub fn Cost.amount(self) -> F64 {
  match self {
    :exact(amount) | :about(amount) | :at_most(amount) => amount
  }
}

// The costs from some point in a strategy to its answer.
pub data Costs { expected: F64 = 0.0, worst: F64 = 0.0 }

// The costs of running a test, and then carrying on from its result.
pub fn starting_with(test: Test, if_passed: Costs, if_failed: Costs) -> Costs {
  Costs {
    expected: test.cost
      + test.chance * if_passed.expected
      + (1.0 - test.chance) * if_failed.expected,
    worst: test.cost + max(if_passed.worst, if_failed.worst),
  }
}

pub fn of_table(steps: Table, first: Link, tests: [Test]) -> Costs {
  proved require steps.is_for(tests) and steps.state_at(first) is not none
  claim are_costs_from(first, result, steps, tests)

  var lower = List<List<Costs>>()
  for at, layer in steps.layers {
    invariant lower.size == at
    invariant every done, row in lower {
      row.size == steps.layers[done].size and every index, costs in row {
        are_costs_from(:step(Place { layer: done, index }), costs, steps, tests)
      }
    }

    lower.push(layer.map(step => {
      starting_with(tests[step.test], from(step.if_passed, lower), from(step.if_failed, lower))
    }))
  }

  from(first, lower)
}

fn from(link: Link, layers: [List<Costs>]) -> Costs {
  match link {
    :settled(_) => Costs {}
    :step(place) => layers[place.layer][place.index]
  }
}

// The cost of running every test that the formula names, and their guards, once each.
pub fn of_every_test(residual: Residual, catalog: Catalog) -> F64 {
  proved require are_valid(catalog.tests) and residual.is_sound(catalog.tests)
  claim is_bound(result, residual, catalog.tests)

  var needed = List.filled(catalog.tests.size, false), total = 0.0
  add_tests(residual, catalog, edit needed)
  for at, test in catalog.tests {
    invariant total >= 0.0 and is_bound_among(catalog.tests[..at], total, residual, catalog.tests)

    if needed[at] { total += test.cost }
  }

  total
}

fn add_tests(residual: Residual, catalog: Catalog, edit needed: [Bool]) {
  proved require residual.is_sound(catalog.tests) and needed.size == catalog.tests.size
  claim every test, is_needed in needed {
    is_needed == ((old needed)[test] or residual.names(test, catalog.tests))
  }

  match residual {
    :chain(chain) | :not_chain(chain) => {
      var rest = chain
      needed[rest.next] = true
      while rest.waiting > 0 {
        invariant rest.is_sound(catalog.tests)
          and rest.last == chain.last
          and rest.waiting <= chain.waiting

        rest = catalog.guards.rest_of(rest)
        needed[rest.next] = true
      }
    }
    :at_least(_, parts) | :fewer_than(_, parts) => for part in parts {
      add_tests(part, catalog, edit needed)
    }
  }
}

// What follows defines the terms that the claims use. proved.stet ties them to what runs do.

pub spec fn expected_from(link: Link, steps: Table, tests: [Test]) -> F64 {
  decreases height(link)

  step = steps.step_from(link) else return 0.0
  test = tests.get(step.test) else return 0.0
  test.cost
    + test.chance * expected_from(step.if_passed, steps, tests)
    + (1.0 - test.chance) * expected_from(step.if_failed, steps, tests)
}

pub spec fn worst_from(link: Link, steps: Table, tests: [Test]) -> F64 {
  claim if are_valid(tests) { result >= 0.0 }
  decreases height(link)

  step = steps.step_from(link) else return 0.0
  test = tests.get(step.test) else return 0.0
  test.cost
    + max(worst_from(step.if_passed, steps, tests), worst_from(step.if_failed, steps, tests))
}

spec fn are_costs_from(link: Link, costs: Costs, steps: Table, tests: [Test]) -> Bool {
  identical(costs.expected, expected_from(link, steps, tests))
    and identical(costs.worst, worst_from(link, steps, tests))
}

// What the tests with these names cost, added in the order of `tests`.
pub spec fn cost_of(names: [Text], tests: [Test]) -> F64 {
  last = tests.last() else return 0.0
  others = cost_of(names, tests[..tests.size - 1])
  if names.has(last.name) { others + last.cost } else { others }
}

// Whether no choice among the formula's tests costs more than `bound`.
pub spec fn is_bound(bound: F64, residual: Residual, tests: [Test]) -> Bool {
  is_bound_among(tests, bound, residual, tests)
}

// The same, counting only `first_tests`, which `tests` starts with.
spec fn is_bound_among(first_tests: [Test], bound: F64, residual: Residual, tests: [Test]) -> Bool {
  every names: List<Text> {
    if every at, test in first_tests {
      if names.has(test.name) { residual.names(at, tests) }
    } {
      0.0 <= cost_of(names, first_tests) <= bound
    }
  }
}
