// Next tests whose expected costs are the same, but for rounding.
import checkorder { Cost, Formula, Strategy, Test }

// "(a and b) or (not a and c)", with these costs.
fn plan_choice(a: F64, b: F64, c: F64) -> Strategy {
  tests: List<Test> = [
    Test { name: "a", cost: a, chance: 0.2 },
    Test { name: "b", cost: b, chance: 0.2 },
    Test { name: "c", cost: c, chance: 0.5 },
  ]

  formula =
    Formula.any_of([:all_of([:test("a"), :test("b")]), :all_of([:not(:test("a")), :test("c")])])
  checkorder.plan(formula, tests)
}

fn is_exactly(cost: Cost, amount: F64) -> Bool {
  cost is :exact(known) and (known - amount).abs() <= 1e-14 * amount
}

test "a tie goes to the lower worst cost, however it rounds" {
  (a, b, c) = each((2.0, 1.0, 2.0), (20.0, 10.0, 20.0), (0.2, 0.1, 0.2))
  strategy = plan_choice(a, b, c)
  expect strategy.start().next() == :check("a") and strategy.is_known_best
  expect is_exactly(strategy.expected_cost, 3.8 * b) and is_exactly(strategy.worst_cost, 4.0 * b)
}

test "a small saving is no tie, in any unit" {
  (c, unit) = (each(1.999, 2.0 - 1e-10), each(1.0, 1e-200, 1e200))
  strategy = plan_choice(2.0 * unit, unit, c * unit)
  expect strategy.start().next() == :check("c")
  expect is_exactly(strategy.expected_cost, (c + 1.8) * unit)
  expect is_exactly(strategy.worst_cost, (c + 3.0) * unit)
}
