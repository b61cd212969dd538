import random
import ./formula { Formula, Test }
import ./residual as residuals
import ./tests/helpers { named }

const tests: List<Test> = [
  Test { name: "likely", cost: 2.0, chance: 0.9 },
  Test { name: "even", cost: 3.0, chance: 0.5 },
  Test { name: "unlikely", cost: 4.0, chance: 0.1 },
  Test { name: "slow", cost: 900.0, chance: 0.5 },
  Test { name: "guarded", cost: 900.0, chance: 0.5, guard: "unlikely" },
  Test { name: "certain", cost: 0.1, chance: 1.0 },
]

fn first_test(formula: Formula) -> Text {
  :open(residual) = residuals.start(formula, Catalog(tests)) else panic("the formula is open")
  tests[next_test(residual, Catalog(tests))].name
}

const three: List<Formula> = [:test("likely"), :test("even"), :test("unlikely")]

test "an and starts with a likely failure, and an or with a likely pass" {
  expect first_test(:all_of(three)) == "unlikely"
  expect first_test(:any_of(three)) == "likely"
}

test "a majority starts with a test that's needed either way" {
  expect first_test(:at_least(2, three)) == "even"
}

test "a test that can't settle the formula waits, however cheap it is" {
  expect first_test(:all_of([:test("certain"), :test("slow")])) == "slow"
}

test "brackets don't hide a good test behind a slow one" {
  expect first_test(:all_of([:test("even"), :all_of([:test("slow"), :test("unlikely")])]))
    == "unlikely"
  expect first_test(:any_of([:test("even"), :any_of([:test("slow"), :test("likely")])])) == "likely"
}

test "a guard runs early if it may settle the formula alone, and otherwise with its test" {
  expect first_test(:all_of([:test("even"), :test("guarded")])) == "unlikely"
  expect first_test(:any_of([:test("guarded"), :test("even")])) == "even"
}

test "a chain is weighed by the result that each of its tests needs" {
  chained: List<Test> = [
    Test { name: "a", cost: 1.0, chance: 0.75 },
    Test { name: "b", cost: 2.0, chance: 0.25, guard: "a" },
    Test { name: "c", cost: 8.0, chance: 0.125, guard: "b", guard_must_fail: true },
  ]

  catalog = Catalog(chained)
  outlook = chain_outlook(catalog.chain_to("c"), catalog, Repeats.ignored())
  expect outlook.cost == 1.0 + 0.75 * (2.0 + 0.75 * 8.0)
  expect outlook.pass_chance == 0.75 * 0.75 * 0.125
}

test "a group's cost counts only the parts that it reaches" {
  coin = Outlook {
    first_test: 0,
    cost: 1.0,
    pass_chance: 0.5,
    confirm_ratio: 2.0,
    refute_ratio: 2.0,
  }

  expect evaluate_in_order(1, [coin, coin, coin])
    == Forecast { cost: 1.75, pass_chance: 0.875, fail_chance: 0.125 }
  expect evaluate_in_order(2, [coin, coin, coin])
    == Forecast { cost: 2.5, pass_chance: 0.5, fail_chance: 0.5 }
  expect evaluate_in_order(3, [coin, coin, coin])
    == Forecast { cost: 1.75, pass_chance: 0.125, fail_chance: 0.875 }
}

test "a wide group's estimate is near its real cost and chances" (seed: Int) {
  var rng = random.new(seed)
  kind = each("even", "mixed", "certain")
  parts = List.filled_by(200, first_test => {
    pass_chance = match kind {
      "even" => 0.5
      "mixed" => rng.float()
      else => F64(rng.below(2))
    }

    Outlook { first_test, cost: rng.float(), pass_chance, confirm_ratio: 0.0, refute_ratio: 0.0 }
  })

  count = rng.between(most_tallies + 1, parts.size - most_tallies)
  exact = evaluate_in_order(count, parts)
  estimate = estimate_in_order(count, parts)
  expect (estimate.cost / exact.cost - 1.0).abs() <= 0.001
  expect (estimate.pass_chance - exact.pass_chance).abs() <= 0.005
  expect (estimate.fail_chance - exact.fail_chance).abs() <= 0.005
}

test "choosing a test takes about as long as reading the formula, whatever its groups need" {
  // The limits and the sampler count on that. Work that grew with the square of the formula's size
  // would run out of time.
  var rng = random.new(each(0..3))
  many =
    List.filled_by(150_000, at => Test { name: "{at}", cost: rng.float(), chance: rng.float() })
  var parts = named(many)
  if each(false, true) {
    for at in 0..parts.size by 3 { parts[at] = :test("{rng.below(100)}") }
  }

  while parts.size > 1 {
    group = parts.split_off(parts.size - rng.between(2, parts.size))
    parts.insert(0, :at_least(rng.between(1, group.size), group))
  }

  :open(residual) = residuals.start(parts[0], Catalog(many)) else panic("the formula is open")
  expect residual.ready_tests().has(next_test(residual, Catalog(many)))
}
