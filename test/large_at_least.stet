// Plans and evaluates an at-least of many different tests.
import checkorder { Cost, Formula, Strategy, Test }
import ./timed { check, evaluate_in_time, plan_in_time }

fn coins(count: Size) -> List<Test> {
  List.filled_by(count, at => Test { name: "{at}", cost: 1.0, chance: 0.5 })
}

fn plan_group(needed: Int, tests: [Test]) -> Strategy {
  plan_in_time(:at_least(needed, tests.map(test => Formula.test(test.name))), tests)
}

// The costs have to be exact, and if all the tests pass, just the first that are needed may run.
fn check_group(needed: Size, tests: [Test], expected: F64, worst: F64) {
  strategy = plan_group(needed, tests)
  check(
    strategy.expected_cost is :exact(cost) and (cost / expected - 1.0).abs() <= 1e-12,
    "expected cost",
  )

  check(strategy.worst_cost == :exact(worst), "worst cost")
  names = tests.map(test => test.name)
  check(evaluate_in_time(strategy, Set.of(names)) == (copy names[..needed], true), "run")
}

fn main() {
  check_group(50, coins(10_000), 100.0, 10_000.0)
  check_group(100, coins(5_000), 200.0, 5_000.0)

  rising = List.filled_by(20_000, at => Test { name: "{at + 1}", cost: F64(at + 1), chance: 0.5 })
  check_group(3, rising, 24.0, 200_010_000.0)

  // A majority of 50,000 coins takes 49,822 tosses on average.
  majority = plan_group(25_000, coins(50_000))
  check(
    majority.expected_cost is :about(cost) and (cost / 49_822.0 - 1.0).abs() <= 0.01,
    "estimate",
  )
  check(majority.worst_cost == :at_most(50_000.0), "bound")
}
