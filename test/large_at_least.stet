// Plans and evaluates an at-least of many different tests.
import checkorder { Cost, Formula, Strategy, Test }
import random
import ./timed { check, evaluate_in_time, plan_in_time }
import ../tests/helpers { alike, is_exactly, named, rising }

fn plan_group(needed: Int, tests: [Test]) -> Strategy {
  plan_in_time(:at_least(needed, named(tests)), tests)
}

// The costs have to be exact, and if all the tests pass, just the first that are needed may run.
fn check_group(needed: Size, tests: [Test], expected: F64, worst: F64) {
  strategy = plan_group(needed, tests)
  check(is_exactly(strategy.expected_cost, expected, 1e-12), "expected cost")
  check(strategy.worst_cost == :exact(worst), "worst cost")
  names = tests.map(test => test.name)
  check(evaluate_in_time(strategy, Set.of(names)) == (copy names[..needed], true), "run")
}

// Draws 20,000 tests, of which few, many or nearly all are needed. Some have round figures, which
// tie, some are under a not, and the group may wait behind another test.
fn check_drawn_group(seed: Int) {
  var rng = random.new(seed), tests = List<Test>(), parts = List<Formula>()
  var passing = Set<Text>.of(["gate"]), true_count = 0
  round_chance = F64(rng.below(3)) / 2.0
  for at in 0..20_000 {
    cost = if rng.chance(round_chance) { F64(rng.below(4)) } else { rng.float() }
    chance = if rng.chance(round_chance) { F64(rng.below(5)) / 4.0 } else { rng.float() }
    tests.push(Test { name: "{at}", cost, chance })

    (is_negated, passes) = (rng.chance(0.3), rng.chance(chance))
    parts.push(if is_negated { :not(:test("{at}")) } else { :test("{at}") })
    if passes { passing.add("{at}") }
    true_count += Int(passes != is_negated)
  }

  few = rng.between(1, 12)
  needed = [few, rng.between(1, 20_000), 20_001 - few][seed.floor_mod(3)]
  var formula = Formula.at_least(needed, parts), answer = true_count >= needed
  if rng.chance(0.5) { (formula, answer) = (:not(formula), not answer) }
  if rng.chance(0.5) { formula = :all_of([:test("gate"), formula]) }

  strategy = plan_in_time(formula, tests + [Test { name: "gate", cost: 0.0, chance: 0.5 }])

  // Where nearly all are needed, ties can leave too many different formulas for a table.
  must_fit = needed <= 12 or (needed >= 19_989 and round_chance == 0.0)
  check(strategy.expected_cost is :exact(_) or not must_fit, "costs of drawn group {seed}")
  check(evaluate_in_time(strategy, passing).1 == answer, "answer of drawn group {seed}")
}

fn main() {
  for seed in 0..18 { check_drawn_group(seed) }

  check_group(50, alike(10_000), 100.0, 10_000.0)
  check_group(100, alike(5_000), 200.0, 5_000.0)
  check_group(3, rising(20_000), 24.0, 200_010_000.0)

  // A majority of 50,000 coins takes 49,822 tosses on average.
  majority = plan_group(25_000, alike(50_000))
  check(
    majority.expected_cost is :about(cost) and (cost / 49_822.0 - 1.0).abs() <= 0.01,
    "estimate",
  )
  check(majority.worst_cost == :at_most(50_000.0), "bound")
}
