// Plans and evaluates formulas over long chains of guards, where there's never a choice of test.
import checkorder { Formula, Test }
import random
import ../test/timed { check, evaluate_in_time, plan_in_time }

fn check_first_match_list() {
  var tests = List<Test>(), allowing = List<Formula>()
  for at in 0..10_000 {
    guard: Text? = if at == 0 { none } else { "{at - 1}" }
    tests.push(Test { name: "{at}", cost: 1.0, chance: 0.0001, guard, guard_must_fail: true })
    if at % 4 != 0 { allowing.push(:test("{at}")) }
  }

  strategy = plan_in_time(:any_of(allowing), tests)
  check((strategy.expected_cost.amount() / 6_321.39 - 1.0).abs() <= 0.01, "expected cost")
  check(strategy.worst_cost.amount() == 10_000.0, "worst cost")

  names = tests.map(test => test.name)
  check(evaluate_in_time(strategy, Set.of(["2229"])) == (copy names[..2_230], true), "run to 2229")
  check(evaluate_in_time(strategy, Set.of(["2228"])) == (copy names[..2_229], false), "run to 2228")
  check(evaluate_in_time(strategy, Set()) == (names, false), "run to the end")
}

// Draws a chain with both kinds of guard, where the result that ends it may lead to one more test.
// They're listed and grouped in any order.
fn check_drawn_chain(seed: Int) {
  var rng = random.new(seed), tests = List<Test>(), passing = Set<Text>()
  side_chance = F64(seed % 3) / 2.0
  for at in 0..4_000 {
    guard: Text? = if at == 0 { none } else { "{at - 1}" }
    must_pass = rng.chance(0.5)
    chance = if must_pass { 0.9999 } else { 0.0001 }
    test = Test { name: "{at}", cost: rng.float(), chance, guard }
    tests.push(Test { ..test, guard_must_fail: not passing.has("{at - 1}") })
    if must_pass { passing.add(test.name) }
    if rng.chance(side_chance) {
      tests.push(Test { ..test, name: "side {at}", guard: test.name, guard_must_fail: must_pass })
    }
  }

  // Each part is true if the chain runs to its end, so the answer isn't known before that.
  rng.shuffle(edit tests)
  parts = tests.map(test => {
    if passing.has(test.name) { Formula.test(test.name) } else { Formula.not(:test(test.name)) }
  })

  groups = parts.chunks(rng.between(10, 100)).map(group => Formula.all_of(group))
  (ran, answer) = evaluate_in_time(plan_in_time(:all_of(groups), tests), passing)
  check(answer and ran == List.filled_by(4_000, at => "{at}"), "run of drawn chain {seed}")
}

fn main() {
  for seed in 0..6 { check_drawn_chain(seed) }
  check_first_match_list()
}
