// Plans and evaluates formulas over long chains of guards, where there's never a choice of test.
import checkorder { Formula, Strategy, Test }
import tasks

fn check(is_right: Bool, what: Str) {
  if not is_right { panic("wrong {what}") }
}

fn cpu(limit: Duration) -> tasks.Limits { tasks.Limits { cpu: :total(limit) } }

fn plan_in_time(formula: Formula, tests: [Test]) -> Strategy {
  tasks.isolated(limits: cpu(20s), () => checkorder.plan(formula, tests))
}

// The names of the tests that run, in order, and the answer.
fn evaluate_in_time(strategy: Strategy, passing: Set<Text>) -> (List<Text>, Bool) {
  tasks.isolated(limits: cpu(1s), () => {
    var ran = List<Text>()
    answer = strategy.evaluate(name => {
      ran.push(name)
      passing.has(name)
    })

    (ran, answer)
  })
}

fn check_first_match_list() {
  var tests = List<Test>(), allowing = List<Formula>()
  for at in 0..10_000 {
    guard: Text? = if at == 0 { none } else { "{at - 1}" }
    tests.push(Test { name: "{at}", cost: 1.0, chance: 0.0001, guard, guard_must_fail: true })
    if at % 4 != 0 { allowing.push(:test("{at}")) }
  }

  strategy = plan_in_time(:any_of(allowing), tests)
  check((strategy.expected_cost.amount() / 6_321.39 - 1.0).abs() <= 0.01, "expected cost")
  check(strategy.worst_cost.amount() == 10_000.0, "worst cost")

  names = tests.map(test => test.name)
  check(evaluate_in_time(strategy, Set.of(["2229"])) == (copy names[..2_230], true), "run to 2229")
  check(evaluate_in_time(strategy, Set.of(["2228"])) == (copy names[..2_229], false), "run to 2228")
  check(evaluate_in_time(strategy, Set()) == (names, false), "run to the end")
}

fn main() { check_first_match_list() }
