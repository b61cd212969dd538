// Plans one large formula with the default limits, and prints its costs. test/full_size.py runs it.
import checkorder { Formula, Strategy, Test }
import random
import ../tests/helpers { alike, named }

fn negated(tests: [Test]) -> List<Formula> { named(tests).map(part => Formula.not(part)) }

fn plan_guard_chain() -> Strategy {
  var tests = alike(2_000, 0.99)
  for at in 1..tests.size { tests[at].guard = "{at - 1}" }
  checkorder.plan(:all_of(named(tests)), tests)
}

// Each test runs only if the one before has failed, and the answer is whether they all do.
fn plan_failing_guard_chain() -> Strategy {
  var tests = alike(2_000, 0.01)
  for at in 1..tests.size {
    tests[at] = Test { ..tests[at], guard: "{at - 1}", guard_must_fail: true }
  }

  checkorder.plan(:all_of(negated(tests)), tests)
}

fn plan_wide_nots() -> Strategy {
  tests = alike(10_000)
  checkorder.plan(:any_of(negated(tests)), tests)
}

fn plan_group(needed: Int, count: Size) -> Strategy {
  tests = alike(count)
  checkorder.plan(:at_least(needed, named(tests)), tests)
}

// The slow test waits until the majority has passed, so the majority stays nested until then.
fn plan_nested_majority() -> Strategy {
  votes = alike(5_000)
  slow = Test { name: "slow", cost: 100.0, chance: 0.999 }
  checkorder.plan(:all_of([:at_least(2_500, named(votes)), :test("slow")]), votes + [slow])
}

// The last `not_count` of each clause's six tests are negated.
fn plan_tangle(not_count: Int) -> Strategy {
  var rng = random.new(1)
  clauses = List.filled_by(100, _ => {
    Formula.all_of(List.filled_by(6, at => {
      test = Formula.test("{rng.below(50)}")
      if at < 6 - not_count { test } else { :not(test) }
    }))
  })

  checkorder.plan(:any_of(clauses), alike(50))
}

fn main() -> u8 {
  strategy = match Env.args() {
    ["guard-chain"] => plan_guard_chain()
    ["wide"] => plan_group(1, 10_000)
    ["majority"] => plan_group(500, 1_000)
    ["nested-majority"] => plan_nested_majority()
    ["tangle"] => plan_tangle(0)
    ["failing-guard-chain"] => plan_failing_guard_chain()
    ["wide-nots"] => plan_wide_nots()
    ["tangle-with-nots"] => plan_tangle(3)
    else => return 2
  }

  Console.print("{strategy.expected_cost}")
  Console.print("{strategy.worst_cost}")

  Console.print("{strategy.evaluate(_ => true)} {strategy.evaluate(_ => false)}")
  0
}
