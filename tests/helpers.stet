// What the tests, the scripts and the benchmark all use to build a formula and watch it run. It
// isn't a .tests file, since a script can't import one.
import checkorder { Cost, Formula, Limits, Strategy, Test }

pub fn coin(name: Str, guard: Text? = none) -> Test { Test { name, cost: 1.0, chance: 0.5, guard } }

// Tests that differ only in their names, which are `prefix` and a number from 0.
pub fn alike(count: Size, chance: F64 = 0.5, cost: F64 = 1.0, prefix: Str = "") -> List<Test> {
  List.filled_by(count, at => Test { name: "{prefix}{at}", cost, chance })
}

// Tests that are numbered from 1, each of which costs its number.
pub fn rising(count: Size) -> List<Test> {
  List.filled_by(count, at => Test { ..coin("{at + 1}"), cost: F64(at + 1) })
}

// A part for each of the tests.
pub fn named(tests: [Test]) -> List<Formula> { tests.map(test => Formula.test(test.name)) }

pub fn plan_all_of(tests: [Test], limits: Limits = Limits {}) -> Strategy {
  checkorder.plan(:all_of(named(tests)), tests, limits)
}

// The names of the tests that run, in order, and the answer.
pub fn trace_run(strategy: Strategy, passing: Set<Text>) -> (List<Text>, Bool) {
  var ran = List<Text>()
  answer = strategy.evaluate(name => {
    ran.push(name)
    passing.has(name)
  })

  (ran, answer)
}

// Whether the cost says that it's exact, and differs from `amount` by at most this fraction of it.
pub fn is_exactly(cost: Cost, amount: F64, tolerance: F64 = 1e-9) -> Bool {
  cost is :exact(known) and (known - amount).abs() <= tolerance * amount
}
