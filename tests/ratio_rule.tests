// How far the ratio rule is from the best strategy. README.md quotes these figures.
import checkorder { Formula, Limits, Test }
import random { Rng }
import ../model { Problem }
import ./helpers { alike, is_exactly, named }

test "the ratio rule is the best order for one group of unguarded tests" (seed: Int) {
  tests = model.random_problem(seed, 7).tests.map(test => Test { ..test, guard: none })
  for count in 1..=tests.size {
    formula = Formula.at_least(count, named(tests))
    guessed = checkorder.plan(formula, tests, Limits { search_size: 0 })
    expect is_exactly(guessed.expected_cost, checkorder.plan(formula, tests).expected_cost.amount())
  }
}

test "the ratio rule is still the best order for one group, whichever of it is negated" (
  seed: Int,
) {
  tests = model.random_problem(seed, 7).tests.map(test => Test { ..test, guard: none })
  for count in 1..=tests.size {
    group = Formula.at_least(count, named(tests))
    formula = Problem { formula: group, tests }.with_failures(seed).formula
    guessed = checkorder.plan(formula, tests, Limits { search_size: 0 })
    expect is_exactly(guessed.expected_cost, checkorder.plan(formula, tests).expected_cost.amount())
  }
}

// The ratio rule's expected cost, over the lowest.
fn excess(problem: Problem) -> F64 {
  best = checkorder.plan(problem.formula, problem.tests)
  expect best.is_known_best
  guessed = checkorder.plan(problem.formula, problem.tests, Limits { search_size: 0 })
  (cost, lowest) = (guessed.expected_cost.amount(), best.expected_cost.amount())
  if cost == lowest { 1.0 } else { cost / lowest }
}

fn mean_and_most(problems: [Problem]) -> (F64, F64) {
  excesses = problems.map(excess)
  (excesses.sum() / F64(excesses.size), excesses.max() else panic("there's a problem"))
}

test "it's usually near the best, on random nested formulas with no repeats or guards" {
  set_time_limit(120s)
  var problems = List.filled_by(500, seed => model.dense_problem(seed, 10, 0))
  for edit problem in problems {
    for edit test in problem.tests { test.guard = none }
  }

  (mean, most) = mean_and_most(problems)
  expect mean <= 1.025 and most <= 2.1
}

test "it's usually near the best, on random nested formulas with repeats and guards" {
  set_time_limit(120s)
  (mean, most) = mean_and_most(List.filled_by(500, seed => model.dense_problem(seed, 10, 5)))
  expect mean <= 1.04 and most <= 6.6
}

test "it's usually near the best with nots and guards that have to fail, too" {
  set_time_limit(120s)
  problems = List.filled_by(500, seed => model.dense_problem(seed, 10, 5).with_failures(seed))

  // A mean would be infinite, since one of these is free at best, and the ratio rule pays for it.
  excesses = problems.map(excess)
  expect excesses.count(times => times > 1.0) <= 250 and excesses.count(times => times > 1.28) <= 50
  expect excesses.count(times => times > 10.0) <= 4 and excesses.count(times => times > 53.0) <= 1
}

// Any of `count` rules, each of which needs a test like `own`, and `shared`. Returns the expected
// costs of that as it stands, and with `shared` taken out in front.
fn shared_test_costs(count: Size, own: Test, shared: Test) -> (Text, Text) {
  owns = alike(count, own.chance, own.cost)
  parts = named(owns)
  repeated = Formula.any_of(parts.map(part => Formula.all_of([part, :test(shared.name)])))
  factored = Formula.all_of([:any_of(parts), :test(shared.name)])
  tests = owns + [shared]
  (rounded_cost(repeated, tests), rounded_cost(factored, tests))
}

fn rounded_cost(formula: Formula, tests: [Test]) -> Text {
  checkorder.plan(formula, tests).expected_cost.amount().to_fixed(2)
}

test "a test that many rules share is worth as much as if it were written once" {
  set_time_limit(120s)
  own = Test { name: "own", cost: 2.0, chance: 0.1 }
  shared = Test { name: "shared", cost: 5.0, chance: 0.05 }
  expect shared_test_costs(20, own, shared) == ("5.88", "5.88")
}

test "that holds however many rules share the test" {
  set_time_limit(120s)
  own = Test { name: "own", cost: 1.0, chance: 0.001 }
  shared = Test { name: "shared", cost: 2.0, chance: 0.001 }
  expect shared_test_costs(200, own, shared) == ("2.18", "2.18")
}

// From 1 to 1,000, with each order of magnitude as likely as the next.
fn random_scale(edit rng: Rng) -> F64 { F64(1_000).pow(rng.float()) }

// It may be all but certain, either way.
fn random_chance(edit rng: Rng) -> F64 {
  rare = 1.0 / random_scale(edit rng)
  if rng.chance(0.5) { rare } else { 1.0 - rare }
}

type Sharing = or_of_ands | and_of_ors | two_of_ands | common_guard

// Draws rules that share a test, and returns what the ratio rule pays for them, over what it pays
// for the same condition with that test written once. The test may be worth running first or last.
fn cost_of_repeating(sharing: Sharing, seed: Int) -> F64 {
  var rng = random.new(seed)
  chance = random_chance(edit rng)
  owns = List.filled_by(rng.between(10, 60), at => {
    Test { name: "{at}", cost: 1.0 + rng.float(), chance }
  })

  var others = ["shared", "its guard", "unrelated"].map(name => {
    Test { name, cost: random_scale(edit rng) / 10.0, chance: random_chance(edit rng) }
  })

  if rng.chance(0.3) { others[0].guard = "its guard" }
  (parts, shared) = (named(owns), Formula.test("shared"))
  ands = parts.map(part => Formula.all_of([part, shared]))
  ors = parts.map(part => Formula.any_of([part, shared]))
  (repeated, once): (Formula, Formula) = match sharing {
    :or_of_ands => (:any_of(ands), :all_of([:any_of(parts), shared]))
    :and_of_ors => (:all_of(ors), :any_of([:all_of(parts), shared]))
    :two_of_ands => (:at_least(2, ands), :all_of([:at_least(2, parts), shared]))
    :common_guard => (:any_of(parts), :all_of([:any_of(parts), shared]))
  }

  guard: Text? = if sharing is :common_guard { "shared" } else { none }
  needed = rng.between(1, 2)
  ratio_rule_cost(
    :at_least(needed, [repeated, :test("unrelated")]),
    owns.map(test => Test { ..test, guard }) + others,
  ) / ratio_rule_cost(:at_least(needed, [once, :test("unrelated")]), owns + others)
}

fn ratio_rule_cost(formula: Formula, tests: [Test]) -> F64 {
  checkorder.plan(formula, tests, Limits { search_size: 0 }).expected_cost.amount()
}

test "repeating a test usually costs little more than writing it once" {
  sharing = each(Sharing.all)
  excesses = List.filled_by(200, seed => cost_of_repeating(sharing, seed))
  expect excesses.sum() / 200.0 <= 1.1
  expect excesses.count(times => times > 2.0) <= 3 and excesses.all(times => times <= 6.7)
}
