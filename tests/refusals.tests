// What `plan` refuses, and how that reads when it's printed.
import checkorder { Formula, Limits, Test }
import ./checks { has_costs }
import ./helpers { coin }

const too_deep = "the formula is nested more than 10000 deep, or more than its limits allow"

fn refusal(formula: Formula, tests: [Test], limits: Limits = Limits {}) -> Text? {
  _ = checkorder.plan(formula, tests, limits) catch e { return "{e}" }
  none
}

test "a refusal names the test at fault" {
  expect refusal(:test("a"), [coin("a"), coin("a")]) == `two tests are named "a"`
  expect refusal(:test("z"), [coin("a")]) == `no test is named "z"`
  expect refusal(:test("a"), [Test { ..coin("a"), cost: -1.0 }])
    == `the cost of "a" has to be finite, and 0 or more`

  expect refusal(:test("a"), [Test { ..coin("a"), chance: 1.5 }])
    == `the chance of "a" has to be from 0 to 1`

  expect refusal(:test("a"), [coin("a", "a")]) == `the guards of "a" go round in a circle`
}

test "a test that the formula doesn't name still counts toward the costs' total" {
  (a, b) = (Test { ..coin("a"), cost: 8e307 }, Test { ..coin("b"), cost: 1e307 })
  expect has_costs(checkorder.plan(:test("a"), [a]), 8e307, 8e307)
  expect refusal(:test("a"), [a, b]) == "the tests' costs are too large to add up"
}

test "a nesting limit of 0 allows a group only if it's empty" {
  limits = Limits { nesting: 0 }
  expect checkorder.plan(:all_of([]), [coin("a")], limits).start().next() == :answer(true)
  expect refusal(:all_of([:test("a")]), [coin("a")], limits) == too_deep
}

test "a nesting limit below 0 refuses every formula" {
  formula: Formula = each(:test("a"), :all_of([]))
  expect refusal(formula, [coin("a")], Limits { nesting: each(-1, Int.min_value()) }) == too_deep
}
