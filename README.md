# checkorder

Plans how to evaluate a condition whose tests have different costs and odds, so that the answer is reached at low expected cost. You give it a formula of and, or and at-least-so-many over independent tests. It gives you a strategy that picks each test from the results so far, with that strategy's expected and worst costs.

Add it to a Stet project with `stet add PATH/TO/checkorder local/checkorder`.

```stet
import local/checkorder { Formula, Test }

fn main() {
  tests: List<Test> = [
    Test { name: "new sender", cost: 4.0, chance: 0.5 },
    Test { name: "has link", cost: 1.0, chance: 0.25 },
    Test { name: "link is listed", cost: 40.0, chance: 0.5, guard: "has link" },
    Test { name: "reads as spam", cost: 100.0, chance: 0.25 },
  ]

  is_spam = Formula.all_of([
    :test("new sender"),
    :any_of([:test("reads as spam"), :test("link is listed")]),
  ])

  // Plan once.
  strategy = checkorder.plan(is_spam, tests)
  Console.print("expected {strategy.expected_cost}, worst {strategy.worst_cost}")

  // Then evaluate each message. The closure runs the test that it's given the name of.
  answer = strategy.evaluate(name => {
    Console.print("checking {name}")
    name != "reads as spam"
  })

  Console.print("spam: {answer}")
}
```
```text
expected 53.25, worst 145
checking new sender
checking has link
checking link is listed
spam: true
```

demo/main.stet is a longer program, which also prints its strategy as a tree.

## The calls

| Name | What it is |
|-|-|
| `Test { name, cost, chance, guard }` | A cost in any unit, a chance of passing from 0 to 1, and optionally the name of a test that has to pass first |
| `Formula` | `:test(name)`, `:all_of(parts)`, `:any_of(parts)` or `:at_least(count, parts)` |
| `plan(formula, tests, limits)` | Returns a `Strategy`. `limits` is optional |
| `strategy.evaluate(passes)` | Calls `passes` with the name of each test that it needs, and returns the answer. If `passes` fails, so does the evaluation |
| `strategy.start()` | Returns a `Run`, for a loop of your own. `run.next()` is `:check(name)` or `:answer(answer)`, and `run.record(passed)` gives it that test's result |
| `strategy.expected_cost`, `strategy.worst_cost` | Each is a `Cost`: `:exact(amount)`, `:about(amount)` or `:at_most(amount)`. `.amount()` is the number alone |
| `strategy.is_known_best` | Whether the search finished, so that no strategy has a lower expected cost |

**Guards.** A guarded test counts as failed if its guard fails, and its chance is its chance once the guard has passed. A guard needn't be in the formula, and may have a guard of its own.

**Refusals.** `plan` fails with a `PlanError` if a name is unknown or is given to two tests, a cost is negative or not finite, a chance is outside 0 to 1, guards form a cycle, the costs' total is too large for a float, or the formula is nested more than 10,000 deep.

## Large formulas

Planning goes as far as its two `Limits` allow. Both are 1,000,000 by default, which takes up to some 130 MB.

1. **Search.** It tries every next test in every partly evaluated formula, and finds the lowest expected cost. `search_size` is usually enough for about 14 tests.
2. **The ratio rule.** Where the search hasn't reached, it runs the test that pays least for its chance of settling the formula. That's still the best order for a single and, or or at-least of different, unguarded tests. On random nested formulas of 10 to 18 tests it cost 1% to 7% more than the best on average, and about twice as much in the worst case that was seen. The costs that are reported are still exact.
3. **No table.** A strategy is normally written out as a table, which makes a run very quick. If that would exceed `table_size`, as it can with many repeated tests or with hundreds of nested ones, each run applies the ratio rule as it goes. The expected cost is then `:about` the mean of 10 to 10,000 simulated runs, which can miss a costly test that's very rarely reached. The worst cost is `:at_most` the cost of all the formula's tests and guards.

A small formula is planned at once, and a large one usually in a second or two. "At least 500 of 1,000" takes about ten.

## What's proved

For every strategy that `plan` returns, however it was found, and through both `evaluate` and `Run`:
- The answer is the one that evaluating the whole formula gives, whatever the tests that didn't run would have said.
- No test runs twice in one evaluation.
- A guarded test runs only after its guard has passed.

For `evaluate`, the proofs end at a one-line function that calls your closure.

## What's only tested

Random formulas with repeats and guards are run on every combination of results, and compared with a plain model (model.tests). These are only tested:
- `plan` accepts all valid input and refuses the rest, and planning and running end without a panic.
- The exact costs are the strategy's real costs, up to rounding, and the others are near them or above them as they say.
- A finished search is as cheap as the best of all strategies, and so is the ratio rule on a single group.

Calling `record` on a run that has its answer is caught at run time, by a panic.
