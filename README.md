# checkorder

Plans how to evaluate a condition whose tests have different costs and odds, so that the answer is reached at low expected cost. You give it a formula of and, or, not and at-least-so-many over independent tests. It gives you a strategy that picks each test from the results so far, with that strategy's expected and worst costs.

Add it to a Stet project with `stet add PATH/TO/checkorder local/checkorder`.

```stet
import local/checkorder { Formula, Test }

fn main() {
  tests: List<Test> = [
    Test { name: "new sender", cost: 4.0, chance: 0.5 },
    Test { name: "has link", cost: 1.0, chance: 0.25 },
    Test { name: "link is listed", cost: 40.0, chance: 0.5, guard: "has link" },
    Test { name: "reads as spam", cost: 100.0, chance: 0.25 },
  ]

  is_spam = Formula.all_of([
    :test("new sender"),
    :any_of([:test("reads as spam"), :test("link is listed")]),
  ])

  // Plan once.
  strategy = checkorder.plan(is_spam, tests)
  Console.print("expected {strategy.expected_cost}, worst {strategy.worst_cost}")

  // Then evaluate each message. The closure runs the test that it's given the name of.
  answer = strategy.evaluate(name => {
    Console.print("checking {name}")
    name != "reads as spam"
  })

  Console.print("spam: {answer}")
}
```
```text
expected 53.25, worst 145
checking new sender
checking has link
checking link is listed
spam: true
```

demo/main.stet is a longer program, which also prints its strategy as a tree.

## Depending on a test failing

`:not` goes around any formula, and `guard_must_fail` makes a test wait for its guard to fail. This filter blocks an address that's on the list for its kind, and isn't on the allow list.

```stet
import local/checkorder { Formula, Test }

fn main() {
  tests: List<Test> = [
    Test { name: "v4", cost: 1.0, chance: 0.75 },
    Test { name: "old list", cost: 20.0, chance: 0.25, guard: "v4" },
    Test { name: "new list", cost: 60.0, chance: 0.5, guard: "v4", guard_must_fail: true },
    Test { name: "allowed", cost: 16.0, chance: 0.125 },
  ]

  is_blocked = Formula.all_of([
    :any_of([:test("old list"), :test("new list")]),
    :not(:test("allowed")),
  ])

  strategy = checkorder.plan(is_blocked, tests)
  Console.print("expected {strategy.expected_cost}, worst {strategy.worst_cost}")

  answer = strategy.evaluate(name => {
    Console.print("checking {name}")
    name == "new list"
  })

  Console.print("blocked: {answer}")
}
```
```text
expected 36, worst 77
checking v4
checking new list
checking allowed
blocked: true
```

A test that's both plain and under a not is still one test. It's run and paid for once, and its chance is its chance of passing.

The answer can be certain while the formula still names tests, as in "a or not a", or "old list and new list". A strategy that `is_known_best` allows for that, and then runs nothing more, not even a free test. A result that you gave no chance still counts as possible, so its test is run if the answer depends on it, and the worst cost includes it. **A strategy that isn't known to be best may miss such a certainty,** and pay for tests that can't change its answer.

## Several tests in one round trip

Where the wait is mostly the trip, `evaluate_in_batches` asks for several tests at once. Your closure gets their names, and returns their results in that order.

```stet
import local/checkorder { Formula, Test }

fn main() {
  tests: List<Test> = [
    Test { name: "active", cost: 1.0, chance: 0.75 },
    Test { name: "paid", cost: 2.0, chance: 0.75 },
    Test { name: "in stock", cost: 4.0, chance: 0.75 },
    Test { name: "deliverable", cost: 8.0, chance: 0.75 },
  ]

  can_ship = Formula.all_of(tests.map(test => Formula.test(test.name)))
  strategy = checkorder.plan(can_ship, tests)

  answer = strategy.evaluate_in_batches(3, names => {
    Console.print("looking up {names.join(", ")}")
    names.map(name => name != "paid")
  })

  Console.print("can ship: {answer}")
}
```
```text
looking up active, paid, in stock
can ship: false
```

A batch begins with the first test that the strategy needs and has no result for. It goes on with the tests that would come next if each gave its likelier result, which is to pass if its chance is 0.5 or more. A result from an earlier batch is followed in place of the likelier one, and takes no room. The batch ends when it's full, where the strategy would have its answer, or before a test whose guard is in the same batch. So a guarded test still runs only after its guard has allowed it.

A result is used only when the strategy reaches its test, so **a batch may hold tests that turn out not to be needed,** as "in stock" wasn't here. The reported costs, and the promise that a best strategy stops once the answer is certain, remain those of running one test at a time. The tests in an evaluation's batches can add up to more than `worst_cost`.

## The calls

| Name | What it is |
|-|-|
| `Test { name, cost, chance, guard, guard_must_fail }` | A cost in any unit, a chance of passing from 0 to 1, and optionally the name of a test that has to pass first, or with `guard_must_fail: true`, to fail first |
| `Formula` | `:test(name)`, `:all_of(parts)`, `:any_of(parts)`, `:at_least(count, parts)` or `:not(part)` |
| `plan(formula, tests, limits)` | Returns a `Strategy`. `limits` is optional |
| `strategy.evaluate(passes)` | Calls `passes` with the name of each test that it needs, and returns the answer. If `passes` fails, so does the evaluation |
| `strategy.evaluate_in_batches(size, results_of)` | Calls `results_of` with the names of up to `size` tests at a time, and returns the same answer. A size below 1 counts as 1. If `results_of` fails, so does the evaluation |
| `strategy.start()` | Returns a `Run`, for a loop of your own. `run.next()` is `:check(name)` or `:answer(answer)`, and `run.record(passed)` gives it that test's result |
| `strategy.expected_cost`, `strategy.worst_cost` | Each is a `Cost`: `:exact(amount)`, `:about(amount)` or `:at_most(amount)`. `.amount()` is the number alone |
| `strategy.is_known_best` | Whether the search finished and its table fitted, so that no strategy has a lower expected cost, ties aside, and no test runs once the answer is certain |

**Guards.** A guarded test runs only after its guard has run and given the result that it needs, and its chance is its chance from then. If the guard gives the other result, or can't run itself, the test can't run. It then counts as failed, so its not is true. But it hasn't run and failed, so no test behind it runs, of either kind. A guard needn't be in the formula, may serve tests of both kinds, and may have a guard of its own.

**Ties.** The search takes the next test with the lowest expected cost. A cost that's above the lowest by at most one part in a trillion (1e-12) ties with it, so that neither rounding nor the unit decides. A tie goes to the lowest worst cost, with the same margin, and then to the test that's first in what's left of the formula. The ratio rule has no such margin, so there rounding can decide.

**Refusals.** `plan` fails with a `PlanError` if a name is unknown or is given to two tests, a cost is negative or not finite, a chance is outside 0 to 1, guards form a cycle, the costs' total is over half of the largest float, or the formula is nested more than 10,000 deep, or more than a lower `Limits.nesting`. Each not is one level, even where two of them cancel out.

**In a web page,** the stack has no room for 10,000 levels, so plan with `checkorder.plan(formula, tests, Limits { nesting: 1_000 })`. A deeper formula is then refused with `:too_deep`, which the page can catch. Without that limit, one that's a few thousand deep panics.

## Large formulas

Planning goes as far as its two `Limits` on size allow. Both are 1,000,000 by default.

1. **Search.** It tries every next test in every partly evaluated formula, and finds the lowest expected cost. `search_size` is usually enough for about 14 tests, or fewer if they're often repeated.
2. **The ratio rule.** Where the search hasn't reached, it runs the test that pays least for its chance of settling the formula. The costs that are reported are still exact.
3. **No table.** A strategy is normally written out as a table, which makes a run very quick. If that would exceed `table_size`, as it can with many repeated tests or with hundreds of nested ones, each run applies the ratio rule as it goes, even if the search had finished. The expected cost is then `:about` the mean of some simulated runs. The worst cost is `:at_most` the cost of all the formula's tests and guards.

**When one at-least has exact costs.** Take the number of its tests that have to pass, or the number of failures that would settle it if that's smaller, and multiply by the number of tests. With the default `table_size`, the costs are exact up to about 250,000, or 500,000 if the tests are all alike. So they are for "at least 50 of 10,000", and "25,000 of 50,000" gets an estimate. So can a smaller one in which many unlike tests tie on cost over chance of failing. A larger `table_size` takes exact costs further, for more memory.

### How good the ratio rule is

It's the best order for a single and, or or at-least of different, unguarded tests, whether or not they or the group are negated, unless a cost divided by a chance is too large for a float. **On other formulas nothing limits how much more than the best it can cost.** It allows for a repeated test or guard being paid for once, but not for the parts that share it passing or failing together, or ruling each other out.

| Formula | Its expected cost |
|-|-|
| 500 random nested ones of 10 tests | 2.3% over the best on average, and twice the best at worst |
| 500 more, with guards and 5 repeats | 4% over on average, and 6.6 times the best at worst |
| The same 500, with nots and with guards that have to fail | The best for half, and at most 28% over for nine in ten. Four are over ten times the best, and one of those could have been free |
| Any of 20 or 200 rules that each need their own test and a shared one that rarely passes | The same as running the shared test first |
| 800 random ones with 10 to 60 rules that share a test or a guard, and one unrelated test | Under 10% more than with that test written once, on average, and 6.6 times as much at worst |

So in a large formula, write a shared test once where you can, as in `shared and (a or b or …)`. That's quicker to plan, too.

### How good a sampled cost is

Runs are simulated in cohorts, from 1,000 of them for a small formula down to one for a huge one. A cohort follows 10,000 runs for as long as they're left with at most three different formulas, and one in 1,000 of them after that.

- With formulas of 20 tests, the tests find it within 2% of the real cost.
- Where the runs stay together, as in a long chain of guards, they find even one cohort within 1%.
- **A formula that names tests a few thousand times may get only ten or twenty separate runs, even with no repeats.** If much of its cost is in a test that only some runs reach, the figure can be several times too high, or miss that test altogether. "At least 1,045 of 2,000 coin tosses, and then a test that costs a million" is reported as about 102,000, and really costs 25,000.
- Even the largest sample can miss a costly test that's very rarely reached.

### Time and memory

A small formula is planned at once, and one of thousands of different tests usually in a few seconds at most. One that's nested 10,000 deep takes six. With the default limits these take up to some 150 MB. Nots and guards that have to fail add nothing to a formula's size, and little to its time.

| Formula | Planning | One evaluation |
|-|-|-|
| An or of 50,000 tests, or at least 50 of 10,000 | 0.1 s | Up to 1 ms, from its table |
| At least 25,000 of 50,000 | 0.1 s | 2 ms |
| A first-match list of 10,000 tests, each guarded by the one before failing | 1 s | 0.25 s, if they all run |
| All of 5,000 tests that are each guarded by the one before | 0.2 s | 60 ms, if they all pass |
| Any of 1,000 rules of ten tests, and at least 2,500 of 5,000 more | 9 s | 0.3 to 0.6 s |
| A tangle that names tests 10,000 times | 4 s | 40 ms |
| A tangle that names 5,000 tests a million times in all | 80 s and 450 MB | 3 s, for 17 tests |

The limits don't cover time, or the copies of the formula itself. Each step that's planned takes time in proportion to the formula that's left, and up to ten times as much if that has repeats. **With no table, each evaluation pays that again for every test that it runs.** Two kinds of formula are spared most of that, but **ones that are nearly the same can still take minutes:**
- **One at-least of different, unguarded tests,** with or without nots. That holds behind other tests too, if every run that gets that far is left with the same group. But "at least 50 of 10,000" with one test written twice takes 85 s to plan. A group that has nested parts, or that runs while other parts wait, is as slow or slower.
- **A chain of guards that never leaves a choice of test.** A step then takes no time for the guards that are still to come. But a first-match list of 2,000, or else one costly test with no guard, takes 15 s to plan and as long to evaluate. That grows with the cube of its length.

Batches look ahead, which takes steps too. With a table that's little: 4 ms for all of an or of 50,000 tests. With no table, a long evaluation in batches usually takes two to four times as long as one test at a time. It takes more in these cases:
- **The answer comes early,** since the first batch still looks ahead for its whole size. Take the and of 20 tests and at least 10,000 of 20,000 more, where the first test fails. That takes 0.1 ms singly, and 16 ms at size 100 or more. If the at-least is of 10,000 pairs, it takes 0.4 ms singly, 60 ms at size 100, and 3 s at the largest size.
- **Many guesses are wrong.** If every one of the 1,000 rules above fails, its 1,000 batches of up to 100 take 3 s in all. A batch jumps over the kept results that an earlier one went through, if it's left with the same formula. Otherwise it steps through them again. For those jumps, an evaluation may keep a few dozen copies of what's left of the formula.

## What's proved

These hold for every strategy that `plan` returns, with nots and either kind of guard.

Whether you use `evaluate`, `evaluate_in_batches` or a `Run`:
- The answer is the one that evaluating the whole formula gives, whatever the tests that didn't run would have said.
- No test runs twice in one evaluation.
- A guarded test runs only after its guard has run and given the result that it needs. In batches, that's in an earlier batch.

If you use a closure, the evaluation fails just when the closure does, and asks for nothing after that.

In batches of any size:
- No batch is empty, or larger than the size. A size below 1 counts as 1.
- The wrong number of results never leads to an answer. That's checked on every batch.

In a `Run`:
- An `:exact` expected cost is the real one: what you get by following every branch, and weighing each by its chance.
- An `:exact` worst cost is that of the costliest branch.
- No run costs more than the worst cost, whether that's `:exact` or `:at_most`.
- A strategy that `is_known_best` runs no test once the answer is certain.

For `evaluate`, which is a loop over a `Run`, those four are only tested. **They don't hold for batches.** Costs are floats, so your own total may differ by rounding.

For any input and any limits:
- `plan` refuses just what's listed under Refusals, and accepts everything else.
- Planning and running always end, if your closure does. The proof doesn't say how soon.
- They panic only if your closure panics or returns the wrong number of results, you call `record` on a run that has its answer, or the stack or memory runs out.

The proofs about your closure stop at the one line that calls it, and were made for closures that just return or fail. One that itself evaluates a strategy is only tested.

## What's only tested

Random formulas with repeats, nots and both kinds of guard are compared with a plain model (model.tests). These are only tested:
- A strategy that `is_known_best` is as cheap as the best of all strategies. That's tried on up to 13 tests, and on 7 with each limit just under, at and just over what the plan needs.
- Which tests a batch holds, and in what order. The model for that is in tests/batches.tests, and test/large_batches.stet tries 10,000 tests.
- The ratio rule is the best on a single group, and costs what its table above says.
- The not of a formula runs the same tests in the same order, at the same costs.
- A test that the formula neither names nor needs as a guard is never run.
- The same input gives the same strategy and costs, even where they're sampled.
- A sampled cost is near the real one for 20 tests or a chain of guards.
- The default search is enough for 14 tests, and costs are exact whenever the table fits.
- An `:at_most` cost is no more than that of the formula's tests and guards.
- Which `PlanError` a refusal gives.
- How ties are broken. That's compared with exact arithmetic, and across units of cost (tests/ties.tests).
- A large at-least runs its tests in the ratio rule's order (ranking.tests).
- The stack has room for a formula that's nested 10,000 deep, or 1,000 deep in a web page. The page is tried in the simulated browser (test/web_page.sh), and not in a real one.
- Checking 200,000 tests' guards, or choosing among 150,000 tests, takes seconds at most.
- Long chains of guards, large at-leasts and batches with many wrong guesses take seconds at most (the scripts in test/).
- Eight large plans each take at most 130 MB and a minute (test/full_size.py). The other figures for time and memory, and the error of a large formula's sample, were measured by hand.

Calling `record` on a run that has its answer is caught at run time, by a panic. So is returning the wrong number of results for a batch.
