# checkorder

A filter often combines quick checks with slow lookups, and the order that they run in makes a large difference. This package finds an order that reaches the answer at low expected cost. You give it a formula over independent tests, each with a cost and a chance of passing. It returns a strategy, which picks each test from the results so far.

## Planning and evaluating

Add the package to a Stet project with `stet add PATH/TO/checkorder local/checkorder`. Then plan once, and evaluate each item.

```stet
import local/checkorder { Formula, Test }

fn main() {
  tests: List<Test> = [
    Test { name: "new sender", cost: 4.0, chance: 0.5 },
    Test { name: "has link", cost: 1.0, chance: 0.25 },
    Test { name: "link is listed", cost: 40.0, chance: 0.5, guard: "has link" },
    Test { name: "reads as spam", cost: 100.0, chance: 0.25 },
  ]

  is_spam = Formula.all_of([
    :test("new sender"),
    :any_of([:test("reads as spam"), :test("link is listed")]),
  ])

  // Plan once.
  strategy = checkorder.plan(is_spam, tests)
  Console.print("expected {strategy.expected_cost}, worst {strategy.worst_cost}")

  // Then evaluate each message. The closure runs the test that it's given the name of.
  answer = strategy.evaluate(name => {
    Console.print("checking {name}")
    name != "reads as spam"
  })

  Console.print("spam: {answer}")
}
```
```text
expected 53.25, worst 145
checking new sender
checking has link
checking link is listed
spam: true
```

A test's cost can be in any unit, and its chance is from 0 to 1. A formula is `:test(name)`, `:all_of(parts)`, `:any_of(parts)`, `:at_least(count, parts)` or `:not(part)`. A test that's named twice, even once under a not, is still one test.

`evaluate` calls your closure for each test that it needs. For a loop of your own, `strategy.start()` returns a `Run`. Its `next()` is `:check(name)` or `:answer(answer)`, and `record(passed)` gives it that test's result.

**Costs.** `expected_cost` and `worst_cost` are each `:exact(amount)`, `:about(amount)` or `:at_most(amount)`, and `.amount()` gives the number alone. A result that you gave no chance still counts as possible, so its test is run if the answer depends on it, and the worst cost includes it.

**The best strategy.** `plan` searches for the lowest expected cost, and `strategy.is_known_best` says whether it found that within its [limits](#large-formulas). A strategy that isn't known to be best may miss that the answer is already certain, as in "a or not a", and pay for tests that can't change it.

**Guards.** A test with a `guard` waits for that test to pass, or with `guard_must_fail: true`, to fail. Its chance is its chance from then. If the guard gives the other result, or can't run itself, the test can't run. It then counts as failed, so its not is true. But it hasn't run and failed, so no test behind it runs, of either kind. A guard needn't be in the formula, may serve tests of both kinds, and may have a guard of its own.

**Ties.** In the search, an expected cost ties with the lowest if it's above it by at most one part in a trillion, so that neither rounding nor the unit decides. A tie goes to the lowest worst cost, with the same margin, and then to the test that's first in what's left of the formula.

**Refusals.** `plan` fails with a `PlanError` in these cases:
- A name is unknown, or is given to two tests.
- A cost is negative or not finite, or the costs add up to over half of the largest float.
- A chance is outside 0 to 1.
- Guards form a cycle.
- The formula is nested more than 10,000 deep, or more than a lower `Limits.nesting`. Each not is one level, even where two cancel out.

**A web page has less stack,** so plan there with `checkorder.plan(formula, tests, Limits { nesting: 1_000 })`. A deeper formula is then refused with `:too_deep`. Without that limit, one that's a few thousand deep panics.

### Several tests in one round trip

Where the wait is mostly the trip, `evaluate_in_batches` asks for up to a given number of tests at once. Your closure gets their names, and returns their results in that order.

```stet
import local/checkorder { Formula, Test }

fn main() {
  tests: List<Test> = [
    Test { name: "active", cost: 1.0, chance: 0.75 },
    Test { name: "paid", cost: 2.0, chance: 0.75 },
    Test { name: "in stock", cost: 4.0, chance: 0.75 },
    Test { name: "deliverable", cost: 8.0, chance: 0.75 },
  ]

  can_ship = Formula.all_of(tests.map(test => Formula.test(test.name)))
  strategy = checkorder.plan(can_ship, tests)

  answer = strategy.evaluate_in_batches(3, names => {
    Console.print("looking up {names.join(", ")}")
    names.map(name => name != "paid")
  })

  Console.print("can ship: {answer}")
}
```
```text
looking up active, paid, in stock
can ship: false
```

A batch begins with the first test that the strategy needs and has no result for. It goes on with the tests that would come next if each gave its likelier result, which is to pass if its chance is 0.5 or more. A result from an earlier batch is followed in place of the likelier one, and takes no room. The batch ends when it's full, where the strategy would have its answer, or before a test whose guard is in the same batch.

A result is used only when the strategy reaches its test, so **a batch may hold tests that aren't needed,** as "in stock" wasn't here. The reported costs are those of running one test at a time, and batches can cost more than `worst_cost`.

## What's proved

These hold for every strategy, whether you use `evaluate`, `evaluate_in_batches` or a `Run`:
- The answer is the one that evaluating the whole formula gives, whatever the tests that didn't run would have said.
- No test runs twice in one evaluation.
- A guarded test runs only after its guard has run and given the result that it needs. In batches, that's in an earlier batch.
- If you use a closure, the evaluation fails just when that does, and asks for nothing after that.
- No batch is empty, or larger than the size. A size below 1 counts as 1.

These are proved for a `Run`, and only tested for `evaluate`, which is a loop over one. They don't hold for batches. Costs are floats, so your own total may differ by rounding.
- An `:exact` expected cost is what you get by following every branch, and weighing each by its chance.
- An `:exact` worst cost is that of the costliest branch.
- No run costs more than the worst cost, whether that's `:exact` or `:at_most`.
- A strategy that `is_known_best` runs no test, not even a free one, once the answer is certain.

These hold for any input and any limits:
- `plan` refuses just what's listed under Refusals, and accepts everything else.
- Planning and running always end, if your closure does. The proof doesn't say how soon.
- They panic only if your closure panics, the stack or memory runs out, or you make one of two mistakes that are checked on every call. One is to call `record` on a run that has its answer. The other is to return the wrong number of results for a batch, which never leads to an answer.

The proofs about your closure stop at the line that calls it, and cover closures that just return or fail. One that itself evaluates a strategy is only tested.

## What's only tested

Many of the tests draw random formulas with repeats, nots and both kinds of guard, and compare the package with a slow, plain model. These are only tested:
- A strategy that `is_known_best` is as cheap as any other, apart from ties. That's tried on up to 13 tests, and on 7 with each limit just under, at and just over what the plan needs.
- Batches hold the tests that are described above, in that order. That's tried on up to 10,000 tests.
- Ties are broken as they would be in exact arithmetic, and in any unit.
- The same input gives the same strategy and costs, even where they're sampled.
- The not of a formula runs the same tests in the same order, at the same costs.
- A test that the formula neither names nor needs as a guard is never run.
- Each refusal gives the right `PlanError` and message.
- The stack has room for the deepest formula that's allowed. A web page's limit is tried in a simulated browser, and not in a real one.
- Checking 200,000 tests' guards, or choosing among 150,000 tests, takes seconds at most. So do long chains of guards, large at-leasts, and batches with many wrong guesses. Eight large plans each take at most 130 MB and a minute.

What the next section adds is only tested too. Its times, its sizes in memory and its errors in large samples were measured by hand.

## Large formulas

Planning goes as far as its two `Limits` on size allow. Both are 1,000,000 by default.

1. **The search** tries every next test in every partly evaluated formula. `search_size` is usually enough for about 14 tests, or fewer if they're often repeated.
2. **The ratio rule** takes over where the search hasn't reached. It runs the test that pays least for its chance of settling the formula. It has no margin for ties, so rounding can decide them.
3. **A table** holds the strategy's steps, which makes runs very quick and the costs exact. A strategy `is_known_best` if the search finished and the table fitted in `table_size`.
4. **With no table,** as can happen with many repeated tests or hundreds of nested ones, each run applies the ratio rule as it goes, even if the search had finished. The expected cost is then `:about` the mean of some simulated runs. The worst cost is `:at_most` the cost of all the formula's tests and guards.

To tell whether one at-least fits in a table, take the number of passes or of failures that would settle it, whichever is smaller, and multiply by its number of tests. By default it fits up to about 250,000, or 500,000 if the tests are all alike. So "at least 50 of 10,000" has exact costs, and "25,000 of 50,000" gets an estimate. So can a smaller one in which many unlike tests tie on cost over chance of failing. A larger `table_size` takes exact costs further, for more memory.

### How good the ratio rule is

It gives the best order for a single and, or or at-least of different, unguarded tests, with or without nots, unless a cost divided by a chance is too large for a float. **On other formulas nothing limits how much more than the best it can cost.** It can even cost more than going through the formula as it's written.

It allows for a repeated test or guard being paid for once, but not for the parts that share it passing or failing together, or ruling each other out. So write a shared test once where you can, as in `shared and (a or b or …)`. That's quicker to plan, too.

| Formula | Its expected cost |
|-|-|
| 500 random nested ones of 10 tests | 2.3% over the best on average, and twice the best at worst |
| 500 more, with guards and 5 repeats | 4% over on average, and 6.6 times the best at worst |
| The same 500, with nots and with guards that have to fail | The best for half, and at most 28% over for nine in ten. Four are over ten times the best, and one of those could have been free |
| Any of 20 or 200 rules that each need their own test and a shared one that rarely passes | The same as running the shared test first |
| 800 random ones with 10 to 60 rules that share a test or a guard, and one unrelated test | Under 10% more than with that test written once, on average, and 6.6 times as much at worst |

### How good a sampled cost is

Runs are simulated in cohorts, from 1,000 cohorts for a small formula down to one for a huge one. A cohort follows 10,000 runs for as long as they're left with at most three different formulas, and one in 1,000 of them after that. With 20 tests, the figure is within 2% of the real cost. Where the runs stay together, as in a long chain of guards, even one cohort is within 1%.

**A formula that names tests a few thousand times may get only ten or twenty separate runs, even with no repeats.** If much of its cost is in a test that only some runs reach, the figure can be several times too high, or miss that test altogether. "At least 1,045 of 2,000 coin tosses, and then a test that costs a million" is reported as about 102,000, and really costs 25,000. It can be far too high with no costly test, too: "a gate that passes once in 500, and at least 5,000 of 10,000 coin tosses", where each test costs 1, is reported as about 167, and really costs 21. Even the largest sample can miss a costly test that's very rarely reached.

### Time and memory

A small formula is planned at once, and one of thousands of different tests usually in a few seconds at most. One that's nested 10,000 deep takes six. With the default limits these take up to some 150 MB. Nots and guards that have to fail add nothing to a formula's size, and little to its time.

| Formula | Planning | One evaluation |
|-|-|-|
| An or of 50,000 tests, or at least 50 of 10,000 | 0.1 s | Up to 1 ms, from its table |
| At least 25,000 of 50,000 | 0.1 s | 2 ms |
| A first-match list of 10,000 tests, each guarded by the one before failing | 1 s | 0.25 s, if they all run |
| All of 5,000 tests that are each guarded by the one before | 0.2 s | 60 ms, if they all pass |
| Any of 1,000 rules of ten tests, and at least 2,500 of 5,000 more | 9 s | 0.3 to 0.6 s |
| A tangle that names tests 10,000 times | 4 s | 40 ms |
| A tangle that names 5,000 tests a million times in all | 80 s and 450 MB | 3 s, for 17 tests |

The limits don't cover time, or the copies of the formula itself. Each step that's planned takes time in proportion to the formula that's left, and up to ten times as much if that has repeats. **With no table, each evaluation pays that again for every test that it runs.** Two kinds of formula are spared most of that, but **ones that are nearly the same can still take minutes:**
- **One at-least of different, unguarded tests,** with or without nots. That holds behind other tests too, if every run that gets that far is left with the same group. But "at least 50 of 10,000" with one test written twice takes 85 s to plan. A group that has nested parts, or that runs while other parts wait, is as slow or slower.
- **A chain of guards that never leaves a choice of test.** A step then takes no time for the guards that are still to come. But the or of a first-match list of 2,000 and one costly test with no guard takes 15 s to plan and as long to evaluate. That grows with the cube of its length.

Batches look ahead, which takes steps too. With a table that's little: 4 ms for all of an or of 50,000 tests. With no table, a long evaluation in batches usually takes two to four times as long as one test at a time. It takes more in these cases:
- **The answer comes early,** since the first batch still looks ahead for its whole size. Take the and of 20 tests and at least 10,000 of 20,000 more, where the first test fails. That takes 0.1 ms singly, and 16 ms at size 100 or more. If the at-least is of 10,000 pairs, it takes 0.4 ms singly, 60 ms at size 100, and 3 s at the largest size.
- **Many guesses are wrong.** If every one of the 1,000 rules above fails, its 1,000 batches of up to 100 take 3 s in all. A batch jumps over the kept results that an earlier one went through, if it's left with the same formula. Otherwise it steps through them again. For those jumps, an evaluation may keep a few dozen copies of what's left of the formula.

## Running the demo and the tests

From the package's folder, `stet run demo/main.stet` plans a spam filter, prints its strategy as a tree, and evaluates two messages. `stet test` runs the tests, and `stet prove` proves the claims. A change has to pass `stet prove --thorough` and `stet test --thorough --scripts`.

| Where | What it holds |
|-|-|
| The .tests files at the top | Each tests the module of the same name, and can see inside it. model.tests is the slow model. |
| tests/ | These test the package as a user would, with a file for each topic. The shared helpers are in helpers.stet and checks.tests. |
| test/ | These scripts run large formulas in built programs, and in a web page, to check time, memory and stack. They run only with `--scripts`. |
| bench/ | These are the programs that scripts in test/ have to time in an optimized build. |
| slow/ | These scripts take over a minute, so run them by hand, from the package's folder. |
