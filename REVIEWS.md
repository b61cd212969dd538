# Reviews

## 2027-01-08, at 38afb78

One bug, which is about time. No wrong answer, wrong exact cost or panic was found. Below, a test is given as (cost, chance), the limits are the defaults, and times are from `stet build`.

### Bug: one evaluation in batches takes minutes
- **Input.** The and of two parts. One is any of 1,000 rules, each the and of ten tests of its own, all (1, 0.5). The other is at least 2,500 of 5,000 more tests, all (100, 0.5). Call `evaluate_in_batches` with size 100, and a closure that answers at once. Every rule's tests fail, and the other 5,000 pass and fail by turns.
- **Right answer.** False, in seconds. `evaluate` takes 0.4 s, and size 10 takes 4 s for the same number of trips.
- **What it did.** False, after **155 s** of its own work, in 1,000 trips. With results drawn at the stated chances it took 157 s, against 0.7 s for `evaluate`. Such runs are common: in 38% of them, no rule passes.
- README.md warns of this kind of slowness, with a figure of 15 s. It's counted as a bug because it reaches minutes with the default limits, true chances, and no repeats or guards. That strategy has no table.

### Named gaps, for the owner to decide
- **Batches can cost far more than one test at a time.** In the input above they ask for tests that cost 509,900, where `evaluate` pays 1,000, and they save no trip. That follows the ticket's rule. Should a caller be able to limit what a batch costs?
- **With no table, batches often take more than README.md's "two to four times as long" when the answer comes early.** The and of 20 tests (1, 0.75) and at least 10,000 of 20,000 more (1, 0.5), where all fail, takes 0.2 ms in `evaluate`, 41 ms at size 100 and 2 s at the largest size. Should the README say so?
- **A sampled cost can be far off in either direction.** "At least k of 2,000 tests (1, 0.5), and one that costs a million" is reported as about 101,900 for k = 1,045, against some 25,000, and about 1,900 for k = 1,060, against some 5,800. Is `:about` warning enough?
- **Past the search's limit, a test that can't matter may be paid for.** With a (100, 0.5), "(a or not a) and 20 tests (1, 0.999)" costs 119.8, where 19.8 would do. It rightly says that it isn't known to be best.
- **A guard ends its batch** (the open question in NOTES.md). The and of ten likely tests, each with a likely guard of its own, took 11 trips at size 100. Asking for all the guards first would take two.

### What else was tried, from separate projects that added the package
- 12,000 random formulas of up to seven tests, against a brute-force model that shares no code with the project. They had repeats, nots, both kinds of guard, empty groups, extreme counts, ties, free tests, chances of 0 and 1, and costs from 1e-300 to 1e300. The search and the table were on, off and cut short. Every branch's answer and guards, the exact costs, the bounds, best strategies and each batch's contents agreed, at sizes from -5 to the largest.
- Majorities, scored rules, tangles and guard chains of 300 to 50,000 tests, one at a time and in batches.
- Nesting of 10,000, 10,001 and a million, inside tasks. The last two are refused.
- Names that are empty, hold a newline or a NUL, or differ only in case or in how an accent is encoded.
- Four tasks evaluating one strategy at once, with closures that wait, fail and evaluate again, and a release of that program.

## 2027-01-08, at 9621928

A second review of the same code, which looks at planning time, other kinds of host, and ties. It found four bugs, and no wrong answer or wrong exact cost. Tests, limits and times are given as above.

### Bug 1: planning one at-least takes minutes
- **Input.** At least 50 of 10,000 different tests, all (1, 0.5).
- **Right answer.** Run them in any order, at an expected cost of 100, planned in seconds. At least 99 of the same tests is planned in 2.4 s, and this one in 0.9 s with `table_size: 0`, though those costs are only `:about`.
- **What it did.** The right plan, after **240 s**. At least 100 of 5,000 took 110 s, and at least 3 of 20,000 with varied costs and chances took 104 s. At least 25,000 of 50,000 took **376 s**, and got no table.
- README.md says that the limits don't cover time. But its figure for thousands of different tests is "usually a second or two", and the only formula that it gives minutes for names tests a million times.

### Bug 2: a long first-match list takes minutes, to plan and on every evaluation
- **Input.** Tests 0 to 9,999, all (1, 0.0001), each guarded by the one before having failed. The formula is the or of those whose number isn't a multiple of 4, like a list of allow and deny rules where the first match wins.
- **Right answer.** Run them in order until one passes. Only one test may run at any point, so there's nothing to choose, and seconds would do.
- **What it did.** Planning took **375 s**, and one `evaluate` that ran 2,230 tests took **133 s**. The program used 1 GB. With 1,500 tests (1, 1/1,500) an evaluation takes 1 ms, but with 2,000 (1, 1/2,000) it takes 1.8 s.
- README.md warns of this kind of slowness, with figures of 15 s and 20 s for 5,000 tests. It's counted as a bug because it reaches minutes with the default limits.

### Bug 3: in a web page, `plan` panics well within the nesting limit
- **Input.** In a project from `stet new DIR web`, join 3,000 tests (1, 0.5) one at a time, by `formula = :any_of([formula, :test(name)])`, and call `plan`.
- **Right answer.** A strategy with an expected cost of 2, as a native build gives, or at worst a `PlanError` that the page can catch. README.md says that the stack has room for a formula that's nested 10,000 deep, and that a deeper one is refused.
- **What it did.** The page panicked with `RangeError: Maximum call stack size exceeded`. It also panicked at 10,001 deep, in place of failing with `:too_deep`. Joining 2,500 works, as does building the formula without planning it.
- That was in the page tests' simulated browser, since there was no Chromium, so a real one's limit may differ. Through a Python library, joining 10,000 works on the main thread, and stops with `TooDeepStop` on a thread with a 1 MiB stack.

### Bug 4 (small): a tie can go to the higher worst cost
- **Input.** a (2, 0.2), b (1, 0.2), c (2, 0.5), and "(a and b) or (not a and c)".
- **Right answer.** Start with a, for an expected cost of 3.8 and a worst cost of 4. Starting with c also expects 3.8, but can cost 5, and NOTES.md gives a tie to the lower worst cost.
- **What it did.** It started with c, and reported 3.8, a worst cost of **5**, and `is_known_best`. With every cost ten times as large it starts with a, and reports 38 and 40, so the strategy depends on the unit. Of 46,656 choices of round costs and chances for this formula, 30 got the wrong worst cost.

### Named gaps, for the owner to decide
- **A sampled cost can be eight times too high with no costly test at all.** Take "gate, and at least 5,000 of 10,000 tests (1, 0.5)", where the gate costs 1. It's reported as about 167 whether the gate's chance is 0.002, 0.005, 0.01 or 0.02. The real costs are 21, 51, 100 and 199. Should `:about` come with a range?
- **Past the search's limit, the ratio rule can lose to the order that the formula was written in.** Of 100 drawn sets of rules that share a few tests, planned with the search off, the worst cost 2.4 times as much as going left to right, though the median cost 0.64 times. A decision tree of 255 tests, written as the or of its paths, costs 67 with the default limits, where walking the tree costs 49. Should `plan` fall back on the written order where that's cheaper?

### What else was tried, from separate projects that added the package
- 30,000 random formulas of up to five tests, with repeats, nots and many ties, against a model in exact fractions. The expected and worst costs all agreed.
- 60 formulas of 15 to 17 tests, at five values of `search_size` from 0 to the largest. None cost more than the ratio rule alone, or less than the full search.
- 150 single groups with nots, free tests and chances of 0 and 1. The ratio rule was as cheap as the search on all of them.
- 240 nested at-leasts of 11 to 14 different tests. The default search finished on all of them.
- If-then-else, "exactly one", and up to 1,000 tests behind one guard. These were only read for costs that looked far off, and none did.
