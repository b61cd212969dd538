# Reviews

## 2027-01-08, at 38afb78

One bug, which is about time. No wrong answer, wrong exact cost or panic was found. Below, a test is given as (cost, chance), the limits are the defaults, and times are from `stet build`.

### Bug: one evaluation in batches takes minutes
- **Input.** The and of two parts. One is any of 1,000 rules, each the and of ten tests of its own, all (1, 0.5). The other is at least 2,500 of 5,000 more tests, all (100, 0.5). Call `evaluate_in_batches` with size 100, and a closure that answers at once. Every rule's tests fail, and the other 5,000 pass and fail by turns.
- **Right answer.** False, in seconds. `evaluate` takes 0.4 s, and size 10 takes 4 s for the same number of trips.
- **What it did.** False, after **155 s** of its own work, in 1,000 trips. With results drawn at the stated chances it took 157 s, against 0.7 s for `evaluate`. Such runs are common: in 38% of them, no rule passes.
- README.md warns of this kind of slowness, with a figure of 15 s. It's counted as a bug because it reaches minutes with the default limits, true chances, and no repeats or guards. That strategy has no table.

### Named gaps, for the owner to decide
- **Batches can cost far more than one test at a time.** In the input above they ask for tests that cost 509,900, where `evaluate` pays 1,000, and they save no trip. That follows the ticket's rule. Should a caller be able to limit what a batch costs?
- **With no table, batches often take more than README.md's "two to four times as long" when the answer comes early.** The and of 20 tests (1, 0.75) and at least 10,000 of 20,000 more (1, 0.5), where all fail, takes 0.2 ms in `evaluate`, 41 ms at size 100 and 2 s at the largest size. Should the README say so?
- **A sampled cost can be far off in either direction.** "At least k of 2,000 tests (1, 0.5), and one that costs a million" is reported as about 101,900 for k = 1,045, against some 25,000, and about 1,900 for k = 1,060, against some 5,800. Is `:about` warning enough?
- **Past the search's limit, a test that can't matter may be paid for.** With a (100, 0.5), "(a or not a) and 20 tests (1, 0.999)" costs 119.8, where 19.8 would do. It rightly says that it isn't known to be best.
- **A guard ends its batch** (the open question in NOTES.md). The and of ten likely tests, each with a likely guard of its own, took 11 trips at size 100. Asking for all the guards first would take two.

### What else was tried, from separate projects that added the package
- 12,000 random formulas of up to seven tests, against a brute-force model that shares no code with the project. They had repeats, nots, both kinds of guard, empty groups, extreme counts, ties, free tests, chances of 0 and 1, and costs from 1e-300 to 1e300. The search and the table were on, off and cut short. Every branch's answer and guards, the exact costs, the bounds, best strategies and each batch's contents agreed, at sizes from -5 to the largest.
- Majorities, scored rules, tangles and guard chains of 300 to 50,000 tests, one at a time and in batches.
- Nesting of 10,000, 10,001 and a million, inside tasks. The last two are refused.
- Names that are empty, hold a newline or a NUL, or differ only in case or in how an accent is encoded.
- Four tasks evaluating one strategy at once, with closures that wait, fail and evaluate again, and a release of that program.
