# Notes

## Open questions about the spec
- **What is a guarded test worth when its guard fails?** It can't run, and yet the formula needs a value for it. Here it counts as failed, as `x != null && x.ok` does. So its chance is its chance once the guard has passed, and a guard is run and paid for even if the formula doesn't name it.
- **What are the costs of a strategy that's too large to write out?** With repeated tests, no known method finds them exactly in reasonable time. Here the strategy is still returned, with a sampled expected cost and an upper bound on the worst cost, and each is marked as such.
- **How close does a sampled cost have to be?** Sampling stops after a fixed amount of work, so with thousands of tests the figure can be several times off (README.md). It's marked `:about`, but has no margin. The alternatives are a limit that lets the caller buy more runs, or giving no figure when there were few.
- **Should planning have a time limit?** It has none, so a huge formula takes minutes. A limit would have to refuse the formula, against rule 6, or return it with no expected cost.
- **Is a cheaper strategy worth slower planning?** The ratio rule allows for repeated tests, which can save most of the cost where many rules share one. In a tangle it saves only a tenth or so, and a step takes up to ten times as long, in planning and in each run with no table. The alternative is a switch in `Limits`.

## Rules that must always hold
1. The strategy gives the same answer as evaluating the whole formula.
2. No test runs twice, even if it appears twice in the formula.
3. A guarded test runs only after its guard has passed.
4. The costs that are reported are the strategy's real costs, or else say that they aren't exact.
5. When the search finishes and its table fits (`is_known_best`), no other strategy has a lower expected cost.
6. A formula is never refused for having too many tests.

## Other rules
- A test that appears twice among the parts of an at-least counts twice, though it runs once.
- An empty `all_of` is true, and an empty `any_of` is false. An `at_least` of 0 or fewer is true, and one of more than its number of parts is false.
- A test whose chance is 0 or 1 is still run when the answer depends on it. Chances only affect the order and the expected cost, so the worst cost includes results that were given no chance.
- Where two next tests have the same expected cost, the search takes the one with the lower worst cost, and then the one that's first in what's left of the formula.
- A test that the formula neither names nor needs as a guard is never run, but is still refused if it makes no sense.
- The same input always gives the same strategy and costs, even where they're sampled.
- A strategy with no table uses only the ratio rule, even if the search had finished.
- A limit of 0 or less turns off the search, or the table.
