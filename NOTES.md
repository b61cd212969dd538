# Notes

## Open questions about the spec
None.

## Rules that must always hold
1. The strategy gives the same answer as evaluating the whole formula, with nots and either kind of guard. Evaluating in batches gives the same answer as one test at a time.
2. No test runs twice, even if it appears twice in the formula, or both plain and under a not. Nor is one asked for twice in an evaluation's batches.
3. A guarded test runs only after its guard has run and given the result that it needs. In batches, that has to be in an earlier batch.
4. The costs that are reported are the strategy's real costs of running one test at a time, or else say that they aren't exact.
5. When the search finishes and its table fits (`is_known_best`), no other strategy has a lower expected cost, apart from ties.
6. A formula is never refused for having too many tests.
7. Running one test at a time, a strategy that's known to be best runs no test, not even a free one, once the answer is certain. Results that were given no chance still count as possible.
8. No batch is empty, or larger than the size. A size below 1 counts as 1.

## Other rules
- A test can't run if its guard gave the other result, or can't run itself. It then counts as failed, so its not is true, and no test behind it runs, of either kind.
- Each not is one level of nesting, even where two of them cancel out.
- Saying that a guard has to fail means nothing on a test that has no guard.
- Until the answer is certain, a free test may run though its result can't matter.
- A test that appears twice among the parts of an at-least counts twice, though it runs once.
- An empty `all_of` is true, and an empty `any_of` is false. An `at_least` of 0 or fewer is true, and one of more than its number of parts is false.
- A test whose chance is 0 or 1 is still run when the answer depends on it. Chances only affect the order and the expected cost, so the worst cost includes results that were given no chance.
- The margin for ties is the search's. The ratio rule compares its figures as they are, so rounding can decide between two that are equal.
- A test that the formula neither names nor needs as a guard is never run, but is still refused if it makes no sense.
- The same input always gives the same strategy and costs, even where they're sampled.
- Steps that are skipped because the answer is already certain still count toward `table_size`.
- A strategy with no table uses only the ratio rule, even if the search had finished.
- A size limit of 0 or less turns off the search, or the table.
- A nesting limit above 10,000 counts as 10,000. A lone test is nested 0 deep, so a limit below 0 refuses every formula.
- A guard's result from an earlier batch lets its test into a batch, even if the strategy hasn't reached that guard yet.
- A batch that can't be run fails the evaluation, even if the test at fault wouldn't have been needed.
- The number of results is checked for every batch, even where the first result would settle the answer.
- Results are kept for one evaluation only.
