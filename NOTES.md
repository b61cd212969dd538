# Notes

## Rules that must always hold
1. The strategy gives the same answer as evaluating the whole formula, with nots and either kind of guard, one test at a time or in batches.
2. No test runs twice in an evaluation, or is asked for twice in its batches, even if it appears twice in the formula, or both plain and under a not.
3. A guarded test runs only after its guard has run and given the result that it needs. In batches, that has to be in an earlier batch.
4. The costs that are reported are the strategy's real costs of running one test at a time, or else say that they aren't exact.
5. If a strategy `is_known_best`, no other has a lower expected cost, apart from ties. Running one test at a time, it runs no test, not even a free one, once the answer is certain.
6. A formula is never refused for having too many tests.
7. No batch is empty, or larger than the size. A size below 1 counts as 1.

## Other rules
- An empty `all_of` is true, and an empty `any_of` is false. An `at_least` of 0 or fewer is true, and one of more than its number of parts is false.
- A test that appears twice among the parts of an at-least counts twice, though it runs once.
- Saying that a guard has to fail means nothing on a test that has no guard.
- Until the answer is certain, a free test may run though its result can't matter.
- A test that makes no sense is refused even if the formula doesn't need it.
- A size limit of 0 or less turns off the search, or the table.
- Steps that are skipped because the answer is already certain still count toward `table_size`.
- A nesting limit above 10,000 counts as 10,000. A lone test is nested 0 deep, so a limit below 0 refuses every formula.
- A guard's result from an earlier batch lets its test into a batch, even if the strategy hasn't reached that guard yet.
- A batch that can't be run fails the evaluation, and one with the wrong number of results panics, even if the test at fault wouldn't have been needed.
- A batch's results are kept for that evaluation only.
