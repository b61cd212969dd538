// A large formula may only get one batch, so these tests look at batches one at a time.
import ./checkorder { Limits }
import ./formula { Formula }
import ./residual as residuals
import ./tests/helpers { alike, named }

// How far each of `count` batches is from the ratio rule's exact cost, as a fraction of that.
fn batch_errors(formula: Formula, tests: [Test], count: Size) -> List<F64> {
  :exact(real) = checkorder.plan(formula, tests, Limits { search_size: 0 }).expected_cost
    else panic("the table fits")
  catalog = Catalog(tests)
  :open(start) = residuals.start(formula, catalog) else panic("the formula is open")
  var rng = random.new(1), work = 0.0
  List.filled_by(count, _ => batch_cost(start, catalog, edit rng, edit work) / real - 1.0)
}

test "one batch is within 1% on a chain of guards, alone or as part of a formula" {
  var tests = alike(152, 0.95)
  for at in 1..150 { tests[at].guard = "{at - 1}" }
  chain = Formula.all_of(named(tests[..150]))
  formula = each(
    chain,
    Formula.any_of([chain, :test("150")]),
    Formula.all_of([chain, :any_of([:test("150"), :test("151")])]),
  )

  expect batch_errors(formula, tests, 5).all(error => error.abs() <= 0.01)
}

test "a batch's runs don't drift in number, as they part and meet again" {
  tests = alike(200)
  expect batch_errors(:at_least(100, named(tests)), tests, 10).all(error => error.abs() <= 0.05)
}

test "batches that spread out are right on average, and as close as ten separate runs" {
  tests = alike(120)
  formula = Formula.at_least(3, tests.chunks(3).map(clause => Formula.all_of(named(clause))))
  errors = batch_errors(formula, tests, 200)

  // One run's standard deviation is about half of the mean. For ten runs that's 0.16, and for all
  // 2,000 it's 0.011.
  expect (errors.sum(error => error * error) / 200.0).sqrt() <= 0.17
  expect (errors.sum() / 200.0).abs() <= 0.033
}
