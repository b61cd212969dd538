import random
import ./formula { Test }
import ./model
import ./tests/helpers { coin }

// Tests 0, 1 and 2 are a, b and c, and c is guarded by a.
const abc: List<Test> = [coin("a"), coin("b"), coin("c", "a")]

fn start_abc(formula: Formula) -> State<Residual> { start(formula, Catalog(abc)) }

fn only(test: Size) -> State<Residual> { :open(:chain(Chain { next: test, last: test })) }

test "a formula that needs no tests is settled from the start" {
  expect start_abc(:all_of([])) == :settled(true)
  expect start_abc(:any_of([])) == :settled(false)
  expect start_abc(:at_least(each(0, Int.min_value()), [:all_of([]), :test("a")])) == :settled(true)
  expect start_abc(:at_least(each(2, Int.max_value()), [:test("a")])) == :settled(false)
}

test "an unknown test is refused, even where it couldn't matter" {
  expect start_abc(:at_least(0, [:test("z")])) fails :unknown_test("z")
}

test "one result settles every mention of a test" {
  :open(residual) = start_abc(:at_least(2, [:test("a"), :test("b"), :test("a")])) else panic("open")
  expect residual.after(0, true, Catalog(abc)) == :settled(true)
  expect residual.after(0, false, Catalog(abc)) == :settled(false)
}

test "a guarded test is ready once its guard passes, and fails with it" {
  :open(residual) = start_abc(:all_of([:test("a"), :test("c")])) else panic("open")
  expect residual.ready_tests().keys() == [0]
  expect residual.after(0, true, Catalog(abc)) == only(2)
  expect residual.after(0, false, Catalog(abc)) == :settled(false)
}

test "a formula may be nested 10,000 deep, and no deeper" {
  var formula = Formula.test("b")
  for _ in 0..10_000 { formula = :all_of([formula]) }
  expect start_abc(formula) == only(1)
  expect start_abc(:all_of([formula])) fails :too_deep
}

test "running ready tests in any order shrinks a formula to its answer" (seed: Int) {
  plain = model.random_problem(seed, 6)
  problem = each(plain, plain.with_failures(seed))
  catalog = Catalog(problem.tests)
  first = start(problem.formula, catalog)
  var rng = random.new(seed)
  for world in problem.worlds() {
    var state = copy first
    while state is :open(residual) {
      test = rng.choice(residual.ready_tests().keys()) else panic("some test is ready")
      next = residual.after(test, world.passing.has(problem.tests[test].name), catalog)
      if next is :open(smaller) { expect smaller.size() < residual.size() }
      state = next
    }

    expect state == :settled(problem.answer(world))
  }
}
