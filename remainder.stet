// What's left of the formula in a run that follows the ratio rule, with no table.
import ./catalog { Catalog }
import ./formula { Test }
import ./ranking { Cursor, Ranking }
import ./ratio
import ./residual { Residual, State }

pub type Remainder = formula(Residual) | ranked(Cursor, Frozen<Ranking>)

// Changes to the ranked form, where there is one, which makes later steps quick.
pub fn Remainder.rank(edit self, catalog: Catalog) {
  proved require @is_sound(catalog.tests)
  claim @residual() == (old self).residual()

  :formula(residual) = self else return
  :at_least(count, parts) | :fewer_than(count, parts) = residual else return

  // An "and" or an "or" may be settled in one step, which is quicker than ranking it.
  if 1 < count < parts.size and take Ranking.of(residual, catalog) is some((ranking, start)) {
    self = :ranked(start, Frozen.of(ranking))
  }
}

pub fn Remainder.next_test(self, catalog: Catalog) -> Size {
  proved require @is_sound(catalog.tests)
  claim @may_run(result)

  match self {
    :formula(residual) => ratio.next_test(residual, catalog)
    :ranked(cursor, ranking) => ranking.test_at(cursor)
  }
}

// What's left once its next test has passed or failed.
pub fn Remainder.after(self, test: Size, passed: Bool, catalog: Catalog) -> State<Remainder> {
  proved require @is_sound(catalog.tests) and @may_run(test)
  claim @residual() is some(residual)
    and in_full(result) is some(state)
    and residual.shrinks_to(state, test, passed, catalog.tests)

  match self {
    :formula(residual) => match take residual.after(test, passed, catalog) {
      :settled(answer) => :settled(answer)
      :open(left) => :open(:formula(left))
    }
    :ranked(cursor, ranking) => match ranking.after(cursor, passed, catalog.tests) {
      :settled(answer) => :settled(answer)
      :open(left) => :open(:ranked(left, ranking))
    }
  }
}

pub fn Remainder.size(self) -> Size {
  proved require @residual() is not none
  claim result == @exact_size()

  match self {
    :formula(residual) => residual.size()
    :ranked(cursor, ranking) => ranking.size_at(cursor)
  }
}

// What follows defines the terms that the claims use.

// It's none for a cursor that makes no sense.
pub spec fn Remainder.residual(self) -> Residual? {
  match self {
    :formula(residual) => residual
    :ranked(cursor, ranking) => ranking.residual_at(cursor)
  }
}

pub spec fn Remainder.is_sound(self, tests: [Test]) -> Bool {
  @residual() is some(residual) and residual.is_sound(tests)
}

pub spec fn Remainder.exact_size(self) -> Int { @residual()?.exact_size() else 0 }

pub spec fn Remainder.may_run(self, test: Int) -> Bool {
  @residual() is some(residual)
    and residual.is_ready(test)
    and if self is :ranked(cursor, ranking) { ranking.is_next(test, cursor) }
}

pub spec fn in_full(state: State<Remainder>) -> State<Residual>? {
  match state {
    :settled(answer) => State.settled(answer)
    :open(remainder) => State.open(try remainder.residual())
  }
}
