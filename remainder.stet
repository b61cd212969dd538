// What's left of a formula, in the form that's quickest to take steps through. Writing a table,
// sampling and a run with no table all use it, and `Remainder.rank` alone chooses the form.
import ./catalog { Catalog }
import ./formula { Test }
import ./ranking { Cursor, Ranking }
import ./ratio
import ./residual { Residual, State }

// A formula, or a cursor in a ranking that stands for one.
pub type Remainder = formula(Residual) | ranked(Cursor)

// The ranking that a holder's cursors are in, once it has any. It's kept beside them, since a table
// hashes its remainders, and would otherwise go through the whole ranking at each step.
pub type SharedRanking = Frozen<Ranking>?

// A table takes both branches of every step, and a real or sampled run may soon end.
pub type Purpose = table | run

// A smaller group is quick anyway, and is left for the search to improve on.
const fewest_parts = 100

// If this is a group that's worth ranking, sets `ranking` and returns the ranked form. `is_alone`
// says that its holder has no other remainder to take steps through.
pub inline fn Remainder.rank(
  self,
  purpose: Purpose,
  is_alone: Bool,
  edit ranking: SharedRanking,
  catalog: Catalog,
) -> Remainder? {
  proved require @is_sound(ranking, catalog.tests)
  claim match result {
    some(ranked) =>
      is_alone and (old ranking) is none and ranked.residual(ranking) == @residual(old ranking)
    none => identical(ranking, old ranking)
  }

  // A cursor never equals a formula, or a cursor in another ranking, so other remainders couldn't
  // join it or share its steps.
  if not is_alone or ranking is not none { return none }

  :formula(residual) = self else return none
  :at_least(count, parts) | :fewer_than(count, parts) = residual else return none
  if parts.size < fewest_parts { return none }

  // A run may settle an "and" or an "or" in one step, which is quicker than ranking it.
  if purpose is :run and (count == 1 or count == parts.size) { return none }

  (made, start) = try Ranking.of(residual, catalog)
  ranking = Frozen.of(made)
  Remainder.ranked(start)
}

// The ratio rule's choice.
pub inline fn Remainder.next_test(self, ranking: SharedRanking, catalog: Catalog) -> Size {
  proved require @is_sound(ranking, catalog.tests)
  claim @may_run(result, ranking)

  match self {
    :formula(residual) => ratio.next_test(residual, catalog)
    :ranked(cursor) => ranking_in(ranking).test_at(cursor)
  }
}

// The same for a run that goes by itself, which first ranks what's left if that's worth it.
pub inline fn Remainder.next_test_of_run(
  edit self,
  edit ranking: SharedRanking,
  catalog: Catalog,
) -> Size {
  proved require @is_sound(ranking, catalog.tests)
  claim @residual(ranking) == (old self).residual(old ranking) and @may_run(result, ranking)

  if take @rank(:run, true, edit ranking, catalog) is some(ranked) { self = ranked }
  @next_test(ranking, catalog)
}

// What's left once its next test has passed or failed.
pub inline fn Remainder.after(
  self,
  test: Size,
  passed: Bool,
  ranking: SharedRanking,
  catalog: Catalog,
) -> State<Remainder> {
  proved require @is_sound(ranking, catalog.tests) and @may_run(test, ranking)
  claim @residual(ranking) is some(residual)
    and in_full(result, ranking) is some(state)
    and residual.shrinks_to(state, test, passed, catalog.tests)

  match self {
    :formula(residual) => match take residual.after(test, passed, catalog) {
      :settled(answer) => :settled(answer)
      :open(left) => :open(:formula(left))
    }
    :ranked(cursor) => match ranking_in(ranking).after(cursor, passed, catalog.tests) {
      :settled(answer) => :settled(answer)
      :open(left) => :open(:ranked(left))
    }
  }
}

pub inline fn Remainder.size(self, ranking: SharedRanking) -> Size {
  proved require @residual(ranking) is not none
  claim result == @exact_size(ranking)

  match self {
    :formula(residual) => residual.size()
    :ranked(cursor) => ranking_in(ranking).size_at(cursor)
  }
}

pub fn Remainder.is_same_as(self, other: Remainder) -> Bool {
  claim result == (self == other)

  match (self, other) {
    (:formula(residual), :formula(other_residual)) => residual.is_same_as(other_residual)
    (:ranked(cursor), :ranked(other_cursor)) => cursor == other_cursor
    else => false
  }
}

fn ranking_in(shared: SharedRanking) -> read Ranking {
  (shared else panic("a cursor comes from a ranking")).value
}

// What follows defines the terms that the claims use.

// The formula that it stands for. It's none for a cursor that makes no sense.
pub spec fn Remainder.residual(self, ranking: SharedRanking) -> Residual? {
  match self {
    :formula(residual) => residual
    :ranked(cursor) => (try ranking).residual_at(cursor)
  }
}

pub spec fn Remainder.is_sound(self, ranking: SharedRanking, tests: [Test]) -> Bool {
  @residual(ranking) is some(residual) and residual.is_sound(tests)
}

pub spec fn Remainder.exact_size(self, ranking: SharedRanking) -> Int {
  @residual(ranking)?.exact_size() else 0
}

pub spec fn Remainder.may_run(self, test: Int, ranking: SharedRanking) -> Bool {
  @residual(ranking) is some(residual)
    and residual.is_ready(test)
    and if self is :ranked(cursor) { ranking?.is_next(test, cursor) == true }
}

// The same state, with its formula written out.
pub spec fn in_full(state: State<Remainder>, ranking: SharedRanking) -> State<Residual>? {
  match state {
    :settled(answer) => State.settled(answer)
    :open(remainder) => State.open(try remainder.residual(ranking))
  }
}
