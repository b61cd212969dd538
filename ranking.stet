// The ratio rule for one group of different tests, none of which waits for a guard.
//
// Their ratios never change, so they're sorted once. What's left of the group is then just how far
// a run has got through each order, and a step needn't go through the formula.
import bitset { BitSet }
import ./catalog { Catalog }
import ./chain { Chain }
import ./formula { Test }
import ./ratio
import ./repeats { Repeats }
import ./residual { Residual, State }

pub type Ranking {
  parts: List<Part>,
  is_negated: Bool,
  // The candidates for the next test come from the front of this, one more for each failure.
  by_confirm: Order,
  // The first candidate in this order runs. Its ties are as in `by_confirm`.
  by_refute: Order,
  // Once all the parts that are left are needed, ties are as in the formula instead.
  all_needed: Order,
}
  claim @by_confirm.parts.size == @parts.size and @by_refute.parts.size == @parts.size
  claim @all_needed.parts.size == @parts.size
  claim have_different_tests(@parts)

data Part { test: Size, is_negated: Bool }

// What's left of the group: the part that runs next, and those that haven't been reached. Runs that
// are left with the same formula have the same cursor.
pub data Cursor { part: Size, needed: Size, marks: Marks }

// How far a run has got through each order. A part has been reached if it's before the marks of
// both `by_confirm` and `by_refute`, or before that of `all_needed`.
//
// Take at least 2 of a (3, 0.25), b (1, 0.75) and c (1, 0.5), each given as (cost, chance). The
// cheapest to refute is c, and a ties with b. Each | below is a mark.
//
//                    by_confirm   by_refute   all_needed   next
//   at the start     b c | a      c | b a     | c a b      c, the first of b and c in `by_refute`
//   if c passes      b c | a      c b | a     | c a b      b, the only candidate that's left
//   if c fails       b c a |      c | b a     c a | b      a, since a and b are now both needed
pub data Marks { confirm: Size, refute: Size = 0, all_needed: Size = 0 }

// The ranking and its start. It's none for a formula that isn't such a group.
pub fn Ranking.of(residual: Residual, catalog: Catalog) -> (Ranking, Cursor)? {
  proved require residual.is_sound(catalog.tests)
  claim if result is some((ranking, start)) { ranking.residual_at(start) == residual }

  :at_least(count, group) | :fewer_than(count, group) = residual else return none
  parts = try different_parts(group)

  outlooks = ratio.outlooks_of(group, catalog, Repeats.ignored())
  as_written = Order.as_written(parts.size)
  by_confirm = as_written.sorted_by(outlooks.map(outlook => outlook.confirm_ratio))
  refute_ratios = outlooks.map(outlook => outlook.refute_ratio)
  ranking = Ranking {
    parts,
    is_negated: residual.is_negated(),
    by_refute: by_confirm.sorted_by(refute_ratios),
    all_needed: as_written.sorted_by(refute_ratios),
    by_confirm,
  }

  start = ranking.reach_one_more(count, Marks { confirm: count })
  proof starts_with_all(ranking, start, group, group.size)
  (ranking, start)
}

fn different_parts(group: [Residual]) -> List<Part>? {
  claim if result is some(parts) { have_different_tests(parts) and stand_for(parts, group) }

  var parts = List<Part>(), seen = BitSet()
  for part in group {
    invariant every kept in parts { seen.has(kept.test) }

    :chain(chain) | :not_chain(chain) = part else return none
    if chain != Chain { next: chain.next, last: chain.next } or not seen.add(chain.next) {
      return none
    }

    parts.push(Part { test: chain.next, is_negated: part.is_negated() })
  }

  parts
}

pub fn Ranking.test_at(self, cursor: Cursor) -> Size {
  proved require @residual_at(cursor) is not none
  claim @residual_at(cursor) is some(residual) and residual.is_ready(result)
  claim @is_next(result, cursor)

  proof one_part_fewer(self, cursor, @parts.size)
  @parts[cursor.part].test
}

pub fn Ranking.size_at(self, cursor: Cursor) -> Size {
  proved require @residual_at(cursor) is not none
  claim @residual_at(cursor)?.exact_size() == result

  @parts.size - cursor.marks.confirm + cursor.needed
}

// What's left once the cursor's test has passed or failed.
pub fn Ranking.after(self, cursor: Cursor, passed: Bool, tests: [Test]) -> State<Cursor> {
  proved require @residual_at(cursor) is some(residual) and residual.is_sound(tests)
  claim @is_left_after(cursor, passed, result, tests)

  moved = @advance(cursor, passed)
  proof step_is_right(self, cursor, passed, moved, tests)
  moved
}

fn Ranking.advance(self, cursor: Cursor, passed: Bool) -> State<Cursor> {
  proved require @fits(cursor)
  claim @is_step(cursor, passed, result)

  proof has_unreached(self, cursor, @parts.size)
  Cursor { part, needed, marks } = cursor
  if passed != @parts[part].is_negated {
    if needed == 1 { return :settled(not @is_negated) }
    return :open(@reach_one_more(needed - 1, marks))
  }

  if marks.confirm == @parts.size { return :settled(@is_negated) }
  newcomer = @by_confirm.parts[marks.confirm]
  wider = Marks { ..marks, confirm: marks.confirm + 1 }

  // It's ahead of the other candidates if the run has already gone past it in `by_refute`.
  if @is_reached(newcomer, wider) and not @is_reached(newcomer, marks) {
    return :open(Cursor { part: newcomer, needed, marks: wider })
  }

  :open(@reach_one_more(needed, wider))
}

// Whether the part has run, or is the next to.
fn Ranking.is_reached(self, part: Size, marks: Marks) -> Bool {
  proved require part < @parts.size
  claim result == @has_reached(part, marks)

  (@by_confirm.ranks[part] < marks.confirm and @by_refute.ranks[part] < marks.refute)
    or @all_needed.ranks[part] < marks.all_needed
}

// Moves on to the candidate that's cheapest to refute.
fn Ranking.reach_one_more(self, needed: Size, marks: Marks) -> Cursor {
  proved require @has_marks(marks) and any part in 0..@parts.size { not @has_reached(part, marks) }
  claim result.needed == needed and result.marks.confirm == marks.confirm
  claim @is_one_further(result, marks)

  rank = @by_refute.skip(marks.refute, part => {
    @by_confirm.ranks[part] >= marks.confirm or @is_reached(part, marks)
  })

  if marks.confirm < @parts.size and @by_refute.parts.get(rank) is some(part) {
    return Cursor { part, needed, marks: Marks { ..marks, refute: rank + 1 } }
  }

  last_rank = @all_needed.skip(marks.all_needed, part => @is_reached(part, marks))
  further = Marks { ..marks, all_needed: last_rank + 1 }

  // This reaches no more parts, but lets runs that got here in different ways share a cursor.
  refute = @by_refute.skip(marks.refute, part => @is_reached(part, further))
  Cursor { part: @all_needed.parts[last_rank], needed, marks: Marks { ..further, refute } }
}

// The positions of a group's parts in some order, and each part's rank in that order.
type Order { parts: List<Size>, ranks: List<Size> }
  claim @ranks.size == @parts.size
  claim every rank, part in @parts { @ranks.get(part) == rank }
  claim every part, rank in @ranks { @parts.get(rank) == part }

fn Order.as_written(size: Size) -> Order {
  positions = List<Size>.filled_by(size, at => at)
  Order { parts: positions, ranks: positions }
}

// `ratios` has one for each part. Those that tie keep their order.
fn Order.sorted_by(self, ratios: [F64]) -> Order {
  proved require ratios.size == @parts.size
  claim result.parts.size == @parts.size

  parts = @parts.sorted_by(part => ratios[part])
  var ranks = List<Size>.filled(parts.size, 0)
  for rank, part in parts { ranks[part] = rank }

  Order { parts, ranks }
}

// Moves on from a rank for as long as its part is to be skipped, at most to the order's end.
inline fn Order.skip(self, from: Size, is_skipped: pure fn(Size) -> Bool) -> Size {
  var rank = from
  while rank < @parts.size and is_skipped(@parts[rank]) { rank += 1 }
  rank
}

// What follows defines the terms that the claims use.

// The formula that a cursor stands for. It's none for a cursor that makes no sense.
pub spec fn Ranking.residual_at(self, cursor: Cursor) -> Residual? {
  opaque

  if not @fits(cursor) { return none }
  left = @parts_left(cursor, @parts.size)
  if @is_negated {
    Residual.fewer_than(cursor.needed, left)
  } else {
    Residual.at_least(cursor.needed, left)
  }
}

pub spec fn Ranking.state_at(self, moved: State<Cursor>) -> State<Residual>? {
  match moved {
    :settled(answer) => State.settled(answer)
    :open(cursor) => State.open(try @residual_at(cursor))
  }
}

pub spec fn Ranking.is_next(self, test: Int, cursor: Cursor) -> Bool {
  @parts.get(cursor.part) is some(part) and part.test == test
}

// Whether `moved` can stand for the cursor's formula, once its test has had this result.
spec fn Ranking.is_left_after(
  self,
  cursor: Cursor,
  passed: Bool,
  moved: State<Cursor>,
  tests: [Test],
) -> Bool {
  @residual_at(cursor) is some(residual)
    and @state_at(moved) is some(state)
    and @parts.get(cursor.part) is some(part)
    and if residual.is_sound(tests) { residual.shrinks_to(state, part.test, passed, tests) }
}

spec fn Ranking.fits(self, cursor: Cursor) -> Bool {
  @has_marks(cursor.marks)
    and @has_reached(cursor.part, cursor.marks)
    and cursor.needed >= 1
    and @parts_left(cursor, @parts.size).size == @parts.size - cursor.marks.confirm + cursor.needed
}

// Those of the first `count` parts that haven't run.
spec fn Ranking.parts_left(self, cursor: Cursor, count: Int) -> [Residual] {
  claim result.size <= max(count, 0)
  claim result.sum(part => part.exact_size()) == result.size
  decreases max(count, 0)

  part = @parts.get(count - 1) else return []
  others = @parts_left(cursor, count - 1)
  if @is_left(count - 1, cursor) { others + [part.residual()] } else { others }
}

spec fn Ranking.is_left(self, part: Int, cursor: Cursor) -> Bool {
  part == cursor.part or not @has_reached(part, cursor.marks)
}

spec fn Ranking.has_reached(self, part: Int, marks: Marks) -> Bool {
  0 <= part < @parts.size
    and ((@by_confirm.ranks[part] < marks.confirm and @by_refute.ranks[part] < marks.refute)
      or @all_needed.ranks[part] < marks.all_needed)
}

spec fn Ranking.has_marks(self, marks: Marks) -> Bool {
  max(marks.confirm, max(marks.refute, marks.all_needed)) <= @parts.size
}

// Whether the cursor has reached just what the marks had, and its own part, which they hadn't.
spec fn Ranking.is_one_further(self, cursor: Cursor, marks: Marks) -> Bool {
  @has_marks(cursor.marks)
    and cursor.part < @parts.size
    and not @has_reached(cursor.part, marks)
    and every part in 0..@parts.size {
      @has_reached(part, cursor.marks) == (part == cursor.part or @has_reached(part, marks))
    }
}

// Whether `moved` counts this result, and goes on to some part that hasn't run.
spec fn Ranking.is_step(self, cursor: Cursor, passed: Bool, moved: State<Cursor>) -> Bool {
  part = @parts.get(cursor.part) else return false
  holds = passed != part.is_negated
  match moved {
    :settled(answer) => answer == (holds != @is_negated)
      and if holds { cursor.needed == 1 } else { cursor.marks.confirm == @parts.size }
    :open(next) => @is_one_further(next, cursor.marks)
      and next.needed == cursor.needed - Int(holds)
      and next.needed >= 1
      and next.marks.confirm == cursor.marks.confirm + Int(not holds)
  }
}

spec fn Part.residual(self) -> Residual {
  chain = Chain { next: @test, last: @test }
  if @is_negated { :not_chain(chain) } else { :chain(chain) }
}

spec fn have_different_tests(parts: [Part]) -> Bool {
  every j in 0..parts.size {
    every i in 0..j { parts[i].test != parts[j].test }
  }
}

spec fn stand_for(parts: [Part], group: [Residual]) -> Bool {
  parts.size == group.size and every at, part in parts { part.residual() == group[at] }
}

proof fn starts_with_all(ranking: Ranking, start: Cursor, group: [Residual], count: Int) {
  require stand_for(ranking.parts, group), 0 <= count <= group.size
  require every part in 0..group.size { ranking.is_left(part, start) }
  claim ranking.parts_left(start, count) == group[..count]

  if count > 0 { starts_with_all(ranking, start, group, count - 1) }
}

proof fn has_unreached(ranking: Ranking, cursor: Cursor, count: Int) {
  claim if ranking.parts_left(cursor, count).size > Int(cursor.part < count) {
    any part in 0..count { not ranking.has_reached(part, cursor.marks) }
  }
}

// Those of the first `count` parts that haven't been reached.
spec fn Ranking.parts_ahead(self, marks: Marks, count: Int) -> [Residual] {
  @parts_left(Cursor { part: @parts.size, needed: 0, marks }, count)
}

proof fn one_part_fewer(ranking: Ranking, cursor: Cursor, count: Int) {
  require ranking.has_reached(cursor.part, cursor.marks), 0 <= count <= ranking.parts.size

  spec (left, ahead) = (ranking.parts_left(cursor, count), ranking.parts_ahead(cursor.marks, count))
  spec own = ranking.parts[cursor.part]
  claim if cursor.part < count { left.has(own.residual()) }
  claim left.size == ahead.size + Int(cursor.part < count)
  claim every part in ahead { left.has(part) and not part.is_ready(own.test) }
  claim every tests: List<Test>, passing: Set<Text> {
    left.count(part => part.holds(passing, tests))
      == ahead.count(part => part.holds(passing, tests))
        + Int(cursor.part < count and own.residual().holds(passing, tests))
  }

  if count > 0 { one_part_fewer(ranking, cursor, count - 1) }
}

proof fn leaves_those_ahead(ranking: Ranking, marks: Marks, next: Cursor, count: Int) {
  require ranking.is_one_further(next, marks)
  claim ranking.parts_left(next, count) == ranking.parts_ahead(marks, count)

  if count > 0 { leaves_those_ahead(ranking, marks, next, count - 1) }
}

proof fn step_is_right(
  ranking: Ranking,
  cursor: Cursor,
  passed: Bool,
  moved: State<Cursor>,
  tests: [Test],
) {
  require ranking.fits(cursor), ranking.is_step(cursor, passed, moved)
  claim ranking.is_left_after(cursor, passed, moved, tests)

  one_part_fewer(ranking, cursor, ranking.parts.size)
  if moved is :open(next) {
    leaves_those_ahead(ranking, cursor.marks, next, ranking.parts.size)
  }
}
