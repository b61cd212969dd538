import random
import ./formula { Formula }
import ./model { Problem }
import ./residual as residuals
import ./tests/helpers { alike, named }

// One group with nots, ties, free tests and certain ones.
fn random_group(seed: Int) -> (Residual, Catalog) {
  var rng = random.new(seed)
  round_chance = F64(rng.below(3)) / 2.0
  tests = List.filled_by(100 + rng.below(10), at => Test {
    name: "{at}",
    cost: if rng.chance(round_chance) { F64(rng.below(4)) } else { rng.float() },
    chance: if rng.chance(round_chance) { F64(rng.below(5)) / 4.0 } else { rng.float() },
  })

  count = rng.between(-10, tests.size + 10).clamp(1, tests.size)
  group = Formula.at_least(count, named(tests))
  formula = Problem { formula: group, tests }.with_failures(seed).formula
  catalog = Catalog(tests)
  :open(residual) = residuals.start(formula, catalog) else panic("the formula is open")
  (residual, catalog)
}

test "on every branch it runs the ratio rule's test, and has one cursor for each formula" {
  set_time_limit(120s)
  (first, catalog) = random_group(each(0..40))
  (ranking, start) = Ranking.of(first, catalog) else panic("the group can be ranked")
  var cursors = Map.of_pairs([(first, start)])
  while not cursors.is_empty() {
    var next_cursors = Map<Residual, Cursor>()
    for residual, cursor in cursors {
      test = ratio.next_test(residual, catalog)
      expect ranking.test_at(cursor) == test and ranking.size_at(cursor) == residual.size()
      for passed in [true, false] {
        state = residual.after(test, passed, catalog)
        match ranking.after(cursor, passed, catalog.tests) {
          :settled(answer) => expect state == :settled(answer)
          :open(next) => {
            :open(left) = state else panic("the formula is settled")
            expect next_cursors.get_or_insert(left, next) == next
          }
        }
      }
    }

    cursors = next_cursors
  }
}

test "the marks move as in their worked example" {
  tests: List<Test> = [
    Test { name: "a", cost: 3.0, chance: 0.25 },
    Test { name: "b", cost: 1.0, chance: 0.75 },
    Test { name: "c", cost: 1.0, chance: 0.5 },
  ]

  (a, b, c): (Size, Size, Size) = (0, 1, 2)
  catalog = Catalog(tests)
  :open(group) = residuals.start(:at_least(2, named(tests)), catalog) else panic("it's open")
  (ranking, start) = Ranking.of(group, catalog) else panic("the group can be ranked")
  expect ranking.by_confirm.parts == [b, c, a] and ranking.by_refute.parts == [c, b, a]
  expect ranking.all_needed.parts == [c, a, b]
  expect start == Cursor { part: c, needed: 2, marks: Marks { confirm: 2, refute: 1 } }
  expect ranking.after(start, true, tests)
    == :open(Cursor { part: b, needed: 1, marks: Marks { confirm: 2, refute: 2 } })

  expect ranking.after(start, false, tests)
    == :open(Cursor { part: a, needed: 2, marks: Marks { confirm: 3, refute: 1, all_needed: 2 } })
}

test "a group with a repeat, a guard or a nested part isn't ranked" {
  var tests = alike(103)
  tests[1].guard = "0"
  odd_part: Formula = each(:not(:test("3")), :test("1"), :all_of([:test("0"), :test("2")]))
  parts = named(tests[3..]) + [odd_part]
  catalog = Catalog(tests)
  :open(residual) = residuals.start(:at_least(2, parts), catalog) else panic("the formula is open")
  expect Ranking.of(residual, catalog) is none
}
