import ./formula { Formula }
import ./residual as residuals
import ./tests/helpers { alike, named }

// Whether at least `count` of `size` different tests is ranked.
fn is_ranked(count: Int, size: Size, purpose: Purpose, is_alone: Bool) -> Bool {
  catalog = Catalog(alike(size))
  group = Formula.at_least(count, named(catalog.tests))
  :open(residual) = residuals.start(group, catalog) else panic("the formula is open")
  var ranking: SharedRanking = none
  Remainder.formula(residual).rank(purpose, is_alone, edit ranking, catalog) is not none
}

test "a group is ranked only if it's large and alone" {
  purpose = each(Purpose.all)
  expect is_ranked(2, 100, purpose, true) and is_ranked(99, 100, purpose, true)
  expect not is_ranked(2, 99, purpose, true)
  expect not is_ranked(2, 100, purpose, false)
}

test "an and or an or is ranked for a table, but not for a run" {
  count = each(1, 100)
  expect is_ranked(count, 100, :table, true) and not is_ranked(count, 100, :run, true)
}
