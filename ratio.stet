// The ratio rule: run the test that pays least for its chance of settling the formula.
//
// It's the best order for one "and", "or" or "at least" of different, unguarded tests. A nested
// part is treated as one large test, and a repeated test's mentions as if they passed or failed
// independently, so there it's only a good guess.
import ./catalog { Catalog }
import ./chain { Chain }
import ./repeats { Repeats }
import ./residual { Residual }

// A group is worked out exactly if it can be left open by at most this many tallies of passes. The
// time that takes grows with their number, and the error of an estimate shrinks.
const most_tallies = 64

// What it would take to evaluate one part of a formula.
pub data Outlook {
  first_test: Size,
  cost: F64,
  pass_chance: F64,
  // Cost over chance, for showing that the part is true, and for showing that it's false.
  confirm_ratio: F64,
  refute_ratio: F64,
}

// What comes of going through a group's parts in order, until its answer is known.
data Forecast { cost: F64, pass_chance: F64, fail_chance: F64 }

pub fn next_test(residual: Residual, catalog: Catalog) -> Size {
  proved require residual.is_sound(catalog.tests)
  claim residual.is_ready(result)

  if only_ready_test(residual) is some(test) { return test }
  at_full_cost = first_test_of(residual, catalog, Repeats.ignored())
  repeats = Repeats.of(residual, catalog)
  if repeats.is_empty() { return at_full_cost }

  // A repeated test is paid for once, so charging each mention in full puts it off for too long.
  // But splitting its cost brings it too far forward if few of the mentions would be reached. So
  // where the two disagree, look at what each choice would leave.
  at_split_cost = first_test_of(residual, catalog, repeats)
  if at_split_cost != at_full_cost
      and guess_cost_from(at_split_cost, residual, catalog)
        < guess_cost_from(at_full_cost, residual, catalog) {
    at_split_cost
  } else {
    at_full_cost
  }
}

// Where there's no choice, long chains of guards needn't be weighed.
fn only_ready_test(residual: Residual) -> Size? {
  claim if result is some(test) { residual.is_ready(test) }

  match residual {
    :chain(chain) | :not_chain(chain) => chain.next
    :at_least(_, parts) | :fewer_than(_, parts) => {
      test = try only_ready_test(try parts.first())
      if parts[1..].all(part => only_ready_test(part) == test) { test } else { none }
    }
  }
}

// What it costs to run `test`, and then to finish with repeated tests at their split costs.
fn guess_cost_from(test: Size, residual: Residual, catalog: Catalog) -> F64 {
  proved require residual.is_sound(catalog.tests) and residual.is_ready(test)

  var cost = catalog.tests[test].cost
  for (passed, chance) in [
    (true, catalog.tests[test].chance),
    (false, 1.0 - catalog.tests[test].chance),
  ] {
    if residual.after(test, passed, catalog) is :open(left) {
      cost += chance * outlook_of(left, catalog, Repeats.of(left, catalog)).cost
    }
  }

  cost
}

fn first_test_of(residual: Residual, catalog: Catalog, repeats: Repeats) -> Size {
  proved require residual.is_sound(catalog.tests)
  claim residual.is_ready(result)

  match residual {
    :chain(chain) | :not_chain(chain) => chain.next
    :at_least(count, parts) | :fewer_than(count, parts) =>
      first_test_among(count, outlooks_of(parts, catalog, repeats))
  }
}

// Before it can pass, `count` parts have to, so it may as well start with one of the `count` that
// are cheapest to confirm. The one of those that's cheapest to refute is just as safe a start if
// it's going to fail. This is Salloum and Breuer's rule.
fn first_test_among(count: Int, parts: [Outlook]) -> Size {
  proved require 1 <= count <= parts.size
  claim any part in parts { part.first_test == result }

  best = if count == parts.size {
    copy parts.min_by(part => part.refute_ratio)
  } else if count == 1 {
    copy parts.min_by(part => part.confirm_ratio)
  } else {
    copy parts.sorted_by(part => part.confirm_ratio)[..count].min_by(part => part.refute_ratio)
  }

  best?.first_test else panic("an open group needs a part")
}

pub fn outlooks_of(parts: [Residual], catalog: Catalog, repeats: Repeats) -> List<Outlook> {
  proved require every part in parts { part.is_sound(catalog.tests) }
  claim result.size == parts.size
  claim every at, outlook in result { parts[at].is_ready(outlook.first_test) }

  parts.map(part => outlook_of(part, catalog, repeats))
}

inline fn outlook_of(residual: Residual, catalog: Catalog, repeats: Repeats) -> Outlook {
  proved require residual.is_sound(catalog.tests)
  claim residual.is_ready(result.first_test)

  outlook = match residual {
    :chain(chain) | :not_chain(chain) => chain_outlook(chain, catalog, repeats)
    :at_least(count, parts) | :fewer_than(count, parts) =>
      group_outlook(count, outlooks_of(parts, catalog, repeats))
  }

  if residual.is_negated() { outlook.negated() } else { outlook }
}

// Confirming a not is the same work as refuting what's under it.
fn Outlook.negated(self) -> Outlook {
  Outlook {
    ..self,
    pass_chance: 1.0 - @pass_chance,
    confirm_ratio: @refute_ratio,
    refute_ratio: @confirm_ratio,
  }
}

fn chain_outlook(chain: Chain, catalog: Catalog, repeats: Repeats) -> Outlook {
  proved require chain.is_sound(catalog.tests)

  var cost = repeats.split_cost(chain.next, catalog.tests), pass_chance = 1.0
  var refute_ratio = F64.infinity(), chance = catalog.tests[chain.next].chance
  catalog.guards.each_waiting(chain, test => {
    pass_chance *= if catalog.tests[test].guard_must_fail { 1.0 - chance } else { chance }

    // A guard that often rules out its test is worth running, however slow that test is.
    by_guards = ratio(cost, 1.0 - pass_chance)
    if by_guards < refute_ratio { refute_ratio = by_guards }
    cost += pass_chance * repeats.split_cost(test, catalog.tests)
    chance = catalog.tests[test].chance
  })

  pass_chance *= chance
  refute_ratio = min(refute_ratio, ratio(cost, 1.0 - pass_chance))
  confirm_ratio = ratio(cost, pass_chance)
  Outlook { first_test: chain.next, cost, pass_chance, confirm_ratio, refute_ratio }
}

fn group_outlook(count: Int, take parts: List<Outlook>) -> Outlook {
  proved require 1 <= count <= parts.size
  claim any part in old parts { part.first_test == result.first_test }

  first_test = first_test_among(count, parts)
  fails_sooner = 2 * count > parts.size + 1
  parts.sort_by(part => if fails_sooner { part.refute_ratio } else { part.confirm_ratio })
  tallies = min(count, parts.size - count + 1)
  Forecast { cost, pass_chance, fail_chance } = if tallies <= most_tallies {
    evaluate_in_order(count, parts)
  } else {
    estimate_in_order(count, parts)
  }

  // One part is enough to confirm an "or" or to refute an "and", so there the best part's ratio
  // stands for the group. That ranks `a and (b and c)` as it would `a and b and c`.
  confirm_ratio = if count == 1 { parts[0].confirm_ratio } else { ratio(cost, pass_chance) }
  refute_ratio = if count == parts.size { parts[0].refute_ratio } else { ratio(cost, fail_chance) }
  Outlook { first_test, cost, pass_chance, confirm_ratio, refute_ratio }
}

// The exact forecast for a group that needs `count` of its parts to pass.
fn evaluate_in_order(count: Int, parts: [Outlook]) -> Forecast {
  proved require 1 <= count <= parts.size

  // `chances[n]` is the chance that n parts have passed so far. It stops changing once n settles
  // the group.
  var chances = List.filled(count + 1, 0.0), cost = 0.0
  chances[0] = 1.0
  for done, part in parts {
    fewest_passes = max(count - (parts.size - done), 0)
    for passes in reverse fewest_passes..min(done + 1, count) {
      cost += chances[passes] * part.cost
      chances[passes + 1] += chances[passes] * part.pass_chance
      chances[passes] *= 1.0 - part.pass_chance
    }
  }

  Forecast { cost, pass_chance: chances[count], fail_chance: chances[..count].sum() }
}

// The same, supposing that the tally of passes follows a bell curve.
fn estimate_in_order(count: Int, parts: [Outlook]) -> Forecast {
  proved require 1 <= count <= parts.size

  var tally = Tally {}, cost = 0.0
  for done, part in parts {
    fewest_passes = count - (parts.size - done)
    cost += (tally.chance_below(count) - tally.chance_below(fewest_passes)) * part.cost
    tally.mean += part.pass_chance
    tally.variance += max(part.pass_chance * (1.0 - part.pass_chance), 0.0)
  }

  fail_chance = tally.chance_below(count)
  Forecast { cost, pass_chance: 1.0 - fail_chance, fail_chance }
}

// How many of a group's parts have passed so far.
type Tally { mean: F64 = 0.0, variance: F64 = 0.0 }

// With no variance this divides by 0, and rightly returns 0 or 1.
fn Tally.chance_below(self, passes: Int) -> F64 {
  0.5 * ((@mean - (F64(passes) - 0.5)) / (2.0 * @variance).sqrt()).erfc()
}

// What can't happen is never worth paying for. Rounding can leave such a chance just below 0.
fn ratio(cost: F64, chance: F64) -> F64 {
  if cost == 0.0 { 0.0 } else if chance <= 0.0 { F64.infinity() } else { cost / chance }
}
