// Follows a test's guard, that one's guard and so on, without going through those in between.
import ./chain { Chain, guard_of, has_earlier_guards, nth_guard }
import ./formula { Test }
import ./residual { add_sizes }

// The guards are laid out in paths, in which each is guarded by the one after it. A test's spot is
// where its guard stands in one of them.
pub type Guards { paths: List<List<Size>>, spots: List<Spot?>, tests: ProofOnly<List<Test>> }
  claim @spots.size == @tests.size
  claim every path in @paths { is_path(path, @tests) }
  claim every test, spot in @spots { guard_at(spot, @paths) == guard_of(test, @tests) }

data Spot { path: Size, index: Size }

// `guards` has the position of each test's guard.
pub fn Guards.new(guards: [Size?], tests: [Test]) -> Guards {
  proved require guards.size == tests.size
  proved require every test, guard in guards { (guard else -1) == guard_of(test, tests) }
  claim result.is_for(tests)

  // Starting with the deepest tests makes the paths long, so that a chain crosses few of them.
  depths = depths_of(guards)
  var order = List.filled_by(guards.size, test => test)
  order.sort_by(test => -depths[test])

  var paths = List<List<Size>>(), spots = List<Spot?>.filled(guards.size, none)
  prove every test in 0..guards.size { order.has(test) }
  for done, first in order {
    var path = List<Size>(), test = first
    while spots[test] is none and guards[test] is some(guard) {
      invariant every other in order[..done] { spots[other] is not none or guards[other] is none }
      invariant if path.is_empty() { test == first } else { spots[first] is not none }
      invariant is_path(path, tests) and (path.last() else test) == test
      invariant point_to_guards(spots, paths + [path], tests)
      decreases spots.count(spot => spot is none)

      spots[test] = Spot { path: paths.size, index: path.size }
      path.push(guard)
      test = guard
    }

    if not path.is_empty() { paths.push(path) }
  }

  Guards { paths, spots, tests: proof_only(tests) }
}

// How many guards each test has before it. A cycle gets numbers too, and is refused later.
fn depths_of(guards: [Size?]) -> List<Size> {
  proved require every guard in guards { (guard else -1) < guards.size }
  claim result.size == guards.size

  var depths = List<Size>.filled(guards.size, 0), waiting = List<Size>()
  for first in 0..guards.size {
    var test = first
    while depths[test] == 0 and guards[test] is some(guard) {
      decreases depths.count(depth => depth == 0)

      depths[test] = 1
      waiting.push(test)
      test = guard
    }

    while waiting.pop() is some(guarded) {
      depths[guarded] = add_sizes(depths[test], 1)
      test = guarded
    }
  }

  depths
}

// The chain without its next test.
pub inline fn Guards.rest_of(self, chain: Chain) -> Chain {
  proved require chain.is_sound(@tests) and chain.waiting >= 1
  claim result.is_sound(@tests)
    and result.last == chain.last
    and result.waiting == chain.waiting - 1

  waiting = chain.waiting - 1
  if waiting == 0 { return Chain { next: chain.last, last: chain.last } }
  stretch = @last_stretch(chain.last, waiting)
  Chain { next: stretch[stretch.size - 1], last: chain.last, waiting }
}

// Visits the tests that wait in the chain, in the order that they'd run.
pub inline fn Guards.each_waiting(self, chain: Chain, visit: fn(Size)) {
  proved require chain.is_sound(@tests)

  if chain.waiting == 0 { return }
  var steps = chain.waiting - 1
  while steps > 0 {
    proof has_earlier_guards(chain.last, steps, chain.waiting, @tests)
    stretch = @last_stretch(chain.last, steps)
    for test in reverse stretch { visit(test) }
    steps -= stretch.size
  }

  visit(chain.last)
}

// Follows `steps` guards from `test`, and returns the last few of them, which share a path.
inline fn Guards.last_stretch(self, test: Size, steps: Size) -> [Size] {
  proved require steps >= 1 and nth_guard(test, steps, @tests) >= 0
  claim 1 <= result.size <= steps
  claim every at, guard in result {
    guard == nth_guard(test, steps - result.size + 1 + at, @tests)
  }

  var reached = test, left = steps
  loop {
    invariant 1 <= left <= steps and reached == nth_guard(test, steps - left, @tests)
    decreases left

    proof has_earlier_guards(test, steps - left + 1, steps, @tests)
    spot = @spots[reached] else panic("a guarded test has a spot")
    stretch = @paths[spot.path][spot.index..]
    prove every at, guard in stretch { guard == nth_guard(test, steps - left + 1 + at, @tests) }

    if left <= stretch.size { return stretch[..left] }
    reached = stretch[stretch.size - 1]
    left -= stretch.size
  }
}

// What follows defines the terms that the claims use. -1 stands for no test.

pub spec fn Guards.is_for(self, tests: [Test]) -> Bool { identical(@tests, tests) }

spec fn is_path(path: [Size], tests: [Test]) -> Bool {
  every at in 1..path.size { path[at] == guard_of(path[at - 1], tests) }
}

spec fn point_to_guards(spots: [Spot?], paths: [List<Size>], tests: [Test]) -> Bool {
  every test, spot in spots {
    spot is none or guard_at(spot, paths) == guard_of(test, tests)
  }
}

// It's none for a spot that isn't in the paths.
spec fn guard_at(spot: Spot?, paths: [List<Size>]) -> Int? {
  Spot { path, index } = spot else return -1
  try (try paths.get(path)).get(index)
}
