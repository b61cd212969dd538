// Follows a test's guard, that one's guard and so on, without going through those in between.
import ./chain { Chain, guard_of, has_earlier_guards, is_guarded_by, nth_guard, one_guard_further }
import ./formula { PlanError, Test, guards_end, have_different_names }

pub type Guards {
  // Each test's chain, before any of it has run.
  chains: List<Chain>,
  // The guards, laid out in paths in which each is guarded by the one after it.
  paths: List<List<Size>>,
  // Where each test's guard stands in the paths.
  spots: List<Spot?>,
  tests: ProofOnly<List<Test>>,
}
  claim @chains.size == @tests.size and @spots.size == @tests.size
  claim every test, chain in @chains { chain.is_whole(test, @tests) }
  claim every path in @paths { is_path(path, @tests) }
  claim every test, spot in @spots { guard_at(spot, @paths) == guard_of(test, @tests) }

data Spot { path: Size, index: Size }

// `guards` has the position of each test's guard, or none if it has no guard or an unknown one.
pub fn Guards.new(guards: [Size?], tests: [Test]) -> Guards fails PlanError {
  proved require are_guards_of(tests, guards)
  claim succeeds == every test in tests { guards_end(test.name, tests, tests.size) }
  claim if succeeds { result.is_for(tests) }

  chains = find_chains(guards, tests)

  // Starting with the deepest tests makes the paths long, so that a chain crosses few of them.
  var order = List.filled_by(guards.size, test => test)
  order.sort_by(test => -chains[test].waiting)

  var paths = List<List<Size>>(), spots = List<Spot?>.filled(guards.size, none)
  for done, first in order {
    var path = List<Size>(), test = first
    while spots[test] is none and guards[test] is some(guard) {
      invariant every other in order[..done] { spots[other] is not none or guards[other] is none }
      invariant if path.is_empty() { test == first } else { spots[first] is not none }
      invariant is_path(path, tests) and (path.last() else test) == test
      invariant point_to_guards(spots, paths + [path], tests)
      decreases spots.count(spot => spot is none)

      spots[test] = Spot { path: paths.size, index: path.size }
      path.push(guard)
      test = guard
    }

    if not path.is_empty() { paths.push(path) }
  }

  Guards { chains, paths, spots, tests: proof_only(tests) }
}

// Climbs each test's guards, but only as far as a test whose chain is already known. Fails for the
// first test whose guards lead to an unknown name, or go round in a circle.
fn find_chains(guards: [Size?], tests: [Test]) -> List<Chain> fails PlanError {
  proved require are_guards_of(tests, guards)
  claim succeeds == every test in tests { guards_end(test.name, tests, tests.size) }
  claim if succeeds {
    result.size == tests.size and every test, chain in result { chain.is_whole(test, tests) }
  }

  // Each chain starts as its test alone, which is already right for a test with no guard.
  var chains = List.filled_by(tests.size, test => Chain { next: test, last: test })
  for first, test in tests {
    invariant are_right_so_far(chains, tests)
    invariant every done in 0..first { is_found(done, chains, tests) }

    // Each test in `climbed` is guarded by the one after it, and the last by `top`.
    var top = first, climbed = List<Size>()
    while chains[top].waiting == 0 and tests[top].guard is some(guard) {
      invariant top < tests.size and (climbed.first() else top) == first
      invariant every at, guarded in climbed {
        is_guarded_by(guarded, climbed.get(at + 1) else top, tests)
      }

      invariant guards_end(test.name, tests, tests.size)
        == guards_end(tests[top].name, tests, tests.size - climbed.size)

      if climbed.size >= tests.size { fail :guard_cycle(test.name) }
      climbed.push(top)
      top = guards[top] else fail :unknown_test(guard)
    }

    for at, guarded in reverse climbed {
      invariant are_right_so_far(chains, tests)
      invariant top == (climbed.get(at) else top) and is_found(top, chains, tests)
      invariant at == 0 or is_guarded_by(climbed[at - 1], top, tests)

      proof one_test_longer(chains[top], guarded, tests)
      chains[guarded] = Chain { ..chains[top], last: guarded, waiting: chains[top].waiting + 1 }
      top = guarded
    }
  }

  chains
}

// The test's chain, before any of it has run.
pub fn Guards.chain_to(self, test: Size) -> Chain {
  proved require test < @tests.size
  claim result.is_whole(test, @tests)

  @chains[test]
}

// The chain without its next test.
pub inline fn Guards.rest_of(self, chain: Chain) -> Chain {
  proved require chain.is_sound(@tests) and chain.waiting >= 1
  claim result.is_sound(@tests)
    and result.last == chain.last
    and result.waiting == chain.waiting - 1

  waiting = chain.waiting - 1
  if waiting == 0 { return Chain { next: chain.last, last: chain.last } }
  stretch = @last_stretch(chain.last, waiting)
  Chain { next: stretch[stretch.size - 1], last: chain.last, waiting }
}

// Visits the tests that wait in the chain, in the order that they'd run.
pub inline fn Guards.each_waiting(self, chain: Chain, visit: fn(Size)) {
  proved require chain.is_sound(@tests)

  if chain.waiting == 0 { return }
  var steps = chain.waiting - 1
  while steps > 0 {
    proof has_earlier_guards(chain.last, steps, chain.waiting, @tests)
    stretch = @last_stretch(chain.last, steps)
    for test in reverse stretch { visit(test) }
    steps -= stretch.size
  }

  visit(chain.last)
}

// Follows `steps` guards from `test`, and returns the last few of them, which share a path.
inline fn Guards.last_stretch(self, test: Size, steps: Size) -> [Size] {
  proved require steps >= 1 and nth_guard(test, steps, @tests) >= 0
  claim 1 <= result.size <= steps
  claim every at, guard in result {
    guard == nth_guard(test, steps - result.size + 1 + at, @tests)
  }

  var reached = test, left = steps
  loop {
    invariant 1 <= left <= steps and reached == nth_guard(test, steps - left, @tests)
    decreases left

    proof has_earlier_guards(test, steps - left + 1, steps, @tests)
    spot = @spots[reached] else panic("a guarded test has a spot")
    stretch = @paths[spot.path][spot.index..]
    prove every at, guard in stretch { guard == nth_guard(test, steps - left + 1 + at, @tests) }

    if left <= stretch.size { return stretch[..left] }
    reached = stretch[stretch.size - 1]
    left -= stretch.size
  }
}

// What follows defines the terms that the claims use. -1 stands for no test.

pub spec fn Guards.is_for(self, tests: [Test]) -> Bool { identical(@tests, tests) }

spec fn are_guards_of(tests: [Test], guards: [Size?]) -> Bool {
  have_different_names(tests)
    and guards.size == tests.size
    and every test, guard in guards { (guard else -1) == guard_of(test, tests) }
}

spec fn is_found(test: Int, chains: [Chain], tests: [Test]) -> Bool {
  chains.get(test) is some(chain) and (chain.waiting > 0 or tests.get(test)?.guard is none)
}

// Each chain that's been found is right. None has more guards than there are guarded tests whose
// chains have been found.
spec fn are_right_so_far(chains: [Chain], tests: [Test]) -> Bool {
  chains.size == tests.size and every test, chain in chains {
    if is_found(test, chains, tests) {
      is_chain_of(test, chain, tests) and chain.waiting <= chains.count(other => other.waiting > 0)
    }
  }
}

spec fn is_chain_of(test: Int, chain: Chain, tests: [Test]) -> Bool {
  chain.is_whole(test, tests) and every steps: Int {
    guards_end(tests[test].name, tests, steps) == (steps >= chain.waiting)
  }
}

proof fn one_test_longer(chain: Chain, guarded: Size, tests: [Test]) {
  require have_different_names(tests), chain.waiting < 1 << 56
  require is_chain_of(chain.last, chain, tests), is_guarded_by(guarded, chain.last, tests)
  claim is_chain_of(guarded, Chain { ..chain, last: guarded, waiting: chain.waiting + 1 }, tests)

  one_guard_further(guarded, chain.waiting, tests)
}

spec fn is_path(path: [Size], tests: [Test]) -> Bool {
  every at in 1..path.size { path[at] == guard_of(path[at - 1], tests) }
}

spec fn point_to_guards(spots: [Spot?], paths: [List<Size>], tests: [Test]) -> Bool {
  every test, spot in spots {
    spot is none or guard_at(spot, paths) == guard_of(test, tests)
  }
}

// It's none for a spot that isn't in the paths.
spec fn guard_at(spot: Spot?, paths: [List<Size>]) -> Int? {
  Spot { path, index } = spot else return -1
  try (try paths.get(path)).get(index)
}
