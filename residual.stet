// Partly evaluated formulas: what's left to find out once some tests have run.
import ./catalog { Catalog }
import ./chain { Chain, is_allowed_by, is_guarded_by, is_unguarded, passes }
import ./formula {
  Formula, Outcome, PlanError, Test, agrees_with, are_valid, guard_has_allowed, has_run,
  is_possible, max_nesting,
}

// A formula that still names tests. "And" and "or" are the two extremes of `at_least`.
// Parts that are settled have been dropped, so the count is from 1 to the number of parts.
//
// Each of the two shapes has a case for its not, since one case that wrapped any formula would take
// an allocation in every copy.
pub type Residual =
  | chain(Chain)
  | not_chain(Chain)
  | at_least(Size, List<Residual>)
  | fewer_than(Size, List<Residual>)

// A formula's answer, or else what's left to find out, in whatever form its holder keeps that.
pub type State<Left: Owned> = settled(Bool) | open(Left)

// The state before any test has run. The formula may be nested `levels` deep.
pub fn start(formula: Formula, catalog: Catalog, levels: Int = max_nesting) -> State<Residual>
    fails PlanError {
  proved require are_valid(catalog.tests)
  claim succeeds == formula.is_valid(catalog.tests, levels)
  claim if succeeds { is_fresh(result, catalog.tests) }
  claim every passing: Set<Text> {
    if succeeds and is_possible(passing, catalog.tests) {
      state_holds(result, passing, catalog.tests) == formula.holds(passing)
    }
  }

  if levels < 0 { fail :too_deep }

  match formula {
    :test(name) => :open(:chain(catalog.chain_to(name)))
    :all_of(parts) => start_group(parts.size, parts, catalog, levels)
    :any_of(parts) => start_group(1, parts, catalog, levels)
    :at_least(count, parts) => start_group(max(count, 0), parts, catalog, levels)
    :not(part) => negated(start(part, catalog, levels - 1))
  }
}

fn start_group(count: Int, parts: [Formula], catalog: Catalog, levels: Int) -> State<Residual>
    fails PlanError {
  proved require are_valid(catalog.tests) and count >= 0 and levels >= 0
  claim succeeds == every part in parts { part.is_valid(catalog.tests, levels - 1) }
  claim if succeeds { is_fresh(result, catalog.tests) }
  claim every passing: Set<Text> {
    if succeeds and is_possible(passing, catalog.tests) {
      state_holds(result, passing, catalog.tests)
        == (parts.count(part => part.holds(passing)) >= count)
    }
  }

  var group = Group { needed: count }
  for at, part in parts {
    invariant every kept in group.parts { is_fresh(:open(kept), catalog.tests) }
    invariant every passing: Set<Text> {
      if is_possible(passing, catalog.tests) {
        group.surplus(passing, catalog.tests)
          == parts[..at].count(done => done.holds(passing)) - count
      }
    }

    group.add(start(part, catalog, levels - 1))
  }

  group.into_state()
}

// The state once `test`, which has to be ready, has passed or failed.
pub fn Residual.after(self, test: Size, passed: Bool, catalog: Catalog) -> State<Residual> {
  proved require @is_sound(catalog.tests)
  claim state_size(result) <= @exact_size() - Int(@is_ready(test))
  claim every other: Size {
    if state_names(result, other, catalog.tests) { @names(other, catalog.tests) }
  }

  claim @leads_to(result, test, passed, catalog.tests)

  state = match self {
    :chain(chain) | :not_chain(chain) => chain_after(chain, test, passed, catalog)
    :at_least(count, parts) | :fewer_than(count, parts) => {
      var group = Group { needed: count }
      group.parts.reserve(parts.size)
      for at, part in parts {
        invariant group.parts.sum(kept => kept.exact_size())
          <= parts[..at].sum(done => done.exact_size())
            - Int(any done in parts[..at] { done.is_ready(test) })

        invariant every kept in group.parts { kept.is_sound(catalog.tests) }
        invariant every other: Size {
          if any kept in group.parts { kept.names(other, catalog.tests) } {
            @names(other, catalog.tests)
          }
        }

        invariant every other: Size {
          if any kept in group.parts { kept.is_ready(other) } {
            @may_be_ready_after(other, test, passed, catalog.tests)
          }
        }

        invariant every passing: Set<Text> {
          if passes(test, passing, catalog.tests) == passed {
            group.surplus(passing, catalog.tests)
              == parts[..at].count(done => done.holds(passing, catalog.tests)) - count
          }
        }

        // Most parts are plain chains, and it's quicker not to recurse for those.
        match part {
          :chain(chain) => group.add(chain_after(chain, test, passed, catalog))
          else => group.add(part.after(test, passed, catalog))
        }
      }

      group.into_state()
    }
  }

  if @is_negated() { negated(state) } else { state }
}

pub fn Residual.is_negated(self) -> Bool { self is :not_chain(_) | :fewer_than(_, _) }

fn negated(take state: State<Residual>) -> State<Residual> {
  match take state {
    :settled(answer) => :settled(not answer)
    :open(:chain(chain)) => :open(:not_chain(chain))
    :open(:not_chain(chain)) => :open(:chain(chain))
    :open(:at_least(count, parts)) => :open(:fewer_than(count, parts))
    :open(:fewer_than(count, parts)) => :open(:at_least(count, parts))
  }
}

inline fn chain_after(chain: Chain, test: Size, passed: Bool, catalog: Catalog) -> State<Residual> {
  proved require chain.is_sound(catalog.tests)
  claim Residual.chain(chain).leads_to(result, test, passed, catalog.tests)

  if chain.next != test { return :open(:chain(chain)) }
  if chain.waiting == 0 { return :settled(passed) }
  rest = catalog.guards.rest_of(chain)
  if passed == catalog.tests[rest.next].guard_must_fail { return :settled(false) }
  :open(:chain(rest))
}

// An `at_least` that's being put together from the states of its parts.
type Group { needed: Int, parts: List<Residual> = [] }

fn Group.add(edit self, take part: State<Residual>) {
  proved require @needed > Int.min_value()
  claim @parts == if old part is :open(residual) { old @parts + [residual] } else { old @parts }
  claim every tests: List<Test>, passing: Set<Text> {
    @surplus(passing, tests)
      == (old self).surplus(passing, tests) + Int(state_holds(old part, passing, tests))
  }

  match take part {
    :settled(true) => @needed -= 1
    :settled(false) => {}
    :open(residual) => @parts.push(residual)
  }
}

fn Group.into_state(take self) -> State<Residual> {
  claim state_size(result) <= (old @parts).sum(part => part.exact_size())
  claim every tests: List<Test>, passing: Set<Text> {
    state_holds(result, passing, tests) == ((old self).surplus(passing, tests) >= 0)
  }

  claim every tests: List<Test> {
    if every part in old @parts { part.is_sound(tests) } { state_is_sound(result, tests) }
  }

  claim every test: Size {
    if state_is_ready(result, test) {
      any part in old @parts { part.is_ready(test) }
    }
  }

  claim every tests: List<Test>, test: Size {
    if state_names(result, test, tests) {
      any part in old @parts { part.names(test, tests) }
    }
  }

  if @needed <= 0 { return :settled(true) }
  if @needed > @parts.size { return :settled(false) }
  if @parts.size == 1 { return :open(@parts.remove(0)) }
  :open(:at_least(@needed, take @parts))
}

// The tests that the formula still names, and that aren't waiting for a guard.
pub fn Residual.ready_tests(self) -> Set<Size> {
  claim every test in result { @is_ready(test) }
  claim every tests: List<Test> {
    if @is_sound(tests) { not result.is_empty() }
  }

  var ready = Set<Size>()
  @add_ready_tests(edit ready)
  ready
}

fn Residual.add_ready_tests(self, edit ready: Set<Size>) {
  claim every test in ready { (old ready).has(test) or @is_ready(test) }
  claim ready.size >= old ready.size
  claim every tests: List<Test> {
    if @is_sound(tests) { not ready.is_empty() }
  }

  match self {
    :chain(chain) | :not_chain(chain) => ready.add(chain.next)
    :at_least(_, parts) | :fewer_than(_, parts) => for part in parts {
      part.add_ready_tests(edit ready)
    }
  }
}

// How many times it names a test, guards included. Running a ready test makes it smaller.
pub fn Residual.size(self) -> Size {
  claim result == @exact_size()

  match self {
    :chain(chain) | :not_chain(chain) => add_sizes(1, chain.waiting)
    :at_least(_, parts) | :fewer_than(_, parts) => {
      var total: Size = 0
      for part in parts { total = add_sizes(total, part.size()) }

      total
    }
  }
}

// The same as `==`, for code that claims to run out of stack only in a recursive function.
pub fn Residual.is_same_as(self, other: Residual) -> Bool {
  claim result == (self == other)

  match (self, other) {
    (:chain(chain), :chain(other_chain)) | (:not_chain(chain), :not_chain(other_chain)) =>
      chain == other_chain
    (:at_least(count, parts), :at_least(other_count, others))
        | (:fewer_than(count, parts), :fewer_than(other_count, others)) => {
      if count != other_count or parts.size != others.size { return false }
      for at, part in parts {
        if not part.is_same_as(others[at]) { return false }
      }

      true
    }
    else => false
  }
}

// Adds two counts of things that are in memory. The proofs don't know that memory is finite, so
// they allow this panic.
pub fn add_sizes(a: Size, b: Size) -> Size {
  Size.of(a + b) else panic("no machine holds 2^56 of anything")
}

// What follows defines the terms that the claims use.

pub spec fn Residual.holds(self, passing: Set<Text>, tests: [Test]) -> Bool {
  match self {
    :chain(chain) => chain.holds(passing, tests)
    :not_chain(chain) => not chain.holds(passing, tests)
    :at_least(count, parts) => parts.count(part => part.holds(passing, tests)) >= count
    :fewer_than(count, parts) => parts.count(part => part.holds(passing, tests)) < count
  }
}

// What `size` returns, with no limit on the number.
pub spec fn Residual.exact_size(self) -> Int {
  claim result >= 0

  match self {
    :chain(chain) | :not_chain(chain) => 1 + chain.waiting
    :at_least(_, parts) | :fewer_than(_, parts) => parts.sum(part => part.exact_size())
  }
}

pub spec fn Residual.is_ready(self, test: Int) -> Bool {
  match self {
    :chain(chain) | :not_chain(chain) => chain.next == test
    :at_least(_, parts) | :fewer_than(_, parts) => any part in parts { part.is_ready(test) }
  }
}

// Whether it names the test, if only as a guard.
pub spec fn Residual.names(self, test: Int, tests: [Test]) -> Bool {
  claim if @is_ready(test) { result }

  match self {
    :chain(chain) | :not_chain(chain) => chain.names(test, tests)
    :at_least(_, parts) | :fewer_than(_, parts) => any part in parts { part.names(test, tests) }
  }
}

// Its chains are sound, and none of its groups is settled.
pub spec fn Residual.is_sound(self, tests: [Test]) -> Bool {
  match self {
    :chain(chain) | :not_chain(chain) => chain.is_sound(tests)
    :at_least(count, parts) | :fewer_than(count, parts) => 1 <= count <= parts.size
      and every part in parts { part.is_sound(tests) }
  }
}

// Whether `state` can stand for this formula, once `test` has had this result.
pub spec fn Residual.leads_to(
  self,
  state: State<Residual>,
  test: Int,
  passed: Bool,
  tests: [Test],
) -> Bool {
  state_is_sound(state, tests)
    and (every passing: Set<Text> {
      if passes(test, passing, tests) == passed {
        state_holds(state, passing, tests) == @holds(passing, tests)
      }
    })
    and every other: Size {
      if state_is_ready(state, other) { @may_be_ready_after(other, test, passed, tests) }
    }
}

// The same, where `state` is also smaller, and names no new test.
pub spec fn Residual.shrinks_to(
  self,
  state: State<Residual>,
  test: Int,
  passed: Bool,
  tests: [Test],
) -> Bool {
  @leads_to(state, test, passed, tests)
    and state_size(state) < @exact_size()
    and every other: Size {
      if state_names(state, other, tests) { @names(other, tests) }
    }
}

// The test that ran is no longer ready, and makes ready only tests that needed this result of it.
pub spec fn Residual.may_be_ready_after(
  self,
  other: Int,
  test: Int,
  passed: Bool,
  tests: [Test],
) -> Bool {
  (@is_ready(other) and other != test)
    or (is_guarded_by(other, test, tests) and is_allowed_by(other, passed, tests))
}

pub spec fn state_holds(state: State<Residual>, passing: Set<Text>, tests: [Test]) -> Bool {
  match state {
    :settled(answer) => answer
    :open(residual) => residual.holds(passing, tests)
  }
}

pub spec fn state_size(state: State<Residual>) -> Int {
  if state is :open(residual) { residual.exact_size() } else { 0 }
}

pub spec fn state_is_ready(state: State<Residual>, test: Int) -> Bool {
  state is :open(residual) and residual.is_ready(test)
}

pub spec fn state_names(state: State<Residual>, test: Int, tests: [Test]) -> Bool {
  state is :open(residual) and residual.names(test, tests)
}

pub spec fn state_is_sound(state: State<Residual>, tests: [Test]) -> Bool {
  if state is :open(residual) { residual.is_sound(tests) }
}

// Whether the state is fit to start from: no guarded test is ready yet.
pub spec fn is_fresh(state: State<Residual>, tests: [Test]) -> Bool {
  state_is_sound(state, tests) and every test: Size {
    if state_is_ready(state, test) { is_unguarded(test, tests) }
  }
}

// Whether the state is what's left of `formula` after the tests in `history`.
pub spec fn follows(
  state: State<Residual>,
  history: [Outcome],
  formula: Formula,
  tests: [Test],
) -> Bool {
  state_is_sound(state, tests)
    and (every passing: Set<Text> {
      if is_possible(passing, tests) and agrees_with(passing, history) {
        state_holds(state, passing, tests) == formula.holds(passing)
      }
    })
    and every test: Size {
      if state_is_ready(state, test) {
        test < tests.size
          and not has_run(tests[test].name, history)
          and guard_has_allowed(tests[test].name, history, tests)
      }
    }
}

// How many more of the group's parts hold than it needs.
spec fn Group.surplus(self, passing: Set<Text>, tests: [Test]) -> Int {
  @parts.count(part => part.holds(passing, tests)) - @needed
}

pub proof fn ready_test_exists(residual: Residual, test: Int, tests: [Test]) {
  about residual.is_ready(test), residual.is_sound(tests)
  claim if residual.is_ready(test) and residual.is_sound(tests) { 0 <= test < tests.size }
}
