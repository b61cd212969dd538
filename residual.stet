// Partly evaluated formulas: what's left to find out once some tests have run.
import ./catalog { Catalog, Chain }
import ./formula { Formula, PlanError, max_nesting }

// A formula that can still go either way. "And" and "or" are the two extremes of `at_least`.
// Parts that are settled have been dropped, so the count is from 1 to the number of parts.
pub type Residual = chain(Chain) | at_least(Int, List<Residual>)

pub type State = settled(Bool) | open(Residual)

// The state before any test has run.
pub fn start(formula: Formula, catalog: Catalog, depth: Int = 0) -> State fails PlanError {
  if depth > max_nesting { fail :too_deep }

  match formula {
    :test(name) => :open(:chain(catalog.chain_to(name)))
    :all_of(parts) => start_group(parts.size, parts, catalog, depth)
    :any_of(parts) => start_group(1, parts, catalog, depth)
    :at_least(count, parts) => start_group(max(count, 0), parts, catalog, depth)
  }
}

fn start_group(count: Int, parts: [Formula], catalog: Catalog, depth: Int) -> State
    fails PlanError {
  var group = Group { needed: count }
  for part in parts { group.add(start(part, catalog, depth + 1)) }
  group.into_state()
}

// The state once `test`, which has to be ready, has passed or failed.
pub fn Residual.after(self, test: Size, passed: Bool) -> State {
  match self {
    :chain(chain) => chain_after(chain, test, passed)
    :at_least(count, parts) => {
      var group = Group { needed: count }
      group.parts.reserve(parts.size)
      for part in parts { group.add(part.after(test, passed)) }
      group.into_state()
    }
  }
}

fn chain_after(take chain: Chain, test: Size, passed: Bool) -> State {
  if chain.next != test { return :open(:chain(chain)) }
  if not passed { return :settled(false) }
  chain.next = chain.waiting.pop() else return :settled(true)
  :open(:chain(chain))
}

// An `at_least` that's being put together from the states of its parts.
type Group { needed: Int, parts: List<Residual> = [] }

fn Group.add(edit self, take part: State) {
  match take part {
    :settled(true) => @needed -= 1
    :settled(false) => {}
    :open(residual) => @parts.push(residual)
  }
}

fn Group.into_state(take self) -> State {
  if @needed <= 0 { return :settled(true) }
  if @needed > @parts.size { return :settled(false) }
  if @parts.size == 1 { return :open(@parts.remove(0)) }
  :open(:at_least(@needed, take @parts))
}

// The tests that the formula still names, and that aren't waiting for a guard.
pub fn Residual.ready_tests(self) -> Set<Size> {
  var ready = Set<Size>()
  @add_ready_tests(edit ready)
  ready
}

fn Residual.add_ready_tests(self, edit ready: Set<Size>) {
  match self {
    :chain(chain) => ready.add(chain.next)
    :at_least(_, parts) => for part in parts { part.add_ready_tests(edit ready) }
  }
}

// How many times it names a test, guards included. Running a ready test makes it smaller.
pub fn Residual.size(self) -> Int {
  match self {
    :chain(chain) => 1 + chain.waiting.size
    :at_least(_, parts) => parts.sum(part => part.size())
  }
}
