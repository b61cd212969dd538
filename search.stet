// Finds the best next test for a formula, by trying each one and searching what it would leave.
import ./costs { Costs }
import ./formula { Test }
import ./residual { Residual, State }

// The formulas that have been solved, and how much more may be spent on others.
pub type Search { solved: Map<Residual, Choice>, budget: Int }
  claim every residual, choice in @solved { residual.is_ready(choice.test) }

data Choice { test: Size, costs: Costs }

// The sizes of all the formulas that it searches can add up to `budget`.
pub fn Search.new(budget: Int) -> Search { Search { solved: Map(), budget } }

// The test that leads to the lowest expected cost, or none if the budget runs out. Once a formula
// has been solved, so has every formula that it could leave.
pub fn Search.best_test(edit self, residual: Residual, tests: [Test]) -> Size? {
  proved require residual.is_sound(tests)
  claim if result is some(test) { residual.is_ready(test) }

  @solve(residual, tests)?.test
}

fn Search.solve(edit self, residual: Residual, tests: [Test]) -> Choice? {
  proved require residual.is_sound(tests)
  claim if result is some(choice) { residual.is_ready(choice.test) }
  claim terminates
  decreases (residual.exact_size(), 0)

  if @solved.get(residual) is some(choice) { return choice }

  // Charging first also keeps the recursion shallow: to go n deep costs at least n * n / 2.
  size = residual.size()
  if size > @budget { return none }
  @budget -= size

  var best: Choice? = none
  ready = residual.ready_tests()
  for test in ready {
    invariant best is not none or _rest.size() == ready.size

    // allow(deep-input): each level spends some of the budget.
    if_passed = try @costs_from(residual.after(test, true), tests)
    if_failed = try @costs_from(residual.after(test, false), tests)
    choice = Choice { test, costs: costs.starting_with(tests[test], if_passed, if_failed) }
    if best is some(rival) and not is_cheaper(choice.costs, rival.costs) { continue }
    best = choice
  }

  chosen = best else panic("an open formula has a ready test")
  @solved[residual] = chosen
  chosen
}

fn Search.costs_from(edit self, state: State, tests: [Test]) -> Costs? {
  proved require state.is_sound(tests)
  decreases (state.exact_size(), 1)

  match state {
    :settled(_) => Costs {}
    :open(residual) => @solve(residual, tests)?.costs
  }
}

fn is_cheaper(a: Costs, b: Costs) -> Bool { (a.expected, a.worst) < (b.expected, b.worst) }
