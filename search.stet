// Finds the best next test for a formula, by trying each one and searching what it would leave.
import ./catalog { Catalog }
import ./costs { Costs }
import ./residual { Residual, State, state_is_sound, state_size }

// A cost ties with the lowest if it's above it by at most this fraction. That's thousands of times
// the error of one rounding.
const tie_margin = 1e-12

// The formulas that have been solved, and how much more may be spent on others.
pub type Search { solved: Map<Residual, Choice>, budget: Int }
  claim every residual, choice in @solved { residual.is_ready(choice.test) }

data Choice { test: Size, prospect: Prospect }

// What's ahead of a run. A formula can name tests and yet have a certain answer, as "a or not a"
// does. It then costs nothing, since the table skips its steps.
data Prospect { costs: Costs = Costs {}, certain_answer: Bool? = none }

// The sizes of all the formulas that it searches can add up to `budget`.
pub fn Search.new(budget: Int) -> Search { Search { solved: Map(), budget } }

// The test that leads to the lowest expected cost, or none if the budget runs out. Once a formula
// has been solved, so have the formulas that its best test could leave.
pub fn Search.best_test(edit self, residual: Residual, catalog: Catalog) -> Size? {
  proved require residual.is_sound(catalog.tests)
  claim if result is some(test) { residual.is_ready(test) }

  @solve(residual, catalog)?.test
}

fn Search.solve(edit self, residual: Residual, catalog: Catalog) -> Choice? {
  proved require residual.is_sound(catalog.tests)
  claim if result is some(choice) { residual.is_ready(choice.test) }
  claim terminates
  decreases (residual.exact_size(), 0)

  if @solved.get(residual) is some(choice) { return choice }

  // Charging first also keeps the recursion shallow: to go n deep costs at least n * n / 2.
  size = residual.size()
  if size > @budget { return none }
  @budget -= size

  var choices = List<Choice>()
  ready = residual.ready_tests()
  choices.reserve(ready.size)
  for test in ready {
    invariant every choice in choices { residual.is_ready(choice.test) }

    // allow(deep-input): each level spends some of the budget.
    if_passed = try @prospect_of(residual.after(test, true, catalog), catalog)
    if_failed = try @prospect_of(residual.after(test, false, catalog), catalog)
    if if_passed.certain_answer is some(answer) and if_failed.certain_answer == answer {
      choices = [Choice { test, prospect: Prospect { certain_answer: answer } }]
      break
    }

    total = costs.starting_with(catalog.tests[test], if_passed.costs, if_failed.costs)
    choices.push(Choice { test, prospect: Prospect { costs: total } })
  }

  keep_lowest(edit choices, ahead => ahead.expected)
  keep_lowest(edit choices, ahead => ahead.worst)
  chosen = choices.first() else panic("an open formula has a ready test")
  @solved[residual] = chosen
  chosen
}

fn Search.prospect_of(edit self, state: State<Residual>, catalog: Catalog) -> Prospect? {
  proved require state_is_sound(state, catalog.tests)
  decreases (state_size(state), 1)

  match state {
    :settled(answer) => Prospect { certain_answer: answer }
    :open(residual) => @solve(residual, catalog)?.prospect
  }
}

// Keeps the choices that tie for the lowest amount, in their order.
fn keep_lowest(edit choices: List<Choice>, amount_of: pure fn(Costs) -> F64) {
  claim choices.is_empty() == (old choices).is_empty()
  claim every choice in choices {
    any other in old choices { other.test == choice.test }
  }

  best = choices.min_by(choice => amount_of(choice.prospect.costs)) else return
  lowest = amount_of(best.prospect.costs)
  choices.retain(choice => not is_clearly_above(amount_of(choice.prospect.costs), lowest))
}

fn is_clearly_above(amount: F64, lowest: F64) -> Bool {
  amount - lowest > tie_margin * lowest.abs()
}
