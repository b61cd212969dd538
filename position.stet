// Where a run is, and how it moves on, with a table or without one.
part of checkorder

// How far a run has got. Without a table, that's its next test and what's left of the formula.
type Position = planned(Link) | unplanned(Size, Remainder, SharedRanking)

// A run without its strategy.
type Snapshot { position: Position, history: ProofOnly<List<Outcome>> }

fn Run.snapshot(self) -> Snapshot { Snapshot { position: @position, history: @history } }

// The answer, or else the test that runs here.
inline fn Position.next(self, strategy: Strategy) -> State<Size> {
  match self {
    :planned(:settled(answer)) => :settled(answer)
    :planned(:step(place)) => :open(strategy.steps.step_at(place).test)
    :unplanned(test, _, _) => :open(test)
  }
}

fn Position.after(self, passed: Bool, strategy: Strategy) -> Position {
  proved require state_at(self, strategy.steps) is some(:open(residual))
    and residual.is_sound(strategy.catalog.tests)
  claim size_at(result, strategy) < size_at(self, strategy)
  claim if @unplanned_state() is some(state) {
    result.unplanned_state() is some(left) and every test: Size {
      if state_names(left, test, strategy.catalog.tests) {
        state_names(state, test, strategy.catalog.tests)
      }
    }
  }

  claim every history: ProofOnly<List<Outcome>> {
    if can_be_at(self, history, strategy) {
      can_be_at(result, history + @outcomes(passed, strategy), strategy)
    }
  }

  match self {
    :planned(:settled(_)) => panic("a run that has its answer has no test to record")
    :planned(:step(place)) => {
      step = strategy.steps.step_at(place)
      :planned(if passed { step.if_passed } else { step.if_failed })
    }
    :unplanned(test, remainder, ranking) => by_ratio_rule(
      remainder.after(test, passed, ranking, strategy.catalog),
      ranking,
      strategy.catalog,
    )
  }
}

// The same as `==`, but compares formulas by `Residual.is_same_as`. Most positions that differ have
// different tests, so those are compared first.
inline fn Position.is_same_as(self, other: Position) -> Bool {
  claim result == (self == other)

  match (self, other) {
    (:planned(link), :planned(other_link)) => link == other_link
    (:unplanned(test, left, ranking), :unplanned(other_test, other_left, other_ranking)) =>
      test == other_test and left.is_same_as(other_left) and ranking == other_ranking
    else => false
  }
}

// The position of a run with no table, once it's in this state.
fn by_ratio_rule(
  take state: State<Remainder>,
  take ranking: SharedRanking,
  catalog: Catalog,
) -> Position {
  proved require in_full(state, ranking) is some(full) and state_is_sound(full, catalog.tests)

  match take state {
    :settled(answer) => :planned(:settled(answer))
    :open(remainder) => {
      left = remainder.rank(:run, true, edit ranking, catalog) else remainder
      test = left.next_test(ranking, catalog)
      :unplanned(test, left, ranking)
    }
  }
}
