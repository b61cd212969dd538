// Where a run is, and how it moves on, with a table or without one.
part of checkorder

// How far a run has got. Without a table, that's its next test and what's left of the formula.
type Position = planned(Link) | unplanned(Size, Remainder, SharedRanking)

// A run without its strategy.
type Snapshot { position: Position, history: ProofOnly<List<Outcome>> }

fn Run.snapshot(self) -> Snapshot { Snapshot { position: @position, history: @history } }

// The test to run now. It's none once the run has its answer.
inline fn Run.next_test(self) -> read Test? {
  match @position {
    :planned(:settled(_)) => none
    :planned(:step(place)) => @strategy.catalog.tests[@strategy.steps.step_at(place).test]
    :unplanned(test, _, _) => @strategy.catalog.tests[test]
  }
}

// Moves on, given the result of the test that runs here.
inline fn Position.advance(edit self, passed: Bool, strategy: Strategy) {
  proved require state_at(self, strategy.steps) is some(:open(residual))
    and residual.is_sound(strategy.catalog.tests)
  claim size_at(self, strategy) < size_at(old self, strategy)
  claim if (old self).unplanned_state() is some(state) {
    @unplanned_state() is some(left) and every test: Size {
      if state_names(left, test, strategy.catalog.tests) {
        state_names(state, test, strategy.catalog.tests)
      }
    }
  }

  claim every history: ProofOnly<List<Outcome>> {
    if can_be_at(old self, history, strategy) {
      can_be_at(self, history + (old self).outcomes(passed, strategy), strategy)
    }
  }

  match edit self {
    :planned(link) => {
      :step(place) = link else panic("a run that has its answer has no test to record")
      step = strategy.steps.step_at(place)
      link = if passed { step.if_passed } else { step.if_failed }
    }
    :unplanned(test, remainder, ranking) => match take remainder.after(
      test, passed, ranking, strategy.catalog,
    ) {
      :settled(answer) => self = :planned(:settled(answer))
      :open(left) => {
        remainder = left
        test = remainder.next_test_of_run(edit ranking, strategy.catalog)
      }
    }
  }
}

// The same as `==`, but compares formulas by `Residual.is_same_as`. Most positions that differ have
// different tests, so those are compared first.
inline fn Position.is_same_as(self, other: Position) -> Bool {
  claim result == (self == other)

  match (self, other) {
    (:planned(link), :planned(other_link)) => link == other_link
    (:unplanned(test, left, ranking), :unplanned(other_test, other_left, other_ranking)) =>
      test == other_test and left.is_same_as(other_left) and ranking == other_ranking
    else => false
  }
}
