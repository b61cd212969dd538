// Defines the terms that the claims about runs use. Nothing here ever runs.
part of checkorder

// What's left to find out at a position. It's none for a position that makes no sense.
spec fn state_at(position: Position, steps: Table) -> State<Residual>? {
  match position {
    :planned(link) => steps.state_at(link)
    :unplanned(test, remainder, ranking) => if remainder.may_run(test, ranking) {
      in_full(:open(remainder), ranking)
    } else {
      none
    }
  }
}

// Whether a run that has had these results can rightly be at this position.
spec fn can_be_at(position: Position, history: [Outcome], strategy: Strategy) -> Bool {
  opaque

  state_at(position, strategy.steps) is some(state)
    and follows(state, history, strategy.formula, strategy.catalog.tests)
    and (every outcome in history {
      guard_has_allowed(outcome.name, history, strategy.catalog.tests)
    })
    and if strategy.is_known_best { position is :planned(link) and strategy.steps.is_short(link) }
}

spec fn size_at(position: Position, strategy: Strategy) -> Int {
  if state_at(position, strategy.steps) is some(state) { state_size(state) } else { 0 }
}

spec fn Run.size_left(self) -> Int { size_at(@position, @strategy) }

// The name of the test that runs here. It's none at an answer.
spec fn Position.test_name(self, strategy: Strategy) -> Text? {
  test = match self {
    :planned(link) => (try strategy.steps.step_from(link)).test
    :unplanned(test, _, _) => test
  }

  (try strategy.catalog.tests.get(test)).name
}

// What this result adds to a run's history.
spec fn Position.outcomes(self, passed: Bool, strategy: Strategy) -> [Outcome] {
  if @test_name(strategy) is some(name) { [Outcome { name, passed }] } else { [] }
}

spec fn Position.unplanned_state(self) -> State<Residual>? {
  match self {
    :planned(:step(_)) => none
    :planned(:settled(answer)) => State.settled(answer)
    :unplanned(_, remainder, ranking) => in_full(:open(remainder), ranking)
  }
}

// Whether it's the earlier run, after some more results.
spec fn Run.comes_from(self, earlier: Run) -> Bool {
  identical(@strategy, earlier.strategy) and earlier.snapshot().goes_on_to(@snapshot(), @strategy)
}

// Whether `later` comes from this after some more results, which would take any other run from this
// position to the same place.
spec fn Snapshot.goes_on_to(self, later: Snapshot, strategy: Strategy) -> Bool {
  size_at(later.position, strategy) <= size_at(@position, strategy)
    and @history.is_prefix_of(later.history)
    and leads(@position, later.history[@history.size..], later.position, strategy)
}

spec fn leads(from: Position, outcomes: [Outcome], to: Position, strategy: Strategy) -> Bool {
  every history: ProofOnly<List<Outcome>> {
    if can_be_at(from, history, strategy) { can_be_at(to, history + outcomes, strategy) }
  }
}

proof fn goes_on_further(first: Snapshot, second: Snapshot, third: Snapshot, strategy: Strategy) {
  about first.goes_on_to(second, strategy), second.goes_on_to(third, strategy)
  claim if first.goes_on_to(second, strategy) and second.goes_on_to(third, strategy) {
    first.goes_on_to(third, strategy)
  }
}

// What follows is for the claims in proved.stet, which can't see inside a run.

internal spec fn Run.tests(self) -> [Test] { @strategy.catalog.tests }

internal spec fn Run.outcomes(self) -> [Outcome] { @history }

internal spec fn Run.is_known_best(self) -> Bool { @strategy.is_known_best }

// Whether things could still turn out as `passing` says, and the whole formula would then have this
// answer.
internal spec fn Run.could_end_with(self, passing: Set<Text>, answer: Bool) -> Bool {
  is_possible(passing, @strategy.catalog.tests)
    and agrees_with(passing, @history)
    and @strategy.formula.holds(passing) == answer
}

// The costs from here on, by the table. It's none for a run that's applying the ratio rule.
internal spec fn Run.costs_left(self) -> Costs? {
  :planned(link) = @position else return none
  Costs {
    expected: expected_from(link, @strategy.steps, @strategy.catalog.tests),
    worst: worst_from(link, @strategy.steps, @strategy.catalog.tests),
  }
}

// What's left to find out. It's none at a table's step.
internal spec fn Run.unplanned_state(self) -> State<Residual>? { @position.unplanned_state() }
