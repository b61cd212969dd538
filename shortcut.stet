// After a wrong guess, a batch often looks ahead through the same known results as the one before.
// A shortcut remembers where those led.
part of checkorder

// A shorter stretch of known results is quick to go through again.
const shortest_stretch = 8

// Each one holds copies of the formula. Past this many, a new one replaces the shortest.
const most_shortcuts = 4

// Known results lead from each entrance to the end. The entrances are 8, 16, 32 and more steps in,
// so a run that joins near the start soon meets one, and yet few formulas are kept.
type Shortcut { entrances: List<Snapshot>, end: Snapshot }

// A run without its strategy.
type Snapshot { position: Position, history: ProofOnly<List<Outcome>> }

fn Run.snapshot(self) -> Snapshot { Snapshot { position: @position, history: @history } }

// Moves on for as long as the next test's result is known.
fn Run.skip_known(edit self, known: Map<Text, Bool>, edit shortcuts: List<Shortcut>) {
  proved require are_safe_to_take(shortcuts, @strategy) and @known_result(known) is not none
  claim are_safe_to_take(shortcuts, @strategy) and @comes_from(old self)
  claim @size_left() < (old self).size_left()

  var entrances = List<Snapshot>()
  for steps in 0..known.size {
    invariant @comes_from(old self) and identical(shortcuts, old shortcuts)
    invariant every entrance in entrances { entrance.goes_on_to(@snapshot(), @strategy) }
    invariant if steps == 0 {
      identical(self, old self)
    } else {
      @size_left() < (old self).size_left()
    }

    passed = @known_result(known) else break
    @record(passed)
    if entrance_at(@position, shortcuts) is some((which, at)) {
      edit shortcut = shortcuts[which]
      shortcut.extend(known, @strategy)
      @jump(shortcut.entrances[at], shortcut.end)
      break
    }

    if steps + 1 >= shortest_stretch and (steps + 1).is_power_of_two() {
      entrances.push(@snapshot())
    }
  }

  if entrances.is_empty() { return }
  if shortcuts.size == most_shortcuts
      and shortcuts.find_min_by(kept => kept.entrances.size) is some(at) {
    _ = shortcuts.swap_remove(at)
  }

  shortcuts.push(Shortcut { entrances, end: @snapshot() })
}

// The index of a shortcut, and of its entrance at this position.
fn entrance_at(position: Position, shortcuts: [Shortcut]) -> (Size, Size)? {
  claim if result is some((which, at)) {
    shortcuts.get(which)?.entrances.get(at)?.position == position
  }

  for which, shortcut in shortcuts {
    for at, entrance in shortcut.entrances {
      if entrance.position == position { return (which, at) }
    }
  }

  none
}

// Moves the end past the results that have come in since.
fn Shortcut.extend(edit self, known: Map<Text, Bool>, strategy: Strategy) {
  proved require @is_safe_to_take(strategy)
  claim @is_safe_to_take(strategy) and identical(@entrances, old @entrances)

  var run = Run { strategy, position: @end.position, history: @end.history }
  while run.known_result(known) is some(passed) {
    decreases run.size_left()

    run.record(passed)
  }

  @end = run.snapshot()
}

// Goes where another run went from this position.
fn Run.jump(edit self, from: Snapshot, to: Snapshot) {
  proved require from.goes_on_to(to, @strategy) and from.position == @position
  claim @comes_from(old self) and identical(@position, to.position)

  spec between = to.history[from.history.size..]
  @history = proof_only(@history + between)
  @position = to.position
}

fn Run.known_result(self, known: Map<Text, Bool>) -> Bool? { known.get((try @next_test()).name) }

// What follows defines the terms that the claims use.

spec fn are_safe_to_take(shortcuts: [Shortcut], strategy: Strategy) -> Bool {
  every shortcut in shortcuts { shortcut.is_safe_to_take(strategy) }
}

spec fn Shortcut.is_safe_to_take(self, strategy: Strategy) -> Bool {
  can_be_at(@end.position, @end.history, strategy)
    and every entrance in @entrances { entrance.goes_on_to(@end, strategy) }
}

spec fn Run.comes_from(self, earlier: Run) -> Bool {
  identical(@strategy, earlier.strategy) and earlier.snapshot().goes_on_to(@snapshot(), @strategy)
}

// Whether `later` comes from this after some more results, which would take any other run from this
// position to the same place.
spec fn Snapshot.goes_on_to(self, later: Snapshot, strategy: Strategy) -> Bool {
  size_at(later.position, strategy) <= size_at(@position, strategy)
    and @history.is_prefix_of(later.history)
    and leads(@position, later.history[@history.size..], later.position, strategy)
}

spec fn leads(from: Position, outcomes: [Outcome], to: Position, strategy: Strategy) -> Bool {
  every history: ProofOnly<List<Outcome>> {
    if can_be_at(from, history, strategy) { can_be_at(to, history + outcomes, strategy) }
  }
}

proof fn goes_on_further(first: Snapshot, second: Snapshot, third: Snapshot, strategy: Strategy) {
  about first.goes_on_to(second, strategy), second.goes_on_to(third, strategy)
  claim if first.goes_on_to(second, strategy) and second.goes_on_to(third, strategy) {
    first.goes_on_to(third, strategy)
  }
}
