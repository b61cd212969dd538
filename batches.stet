// Chooses the tests of each batch, and keeps their results.
//
// After a wrong guess, a batch often looks ahead through the same known results as the one before.
// A shortcut remembers where those led.
part of checkorder

// A shorter stretch of known results is quick to go through again.
const shortest_stretch = 8

// Each one holds copies of the formula. Past this many, a new one replaces the shortest.
const most_shortcuts = 4

// Known results lead from each entrance to the end. The entrances are 8, 16, 32 and more steps in,
// so a run that joins near the start soon meets one, and yet few formulas are kept.
type Shortcut { entrances: List<Snapshot>, end: Snapshot }

// The tests with no known result that the run would name from here on, if each gave its likelier
// result.
fn Run.next_batch(
  self,
  size: Int,
  known: Map<Text, Bool>,
  edit shortcuts: List<Shortcut>,
) -> List<Text> {
  proved require are_safe_to_take(shortcuts, @strategy)
  proved require size >= 1 and are_known(@history, known)
  proved require @next() is :check(name) and not known.has(name)
  claim @next() is :check(name) and result.size >= 1 and result[0] == name
  claim are_safe_to_take(shortcuts, @strategy)
  claim result.size <= size and has_no_repeats(result)
  claim every name in result { may_be_asked_for(name, known, @strategy.catalog.tests) }
  claim terminates
  claim never panics except ["deep recursion"]

  var ahead = copy self, batch = List<Text>()
  while ahead.next_test() is some(test) {
    invariant identical(ahead.strategy, @strategy) and are_safe_to_take(shortcuts, @strategy)
    invariant batch.size < size and has_no_repeats(batch)
    invariant if batch.is_empty() { identical(ahead, self) } else { @next() == :check(batch[0]) }
    invariant every name in batch { has_run(name, ahead.history) }
    decreases ahead.size_left()

    if known.has(test.name) {
      ahead.skip_known(known, edit shortcuts)
      continue
    }

    // A guard that isn't known to allow its test is in this batch, and may yet rule it out.
    if test.guard is some(guard) and known.get(guard) != (not test.guard_must_fail) { break }
    batch.push(test.name)

    // Stopping before the next step saves applying the ratio rule, where there's no table.
    if batch.size == size { break }
    ahead.record(test.chance >= 0.5)
  }

  batch
}

fn keep_results(edit known: Map<Text, Bool>, batch: [Text], results: [Bool]) {
  proved require has_no_repeats(batch)
  claim results.size == batch.size
  claim every at, name in batch { known.get(name) == results[at] }
  claim every other: Text {
    batch.has(other) or known.get(other) == (old known).get(other)
  }

  if results.size != batch.size {
    panic("a batch needs one result for each test: asked for {batch.size}, got {results.size}")
  }

  for at, name in batch { known[name] = results[at] }
}

// Moves on for as long as the next test's result is known.
fn Run.skip_known(edit self, known: Map<Text, Bool>, edit shortcuts: List<Shortcut>) {
  proved require are_safe_to_take(shortcuts, @strategy) and @known_result(known) is not none
  claim are_safe_to_take(shortcuts, @strategy) and @comes_from(old self)
  claim @size_left() < (old self).size_left()

  var entrances = List<Snapshot>()

  // No test runs twice, so each step uses a different known result, and there can't be more steps.
  for steps in 0..known.size {
    invariant @comes_from(old self) and identical(shortcuts, old shortcuts)
    invariant every entrance in entrances { entrance.goes_on_to(@snapshot(), @strategy) }
    invariant if steps == 0 {
      identical(self, old self)
    } else {
      @size_left() < (old self).size_left()
    }

    passed = @known_result(known) else break
    @record(passed)
    if entrance_at(@position, shortcuts) is some((which, at)) {
      edit shortcut = shortcuts[which]
      shortcut.extend(known, @strategy)
      @jump(shortcut.entrances[at], shortcut.end)
      break
    }

    if steps + 1 >= shortest_stretch and (steps + 1).is_power_of_two() {
      entrances.push(@snapshot())
    }
  }

  if entrances.is_empty() { return }
  if shortcuts.size == most_shortcuts
      and shortcuts.find_min_by(kept => kept.entrances.size) is some(at) {
    _ = shortcuts.swap_remove(at)
  }

  shortcuts.push(Shortcut { entrances, end: @snapshot() })
}

// The index of a shortcut, and of its entrance at this position.
fn entrance_at(position: Position, shortcuts: [Shortcut]) -> (Size, Size)? {
  claim if result is some((which, at)) {
    shortcuts.get(which)?.entrances.get(at)?.position == position
  }

  for which, shortcut in shortcuts {
    for at, entrance in shortcut.entrances {
      if entrance.position.is_same_as(position) { return (which, at) }
    }
  }

  none
}

// Moves the end past the results that have come in since.
fn Shortcut.extend(edit self, known: Map<Text, Bool>, strategy: Strategy) {
  proved require @is_safe_to_take(strategy)
  claim @is_safe_to_take(strategy) and identical(@entrances, old @entrances)

  var run = Run { strategy, position: @end.position, history: @end.history }
  while run.known_result(known) is some(passed) {
    decreases run.size_left()

    run.record(passed)
  }

  @end = run.snapshot()
}

// Goes where another run went from this position.
fn Run.jump(edit self, from: Snapshot, to: Snapshot) {
  proved require from.goes_on_to(to, @strategy) and from.position == @position
  claim @comes_from(old self) and identical(@position, to.position)

  spec between = to.history[from.history.size..]
  @history = proof_only(@history + between)
  @position = to.position
}

fn Run.known_result(self, known: Map<Text, Bool>) -> Bool? { known.get((try @next_test()).name) }

// What follows defines the terms that the claims use.

// Whether a batch has given this result for the test.
spec fn was_given(name: Str, passed: Bool) -> Bool {
  any run_batch(names, _) returned results {
    any at, asked in names { asked == name and results.get(at) == passed }
  }
}

spec fn has_no_repeats(names: [Text]) -> Bool {
  every j in 0..names.size {
    every i in 0..j { names[i] != names[j] }
  }
}

spec fn are_known(history: [Outcome], known: Map<Text, Bool>) -> Bool {
  every outcome in history { known.get(outcome.name) == outcome.passed }
}

// Whether the test has no result yet, and its guard is known to have given the one that it needs.
spec fn may_be_asked_for(name: Str, known: Map<Text, Bool>, tests: [Test]) -> Bool {
  not known.has(name) and every test in tests {
    if test.name == name and test.guard is some(guard) {
      known.get(guard) == (not test.guard_must_fail)
    }
  }
}

spec fn are_safe_to_take(shortcuts: [Shortcut], strategy: Strategy) -> Bool {
  every shortcut in shortcuts { shortcut.is_safe_to_take(strategy) }
}

spec fn Shortcut.is_safe_to_take(self, strategy: Strategy) -> Bool {
  can_be_at(@end.position, @end.history, strategy)
    and every entrance in @entrances { entrance.goes_on_to(@end, strategy) }
}
