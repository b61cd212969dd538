// A strategy that's written out in full, as a table with one step for each formula that a run may
// be left with. Runs that are left with the same formula share its step.
import ./catalog { Catalog }
import ./formula { Test }
import ./remainder { Remainder, SharedRanking }
import ./residual { Residual, State, add_sizes, state_holds, state_size }

// A step's layer is the size of its formula, so every step leads to lower layers.
pub data Place { layer: Size, index: Size }

pub type Link = settled(Bool) | step(Place)

pub data Step { test: Size, if_passed: Link, if_failed: Link }

// The formula that each place stands for. Only proofs keep it.
type Meanings = SpecMap<Place, Residual>

pub type Table {
  pub readonly layers: List<List<Step>>,
  meanings: ProofOnly<Meanings>,
  tests: ProofOnly<List<Test>>,
}
  claim every layer, steps in @layers { is_right_layer(layer, steps, @meanings, @tests) }
  claim are_sound(@meanings, @tests)
  claim every place: Place {
    if @meanings.has(place) { has_place(@layers, place) }
  }
  claim are_in_their_layers(@meanings)

pub fn Table.empty(tests: [Test]) -> Table {
  Table { layers: [], meanings: proof_only(Meanings()), tests: proof_only(tests) }
}

// Returns the table and the link to its start. `choose` picks one of a formula's ready tests,
// unless the formula has been ranked. Gives up if the steps so far and the sizes of the formulas
// that wait for one add up to more than `limit`.
pub fn tabulate(
  start: Residual,
  catalog: Catalog,
  limit: Int,
  choose: fn(Residual, Catalog) -> Size,
) -> (Table, Link)? {
  proved require start.is_sound(catalog.tests)
  claim if result is some((steps, _)) { steps.is_for(catalog.tests) }
  claim if result is some((steps, first)) { steps.state_at(first) == State.open(start) }

  // The empty layers take more memory than the formula does, so this has to come before them.
  size = start.size()
  if size > limit { return none }

  layer_count = size + 1
  var backlog = Backlog {
    layers: List.filled(layer_count, Set<Remainder>()),
    meanings: proof_only(Meanings()),
  }

  var layers = List.filled(layer_count, List<Step>()), step_count: Size = 0
  proof no_formulas(backlog.layers)
  first = backlog.link_to(:open(:formula(start)))

  // Nothing leads back to a layer that's done, so its formulas needn't be kept.
  while backlog.layers.pop() is some(remainders) {
    invariant state_of(first, backlog.meanings) == State.open(start)
    invariant every layer, steps in layers {
      is_right_layer(layer, steps, backlog.meanings, catalog.tests)
    }

    invariant backlog.total_size == size_of(backlog.layers)
    invariant backlog.layers.size <= layers.size and are_sound(backlog.meanings, catalog.tests)

    var steps = List<Step>()
    layer = backlog.layers.size
    for index in 0..remainders.size {
      invariant backlog.layers.size == layer and steps.size == index
      invariant state_of(first, backlog.meanings) == State.open(start)
      invariant every done, done_steps in layers {
        is_right_layer(done, done_steps, backlog.meanings, catalog.tests)
      }

      invariant is_right_layer(layer, steps, backlog.meanings, catalog.tests)
      invariant backlog.total_size == size_of(backlog.layers) + layer * remainders.size
      invariant every place: Place {
        if backlog.meanings.has(place) and place.layer >= layer {
          if place.layer == layer {
            place.index < remainders.size
          } else {
            has_place(layers, place)
          }
        }
      }

      invariant every at in 0..remainders.size {
        is_in_place(
          remainders.key_at(at),
          Place { layer, index: at },
          backlog.meanings,
          backlog.ranking,
        )
      }

      if step_count + backlog.total_size > limit { return none }
      remainder = remainders.key_at(index)
      is_alone = backlog.total_size == layer
      steps.push(match remainder.rank(:table, is_alone, edit backlog.ranking, catalog) {
        some(ranked) => backlog.step_for(ranked, catalog, choose)
        none => backlog.step_for(remainder, catalog, choose)
      })

      step_count = add_sizes(step_count, 1)
    }

    layers[layer] = steps
    backlog.total_size -= layer * remainders.size
  }

  (Table { layers, meanings: backlog.meanings, tests: proof_only(catalog.tests) }, first)
}

// The formulas that have no step yet, each in the place that its step will have.
type Backlog {
  layers: List<Set<Remainder>>,
  total_size: Size = 0,
  ranking: SharedRanking = none,
  meanings: ProofOnly<Meanings>,
}
  claim are_in_their_layers(@meanings)
  claim every layer, remainders in @layers {
    every index in 0..remainders.size {
      is_in_place(remainders.key_at(index), Place { layer, index }, @meanings, @ranking)
    }
  }
  claim every place: Place {
    if @meanings.has(place) and place.layer < @layers.size {
      place.index < @layers[place.layer].size
    }
  }

// Plans the step for a remainder of the layer that was just removed.
fn Backlog.step_for(
  edit self,
  remainder: Remainder,
  catalog: Catalog,
  choose: fn(Residual, Catalog) -> Size,
) -> Step {
  proved require remainder.is_sound(@ranking, catalog.tests)
    and remainder.exact_size(@ranking) == @layers.size
  proved require are_sound(@meanings, catalog.tests)
  claim remainder.residual(@ranking) is some(residual)
    and is_step_for(residual, result, @meanings, catalog.tests)
  claim are_sound(@meanings, catalog.tests) and @has_grown_from(old self)
  claim identical(@ranking, old @ranking)

  test = match remainder {
    :formula(residual) => choose(residual, catalog)
    :ranked(_) => remainder.next_test(@ranking, catalog)
  }

  if_passed = @link_to(remainder.after(test, true, @ranking, catalog))
  if_failed = @link_to(remainder.after(test, false, @ranking, catalog))
  Step { test, if_passed, if_failed }
}

inline fn Backlog.link_to(edit self, take state: State<Remainder>) -> Link {
  match take state {
    :settled(answer) => :settled(answer)
    :open(remainder) => :step(@place_for(remainder.size(@ranking), remainder))
  }
}

fn Backlog.place_for(edit self, layer: Size, take remainder: Remainder) -> Place {
  proved require remainder.residual(@ranking)?.exact_size() == layer and layer < @layers.size
  claim @meanings.get(result) == (old remainder).residual(@ranking)
  claim every tests: List<Test> {
    if are_sound(old @meanings, tests)
        and (old remainder).residual(@ranking) is some(residual)
        and residual.is_sound(tests) {
      are_sound(@meanings, tests)
    }
  }

  claim @has_grown_from(old self) and identical(@ranking, old @ranking)

  if @layers[layer].position(remainder) is some(index) { return Place { layer, index } }
  place = Place { layer, index: @layers[layer].size }
  @meanings = proof_only(
    if remainder.residual(@ranking) is some(residual) {
      @meanings.with_entry(place, residual)
    } else {
      @meanings
    }
  )
  @layers[layer].put(remainder)
  proof one_more_formula(old @layers, @layers, layer)
  @total_size = add_sizes(@total_size, layer)
  place
}

// Makes every link go straight to the answer if all the runs from there would end with the same
// one, as they do for "a or not a". Returns what `first` becomes.
pub fn Table.skip_needless_steps(edit self, first: Link) -> Link {
  proved require @state_at(first) is not none
  claim identical(@meanings, old @meanings) and identical(@tests, old @tests)
  claim @can_stand_for(result, first)
  claim @is_short(result) and @has_short_links()

  // Going up the layers, each link is shortened after those that it leads to.
  for layer in 0..@layers.size {
    invariant every place: Place {
      if place.layer < layer { @has_short_links_at(place) }
    }

    for index in 0..@layers[layer].size {
      invariant every place: Place {
        if place.layer < layer or (place.layer == layer and place.index < index) {
          @has_short_links_at(place)
        }
      }

      step = @layers[layer][index]
      @layers[layer][index] = Step {
        ..step,
        if_passed: @shorten(step.if_passed),
        if_failed: @shorten(step.if_failed),
      }
    }
  }

  @shorten(first)
}

// Leads past a step whose two results give the same answer.
fn Table.shorten(self, link: Link) -> Link {
  proved require @state_at(link) is not none
  claim @can_stand_for(result, link) and @is_short(result)

  :step(place) = link else return link
  step = @step_at(place)
  if step.if_passed is :settled(_) and step.if_failed == step.if_passed {
    step.if_passed
  } else {
    link
  }
}

pub fn Table.step_at(self, place: Place) -> Step {
  proved require @state_at(:step(place)) is not none
  claim @is_right_at(place, result)

  @layers[place.layer][place.index]
}

// What follows defines the terms that the claims use.

pub spec fn Table.state_at(self, link: Link) -> State<Residual>? { state_of(link, @meanings) }

// The step that a link leads to. It's none at an answer, and for a link that makes no sense.
pub spec fn Table.step_from(self, link: Link) -> Step? {
  :step(place) = link else return none
  step = try (try @layers.get(place.layer)).get(place.index)
  if max(height(step.if_passed), height(step.if_failed)) < height(link) { step } else { none }
}

pub spec fn height(link: Link) -> Int {
  if link is :step(place) { place.layer + 1 } else { 0 }
}

pub spec fn Table.is_right_at(self, place: Place, step: Step) -> Bool {
  is_right_step(place, step, @meanings, @tests)
}

// Whether `short` is the same link, or else the answer that every run from there would give.
pub spec fn Table.can_stand_for(self, short: Link, link: Link) -> Bool {
  short == link
    or (short is :settled(answer)
      and @state_at(link) is some(state)
      and every passing: Set<Text> { state_holds(state, passing, @tests) == answer })
}

// It doesn't lead to a step whose two results give the same answer.
pub spec fn Table.is_short(self, link: Link) -> Bool {
  if @step_from(link) is some(step) and step.if_passed is :settled(_) {
    step.if_failed != step.if_passed
  }
}

pub spec fn Table.has_short_links(self) -> Bool {
  every place: Place { @has_short_links_at(place) }
}

spec fn Table.has_short_links_at(self, place: Place) -> Bool {
  if @step_from(:step(place)) is some(step) {
    @is_short(step.if_passed) and @is_short(step.if_failed)
  }
}

pub spec fn Table.is_for(self, tests: [Test]) -> Bool { identical(@tests, tests) }

spec fn is_in_place(
  remainder: Remainder,
  place: Place,
  meanings: Meanings,
  ranking: SharedRanking,
) -> Bool {
  meanings.has(place) and meanings.get(place) == remainder.residual(ranking)
}

// Whether formulas have only been added, and counted, in the layers that it had.
spec fn Backlog.has_grown_from(self, before: Backlog) -> Bool {
  @layers.size == before.layers.size
    and @total_size - size_of(@layers) == before.total_size - size_of(before.layers)
    and every place: Place {
      if before.meanings.has(place) or place.layer >= @layers.size {
        @meanings.get(place) == before.meanings.get(place)
      }
    }
}

spec fn are_sound(meanings: Meanings, tests: [Test]) -> Bool {
  every place: Place {
    if meanings.get(place) is some(residual) { residual.is_sound(tests) }
  }
}

spec fn are_in_their_layers(meanings: Meanings) -> Bool {
  every place: Place {
    if meanings.get(place) is some(residual) { residual.exact_size() == place.layer }
  }
}

// The sizes of a backlog's formulas, added up.
spec fn size_of(layers: [Set<Remainder>]) -> Int {
  claim result >= 0

  top = layers.last() else return 0
  size_of(layers[..layers.size - 1]) + (layers.size - 1) * top.size
}

proof fn no_formulas(layers: [Set<Remainder>]) {
  require every layer in layers { layer.is_empty() }
  claim size_of(layers) == 0

  if layers.size > 0 { no_formulas(layers[..layers.size - 1]) }
}

proof fn one_more_formula(before: [Set<Remainder>], after: [Set<Remainder>], layer: Int) {
  require before.size == after.size, layer >= 0
  require every at in 0..after.size { after[at].size == before[at].size + Int(at == layer) }
  claim size_of(after) == size_of(before) + if layer < after.size { layer } else { 0 }

  if after.size > 0 {
    one_more_formula(before[..after.size - 1], after[..after.size - 1], layer)
  }
}

spec fn has_place(layers: [List<Step>], place: Place) -> Bool {
  place.layer < layers.size and place.index < layers[place.layer].size
}

spec fn state_of(link: Link, meanings: Meanings) -> State<Residual>? {
  match link {
    :settled(answer) => State.settled(answer)
    :step(place) => State.open(try meanings.get(place))
  }
}

spec fn is_right_layer(layer: Size, steps: [Step], meanings: Meanings, tests: [Test]) -> Bool {
  every index, step in steps { is_right_step(Place { layer, index }, step, meanings, tests) }
}

spec fn is_right_step(place: Place, step: Step, meanings: Meanings, tests: [Test]) -> Bool {
  meanings.get(place) is some(residual) and is_step_for(residual, step, meanings, tests)
}

// A step runs a test that's ready, and each of its links leads to what that result leaves, which is
// smaller.
spec fn is_step_for(residual: Residual, step: Step, meanings: Meanings, tests: [Test]) -> Bool {
  residual.is_ready(step.test)
    and state_of(step.if_passed, meanings) is some(if_passed)
    and state_of(step.if_failed, meanings) is some(if_failed)
    and state_size(if_passed) < residual.exact_size()
    and state_size(if_failed) < residual.exact_size()
    and residual.leads_to(if_passed, step.test, true, tests)
    and residual.leads_to(if_failed, step.test, false, tests)
}
