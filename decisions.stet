// A strategy that's written out in full, as a table with one step for each formula that a run may
// be left with. Runs that are left with the same formula share its step.
import ./residual { Residual, State }

// A step's layer is the size of its formula, so every step leads to lower layers.
pub data Place { layer: Size, index: Size }

pub type Link = settled(Bool) | step(Place)

pub data Step { test: Size, if_passed: Link, if_failed: Link }

pub type Table { pub readonly layers: List<List<Step>> }

pub fn Table.empty() -> Table { Table { layers: [] } }

// Returns the table and the link to its start. `choose` picks one of a formula's ready tests.
// Gives up if the steps so far and the sizes of the formulas that wait for one add up to more than
// `limit`.
pub fn tabulate(start: Residual, limit: Int, choose: fn(Residual) -> Size) -> (Table, Link)? {
  layer_count = start.size() + 1
  var backlog = Backlog { layers: List.filled(layer_count, Set<Residual>()) }
  var layers = List.filled(layer_count, List<Step>()), step_count = 0
  first = backlog.link_to(:open(start))

  // Nothing leads back to a layer that's done, so its formulas needn't be kept.
  while backlog.layers.pop() is some(residuals) {
    for residual in residuals {
      if step_count + backlog.total_size > limit { return none }
      test = choose(residual)
      if_passed = backlog.link_to(residual.after(test, true))
      if_failed = backlog.link_to(residual.after(test, false))
      layers[backlog.layers.size].push(Step { test, if_passed, if_failed })
      step_count += 1
    }

    backlog.total_size -= backlog.layers.size * residuals.size
  }

  (Table { layers }, first)
}

// The formulas that have no step yet, each in the place that its step will have.
type Backlog { layers: List<Set<Residual>>, total_size: Int = 0 }

fn Backlog.link_to(edit self, take state: State) -> Link {
  match take state {
    :settled(answer) => :settled(answer)
    :open(residual) => {
      layer = residual.size()
      if @layers[layer].position(residual) is some(index) { return :step(Place { layer, index }) }
      @layers[layer].put(residual)
      @total_size += layer
      :step(Place { layer, index: @layers[layer].size - 1 })
    }
  }
}

pub fn Table.step_at(self, place: Place) -> read Step { @layers[place.layer][place.index] }
