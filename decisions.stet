// A strategy that's written out in full, as a table with one step for each formula that a run may
// be left with. Runs that are left with the same formula share its step.
import ./residual { Residual, State }

// A step's layer is the size of its formula, so every step leads to lower layers.
pub data Place { layer: Size, index: Size }

pub type Link = settled(Bool) | step(Place)

pub data Step { test: Size, if_passed: Link, if_failed: Link }

pub type Table { pub readonly first: Link, pub readonly layers: List<List<Step>> }

// `choose` picks one of a formula's ready tests.
pub fn tabulate(take start: State, choose: fn(Residual) -> Size) -> Table {
  layer_count = if start is :open(residual) { residual.size() + 1 } else { 0 }
  var backlog = Backlog { layers: List.filled(layer_count, Set<Residual>()) }
  var layers = List.filled(layer_count, List<Step>())
  first = backlog.link_to(start)

  // Nothing leads back to a layer that's done, so its formulas needn't be kept.
  while backlog.layers.pop() is some(residuals) {
    for residual in residuals {
      test = choose(residual)
      if_passed = backlog.link_to(residual.after(test, true))
      if_failed = backlog.link_to(residual.after(test, false))
      layers[backlog.layers.size].push(Step { test, if_passed, if_failed })
    }
  }

  Table { first, layers }
}

// The formulas that have no step yet, each in the place that its step will have.
type Backlog { layers: List<Set<Residual>> }

fn Backlog.link_to(edit self, take state: State) -> Link {
  match take state {
    :settled(answer) => :settled(answer)
    :open(residual) => {
      layer = residual.size()
      if @layers[layer].position(residual) is some(index) { return :step(Place { layer, index }) }
      @layers[layer].put(residual)
      :step(Place { layer, index: @layers[layer].size - 1 })
    }
  }
}

pub fn Table.step_at(self, place: Place) -> read Step { @layers[place.layer][place.index] }
