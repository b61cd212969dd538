// The tests that a formula names more than once, as guards or otherwise.
import bitset { BitSet }
import ./catalog { Catalog }
import ./formula { Test }
import ./residual { Residual }

// It lists only the repeated tests, so that a formula with none is quick to go through.
pub type Repeats { extra_mentions: Map<Size, Int> }

// Treats each mention as a test of its own.
pub fn Repeats.ignored() -> Repeats { Repeats { extra_mentions: Map() } }

pub fn Repeats.of(residual: Residual, catalog: Catalog) -> Repeats {
  proved require residual.is_sound(catalog.tests)

  var repeats = Repeats.ignored(), seen = BitSet()
  repeats.add_all(residual, catalog, edit seen)
  repeats
}

fn Repeats.add_all(edit self, residual: Residual, catalog: Catalog, edit seen: BitSet) {
  proved require residual.is_sound(catalog.tests)

  match residual {
    :chain(chain) | :not_chain(chain) => {
      @add(chain.next, edit seen)
      catalog.guards.each_waiting(chain, test => @add(test, edit seen))
    }
    :at_least(_, parts) | :fewer_than(_, parts) => for part in parts {
      @add_all(part, catalog, edit seen)
    }
  }
}

fn Repeats.add(edit self, test: Size, edit seen: BitSet) {
  if not seen.add(test) { @extra_mentions.increment(test) }
}

pub fn Repeats.is_empty(self) -> Bool { @extra_mentions.is_empty() }

// A test's cost, split evenly among its mentions.
pub fn Repeats.split_cost(self, test: Size, tests: [Test]) -> F64 {
  proved require test < tests.size

  extra = @extra_mentions.get(test) else return tests[test].cost
  tests[test].cost / (1.0 + F64(extra))
}
