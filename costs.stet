// What it costs to follow a strategy.
import ./decisions { Link, Table }
import ./formula { Test }

// The costs from some point in a strategy to its answer.
pub data Costs { expected: F64 = 0.0, worst: F64 = 0.0 }

// The costs of running a test, and then carrying on from its result.
pub fn starting_with(test: Test, if_passed: Costs, if_failed: Costs) -> Costs {
  Costs {
    expected: test.cost
      + test.chance * if_passed.expected
      + (1.0 - test.chance) * if_failed.expected,
    worst: test.cost + max(if_passed.worst, if_failed.worst),
  }
}

pub fn of_table(decisions: Table, tests: [Test]) -> Costs {
  var lower = List<List<Costs>>()
  for layer in decisions.layers {
    lower.push(layer.map(step => {
      starting_with(tests[step.test], from(step.if_passed, lower), from(step.if_failed, lower))
    }))
  }

  from(decisions.first, lower)
}

fn from(link: Link, layers: [List<Costs>]) -> Costs {
  match link {
    :settled(_) => Costs {}
    :step(place) => layers[place.layer][place.index]
  }
}
