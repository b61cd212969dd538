// What it costs to follow a strategy.
import random
import ./decisions { Link, Table }
import ./formula { Test }
import ./ratio
import ./residual { Residual, State }

// A cost, and how well it's known.
pub type Cost = exact(F64) | about(F64) | at_most(F64)

Cost is Shown {
  fn text(self) -> Text {
    match self {
      :exact(amount) => "{amount}"
      :about(amount) => "about {amount}"
      :at_most(amount) => "at most {amount}"
    }
  }
}

// The number alone, whether or not it's exact.
pub fn Cost.amount(self) -> F64 {
  match self {
    :exact(amount) | :about(amount) | :at_most(amount) => amount
  }
}

// The costs from some point in a strategy to its answer.
pub data Costs { expected: F64 = 0.0, worst: F64 = 0.0 }

// The costs of running a test, and then carrying on from its result.
pub fn starting_with(test: Test, if_passed: Costs, if_failed: Costs) -> Costs {
  Costs {
    expected: test.cost
      + test.chance * if_passed.expected
      + (1.0 - test.chance) * if_failed.expected,
    worst: test.cost + max(if_passed.worst, if_failed.worst),
  }
}

pub fn of_table(steps: Table, first: Link, tests: [Test]) -> Costs {
  var lower = List<List<Costs>>()
  for layer in steps.layers {
    lower.push(layer.map(step => {
      starting_with(tests[step.test], from(step.if_passed, lower), from(step.if_failed, lower))
    }))
  }

  from(first, lower)
}

fn from(link: Link, layers: [List<Costs>]) -> Costs {
  match link {
    :settled(_) => Costs {}
    :step(place) => layers[place.layer][place.index]
  }
}

// Sampling ends after `most_samples` runs, or sooner if the formulas that it has gone through add
// up to `sampling_work` in size, which takes a few seconds.
const fewest_samples = 10
const most_samples = 10_000
const sampling_work = 20_000_000

// The mean cost of random runs of the ratio rule. The same input always gives the same number.
pub fn sampled_mean(start: Residual, tests: [Test]) -> F64 {
  var rng = random.new(0), mean = 0.0, work = 0
  for samples in 1..=most_samples {
    var state = State.open(start), cost = 0.0
    while state is :open(residual) {
      work += residual.size()
      test = ratio.next_test(residual, tests)
      cost += tests[test].cost
      state = residual.after(test, rng.chance(tests[test].chance))
    }

    mean += (cost - mean) / F64(samples)
    if samples >= fewest_samples and work >= sampling_work { break }
  }

  mean
}

// The cost of running every test that the formula names, and their guards, once each.
pub fn of_every_test(residual: Residual, tests: [Test]) -> F64 {
  var needed = Set<Size>()
  add_tests(residual, edit needed)
  needed.keys().sum(test => tests[test].cost)
}

fn add_tests(residual: Residual, edit needed: Set<Size>) {
  match residual {
    :chain(chain) => {
      needed.add(chain.next)
      needed.extend(chain.waiting)
    }
    :at_least(_, parts) => for part in parts { add_tests(part, edit needed) }
  }
}
