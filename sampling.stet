// Estimates what the ratio rule costs, by simulating its runs.
//
// A step takes as long as its formula is large, so there may only be time for a few separate runs.
// But runs that are left with the same formula can take their step together. So they go in batches,
// and a batch gets a close estimate for as long as its runs stay together.
import random { Rng }
import ./formula { Test }
import ./ratio
import ./residual { Residual }

// A batch stands for `runs_together` runs while they're left with at most `few_formulas` different
// formulas. Once they spread out further, it follows only `runs_apart` of them.
const runs_together = 10_000.0
const runs_apart = 10.0
const few_formulas = 4

// Sampling ends after `most_batches`, or sooner if the formulas that it has gone through add up to
// `most_work` in size, which takes a few seconds.
const most_batches = 1_000
const most_work = 20_000_000.0

// The same input always gives the same number.
pub fn mean_cost(start: Residual, tests: [Test]) -> F64 {
  proved require start.is_sound(tests)

  var rng = random.new(0), mean = 0.0, work = 0.0
  for batches in 1..=most_batches {
    mean += (batch_cost(start, tests, edit rng, edit work) - mean) / F64(batches)
    if work >= most_work { break }
  }

  mean
}

// The runs that are left with one formula, as a share of their batch.
type Crowd { residual: Residual, share: F64 }

// The mean cost of one batch's runs. Every rounding is fair, so on average it's the real cost.
fn batch_cost(start: Residual, tests: [Test], edit rng: Rng, edit work: F64) -> F64 {
  proved require start.is_sound(tests)

  var crowds: List<Crowd> = [Crowd { residual: start, share: 1.0 }]
  var batch_size = runs_together, cost = 0.0
  spec var largest = start.exact_size()
  while not crowds.is_empty() {
    invariant every crowd in crowds {
      crowd.residual.is_sound(tests) and crowd.residual.exact_size() <= largest
    }

    decreases max(largest + 1, 0)

    if crowds.size > few_formulas { batch_size = runs_apart }

    // What's rounded off one crowd is carried to the next, so that their total doesn't drift.
    var next_crowds = List<Crowd>(), carry = rng.float()
    for crowd in take crowds {
      invariant every next in next_crowds {
        next.residual.is_sound(tests) and next.residual.exact_size() < largest
      }

      carry += crowd.share * batch_size
      runs = carry.floor()
      carry -= runs
      if runs == 0.0 { continue }

      work += F64(crowd.residual.size())
      test = ratio.next_test(crowd.residual, tests)
      cost += runs / batch_size * tests[test].cost
      passes = (runs * tests[test].chance + rng.float()).floor()
      for (passed, count) in [(true, passes), (false, runs - passes)] {
        if count > 0.0 and take crowd.residual.after(test, passed) is :open(residual) {
          join(edit next_crowds, Crowd { residual, share: count / batch_size })
        }
      }
    }

    crowds = next_crowds
    spec largest -= 1
  }

  cost
}

fn join(edit crowds: List<Crowd>, take crowd: Crowd) {
  match crowds.find_where(other => other.residual == crowd.residual) {
    some(at) => crowds[at].share += crowd.share
    none => crowds.push(crowd)
  }
}
