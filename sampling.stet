// Estimates what the ratio rule costs, by simulating its runs.
//
// A step takes as long as its formula is large, so there may only be time for a few separate runs.
// But runs that are left with the same formula can take their step together. So they go in cohorts,
// and a cohort gets a close estimate for as long as its runs stay together.
import random { Rng }
import ./catalog { Catalog }
import ./formula { Test }
import ./remainder { Remainder, SharedRanking }
import ./residual { Residual }

// A cohort follows all of its runs while they're left with at most `few_formulas` different
// formulas. Once they spread out further, it follows one in every `runs_per_sample`, each by
// itself.
const cohort_size = 10_000.0
const runs_per_sample = 1_000.0
const few_formulas = 3

// Sampling ends after `most_cohorts`, or sooner if the formulas that it has gone through add up to
// `most_work` in size, which takes a few seconds.
const most_cohorts = 1_000
const most_work = 20_000_000.0

// The same input always gives the same number.
pub fn mean_cost(start: Residual, catalog: Catalog) -> F64 {
  proved require start.is_sound(catalog.tests)

  var rng = random.new(0), mean = 0.0, work = 0.0
  for cohorts in 1..=most_cohorts {
    mean += (cohort_cost(start, catalog, edit rng, edit work) - mean) / F64(cohorts)
    if work >= most_work { break }
  }

  mean
}

// The runs that are left with one formula.
type Crowd { remainder: Remainder, runs: F64 }

// The mean cost of one cohort's runs. Every rounding is fair, so on average it's the real cost.
fn cohort_cost(start: Residual, catalog: Catalog, edit rng: Rng, edit work: F64) -> F64 {
  proved require start.is_sound(catalog.tests)

  var crowds: List<Crowd> = [Crowd { remainder: :formula(start), runs: cohort_size }], cost = 0.0
  var ranking: SharedRanking = none
  spec var largest = start.exact_size()
  while 1 <= crowds.size <= few_formulas {
    invariant are_within(largest, crowds, ranking, catalog.tests)
    decreases max(largest + 1, 0)

    if take crowds[0].remainder.rank(:run, crowds.size == 1, edit ranking, catalog)
        is some(ranked) {
      crowds[0].remainder = ranked
    }

    var next_crowds = List<Crowd>()
    for crowd in take crowds {
      work += F64(crowd.remainder.size(ranking))
      test = crowd.remainder.next_test(ranking, catalog)
      cost += crowd.runs / cohort_size * catalog.tests[test].cost
      passes = (crowd.runs * catalog.tests[test].chance + rng.float()).floor()
      for (passed, runs) in [(true, passes), (false, crowd.runs - passes)] {
        if runs > 0.0
            and take crowd.remainder.after(test, passed, ranking, catalog) is :open(remainder) {
          join(edit next_crowds, Crowd { remainder, runs })
        }
      }
    }

    crowds = next_crowds
    spec largest -= 1
  }

  // What's rounded off one crowd is carried to the next, so that their total is kept.
  var due = rng.float()
  for crowd in take crowds {
    due += crowd.runs / runs_per_sample
    samples = due.floor()
    due -= samples
    for _ in 0..samples.to_int_clamped(0, Int.max_value()) {
      cost += runs_per_sample / cohort_size
        * run_cost(crowd.remainder, ranking, catalog, edit rng, edit work)
    }
  }

  cost
}

// The cost of one random run.
fn run_cost(
  take left: Remainder,
  take ranking: SharedRanking,
  catalog: Catalog,
  edit rng: Rng,
  edit work: F64,
) -> F64 {
  proved require left.is_sound(ranking, catalog.tests)

  var cost = 0.0
  loop {
    decreases left.exact_size(ranking)

    work += F64(left.size(ranking))
    test = left.next_test_of_run(edit ranking, catalog)
    cost += catalog.tests[test].cost
    match take left.after(test, rng.chance(catalog.tests[test].chance), ranking, catalog) {
      :settled(_) => return cost
      :open(smaller) => left = smaller
    }
  }
}

fn join(edit crowds: List<Crowd>, take crowd: Crowd) {
  match crowds.find_where(other => other.remainder == crowd.remainder) {
    some(at) => crowds[at].runs += crowd.runs
    none => crowds.push(crowd)
  }
}

// Whether their formulas are sound, and no larger than `size`.
spec fn are_within(size: Int, crowds: [Crowd], ranking: SharedRanking, tests: [Test]) -> Bool {
  every crowd in crowds {
    crowd.remainder.is_sound(ranking, tests) and crowd.remainder.exact_size(ranking) <= size
  }
}
