// Evaluates in batches where many guesses are wrong, and many kept results lie beyond them.
import checkorder { Formula, Limits, Strategy, Test }
import random
import tasks
import ../test/timed { check, cpu }
import ../tests/helpers { alike, named }

const no_table = Limits { table_size: 0 }

// The answer, the number of batches, and the number of tests in them.
fn batches_in_time(strategy: Strategy, size: Int, passing: Set<Text>) -> (Bool, Int, Int) {
  tasks.isolated(limits: cpu(20s), () => {
    var trips = 0, asked = 0
    answer = strategy.evaluate_in_batches(size, names => {
      trips += 1
      asked += names.size
      names.map(name => passing.has(name))
    })

    (answer, trips, asked)
  })
}

// Every rule fails at once, where its batch guessed that it would pass and went on to the votes.
fn check_rules_and_votes() {
  (own, votes) = (alike(10_000, prefix: "rule "), alike(5_000, cost: 100.0, prefix: "vote "))
  rules = own.chunks(10).map(rule => Formula.all_of(named(rule)))
  passing = Set.of(votes.chunks(2).map(pair => pair[0].name))
  strategy = checkorder.plan(:all_of([:any_of(rules), :at_least(2_500, named(votes))]), own + votes)
  check(batches_in_time(strategy, 100, passing) == (false, 1_000, 14_999), "batches")

  // Here the votes are nested, so each step through them is slow.
  pairs = votes.chunks(2).map(pair => Formula.any_of(named(pair)))
  paired = checkorder.plan(
    :all_of([:any_of(copy rules[..300]), :at_least(2_000, pairs)]),
    own + votes,
    no_table,
  )
  check(batches_in_time(paired, 100, passing) == (false, 300, 5_000), "batches of pairs")
}

// Draws rules that may have guards, which cut batches short, or end with a test that they share.
// The votes are in groups of any kind.
fn check_drawn_rules(seed: Int) {
  var rng = random.new(seed)
  length = rng.between(2, 6)
  var own = alike(500 * length, prefix: "rule "), rules = List<Formula>()
  (shared, votes) =
    (alike(seed % 2, cost: 10.0, prefix: "shared "), alike(4_000, cost: 1e6, prefix: "vote "))
  for at in 0..own.size by length {
    if rng.chance(0.5) { own[at + 1].guard = own[at].name }
    rules.push(:all_of(named(own[at..at + length]) + named(shared)))
  }

  groups = votes.chunks(rng.between(2, 4))
    .map(group => { Formula.at_least(rng.between(1, group.size), named(group)) })

  // Each rule's first test passes, and its second fails.
  var passing = Set.of(own.chunks(length).map(rule => rule[0].name))
  passing.extend((shared + votes.filter(_ => rng.chance(0.5))).map(test => test.name))
  formula = Formula.all_of([:any_of(rules), :at_least(groups.size / 2, groups)])
  strategy = checkorder.plan(formula, own + shared + votes, no_table)
  (answer, trips, _) = batches_in_time(strategy, rng.between(20, 300), passing)
  check(not answer and trips >= 500, "batches of drawn rules {seed}")
}

fn main() -> u8 {
  match Env.args() {
    ["drawn"] => for seed in 0..4 { check_drawn_rules(seed) }
    ["fixed"] => check_rules_and_votes()
    else => return 2
  }

  0
}
