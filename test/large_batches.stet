// Evaluates large formulas in batches, with and without a table, and checks the trips that it
// takes.
import checkorder { Formula, Limits, Strategy, Test }
import ../tests/helpers { alike, plan_all_of }

// Every test passes, so each has to be asked for once.
fn check_trips(strategy: Strategy, test_count: Int, size: Int, expected_trips: Int) {
  var trips = 0, asked = Set<Text>()
  answer = strategy.evaluate_in_batches(size, names => {
    trips += 1
    asked.extend(names)
    names.map(_ => true)
  })

  Console.print("size {size}: {asked.size} tests in {trips} trips")
  if not answer or asked.size != test_count or trips != expected_trips {
    panic("expected true, from {test_count} tests in {expected_trips} trips")
  }
}

fn main() {
  for limits in [Limits {}, Limits { search_size: 0, table_size: 0 }] {
    wide = plan_all_of(alike(10_000, 0.75), limits)
    check_trips(wide, 10_000, 100, 100)
    check_trips(wide, 10_000, Int.max_value(), 1)
  }

  // Each test is guarded by the one before, so none can share a trip.
  var chain = alike(1_000, 0.75)
  for at in 1..chain.size { chain[at].guard = "{at - 1}" }
  check_trips(plan_all_of(chain, Limits { table_size: 0 }), 1_000, Int.max_value(), 1_000)
}
