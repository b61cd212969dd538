// Claims that take more than one call to state. Nothing here ever runs.
import ./checkorder { Strategy }

// An evaluation ends, and without a panic, if the caller's closure does. On `evaluate` itself these
// claims would also be asked of every caller's closure.
pub fn evaluation_ends(strategy: Strategy, passing: Set<Text>) -> Bool {
  claim terminates
  claim never panics except ["deep recursion"]

  strategy.evaluate(name => passing.has(name))
}
