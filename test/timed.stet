// Helpers for the programs that check how long a call takes. They limit processor time, so a busy
// machine doesn't fail them.
import checkorder { Formula, Strategy, Test }
import tasks
import ../tests/helpers { trace_run }

pub fn check(is_right: Bool, what: Str) {
  if is_right { return }
  Console.print("wrong {what}")
  panic("a check failed")
}

pub fn cpu(limit: Duration) -> tasks.Limits { tasks.Limits { cpu: :total(limit) } }

pub fn plan_in_time(formula: Formula, tests: [Test]) -> Strategy {
  tasks.isolated(limits: cpu(20s), () => checkorder.plan(formula, tests))
}

pub fn evaluate_in_time(strategy: Strategy, passing: Set<Text>) -> (List<Text>, Bool) {
  tasks.isolated(limits: cpu(1s), () => trace_run(strategy, passing))
}
