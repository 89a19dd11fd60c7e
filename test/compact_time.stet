// Checks that `plan_compact` takes seconds at most when it's given no step limit.

import tasks
import ../tests/long_searches {
  Case, ample_budget, drawn_cases, fighter, hashed_reads, size_of, tight_packer,
}

// This counts CPU time, since other scripts run at the same time.
const time_limit = 5s

data TooSlow { title: Text }

fn main() {
  for case in drawn_cases() {
    check_time(case)
    check_time(case, budget: size_of(case.plan()))
  }

  check_time(fighter(morph_count: 16, tight_packer))
  check_time(fighter(morph_count: 8, tight_packer))
  check_time(hashed_reads(attribute_count: 16, pass_count: 100))
}

fn check_time(case: Case, budget: Int = ample_budget) {
  start = Clock.monotonic()
  limits = tasks.Limits { cpu: :total(time_limit) }
  plan = tasks.isolated(limits: limits, () => case.plan_compact(budget)) catch tasks.StopReport(_) {
    fail TooSlow { title: case.title }
  }

  elapsed = Clock.monotonic() - start
  Console.print("{case.title}: traffic {plan.total_traffic}, size {plan.size}, in {elapsed}")
}
