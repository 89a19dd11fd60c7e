// Checks that `plan_compact` still gives good results when its rationed steps run out.

import vertexstreams { PassPlan }
import ../tests/long_searches { Case, ample_budget, drawn_cases, fighter, size_of, tight_packer }

// A result's total traffic and its size.
type Cost = (Int, Int)

data CostsMore { title: Text }

fn main() {
  // A budget that holds `plan`'s buffers does as well as `plan`.
  for case in drawn_cases() {
    (traffic, size) = cost_of_plan(case)
    check_cost(case, at_most: (traffic, size), budget: size)
  }

  check_cost(fighter(morph_count: 16, tight_packer), at_most: (4032, 1392))
  check_cost(fighter(morph_count: 8, tight_packer), at_most: (2368, 612))
}

fn check_cost(case: Case, at_most: Cost, budget: Int = ample_budget) {
  plan = case.plan_compact(budget)
  if (plan.total_traffic, plan.size) > at_most { fail CostsMore { title: case.title } }
}

fn cost_of_plan(case: Case) -> Cost {
  plan = case.plan()
  var traffic = 0
  for at, pass in plan.passes { traffic += case.passes[at].draws * traffic_of(pass) }
  (traffic, size_of(plan))
}

// A pass uses all of a triangle's vertices, so it touches every line of the buffers that it binds.
fn traffic_of(pass: PassPlan) -> Int {
  pass.bindings.sum(binding => (3 * binding.stride).round_up(64))
}
