// Rules that span two calls.

import ./src/rules
import ./vertexstreams { Limits, Mesh, Pass, PassPlan, plan_compact }

// A larger budget still gets a plan, and never one with more traffic.
pub proof fn more_budget_never_hurts(
  mesh: Mesh,
  passes: [Pass],
  limits: Limits,
  small: Int,
  large: Int,
  line_size: Int,
  max_steps: Size?,
) {
  require small <= large
  claim if plan_compact(mesh, passes, limits, small, line_size, max_steps) returns tight {
    plan_compact(mesh, passes, limits, large, line_size, max_steps).total_traffic
      <= tight.total_traffic
  }
}

// The size in a refusal is a budget that gets a plan, and no smaller one does.
pub fn refusal_gives_least_budget(
  mesh: Mesh,
  passes: [Pass],
  limits: Limits,
  budget: Int,
  other: Int,
  line_size: Int,
  max_steps: Size?,
) -> Bool {
  claim result

  _ = plan_compact(mesh, passes, limits, budget, line_size, max_steps) catch reason {
    :over_budget(smallest) = reason else return true
    _ = plan_compact(mesh, passes, limits, other, line_size, max_steps) catch _ {
      return other < smallest
    }

    return other >= smallest
  }

  true
}

// What the counts of vertices say about a pass's index size. `plan` and `plan_compact` claim this
// requirement of every pass, with the number of `sources` in its plan or set as `stored_count`.
pub proof fn counts_bound_the_index_size(pass: PassPlan, stored_count: Size) {
  require rules.counts_its_vertices(pass, stored_count)
  claim if stored_count <= 65_535 { pass.index_buffer().index_size == 2 }
  claim if pass.vertex_count > 65_535 { pass.index_buffer().index_size == 4 }
}
