// How many steps the searches get, with and without a limit from the caller.

import random
import vertexstreams { Limits, Mesh, Pass, default_max_steps, plan, plan_compact }
import ./long_searches { fighter, tight_packer }
import ./samples { corner_numbers, device, float_triangle, reading, triangle }

// The default steps find no layout for this, although there is one.
fn tight_fit() -> (Mesh, List<Pass>, Limits) {
  passes = [
    reading([7, 8, 9, 10, 11, 12, 15, 19, 20, 21, 22, 23, 25, 26, 28]),
    reading([1, 2, 5, 7, 11, 12, 15, 17, 22, 24, 25, 26, 27, 29]),
    reading([1, 7, 9, 11, 13, 15, 19, 20, 21, 23, 24, 26]),
    reading([1, 3, 4, 5, 6, 7, 11, 13, 15, 17, 24, 25, 26, 29]),
    reading([0, 1, 4, 6, 7, 11, 13, 15, 16, 17, 24, 25, 26, 27, 29]),
  ]

  (float_triangle(31), passes, Limits { ..device, max_bindings: 2, max_stride: 128 })
}

test "with no limit given, a search that has found nothing goes on" {
  set_time_limit(120s)
  (mesh, passes, limits) = tight_fit()
  planned = plan(mesh, passes, limits)
  expect planned.is_optimal and planned.passes.sum(pass => pass.fetched_bytes()) == 2820
  expect planned.passes.all(pass => pass.bindings.size == 2)
}

test "a limit that's given is kept, even if it's the default" {
  set_time_limit(120s)
  (mesh, passes, limits) = tight_fit()
  expect plan(mesh, passes, limits, max_steps: 10_000_000) fails :out_of_steps(10_000_000)
}

test "a budget that holds the plan gets a result, even if the plan took longer to find" {
  set_time_limit(120s)
  (mesh, passes, limits) = tight_fit()
  expect plan_compact(mesh, passes, limits, budget: 804).size == 804
}

test "nine attributes and six passes get what the whole default for each search gives" {
  set_time_limit(120s)
  var rng = random.new(u32(each(0..40)))
  mesh = triangle(List.filled_by(9, _ => (u32(1 + rng.below(12)), u32(1))))
  passes =
    List.filled_by(6, _ => reading(List.filled_by(9, at => at).filter(_ => rng.below(3) > 0)))
  limits = Limits {
    ..device,
    max_bindings: u32(2 + rng.below(8)),
    stride_alignment: u32(1 << rng.below(6)),
    offset_alignment: 1,
  }

  planned = plan_compact(mesh, passes, limits, budget: 1_000_000, line_size: 8)
  expect planned.is_complete
  expect planned == plan_compact(mesh, passes, limits, 1_000_000, 8, default_max_steps)
}

test "a fighter with no morph targets is searched in full within the ration" {
  planned = fighter(morph_count: 0, tight_packer).plan_compact()
  expect planned.total_traffic == 768 and planned.size == 168 and planned.is_complete
}

test "attributes that no pass reads don't shrink the ration" {
  set_time_limit(120s)
  var case = fighter(morph_count: 0, tight_packer)
  for index in 0..1000 {
    case.mesh.attributes.push(corner_numbers("unread{index}", 4, 4))
  }

  planned = case.plan_compact()
  expect planned.total_traffic == 768 and planned.size == 168 and planned.is_complete
}

test "a limit that's given takes the place of the ration" {
  set_time_limit(120s)
  planned = fighter(morph_count: 16, tight_packer).plan_compact(max_steps: 0)
  expect planned.total_traffic == 4032 and planned.size == 1896 and not planned.is_complete
}
