// What a compact plan has to be, in the terms of its callers. These are the claims on
// `plan_compact`. Like the rules for a plan, they call none of the code that they judge.

import ./inputs { Limits, Mesh, Pass }
import ./outputs { Binding, CompactPlan, PassSet, Plan }
import ./rules

// Each pass is in exactly one set, and it's where the plan says that it is.
pub spec fn places_each_pass(plan: CompactPlan, passes: [Pass]) -> Bool {
  plan.passes.size == passes.size
    and (every pass, place in plan.passes {
      plan.sets.get(place.set) is some(set)
        and set.members.get(place.index) is some(member)
        and member == pass
    })
    and every number, set in plan.sets {
      every index, pass in set.members {
        plan.passes.get(pass) is some(place) and place.set == number and place.index == index
      }
    }
}

// A set keeps the rules for a plan of its own passes.
pub spec fn is_plan_of_its_members(set: PassSet, mesh: Mesh, passes: [Pass]) -> Bool {
  set.passes.size == set.members.size
    and (every index, pass in set.members {
      pass < passes.size
        and rules.draws_the_mesh(set.passes[index], passes[pass], set.buffers, set.sources, mesh)
    })
    and rules.stores_its_sources(as_plan(set), mesh, set.members.map(pass => passes[pass]))
}

pub spec fn as_plan(set: PassSet) -> Plan {
  Plan { buffers: set.buffers, passes: set.passes, sources: set.sources, is_optimal: false }
}

// `max_buffers` limits all the sets together, and each set keeps the other limits by itself.
pub spec fn fits_device(plan: CompactPlan, mesh: Mesh, limits: Limits) -> Bool {
  (if limits.max_buffers is some(most) { plan.sets.sum(set => set.buffers.size) <= most })
    and every set in plan.sets {
      rules.fits_device(as_plan(set), mesh, Limits { ..limits, max_buffers: none })
    }
}

pub spec fn size(plan: CompactPlan) -> Int { plan.sets.sum(set => size_of(set)) }

pub spec fn size_of(set: PassSet) -> Int { set.buffers.sum(buffer => buffer.bytes.size) }

// Each pass's traffic, and the total, are those of the plan's own bindings and triangle lists.
pub spec fn reports_its_traffic(plan: CompactPlan, passes: [Pass], line_size: Int) -> Bool {
  plan.total_traffic == plan.sets.sum(set => total_traffic(set, passes, line_size))
    and every place in plan.passes {
      plan.sets.get(place.set) is some(set)
        and place.traffic == traffic_in(set, place.index, line_size)
    }
}

pub spec fn total_traffic(set: PassSet, passes: [Pass], line_size: Int) -> Int {
  range_list(0, set.members.size).sum(index => if set.members.get(index) is some(pass) {
    draws_of(pass, passes) * traffic_in(set, index, line_size)
  } else {
    0
  })
}

pub spec fn draws_of(pass: Int, passes: [Pass]) -> Int {
  if passes.get(pass) is some(found) { found.draws } else { 0 }
}

pub spec fn traffic_in(set: PassSet, index: Int, line_size: Int) -> Int {
  planned = set.passes.get(index) else return 0
  traffic(planned.triangles, planned.bindings, set.sources.size, line_size)
}

// Whether a line of a buffer overlaps the stride of some vertex that the triangles use.
pub spec fn is_touched(line: Int, triangles: [u32], stride: Int, line_size: Int) -> Bool {
  any index in triangles {
    index * stride < (line + 1) * line_size and line * line_size < (index + 1) * stride
  }
}

// A buffer has no more lines than bytes, so this looks at all of them.
pub spec fn touched_lines(triangles: [u32], stride: Int, stored_count: Int, line_size: Int) -> Int {
  range_list(0, stored_count * stride).count(line => is_touched(line, triangles, stride, line_size))
}

pub spec fn traffic(
  triangles: [u32],
  bindings: [Binding],
  stored_count: Int,
  line_size: Int,
) -> Int {
  line_size
    * bindings.sum(binding => touched_lines(triangles, binding.stride, stored_count, line_size))
}
