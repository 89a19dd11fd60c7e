// What a compact plan has to be, in the terms of its callers. These are the claims on
// `plan_compact`. Like the rules for a plan, they call none of the code that they judge.

import ./outputs { Binding }

// Whether a line of a buffer overlaps the stride of some vertex that the triangles use.
pub spec fn is_touched(line: Int, triangles: [u32], stride: Int, line_size: Int) -> Bool {
  any index in triangles {
    index * stride < (line + 1) * line_size and line * line_size < (index + 1) * stride
  }
}

// A buffer has no more lines than bytes, so this looks at all of them.
pub spec fn touched_lines(triangles: [u32], stride: Int, stored_count: Int, line_size: Int) -> Int {
  range_list(0, stored_count * stride).count(line => is_touched(line, triangles, stride, line_size))
}

pub spec fn traffic(
  triangles: [u32],
  bindings: [Binding],
  stored_count: Int,
  line_size: Int,
) -> Int {
  line_size
    * bindings.sum(binding => touched_lines(triangles, binding.stride, stored_count, line_size))
}
