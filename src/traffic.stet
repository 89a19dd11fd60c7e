// Counts the cache lines that a draw touches.

import ./compact_rules { is_touched }
import ./outputs { Binding }
import ./proofs/sums

part proofs/traffic

// Stored vertices that lie side by side, from `start` up to but not including `end`.
pub data Run { start: Size, end: Size }

// Whether the runs are in ascending order, and hold just the vertices below `end` that are used.
pub spec fn are_runs_of(runs: [Run], triangles: [u32], end: Int) -> Bool {
  (every at, run in runs {
    run.start < run.end <= end
      and (every earlier in 0..at { runs[earlier].end <= run.start })
      and every vertex in run.start..run.end { is_used(vertex, triangles) }
  })
    and every index in triangles {
      index >= end or any run in runs { run.start <= index < run.end }
    }
}

pub spec fn is_used(vertex: Int, triangles: [u32]) -> Bool {
  any index in triangles { index == vertex }
}

// Returns the stored vertices that a triangle list uses, in ascending order. A pass often uses long
// runs of them, and a run's lines are as quick to count as one vertex's.
pub fn runs_of(triangles: [u32], stored_count: Size) -> List<Run> {
  proved require every index in triangles { index < stored_count }
  claim are_runs_of(result, triangles, stored_count)
  claim never panics
  claim terminates

  var marks = List.filled(stored_count, false)
  for corner, index in triangles {
    invariant every vertex, is_marked in marks { is_marked == is_used(vertex, triangles[..corner]) }

    marks[index] = true
  }

  var runs = List<Run>(), start = 0
  for vertex, is_marked in marks {
    invariant 0 <= start <= vertex and are_runs_of(runs, triangles, start)
    invariant every each in start..vertex { is_used(each, triangles) }

    if is_marked { continue }
    if start < vertex { runs.push(Run { start, end: vertex }) }
    start = vertex + 1
  }

  if start < stored_count { runs.push(Run { start, end: stored_count }) }
  runs
}

// Returns the bytes in the lines that one draw touches, or none if an Int can't count them.
pub fn of_draw(
  runs: [Run],
  bindings: [Binding],
  stored_count: Size,
  line_size: Int,
  triangles: ProofOnly<List<u32>>,
) -> Int? {
  proved require line_size.is_power_of_two() and are_runs_of(runs, triangles, stored_count)
  proved require every index in triangles { index < stored_count }
  claim if result is some(bytes) {
    bytes == compact_rules.traffic(triangles, bindings, stored_count, line_size)
  }

  claim never panics
  claim terminates

  var lines = 0
  for at, binding in bindings {
    invariant lines == bindings[..at].sum(
      each => compact_rules.touched_lines(triangles, each.stride, stored_count, line_size)
    )

    // `touched_lines` works with offsets into the buffer, so an Int has to hold the buffer's size.
    if stored_count.checked_mul(binding.stride) is none { return none }
    lines = try lines.checked_add(
      touched_lines(runs, binding.stride, line_size, triangles, proof_only(stored_count))
    )
  }

  lines.checked_mul(line_size)
}

// Counts the different lines that the runs overlap in one buffer.
fn touched_lines(
  runs: [Run],
  stride: Size,
  line_size: Int,
  triangles: ProofOnly<List<u32>>,
  stored_count: ProofOnly<Size>,
) -> Int {
  proved require line_size.is_power_of_two() and are_runs_of(runs, triangles, stored_count)
  proved require every index in triangles { index < stored_count }
  proved require stored_count * stride <= Int.max_value()
  claim result == compact_rules.touched_lines(triangles, stride, stored_count, line_size)
  claim never panics
  claim terminates

  shift = line_size.trailing_zeros()
  prove line_size == 1 << shift
  var count = 0, next_line = 0
  for at, run in runs {
    invariant next_line == lines_below(end_before(runs, at) * stride, line_size)
    invariant 0 <= count <= next_line
    invariant count == touched_below(next_line, triangles, stride, line_size)

    proof run_adds_its_lines(runs, at, triangles, stride, stored_count, line_size)
    prove ((run.end * stride - 1) >> shift) + 1 == lines_below(run.end * stride, line_size)

    // A run may begin in the line that the one before it ended in.
    first = max(next_line, (run.start * stride) >> shift)
    next_line = ((run.end * stride - 1) >> shift) + 1
    count += next_line - first
  }

  proof rest_is_untouched(runs, triangles, stride, stored_count, line_size)
  count
}
