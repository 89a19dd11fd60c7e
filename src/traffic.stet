// Counts the cache lines that a draw touches.

import ./outputs { Binding }

// Stored vertices that lie side by side, from `start` up to but not including `end`.
pub data Run { start: Size, end: Size }

// Returns the stored vertices that a triangle list uses, in ascending order. A pass often uses long
// runs of them, and a run's lines are as quick to count as one vertex's.
pub fn runs_of(triangles: [u32], stored_count: Size) -> List<Run> {
  var is_used = List.filled(stored_count, false)
  for index in triangles { is_used[index] = true }

  var runs = List<Run>(), start = 0
  for vertex, used in is_used {
    if used { continue }
    if start < vertex { runs.push(Run { start, end: vertex }) }
    start = vertex + 1
  }

  if start < stored_count { runs.push(Run { start, end: stored_count }) }
  runs
}

// Returns the bytes in the lines that one draw touches, or none if an Int can't count them.
pub fn of_draw(runs: [Run], bindings: [Binding], stored_count: Size, line_size: Int) -> Int? {
  var lines = 0
  for binding in bindings {
    _ = try stored_count.checked_mul(binding.stride)
    lines = try lines.checked_add(touched_lines(runs, binding.stride, line_size))
  }

  lines.checked_mul(line_size)
}

// Counts the different lines that the runs overlap in one buffer.
fn touched_lines(runs: [Run], stride: Size, line_size: Int) -> Int {
  shift = line_size.trailing_zeros()
  var count = 0, next_line = 0
  for run in runs {
    // A run may begin in the line that the one before it ended in.
    first = max(next_line, (run.start * stride) >> shift)
    next_line = ((run.end * stride - 1) >> shift) + 1
    count += next_line - first
  }

  count
}
