// Why counting the lines run by run counts each line that's touched just once.

part of traffic

// Where the runs before this one end.
spec fn end_before(runs: [Run], at: Int) -> Int {
  if runs.get(at - 1) is some(run) { run.end } else { 0 }
}

// How many lines begin before this byte.
spec fn lines_below(byte: Int, line_size: Int) -> Int {
  if line_size <= 0 { 0 } else { (byte + line_size - 1) / line_size }
}

spec fn touched_below(end: Int, triangles: [u32], stride: Int, line_size: Int) -> Int {
  range_list(0, end).count(line => is_touched(line, triangles, stride, line_size))
}

proof fn line_in_run_is_touched(
  line: Int,
  run: Run,
  triangles: [u32],
  stride: Int,
  line_size: Int,
) {
  require stride > 0, line_size > 0, run.start < run.end, line >= 0
  require every vertex in run.start..run.end { is_used(vertex, triangles) }
  require run.start * stride / line_size <= line < lines_below(run.end * stride, line_size)
  claim is_touched(line, triangles, stride, line_size)

  vertex = max(Int(run.start), line * line_size / stride)
  prove vertex < run.end
}

// Counts lines over a stretch that are all touched, or all untouched.
proof fn stretch_adds(
  from: Int,
  to: Int,
  are_touched: Bool,
  triangles: [u32],
  stride: Int,
  line_size: Int,
) {
  require 0 <= from <= to
  require every line in from..to {
    is_touched(line, triangles, stride, line_size) == are_touched
  }

  claim touched_below(to, triangles, stride, line_size)
    == touched_below(from, triangles, stride, line_size) + if are_touched { to - from } else { 0 }
  decreases to - from

  if from < to {
    stretch_adds(from, to - 1, are_touched, triangles, stride, line_size)
  }
}

proof fn run_adds_its_lines(
  runs: [Run],
  at: Int,
  triangles: [u32],
  stride: Int,
  stored_count: Int,
  line_size: Int,
) {
  require 0 <= at < runs.size, stride >= 0, line_size > 0
  require are_runs_of(runs, triangles, stored_count),
    every index in triangles { index < stored_count }

  spec run = runs[at]
  spec before = lines_below(end_before(runs, at) * stride, line_size)
  spec first = max(before, run.start * stride / line_size)
  spec after = lines_below(run.end * stride, line_size)
  claim before <= first <= after <= run.end * stride
  claim touched_below(after, triangles, stride, line_size)
    == touched_below(before, triangles, stride, line_size) + after - first

  low = end_before(runs, at)
  prove every index in triangles { index < low or index >= run.start }

  prove every line in first..after { is_touched(line, triangles, stride, line_size) } by {
    line_in_run_is_touched(line, run, triangles, stride, line_size)
  }

  stretch_adds(before, first, false, triangles, stride, line_size)
  stretch_adds(first, after, true, triangles, stride, line_size)
}

proof fn rest_is_untouched(
  runs: [Run],
  triangles: [u32],
  stride: Int,
  stored_count: Int,
  line_size: Int,
) {
  require stride >= 0, line_size > 0, stored_count >= 0
  require are_runs_of(runs, triangles, stored_count),
    every index in triangles { index < stored_count }

  spec low = end_before(runs, runs.size)
  spec last = lines_below(low * stride, line_size)
  claim touched_below(last, triangles, stride, line_size)
    == compact_rules.touched_lines(triangles, stride, stored_count, line_size)

  stretch_adds(last, stored_count * stride, false, triangles, stride, line_size)
}
