// Why counting the lines run by run counts each line that's touched just once.

part of traffic

// Where the runs before this one end.
spec fn end_before(runs: [Run], at: Int) -> Int {
  if runs.get(at - 1) is some(run) { run.end } else { 0 }
}

// How many lines begin before this byte.
spec fn lines_below(byte: Int, line_size: Int) -> Int {
  if line_size <= 0 { 0 } else { (byte + line_size - 1) / line_size }
}

spec fn touched_below(end: Int, triangles: [u32], stride: Int, line_size: Int) -> Int {
  range_list(0, end).count(line => is_touched(line, triangles, stride, line_size))
}

proof fn lines_compare(line: Int, byte: Int, line_size: Int) {
  require byte >= 0, line_size > 0
  claim (line < lines_below(byte, line_size)) == (line * line_size < byte)
  claim (line >= byte / line_size) == (byte < (line + 1) * line_size)
}

proof fn line_in_run_is_touched(
  line: Int,
  run: Run,
  triangles: [u32],
  stride: Int,
  line_size: Int,
) {
  require stride > 0, line_size > 0, run.start < run.end, line >= 0
  require every vertex in run.start..run.end { is_used(vertex, triangles) }
  require run.start * stride / line_size <= line < lines_below(run.end * stride, line_size)
  claim is_touched(line, triangles, stride, line_size)

  lines_compare(line, run.start * stride, line_size)
  lines_compare(line, run.end * stride, line_size)
  vertex = max(Int(run.start), line * line_size / stride)
  prove vertex < run.end
  prove vertex * stride < (line + 1) * line_size and line * line_size < (vertex + 1) * stride
  prove is_used(vertex, triangles)
}

// No vertex from `low` up to `high` is used, and the line lies among them.
proof fn line_in_gap_is_untouched(
  line: Int,
  low: Int,
  high: Int,
  triangles: [u32],
  stride: Int,
  line_size: Int,
) {
  require stride >= 0, line_size > 0, low >= 0, line >= lines_below(low * stride, line_size)
  require every index in triangles {
    index < low or (index >= high >= 0 and line < high * stride / line_size)
  }

  claim not is_touched(line, triangles, stride, line_size)

  lines_compare(line, low * stride, line_size)
  prove every index in triangles {
    index * stride >= (line + 1) * line_size or line * line_size >= (index + 1) * stride
  } by {
    if index < low {
      sums.product_grows(index + 1, stride, low, stride)
    } else {
      lines_compare(line, high * stride, line_size)
      sums.product_grows(high, stride, index, stride)
    }
  }
}

// Counts lines over a stretch that are all touched, or all untouched.
proof fn stretch_adds(
  from: Int,
  to: Int,
  are_touched: Bool,
  triangles: [u32],
  stride: Int,
  line_size: Int,
) {
  require 0 <= from <= to
  require every line in from..to {
    is_touched(line, triangles, stride, line_size) == are_touched
  }

  claim touched_below(to, triangles, stride, line_size)
    == touched_below(from, triangles, stride, line_size) + if are_touched { to - from } else { 0 }
  decreases to - from

  if from < to {
    stretch_adds(from, to - 1, are_touched, triangles, stride, line_size)
  }
}

proof fn lines_grow(low: Int, high: Int, line_size: Int) {
  require 0 <= low <= high, line_size > 0
  claim 0 <= lines_below(low, line_size) <= lines_below(high, line_size) <= high
  claim low / line_size <= lines_below(high, line_size)
}

proof fn run_adds_its_lines(
  runs: [Run],
  at: Int,
  triangles: [u32],
  stride: Int,
  stored_count: Int,
  line_size: Int,
) {
  require 0 <= at < runs.size, stride >= 0, line_size > 0
  require are_runs_of(runs, triangles, stored_count),
    every index in triangles { index < stored_count }

  spec run = runs[at]
  spec before = lines_below(end_before(runs, at) * stride, line_size)
  spec first = max(before, run.start * stride / line_size)
  spec after = lines_below(run.end * stride, line_size)
  claim before <= first <= after <= run.end * stride
  claim touched_below(after, triangles, stride, line_size)
    == touched_below(before, triangles, stride, line_size) + after - first

  low = end_before(runs, at)
  sums.product_grows(low, stride, run.end, stride)
  sums.product_grows(run.start, stride, run.end, stride)
  lines_grow(low * stride, run.end * stride, line_size)
  lines_grow(run.start * stride, run.end * stride, line_size)
  prove every index in triangles { index < low or index >= run.start }
  prove every line in before..first { not is_touched(line, triangles, stride, line_size) } by {
    line_in_gap_is_untouched(line, low, run.start, triangles, stride, line_size)
  }

  prove every line in first..after { is_touched(line, triangles, stride, line_size) } by {
    line_in_run_is_touched(line, run, triangles, stride, line_size)
  }

  stretch_adds(before, first, false, triangles, stride, line_size)
  stretch_adds(first, after, true, triangles, stride, line_size)
}

proof fn rest_is_untouched(
  runs: [Run],
  triangles: [u32],
  stride: Int,
  stored_count: Int,
  line_size: Int,
) {
  require stride >= 0, line_size > 0, stored_count >= 0
  require are_runs_of(runs, triangles, stored_count),
    every index in triangles { index < stored_count }

  spec low = end_before(runs, runs.size)
  spec last = lines_below(low * stride, line_size)
  claim touched_below(last, triangles, stride, line_size)
    == compact_rules.touched_lines(triangles, stride, stored_count, line_size)

  sums.product_grows(low, stride, stored_count, stride)
  lines_grow(low * stride, stored_count * stride, line_size)
  prove every index in triangles { index < low }
  prove every line in last..stored_count * stride {
    not is_touched(line, triangles, stride, line_size)
  } by {
    line_in_gap_is_untouched(line, low, 0, triangles, stride, line_size)
  }

  stretch_adds(last, stored_count * stride, false, triangles, stride, line_size)
}
