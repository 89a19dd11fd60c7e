// Why a draft's running totals stay equal to what its homes come to.

part of draft

spec fn Buffer.describes(self, puzzle: Puzzle, homes: [Int], index: Int) -> Bool {
  @size == puzzle.size(homes, index)
    and @alignment == puzzle.alignment(homes, index)
    and @weight == puzzle.weight(homes, index)
    and @reads.size == puzzle.weights.size
    and every pass, count in @reads { count == puzzle.read_count(homes, index, pass) }
}

spec fn count_for_passes(bindings: [Int], unplaced: [Int], puzzle: Puzzle, homes: [Int]) -> Bool {
  bindings.size == puzzle.weights.size
    and unplaced.size == puzzle.weights.size
    and (every pass, count in bindings { count == puzzle.bindings(homes, pass) })
    and every pass, size in unplaced { size == puzzle.unplaced(homes, pass) }
}

spec fn is_among(pass: Int, readers: [Size], count: Int) -> Bool {
  any at, reader in readers { at < count and reader == pass }
}

// Whether the first `done` readers have the counts of one division, and other passes of another.
spec fn are_partly_counted(
  reads: [Int],
  bindings: [Int],
  unplaced: [Int],
  puzzle: Puzzle,
  from: [Int],
  to: [Int],
  index: Int,
  readers: [Size],
  done: Int,
) -> Bool {
  reads.size == puzzle.weights.size
    and bindings.size == reads.size
    and unplaced.size == reads.size
    and every pass in 0..reads.size {
      if is_among(pass, readers, done) {
        reads[pass] == puzzle.read_count(to, index, pass)
          and bindings[pass] == puzzle.bindings(to, pass)
          and unplaced[pass] == puzzle.unplaced(to, pass)
      } else {
        reads[pass] == puzzle.read_count(from, index, pass)
          and bindings[pass] == puzzle.bindings(from, pass)
          and unplaced[pass] == puzzle.unplaced(from, pass)
      }
    }
}

// Whether undoing the placements one by one would go through drafts that all keep to the limits.
spec fn unwinds(history: [Placement], puzzle: Puzzle, homes: [Int], count: Int) -> Bool {
  opaque

  claim if result {
    count <= history.size and history.size == homes.count(home => home != homeless)
  }

  if not (puzzle.allows(homes) and uses_buffers(homes, count)) { return false }
  if not (0 <= count <= history.size and history.size == homes.count(home => home != homeless)) {
    return false
  }

  last = history.last() else return true
  home = homes.get(last.item) else return false
  before = homes.with_item_at(last.item, homeless)
  home != homeless
    and last.previous_alignment == puzzle.alignment(before, home)
    and unwinds(
      history[..history.size - 1],
      puzzle,
      before,
      count - Int(puzzle.size(before, home) == 0),
    )
}

proof fn step_unwinds(
  history: [Placement],
  puzzle: Puzzle,
  before: [Int],
  count: Int,
  last: Placement,
  index: Int,
) {
  require unwinds(history, puzzle, before, count),
    uses_buffers(before, count),
    before.size == puzzle.items.size
  require last.item < before.size, before[last.item] == homeless, 0 <= index <= count
  require puzzle.allows(before.with_item_at(last.item, index)),
    last.previous_alignment == puzzle.alignment(before, index)
  claim uses_buffers(before.with_item_at(last.item, index), max(count, index + 1))
  claim unwinds(
    history + [last],
    puzzle,
    before.with_item_at(last.item, index),
    max(count, index + 1),
  )

  after = before.with_item_at(last.item, index)
  prove after.with_item_at(last.item, homeless) == before

  // Taking the last step off leaves the earlier history.
  prove (history + [last])[..history.size] == history
  if index == count {
    totals.unused_buffer_is_empty(puzzle, before, index)
  } else if before.find(index) is some(member) {
    totals.buffer_holds_item(puzzle, before, member)
  }
}

proof fn last_step(history: [Placement], puzzle: Puzzle, after: [Int], count: Int) {
  require unwinds(history, puzzle, after, count), history.size > 0

  spec last = history[history.size - 1]
  claim last.item < after.size
  spec before = after.with_item_at(last.item, homeless)
  spec index = after[last.item]
  spec earlier_count = count - Int(puzzle.size(before, index) == 0)
  claim totals.is_step(puzzle, before, after, last.item, index)
  claim last.previous_alignment == puzzle.alignment(before, index)
  claim unwinds(history[..history.size - 1], puzzle, before, earlier_count)
  claim puzzle.allows(before) and uses_buffers(before, earlier_count) and earlier_count >= 0
}

proof fn there_is_a_spare_buffer(
  history: [Placement],
  puzzle: Puzzle,
  homes: [Int],
  count: Int,
  member: Int,
) {
  require unwinds(history, puzzle, homes, count),
    0 <= member < homes.size,
    homes[member] == homeless
  claim count <= history.size < homes.size
}

proof fn step_changes(puzzle: Puzzle, before: [Int], after: [Int], member: Int, index: Int) {
  require totals.is_step(puzzle, before, after, member, index)

  spec readers = puzzle.items[member].readers
  claim puzzle.size(after, index)
    == puzzle.size(before, index) + puzzle.size_of(member)
    <= Int.max_value()
  claim puzzle.alignment(after, index)
    == max(puzzle.alignment(before, index), puzzle.alignment_of(member))
  claim puzzle.weight(after, index)
    == puzzle.weight(before, index) + totals.unbound_weight(puzzle, before, index, readers)
    <= Int.max_value()
  claim every done in 0..=readers.size {
    0
      <= totals.unbound_weight(puzzle, before, index, readers[..done])
      <= totals.unbound_weight(puzzle, before, index, readers)
  }

  claim every other in 0..=before.size {
    if other != index { totals.is_same_buffer(puzzle, before, after, other) }
  } by {
    totals.step_leaves_buffer(puzzle, before, after, member, index, other)
  }

  claim every pass in 0..puzzle.weights.size {
    puzzle.read_count(after, index, pass)
        == puzzle.read_count(before, index, pass) + Int(puzzle.reads(pass, member))
      and puzzle.bindings(after, pass)
        == puzzle.bindings(before, pass)
          + Int(puzzle.reads(pass, member) and puzzle.read_count(before, index, pass) == 0)
      and puzzle.unplaced(after, pass)
        == puzzle.unplaced(before, pass)
          - (if puzzle.reads(pass, member) { puzzle.size_of(member) } else { 0 })
      and puzzle.unplaced(before, pass) <= Int.max_value()
  } by {
    totals.step_changes_pass(puzzle, before, after, member, index, pass)
    prove puzzle.unplaced(before, pass) <= puzzle.total_size()
  }

  totals.totals_fit(puzzle)
  totals.buffer_fits(puzzle, after, index)
  totals.step_changes_buffer(puzzle, before, after, member, index)
}

spec fn can_bind(puzzle: Puzzle, homes: [Int], index: Int, pass: Int) -> Bool {
  puzzle.read_count(homes, index, pass) > 0
    or puzzle.bindings(homes, pass) < puzzle.limits.max_bindings
}

proof fn step_is_allowed(puzzle: Puzzle, before: [Int], after: [Int], member: Int, index: Int) {
  require totals.is_step(puzzle, before, after, member, index),
    puzzle.allows(before),
    puzzle.is_read(member)
  claim puzzle.allows(after)
    == (index < (puzzle.limits.max_buffers else before.size)
      and puzzle.stride(after, index) <= puzzle.limits.max_stride
      and every pass in puzzle.items[member].readers { can_bind(puzzle, before, index, pass) })

  step_changes(puzzle, before, after, member, index)
}

proof fn price_fits(puzzle: Puzzle, before: [Int], after: [Int], member: Int, index: Int) {
  require totals.is_step(puzzle, before, after, member, index), puzzle.allows(before)

  spec readers = puzzle.items[member].readers
  claim puzzle.size(before, index) <= puzzle.limits.max_stride
    and puzzle.alignment(before, index) <= 1 << 56
  claim puzzle.stride(after, index)
    == rounded(puzzle.size(after, index), puzzle.alignment(after, index))
  claim puzzle.weight(after, index) <= Int.max_value()
  claim 0 <= puzzle.size(after, index) * puzzle.weight(after, index) <= Int.max_value()
  claim every done in 0..=readers.size {
    0
        <= totals.unbound_weight(puzzle, before, index, readers[..done])
        <= totals.unbound_weight(puzzle, before, index, readers)
      and 0 <= totals.unbound_count(puzzle, before, index, readers[..done]) <= done
  }

  totals.buffer_fits(puzzle, after, index)

  // The buffer's items fit in its stride, which the device limits.
  prove puzzle.size(before, index) <= puzzle.stride(before, index)
}

// The footprints that a pass reads among the first `count` items.
spec fn read_size(puzzle: Puzzle, pass: Int, count: Int) -> Int {
  range_list(0, count)
    .sum(member => if puzzle.reads(pass, member) { puzzle.size_of(member) } else { 0 })
}

proof fn one_more_is_read(puzzle: Puzzle, member: Int) {
  require 0 <= member < puzzle.items.size
  claim every pass in 0..puzzle.weights.size {
    read_size(puzzle, pass, member + 1)
        == read_size(puzzle, pass, member)
          + (if puzzle.reads(pass, member) { puzzle.size_of(member) } else { 0 })
      and read_size(puzzle, pass, member + 1) <= puzzle.total_size()
  } by {
    prove read_size(puzzle, pass, member + 1)
      <= read_size(puzzle, pass, puzzle.items.size)
      <= puzzle.total_size()
  }
}

proof fn nothing_is_placed(puzzle: Puzzle, homes: [Int]) {
  require homes.size == puzzle.items.size, every home in homes { home == homeless }
  claim puzzle.size(homes, 0) == 0
    and puzzle.weight(homes, 0) == 0
    and puzzle.alignment(homes, 0) == puzzle.limits.stride_alignment
  claim every pass in 0..puzzle.weights.size {
    puzzle.bindings(homes, pass) == 0
      and puzzle.unplaced(homes, pass) == read_size(puzzle, pass, homes.size)
  }

  claim puzzle.allows(homes)
  claim unwinds([], puzzle, homes, 0)

  totals.unused_buffer_is_empty(puzzle, homes, 0)
  prove every index in 0..homes.size { puzzle.stride(homes, index) == 0 } by {
    totals.unused_buffer_is_empty(puzzle, homes, index)
  }
}

proof fn read_items_fit(puzzle: Puzzle) {
  claim puzzle.items.sum(item => if item.readers.is_empty() { 0 } else { Int(item.footprint.size) })
    <= Int.max_value()
}

proof fn needed_bytes_fit(puzzle: Puzzle, member: Int) {
  require 0 <= member < puzzle.items.size

  spec weight = puzzle.items[member].readers.sum(pass => puzzle.weight_of(pass))
  claim 0 <= weight <= Int.max_value() and 0 <= puzzle.size_of(member) * weight <= Int.max_value()

  totals.totals_fit(puzzle)
  sums.over_subset(
    puzzle.items[member].readers,
    puzzle.weights.size,
    pass => puzzle.weight_of(pass),
    pass => if puzzle.reads(pass, member) { puzzle.weight_of(pass) } else { 0 },
  )
  sums.by_index(puzzle.weights, each => each, pass => puzzle.weight_of(pass))
  sums.product_grows(puzzle.size_of(member), weight, puzzle.total_size(), puzzle.weights.sum())
}

spec fn unpadded_before(puzzle: Puzzle, homes: [Int], end: Int) -> Int {
  range_list(0, end).sum(index => puzzle.size(homes, index) * puzzle.weight(homes, index))
}

proof fn one_more_is_unpadded(puzzle: Puzzle, homes: [Int], index: Int) {
  require puzzle.allows(homes), 0 <= index < homes.size

  spec term = puzzle.size(homes, index) * puzzle.weight(homes, index)
  claim 0 <= term <= Int.max_value()
  claim unpadded_before(puzzle, homes, index) + term
    == unpadded_before(puzzle, homes, index + 1)
    <= Int.max_value()

  totals.unpadded_bytes_fit(puzzle, homes)
  totals.buffer_fits(puzzle, homes, index)
}

proof fn spare_buffers_add_nothing(puzzle: Puzzle, homes: [Int], count: Int) {
  require puzzle.allows(homes), uses_buffers(homes, count), 0 <= count <= homes.size
  claim unpadded_before(puzzle, homes, count) == puzzle.unpadded_bytes(homes)

  // The spare buffers are empty.
  prove every index in count..homes.size { puzzle.size(homes, index) == 0 } by {
    totals.unused_buffer_is_empty(puzzle, homes, index)
  }
}

// These three are the sums in `least_cost`, part of the way through.

spec fn least_bytes_before(puzzle: Puzzle, homes: [Int], end: Int) -> Int {
  range_list(0, end).sum(pass => puzzle.weight_of(pass) * puzzle.least_fetched(homes, pass))
}

spec fn strides_before(puzzle: Puzzle, homes: [Int], pass: Int, end: Int) -> Int {
  range_list(0, end)
    .sum(index => if puzzle.binds(homes, index, pass) { puzzle.stride(homes, index) } else { 0 })
}

spec fn sizes_before(puzzle: Puzzle, homes: [Int], pass: Int, end: Int) -> Int {
  range_list(0, end)
    .sum(index => if puzzle.binds(homes, index, pass) { puzzle.size(homes, index) } else { 0 })
}

proof fn one_more_pass(puzzle: Puzzle, homes: [Int], count: Int, pass: Int) {
  require puzzle.allows(homes),
    uses_buffers(homes, count),
    0 <= count <= homes.size,
    0 <= pass < puzzle.weights.size

  spec needed = puzzle.unplaced(homes, pass) + sizes_before(puzzle, homes, pass, count)
  claim 0 <= needed and needed + puzzle.limits.stride_alignment <= Int.max_value()
  claim puzzle.least_fetched(homes, pass) == max(
    strides_before(puzzle, homes, pass, count),
    rounded(needed, puzzle.limits.stride_alignment),
  )
  claim least_bytes_before(puzzle, homes, pass + 1)
    == least_bytes_before(puzzle, homes, pass)
      + puzzle.weight_of(pass) * puzzle.least_fetched(homes, pass)
  claim 0
    <= least_bytes_before(puzzle, homes, pass)
    <= least_bytes_before(puzzle, homes, pass + 1)
    <= puzzle.least_bytes(homes)

  totals.fetches_fit(puzzle, homes, pass)
  sums.ends_in_zeros(count, homes.size, index => if puzzle.binds(homes, index, pass) {
    puzzle.stride(homes, index)
  } else {
    0
  })

  sums.ends_in_zeros(count, homes.size, index => if puzzle.binds(homes, index, pass) {
    puzzle.size(homes, index)
  } else {
    0
  })
}

proof fn one_more_buffer(puzzle: Puzzle, homes: [Int], pass: Int, index: Int) {
  require puzzle.allows(homes), 0 <= index < homes.size

  spec is_bound = puzzle.read_count(homes, index, pass) > 0
  claim puzzle.size(homes, index) <= puzzle.limits.max_stride
    and puzzle.alignment(homes, index) <= 1 << 56
  claim puzzle.stride(homes, index)
    == rounded(puzzle.size(homes, index), puzzle.alignment(homes, index))
  claim strides_before(puzzle, homes, pass, index + 1)
    == strides_before(puzzle, homes, pass, index)
      + (if is_bound { puzzle.stride(homes, index) } else { 0 })
    <= Int.max_value()
  claim sizes_before(puzzle, homes, pass, index + 1)
    == sizes_before(puzzle, homes, pass, index)
      + if is_bound { puzzle.size(homes, index) } else { 0 }
  claim puzzle.unplaced(homes, pass) + sizes_before(puzzle, homes, pass, index + 1)
    <= Int.max_value()

  totals.totals_fit(puzzle)
  totals.fetches_fit(puzzle, homes, pass)
  prove puzzle.size(homes, index) <= puzzle.stride(homes, index)
}

spec fn read_total(puzzle: Puzzle) -> Int {
  puzzle.items.sum(item => if item.readers.is_empty() { 0 } else { Int(item.footprint.size) })
}

// Whether this is the longest stride that a buffer with any item in it can have.
spec fn is_longest_stride(stride: Int, puzzle: Puzzle) -> Bool {
  step = max(puzzle.limits.stride_alignment, puzzle.limits.offset_alignment)
  stride >= 0 and stride % step == 0 and puzzle.limits.max_stride < stride + step
}

proof fn buffer_is_within_longest(rival: Rival, puzzle: Puzzle, stride: Int, index: Int) {
  require rival.is_legal(puzzle), is_longest_stride(stride, puzzle), 0 <= index < puzzle.items.size
  claim puzzle.size(rival.homes, index) <= stride
  claim index < (puzzle.limits.max_buffers else puzzle.items.size)
    or puzzle.size(rival.homes, index) == 0

  if rival.homes.find(index) is some(member) {
    step = Int(max(puzzle.limits.stride_alignment, puzzle.limits.offset_alignment))
    layout.weaker_alignment_holds(
      rival.stride(index),
      puzzle.alignment_of(member),
      puzzle.limits.offset_alignment,
    )
    prove rival.stride(index) % step == 0
    if rival.stride(index) > stride {
      layout.next_multiple_is_least(stride + 1, step, stride + step, rival.stride(index))
    }
  } else {
    totals.unused_buffer_is_empty(puzzle, rival.homes, index)
  }
}

proof fn items_fit_in_buffers(rival: Rival, puzzle: Puzzle, stride: Int, most: Int) {
  require rival.is_legal(puzzle),
    is_longest_stride(stride, puzzle),
    puzzle.limits.max_buffers is some(limit) and limit == most
  claim read_total(puzzle) <= stride * most

  used = min(most, puzzle.items.size)
  prove every index in 0..puzzle.items.size {
    puzzle.size(rival.homes, index) <= stride
      and (index < used or puzzle.size(rival.homes, index) == 0)
  } by {
    buffer_is_within_longest(rival, puzzle, stride, index)
  }

  sums.by_index(
    puzzle.items,
    item => if item.readers.is_empty() { 0 } else { Int(item.footprint.size) },
    member => if puzzle.is_read(member) { puzzle.size_of(member) } else { 0 },
  )
  totals.sizes_by_item(
    puzzle,
    rival.homes,
    _ => 1,
    index => puzzle.size(rival.homes, index),
    member => if puzzle.is_read(member) { puzzle.size_of(member) } else { 0 },
  )
  sums.ends_in_zeros(used, puzzle.items.size, index => puzzle.size(rival.homes, index))
}

proof fn reads_fit_in_bindings(rival: Rival, puzzle: Puzzle, homes: [Int], stride: Int, pass: Int) {
  require rival.is_legal(puzzle),
    rival.extends(homes),
    is_longest_stride(stride, puzzle),
    0 <= pass < puzzle.weights.size
  claim puzzle.unplaced(homes, pass) <= stride * puzzle.limits.max_bindings

  all = range_list(0, puzzle.items.size)
  rivals.fetches_the_least(rival, puzzle, homes, pass)
  prove every index in 0..puzzle.items.size { puzzle.size(rival.homes, index) <= stride } by {
    buffer_is_within_longest(rival, puzzle, stride, index)
  }

  sum_scaled(
    all,
    stride,
    index => Int(puzzle.binds(rival.homes, index, pass)),
    index => if puzzle.binds(rival.homes, index, pass) { stride } else { 0 },
  )
  prove puzzle.bound_size(rival.homes, pass) <= stride * puzzle.bindings(rival.homes, pass)
}

proof fn nothing_fits_if_overfull(puzzle: Puzzle, homes: [Int], stride: Int) {
  require is_longest_stride(stride, puzzle)

  spec most = puzzle.limits.max_buffers else 0
  claim if puzzle.limits.max_buffers is not none and read_total(puzzle) > stride * most {
    are_ruled_out(homes, none, puzzle)
  } by {
    prove every rival: Rival {
      if rival.is_legal(puzzle) { read_total(puzzle) <= stride * most }
    } by {
      items_fit_in_buffers(rival, puzzle, stride, most)
    }
  }

  claim every pass in 0..puzzle.weights.size {
    if puzzle.unplaced(homes, pass) > stride * puzzle.limits.max_bindings {
      are_ruled_out(homes, none, puzzle)
    }
  } by {
    prove every rival: Rival {
      if rival.is_legal(puzzle) and rival.extends(homes) {
        puzzle.unplaced(homes, pass) <= stride * puzzle.limits.max_bindings
      }
    } by {
      reads_fit_in_bindings(rival, puzzle, homes, stride, pass)
    }
  }
}
