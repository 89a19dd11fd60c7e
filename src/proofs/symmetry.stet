// Why the search can skip layouts that only swap equal items, or number their buffers differently.

import ../puzzle { Cost, Puzzle, home_of, homeless, uses_buffers }
import ./rivals { Rival, are_ruled_out, is_in_order }
import ./sums { swapped }
import ./totals

// Whether the search has to try an item in this buffer.
pub spec fn is_move(buffer: Int, member: Int, puzzle: Puzzle, homes: [Int]) -> Bool {
  0 <= member < homes.size
    and (buffer == 0 or any home in homes { home == buffer - 1 })
    and is_in_order(buffer, member, puzzle, homes)
    and puzzle.allows(homes.with_item_at(member, buffer))
}

spec fn are_alike(a: Rival, b: Rival, puzzle: Puzzle) -> Bool {
  b.is_legal(puzzle)
    and b.bytes(puzzle) == a.bytes(puzzle)
    and puzzle.total_bindings(b.homes) == puzzle.total_bindings(a.homes)
}

spec fn with_items_swapped(rival: Rival, a: Int, b: Int) -> Rival {
  opaque

  claim result.strides == rival.strides and result.homes.size == rival.homes.size
  claim every member, home in result.homes { home == home_of(rival.homes, swapped(member, a, b)) }

  Rival {
    ..rival,
    homes: range_list(0, rival.homes.size)
      .map(member => home_of(rival.homes, swapped(member, a, b))),
  }
}

spec fn with_buffers_swapped(rival: Rival, a: Int, b: Int) -> Rival {
  opaque

  claim result.strides.size == rival.strides.size and result.homes.size == rival.homes.size
  claim every member, home in result.homes { home == swapped(rival.homes[member], a, b) }
  claim every buffer, stride in result.strides { stride == rival.stride(swapped(buffer, a, b)) }

  Rival {
    homes: rival.homes.map(home => swapped(home, a, b)),
    strides: range_list(0, rival.strides.size).map(buffer => rival.stride(swapped(buffer, a, b))),
  }
}

// Whether buffer `b` of one division has the size and the readers of buffer `a` of another.
spec fn are_same(homes: [Int], a: Int, others: [Int], b: Int, puzzle: Puzzle) -> Bool {
  puzzle.size(others, b) == puzzle.size(homes, a) and every pass in 0..puzzle.weights.size {
    puzzle.binds(others, b, pass) == puzzle.binds(homes, a, pass)
  }
}

proof fn same_weight(homes: [Int], a: Int, others: [Int], b: Int, puzzle: Puzzle) {
  require are_same(homes, a, others, b, puzzle)
  claim puzzle.weight(others, b) == puzzle.weight(homes, a)
}

// Two rivals whose buffers are the same, once `a` and `b` change places, cost the same.
proof fn same_buffers_cost_the_same(rival: Rival, other: Rival, a: Int, b: Int, puzzle: Puzzle) {
  require 0 <= a < puzzle.items.size, 0 <= b < puzzle.items.size
  require every buffer in 0..puzzle.items.size {
    are_same(rival.homes, swapped(buffer, a, b), other.homes, buffer, puzzle)
      and other.stride(buffer) == rival.stride(swapped(buffer, a, b))
  }

  claim every pass in 0..puzzle.weights.size {
    puzzle.bindings(other.homes, pass) == puzzle.bindings(rival.homes, pass)
      and other.fetched(puzzle, pass) == rival.fetched(puzzle, pass)
  } by {
    sums.ignores_swap(
      puzzle.items.size,
      a,
      b,
      buffer => Int(puzzle.binds(rival.homes, buffer, pass)),
      buffer => Int(puzzle.binds(other.homes, buffer, pass)),
    )
    sums.ignores_swap(
      puzzle.items.size,
      a,
      b,
      buffer => if puzzle.binds(rival.homes, buffer, pass) { rival.stride(buffer) } else { 0 },
      buffer => if puzzle.binds(other.homes, buffer, pass) { other.stride(buffer) } else { 0 },
    )
  }

  claim other.bytes(puzzle) == rival.bytes(puzzle)
  claim puzzle.total_bindings(other.homes) == puzzle.total_bindings(rival.homes)
}

proof fn twins_keep_buffer(
  homes: [Int],
  others: [Int],
  a: Int,
  b: Int,
  buffer: Int,
  puzzle: Puzzle,
) {
  require 0 <= a < puzzle.items.size, 0 <= b < puzzle.items.size, puzzle.items[a] == puzzle.items[b]
  require every member in 0..puzzle.items.size {
    home_of(others, member) == home_of(homes, swapped(member, a, b))
  }

  claim are_same(homes, buffer, others, buffer, puzzle)

  sums.ignores_swap(
    puzzle.items.size,
    a,
    b,
    member => if home_of(homes, member) == buffer { puzzle.size_of(member) } else { 0 },
    member => if home_of(others, member) == buffer { puzzle.size_of(member) } else { 0 },
  )
  prove home_of(others, a) == home_of(homes, b) and home_of(others, b) == home_of(homes, a)
  prove every pass in 0..puzzle.weights.size { puzzle.reads(pass, a) == puzzle.reads(pass, b) }
}

proof fn swapping_twins(rival: Rival, a: Int, b: Int, puzzle: Puzzle) {
  require rival.is_legal(puzzle),
    puzzle.is_read(a),
    puzzle.is_read(b),
    puzzle.items[a] == puzzle.items[b]

  spec other = with_items_swapped(rival, a, b)
  claim are_alike(rival, other, puzzle)
  claim totals.share(puzzle, other.homes, b) == totals.share(puzzle, rival.homes, a)

  prove every buffer in 0..puzzle.items.size {
    are_same(rival.homes, buffer, other.homes, buffer, puzzle)
  } by {
    twins_keep_buffer(rival.homes, other.homes, a, b, buffer, puzzle)
  }

  same_buffers_cost_the_same(rival, other, 0, 0, puzzle)
  same_weight(rival.homes, rival.homes[a], other.homes, rival.homes[a], puzzle)
}

proof fn renamed_buffer_is_same(
  homes: [Int],
  others: [Int],
  a: Int,
  b: Int,
  buffer: Int,
  puzzle: Puzzle,
) {
  require every member in 0..puzzle.items.size {
    home_of(others, member) == swapped(home_of(homes, member), a, b)
  }

  claim are_same(homes, swapped(buffer, a, b), others, buffer, puzzle)

  prove every member in 0..puzzle.items.size {
    (home_of(others, member) == buffer) == (home_of(homes, member) == swapped(buffer, a, b))
  }
}

proof fn swapping_buffers(rival: Rival, member: Int, lower: Int, puzzle: Puzzle) {
  require rival.is_legal(puzzle), puzzle.is_read(member), 0 <= lower <= rival.homes[member]

  spec other = with_buffers_swapped(rival, lower, rival.homes[member])
  claim are_alike(rival, other, puzzle)
  claim totals.share(puzzle, other.homes, member) == totals.share(puzzle, rival.homes, member)

  higher = rival.homes[member]
  prove every buffer in 0..puzzle.items.size {
    are_same(rival.homes, swapped(buffer, lower, higher), other.homes, buffer, puzzle)
  } by {
    renamed_buffer_is_same(rival.homes, other.homes, lower, higher, buffer, puzzle)
  }

  same_buffers_cost_the_same(rival, other, lower, higher, puzzle)
  same_weight(rival.homes, higher, other.homes, lower, puzzle)
}

// Returns the same layout with `next` where its twin was. If that's a buffer that the draft doesn't
// have yet, it becomes the draft's next one.
spec fn tidied(rival: Rival, twin: Int, next: Int, count: Int) -> Rival {
  home = home_of(rival.homes, twin)
  with_buffers_swapped(with_items_swapped(rival, twin, next), min(home, count), home)
}

// Whether these are two unplaced items of the same kind, or the same one twice.
pub spec fn are_unplaced_twins(a: Int, b: Int, puzzle: Puzzle, homes: [Int]) -> Bool {
  homes.size == puzzle.items.size
    and puzzle.is_read(a)
    and puzzle.is_read(b)
    and puzzle.items[a] == puzzle.items[b]
    and homes[a] == homeless
    and homes[b] == homeless
}

proof fn tidying_makes_a_move(
  rival: Rival,
  twin: Int,
  next: Int,
  count: Int,
  puzzle: Puzzle,
  homes: [Int],
) {
  require rival.is_legal(puzzle), rival.extends(homes), uses_buffers(homes, count), count >= 0
  require are_unplaced_twins(twin, next, puzzle, homes),
    is_in_order(rival.homes[twin], twin, puzzle, homes)

  spec other = tidied(rival, twin, next, count)
  spec buffer = min(rival.homes[twin], count)
  claim are_alike(rival, other, puzzle)
  claim other.extends(homes.with_item_at(next, buffer))
  claim 0 <= buffer < homes.size and is_move(buffer, next, puzzle, homes)
  claim totals.share(puzzle, other.homes, next) == totals.share(puzzle, rival.homes, twin)

  swapping_twins(rival, twin, next, puzzle)
  prove with_items_swapped(rival, twin, next).homes[next] == rival.homes[twin]
  swapping_buffers(with_items_swapped(rival, twin, next), next, buffer, puzzle)
  rivals.part_is_allowed(other, puzzle, homes.with_item_at(next, buffer))
}

// Returns the unplaced twin among the first `end` items, or `next` itself, whose buffer is lowest.
spec fn lowest_twin(rival: Rival, next: Int, end: Int, puzzle: Puzzle, homes: [Int]) -> Int {
  opaque

  claim result == next or are_unplaced_twins(result, next, puzzle, homes)
  claim every twin in 0..end {
    if are_unplaced_twins(twin, next, puzzle, homes) {
      home_of(rival.homes, result) <= home_of(rival.homes, twin)
    }
  }

  decreases max(end, 0)

  if end <= 0 { return next }
  lowest = lowest_twin(rival, next, end - 1, puzzle, homes)
  is_lower = home_of(rival.homes, end - 1) < home_of(rival.homes, lowest)
  if is_lower and are_unplaced_twins(end - 1, next, puzzle, homes) { end - 1 } else { lowest }
}

proof fn tidying_keeps_order(
  rival: Rival,
  twin: Int,
  next: Int,
  count: Int,
  puzzle: Puzzle,
  homes: [Int],
) {
  require rival.is_legal(puzzle),
    rival.follows(homes, puzzle),
    uses_buffers(homes, count),
    count >= 0
  require are_unplaced_twins(twin, next, puzzle, homes)
  require every each in 0..homes.size {
    if are_unplaced_twins(each, next, puzzle, homes) { rival.homes[twin] <= rival.homes[each] }
  }

  spec after = homes.with_item_at(next, min(rival.homes[twin], count))
  claim tidied(rival, twin, next, count).follows(after, puzzle)

  other = tidied(rival, twin, next, count)
  prove every member, home in after {
    if home == homeless and puzzle.is_read(member) {
      is_in_order(other.homes[member], member, puzzle, after)
    }
  } by {
    was = swapped(member, twin, next)
    prove other.homes[member]
      == swapped(rival.homes[was], min(rival.homes[twin], count), rival.homes[twin])
  }
}

proof fn rival_loses_after_a_move(
  rival: Rival,
  next: Int,
  count: Int,
  record: Cost?,
  puzzle: Puzzle,
  homes: [Int],
) {
  require rival.is_legal(puzzle),
    rival.follows(homes, puzzle),
    uses_buffers(homes, count),
    count >= 0
  require are_unplaced_twins(next, next, puzzle, homes),
    moves_are_ruled_out(next, record, puzzle, homes)
  claim not rival.beats(record, puzzle)

  twin = lowest_twin(rival, next, homes.size, puzzle, homes)
  tidying_makes_a_move(rival, twin, next, count, puzzle, homes)
  tidying_keeps_order(rival, twin, next, count, puzzle, homes)

  // The twin's buffer is one of the moves, which are all ruled out.
  prove are_ruled_out(homes.with_item_at(next, min(rival.homes[twin], count)), record, puzzle)

  // The tidied rival follows that move, and costs just what the rival does.
  prove not tidied(rival, twin, next, count).beats(record, puzzle)
}

pub spec fn moves_are_ruled_out(next: Int, record: Cost?, puzzle: Puzzle, homes: [Int]) -> Bool {
  every buffer in 0..homes.size {
    if is_move(buffer, next, puzzle, homes) {
      are_ruled_out(homes.with_item_at(next, buffer), record, puzzle)
    }
  }
}

// Trying all the moves of any one unplaced item covers every way to finish a draft.
pub proof fn moves_cover_everything(
  next: Int,
  count: Int,
  record: Cost?,
  puzzle: Puzzle,
  homes: [Int],
) {
  require uses_buffers(homes, count), count >= 0
  require are_unplaced_twins(next, next, puzzle, homes),
    moves_are_ruled_out(next, record, puzzle, homes)
  claim are_ruled_out(homes, record, puzzle)

  prove every rival: Rival {
    if rival.is_legal(puzzle) and rival.follows(homes, puzzle) { not rival.beats(record, puzzle) }
  } by {
    rival_loses_after_a_move(rival, next, count, record, puzzle, homes)
  }
}

// Whether an unplaced item adds at least this to the bytes, however the draft is finished.
pub spec fn is_floor(floor: Int, member: Int, puzzle: Puzzle, homes: [Int]) -> Bool {
  opaque
  every rival: Rival {
    if rival.is_legal(puzzle)
        and rival.extends(homes)
        and is_in_order(home_of(rival.homes, member), member, puzzle, homes) {
      floor <= totals.share(puzzle, rival.homes, member)
    }
  }
}

// Whether no move makes the item cost less than this.
pub spec fn is_below_moves(floor: Int, next: Int, puzzle: Puzzle, homes: [Int]) -> Bool {
  every buffer in 0..homes.size {
    if is_move(buffer, next, puzzle, homes) {
      floor <= puzzle.size_of(next) * puzzle.weight(homes.with_item_at(next, buffer), buffer)
    }
  }
}

// The cheapest move of a kind's next item is a floor for all of its unplaced items.
pub proof fn cheapest_move_is_a_floor(
  floor: Int,
  twin: Int,
  next: Int,
  count: Int,
  puzzle: Puzzle,
  homes: [Int],
) {
  require uses_buffers(homes, count), count >= 0
  require are_unplaced_twins(twin, next, puzzle, homes), is_below_moves(floor, next, puzzle, homes)
  claim is_floor(floor, twin, puzzle, homes)

  prove every rival: Rival {
    if rival.is_legal(puzzle)
        and rival.extends(homes)
        and is_in_order(home_of(rival.homes, twin), twin, puzzle, homes) {
      floor <= totals.share(puzzle, rival.homes, twin)
    }
  } by {
    rival_pays_the_floor(rival, floor, twin, next, count, puzzle, homes)
  }
}

proof fn rival_pays_the_floor(
  rival: Rival,
  floor: Int,
  twin: Int,
  next: Int,
  count: Int,
  puzzle: Puzzle,
  homes: [Int],
) {
  require rival.is_legal(puzzle), rival.extends(homes), uses_buffers(homes, count), count >= 0
  require are_unplaced_twins(twin, next, puzzle, homes),
    is_in_order(rival.homes[twin], twin, puzzle, homes)
  require is_below_moves(floor, next, puzzle, homes)
  claim floor <= totals.share(puzzle, rival.homes, twin)

  tidying_makes_a_move(rival, twin, next, count, puzzle, homes)
  buffer = min(rival.homes[twin], count)
  after = homes.with_item_at(next, buffer)
  other = tidied(rival, twin, next, count)
  rivals.buffer_only_grows(other, puzzle, after, buffer)
  prove after[next] == buffer and other.homes[next] == buffer
}
