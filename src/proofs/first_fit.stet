// Why no item is left out, if each could have its own buffer or all could share one.

part of first_fit

proof fn a_buffer_is_spare(draft: Draft, member: Int) {
  require 0 <= member < draft.homes.size, draft.homes[member] == homeless
  claim draft.buffer_count < draft.homes.size
}

// A pass binds a buffer only for an item that it reads.
proof fn bindings_are_few(puzzle: Puzzle, homes: [Int], pass: Int) {
  require totals.is_division(puzzle, homes)
  claim puzzle.bindings(homes, pass)
    <= range_list(0, homes.size).count(member => puzzle.reads(pass, member))

  all = range_list(0, homes.size)

  sums.by_group(
    homes.size,
    member => home_of(homes, member),
    member => Int(home_of(homes, member) != homeless and puzzle.reads(pass, member)),
    buffer => puzzle.read_count(homes, buffer, pass),
  )
  sum_le(
    all,
    buffer => Int(puzzle.binds(homes, buffer, pass)),
    buffer => puzzle.read_count(homes, buffer, pass),
  )
}

proof fn new_buffer_has_room(member: Int, count: Int, puzzle: Puzzle, homes: [Int]) {
  require puzzle.allows(homes), uses_buffers(homes, count), 0 <= count < homes.size
  require puzzle.is_read(member), homes[member] == homeless
  claim if has_room(puzzle) { can_take(count, member, puzzle, homes) }

  if has_room(puzzle) {
    after = homes.with_item_at(member, count)
    totals.unused_buffer_is_empty(puzzle, homes, count)
    totals.step_changes_buffer(puzzle, homes, after, member, count)
    prove puzzle.stride(after, count) <= puzzle.limits.max_stride
    prove every other in 0..homes.size {
      if other != count { totals.is_same_buffer(puzzle, homes, after, other) }
    } by {
      totals.step_leaves_buffer(puzzle, homes, after, member, count, other)
    }

    prove every pass in 0..puzzle.weights.size {
      puzzle.bindings(after, pass) <= puzzle.limits.max_bindings
    } by {
      bindings_are_few(puzzle, after, pass)
    }
  }
}

proof fn first_buffer_has_room(member: Int, puzzle: Puzzle, homes: [Int]) {
  require puzzle.allows(homes), puzzle.is_read(member)
  claim if fits_one_buffer(puzzle) and (every home in homes { home <= 0 }) {
    can_take(0, member, puzzle, homes)
  }

  after = homes.with_item_at(member, 0)
  prove every rival: Rival {
    if rival.is_legal(puzzle)
        and (every home in rival.homes { home <= 0 })
        and (every home in homes { home <= 0 }) {
      puzzle.allows(after)
    }
  } by {
    rivals.part_is_allowed(rival, puzzle, after)
  }
}
