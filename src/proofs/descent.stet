// Why the search finds a division without backing up, if each item could have its own buffer.

part of search

spec fn Search.can_finish(self) -> Bool {
  puzzle = @draft.puzzle
  has_room(puzzle)
    and @steps_left >= steps_to_place(puzzle.items.size - @draft.history.size, puzzle)
}

// Whether a new choice has a move, and there are steps enough for the items after it.
spec fn Search.will_go_on(self, choice: Choice) -> Bool {
  puzzle = @draft.puzzle
  has_room(puzzle)
    and choice.tried == 0
    and choice.moves.size > 0
    and @steps_left >= 0
    and @steps_left >= steps_to_place(puzzle.items.size - @draft.history.size - 1, puzzle)
}

proof fn something_is_unplaced(draft: Draft, all: [Kind]) {
  require kinds.track(all, draft.puzzle, draft.homes),
    any kind in all { kind.placed_count < kind.members.size }
  claim draft.buffer_count <= draft.history.size < draft.puzzle.items.size

  if all.first_where(kind => kind.placed_count < kind.members.size) is some(kind) {
    count_with(draft.homes, kind.members[kind.placed_count], 0, home => home != homeless)
  }
}

// A pass binds a buffer only for an item that it reads.
proof fn bindings_are_few(puzzle: Puzzle, homes: [Int], pass: Int) {
  require totals.is_division(puzzle, homes)
  claim puzzle.bindings(homes, pass)
    <= range_list(0, homes.size).count(member => puzzle.reads(pass, member))

  all = range_list(0, homes.size)

  sums.by_group(
    homes.size,
    member => home_of(homes, member),
    member => Int(home_of(homes, member) != homeless and puzzle.reads(pass, member)),
    buffer => puzzle.read_count(homes, buffer, pass),
  )
  sum_le(
    all,
    buffer => Int(puzzle.binds(homes, buffer, pass)),
    buffer => puzzle.read_count(homes, buffer, pass),
  )
}

proof fn new_buffer_is_a_move(member: Int, count: Int, puzzle: Puzzle, homes: [Int]) {
  require puzzle.allows(homes), uses_buffers(homes, count), 0 <= count < homes.size
  require puzzle.is_read(member), homes[member] == homeless
  claim if has_room(puzzle) { is_move(count, member, puzzle, homes) }

  if has_room(puzzle) {
    after = homes.with_item_at(member, count)
    unfold has_room(puzzle)
    totals.unused_buffer_is_empty(puzzle, homes, count)
    totals.step_changes_buffer(puzzle, homes, after, member, count)
    prove puzzle.stride(after, count) <= puzzle.limits.max_stride
    prove every other in 0..homes.size {
      if other != count { totals.is_same_buffer(puzzle, homes, after, other) }
    } by {
      totals.step_leaves_buffer(puzzle, homes, after, member, count, other)
    }

    prove every pass in 0..puzzle.weights.size {
      puzzle.bindings(after, pass) <= puzzle.limits.max_bindings
    } by {
      bindings_are_few(puzzle, after, pass)
    }
  }
}
