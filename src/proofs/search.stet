// Why the search only makes moves that the limits allow, and misses no better division.

part of search

spec fn Found.solves(self, puzzle: Puzzle) -> Bool {
  puzzle.allows(@homes)
    and puzzle.is_finished(@homes)
    and uses_buffers(@homes, @buffer_count)
    and @cost.bytes == puzzle.least_bytes(@homes)
    and @cost.bindings == puzzle.total_bindings(@homes)
}

// Whether only the draft's homes, and the counts that follow them, differ.
spec fn Search.has_the_rest_of(self, before: Search) -> Bool {
  @draft.puzzle == before.draft.puzzle
    and @steps_left == before.steps_left
    and identical(@best, before.best)
    and @kinds.size == before.kinds.size
    and every index, kind in @kinds { kind.item == before.kinds[index].item }
}

spec fn Move.is_allowed(self, puzzle: Puzzle, homes: [Int], member: Int) -> Bool {
  0 <= member < homes.size
    and (@buffer == 0 or any home in homes { home == @buffer - 1 })
    and puzzle.allows(homes.with_item_at(member, @buffer))
    and are_ruled_out(homes.with_item_at(member, @buffer), @bound, puzzle)
}

spec fn Choice.is_sound(self, puzzle: Puzzle) -> Bool {
  is_next(@member, puzzle, @start)
    and @tried <= @moves.size
    and (every move in @moves { move.is_allowed(puzzle, @start, @member) })
    and cover_moves(@moves, @start.size, @member, puzzle, @start)
    and are_in_order(@moves)
}

spec fn Choice.is_new(self, draft: Draft) -> Bool {
  @tried == 0 and @start == draft.homes and @is_sound(draft.puzzle)
}

spec fn Choice.is_for(self, all: [Kind], puzzle: Puzzle) -> Bool {
  @kind < all.size and @member < puzzle.items.size and all[@kind].item == puzzle.items[@member]
}

// Whether the draft was made by the move that each choice tried last.
spec fn leads_to(path: [Choice], puzzle: Puzzle, homes: [Int], history: [Placement]) -> Bool {
  if path.size != history.size { return false }
  last = path.last() else return true
  last.is_sound(puzzle)
    and last.tried > 0
    and homes == last.start.with_item_at(last.member, last.moves[last.tried - 1].buffer)
    and history[history.size - 1].item == last.member
    and leads_to(path[..path.size - 1], puzzle, last.start, history[..history.size - 1])
}

// The last choice on a path may have tried nothing yet.
spec fn is_path(path: [Choice], puzzle: Puzzle, homes: [Int], history: [Placement]) -> Bool {
  if path.last() is some(last) and last.tried == 0 {
    last.is_sound(puzzle)
      and last.start == homes
      and leads_to(path[..path.size - 1], puzzle, homes, history)
  } else {
    leads_to(path, puzzle, homes, history)
  }
}

spec fn moves_left(path: [Choice]) -> Int {
  if path.last() is some(last) { max(last.moves.size - last.tried, 0) } else { 0 }
}

spec fn Search.record(self) -> Cost? {
  if @best is some(found) { found.cost } else { none }
}

spec fn is_unbeaten(record: Cost?, puzzle: Puzzle) -> Bool {
  every rival: Rival {
    if rival.is_legal(puzzle) { not rival.beats(record, puzzle) }
  }
}

// Whether these include all of an item's moves to the buffers before `end`.
spec fn cover_moves(moves: [Move], end: Int, member: Int, puzzle: Puzzle, homes: [Int]) -> Bool {
  every buffer in 0..end {
    if is_move(buffer, member, puzzle, homes) {
      any move in moves { move.buffer == buffer }
    }
  }
}

spec fn are_in_order(moves: [Move]) -> Bool {
  every at, move in moves {
    every earlier in 0..at { moves[earlier].bound <= move.bound }
  }
}

// Whether nothing that follows from a choice's first `count` moves beats the record.
spec fn Choice.has_ruled_out(self, count: Int, record: Cost?, puzzle: Puzzle) -> Bool {
  @member < @start.size and every at, move in @moves {
    if at < count {
      are_ruled_out(@start.with_item_at(@member, move.buffer), record, puzzle)
    }
  }
}

// Whether each choice has ruled out all the moves before the one that it's trying.
spec fn are_settled(path: [Choice], record: Cost?, puzzle: Puzzle) -> Bool {
  every choice in path { choice.has_ruled_out(choice.tried - 1, record, puzzle) }
}

proof fn settled_for_good(path: [Choice], record: Cost?, earlier: Cost?, puzzle: Puzzle) {
  require are_settled(path, earlier, puzzle), is_as_good(record, earlier)
  claim are_settled(path, record, puzzle)
}

// The moves are sorted, so once one can't beat the record, none of the rest can.
proof fn choice_is_used_up(choice: Choice, count: Int, record: Cost?, puzzle: Puzzle) {
  require choice.is_sound(puzzle), uses_buffers(choice.start, count), count >= 0
  require choice.has_ruled_out(choice.tried, record, puzzle)
  require choice.tried == choice.moves.size or is_as_good(record, choice.moves[choice.tried].bound)
  claim are_ruled_out(choice.start, record, puzzle)

  prove every at, move in choice.moves {
    if at >= choice.tried {
      are_ruled_out(choice.start.with_item_at(choice.member, move.buffer), record, puzzle)
    }
  }

  symmetry.moves_cover_everything(choice.member, count, record, puzzle, choice.start)
}

proof fn every_rival_loses(homes: [Int], record: Cost?, puzzle: Puzzle) {
  require homes.size == puzzle.items.size, every home in homes { home == homeless }
  require are_ruled_out(homes, record, puzzle)
  claim is_unbeaten(record, puzzle)

  // Every layout is a way to finish an empty draft.
  prove every rival: Rival {
    if rival.is_legal(puzzle) { rival.follows(homes, puzzle) }
  }
}

proof fn moves_are_in_range(kind: Kind, count: Int, puzzle: Puzzle, homes: [Int]) {
  require kind.tracks(puzzle, homes),
    kind.placed_count < kind.members.size,
    uses_buffers(homes, count),
    count >= 0

  spec first = if kind.placed_count == 0 { 0 } else { homes[kind.members[kind.placed_count - 1]] }
  claim every buffer in 0..homes.size + 1 {
    if is_move(buffer, kind.members[kind.placed_count], puzzle, homes) { first <= buffer <= count }
  }
}

proof fn groups_keep_the_record(all: [List<Size>], best: Found, puzzle: Puzzle) {
  require best.solves(puzzle),
    is_unbeaten(best.cost, puzzle),
    groups.cost_as_much(all, puzzle, best.homes)
  claim groups.are_unbeaten(all, puzzle)

  prove every pass in 0..puzzle.weights.size {
    puzzle.weight_of(pass) * groups.fetched(all, puzzle, pass)
      <= puzzle.weight_of(pass) * puzzle.least_fetched(best.homes, pass)
  }

  prove groups.bytes(all, puzzle) <= best.cost.bytes
  prove groups.total_bindings(all, puzzle) == best.cost.bindings
}

proof fn something_is_unplaced(draft: Draft, all: [Kind]) {
  require kinds.track(all, draft.puzzle, draft.homes),
    any kind in all { kind.placed_count < kind.members.size }
  claim draft.buffer_count <= draft.history.size < draft.puzzle.items.size

  if all.first_where(kind => kind.placed_count < kind.members.size) is some(kind) {
    count_with(draft.homes, kind.members[kind.placed_count], 0, home => home != homeless)
  }
}
