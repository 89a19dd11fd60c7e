// Why the search only makes moves that the limits allow, and why its sums fit in an Int.

part of search

spec fn Found.solves(self, puzzle: Puzzle) -> Bool {
  puzzle.allows(@homes) and puzzle.is_finished(@homes) and uses_buffers(@homes, @buffer_count)
}

// Whether only the draft's homes, and the counts that follow them, differ.
spec fn Search.has_the_rest_of(self, before: Search) -> Bool {
  @draft.puzzle == before.draft.puzzle
    and @steps_left == before.steps_left
    and identical(@best, before.best)
    and @kinds.size == before.kinds.size
    and every index, kind in @kinds { kind.item == before.kinds[index].item }
}

spec fn Move.is_allowed(self, puzzle: Puzzle, homes: [Int], member: Int) -> Bool {
  0 <= member < homes.size
    and (@buffer == 0 or any home in homes { home == @buffer - 1 })
    and puzzle.allows(homes.with_item_at(member, @buffer))
}

spec fn Choice.is_sound(self, puzzle: Puzzle) -> Bool {
  is_next(@member, puzzle, @start)
    and @tried <= @moves.size
    and every move in @moves { move.is_allowed(puzzle, @start, @member) }
}

spec fn Choice.is_new(self, draft: Draft) -> Bool {
  @tried == 0 and @start == draft.homes and @is_sound(draft.puzzle)
}

spec fn Choice.is_for(self, all: [Kind], puzzle: Puzzle) -> Bool {
  @kind < all.size and @member < puzzle.items.size and all[@kind].item == puzzle.items[@member]
}

// Whether the draft was made by the move that each choice tried last.
spec fn leads_to(path: [Choice], puzzle: Puzzle, homes: [Int], history: [Placement]) -> Bool {
  if path.size != history.size { return false }
  last = path.last() else return true
  last.is_sound(puzzle)
    and last.tried > 0
    and homes == last.start.with_item_at(last.member, last.moves[last.tried - 1].buffer)
    and history[history.size - 1].item == last.member
    and leads_to(path[..path.size - 1], puzzle, last.start, history[..history.size - 1])
}

// The last choice on a path may have tried nothing yet.
spec fn is_path(path: [Choice], puzzle: Puzzle, homes: [Int], history: [Placement]) -> Bool {
  if path.last() is some(last) and last.tried == 0 {
    last.is_sound(puzzle)
      and last.start == homes
      and leads_to(path[..path.size - 1], puzzle, homes, history)
  } else {
    leads_to(path, puzzle, homes, history)
  }
}

spec fn moves_left(path: [Choice]) -> Int {
  if path.last() is some(last) { max(last.moves.size - last.tried, 0) } else { 0 }
}

// An unplaced item's floor is the least that it can add to the bytes, which is never more than if
// every pass fetched it.

spec fn is_share(bytes: Int, puzzle: Puzzle, member: Int) -> Bool {
  0 <= bytes <= puzzle.size_of(member) * puzzle.weights.sum()
}

spec fn stay_under(floors: [Int], puzzle: Puzzle, homes: [Int]) -> Bool {
  floors.size == homes.size and every member, floor in floors {
    floor == 0 or (homes[member] == homeless and is_share(floor, puzzle, member))
  }
}

// Whether these are floors for the items of some kinds, and zeros for the rest.
spec fn are_floors(floors: [Int], done: [Kind], puzzle: Puzzle, homes: [Int]) -> Bool {
  homes.size == puzzle.items.size
    and stay_under(floors, puzzle, homes)
    and every member, floor in floors {
      floor == 0 or any kind in done { kind.item == puzzle.items[member] }
    }
}

spec fn is_waiting(member: Int, kind: Kind) -> Bool {
  any at, each in kind.members { at >= kind.placed_count and each == member }
}

spec fn with_floor(floors: [Int], kind: Kind, floor: Int) -> [Int] {
  opaque

  claim result.size == floors.size
  claim every member, each in result {
    each == if is_waiting(member, kind) { floor } else { floors[member] }
  }

  range_list(0, floors.size)
    .map(member => if is_waiting(member, kind) { floor } else { floors.get(member) else 0 })
}

proof fn floors_skip_a_kind(floors: [Int], all: [Kind], index: Int, puzzle: Puzzle, homes: [Int]) {
  require kinds.track(all, puzzle, homes),
    0 <= index < all.size,
    are_floors(floors, all[..index], puzzle, homes)
  require all[index].placed_count == all[index].members.size
  claim are_floors(floors, all[..index + 1], puzzle, homes)
}

proof fn floors_gain_a_kind(
  floors: [Int],
  all: [Kind],
  index: Int,
  floor: Int,
  puzzle: Puzzle,
  homes: [Int],
) {
  require kinds.track(all, puzzle, homes),
    0 <= index < all.size,
    are_floors(floors, all[..index], puzzle, homes)
  require totals.is_division(puzzle, homes)

  spec kind = all[index]

  require kind.placed_count < kind.members.size,
    is_share(floor, puzzle, kind.members[kind.placed_count])

  spec raised = with_floor(floors, kind, floor)
  spec added = (kind.members.size - kind.placed_count) * floor
  claim are_floors(raised, all[..index + 1], puzzle, homes)
  claim raised.sum() == floors.sum() + added
  claim 0 <= added <= puzzle.unpadded_bytes(homes) + raised.sum() <= Int.max_value()
  claim raised[kind.members[kind.placed_count]] == floor
  claim every member, item in puzzle.items { item == kind.item or raised[member] == floors[member] }

  prove kind.tracks(puzzle, homes)
  prove every member, each in floors {
    if is_waiting(member, kind) {
      each == 0 and homes[member] == homeless and puzzle.items[member] == kind.item
    }
  }

  prove stay_under(raised, puzzle, homes)
  floor_adds_up(floors, raised, kind, floor, puzzle)
  floors_fit(floors, puzzle, homes)
  floors_fit(raised, puzzle, homes)
}

proof fn floor_adds_up(floors: [Int], raised: [Int], kind: Kind, floor: Int, puzzle: Puzzle) {
  require kind.lists(puzzle.items),
    kind.placed_count <= kind.members.size,
    floors.size == puzzle.items.size
  require raised == with_floor(floors, kind, floor),
    every member, each in floors { each == 0 or not is_waiting(member, kind) }
  claim raised.sum() == floors.sum() + (kind.members.size - kind.placed_count) * floor

  waiting = kind.members[kind.placed_count..]
  prove every member in 0..floors.size {
    is_waiting(member, kind) == any each in waiting { each == member }
  }

  sums.over_subset(
    waiting,
    floors.size,
    _ => floor,
    member => (raised.get(member) else 0) - (floors.get(member) else 0),
  )
  sum_bounds(waiting, _ => floor, floor, floor)
  sums.by_index(floors, each => each, member => floors.get(member) else 0)
  sums.by_index(raised, each => each, member => raised.get(member) else 0)
}

proof fn floors_fit(floors: [Int], puzzle: Puzzle, homes: [Int]) {
  require totals.is_division(puzzle, homes), stay_under(floors, puzzle, homes)
  claim floors.sum() >= 0 and puzzle.unpadded_bytes(homes) >= 0
  claim puzzle.unpadded_bytes(homes) + floors.sum() <= Int.max_value()

  totals.totals_fit(puzzle)
  totals.bytes_are_shares(puzzle, homes)
  sums.by_index(floors, each => each, member => floors.get(member) else 0)
  prove every member in 0..homes.size {
    is_share(totals.share(puzzle, homes, member), puzzle, member)
  }

  totals.shares_fit(
    puzzle,
    member => totals.share(puzzle, homes, member) + (floors.get(member) else 0),
  )
}

proof fn price_is_a_share(puzzle: Puzzle, homes: [Int], member: Int, buffer: Int) {
  require 0 <= member < homes.size, puzzle.allows(homes.with_item_at(member, buffer))

  spec after = homes.with_item_at(member, buffer)
  claim is_share(puzzle.size_of(member) * puzzle.weight(after, buffer), puzzle, member)
  claim puzzle.unpadded_bytes(homes) >= 0 and puzzle.unpadded_bytes(after) <= Int.max_value()

  totals.unpadded_bytes_fit(puzzle, after)
}

proof fn bound_fits(floors: [Int], puzzle: Puzzle, homes: [Int], member: Int, buffer: Int) {
  require 0 <= member < homes.size, puzzle.allows(homes.with_item_at(member, buffer))
  require stay_under(floors, puzzle, homes)

  spec after = homes.with_item_at(member, buffer)
  claim puzzle.unpadded_bytes(after) + floors.sum() - floors[member] <= Int.max_value()
  claim puzzle.unpadded_bytes(homes) >= 0 and floors.sum() >= floors[member]
  claim 0 <= puzzle.total_bindings(after) <= Int.max_value()

  floors_fit(floors.with_item_at(member, 0), puzzle, after)
  totals.bindings_fit(puzzle, after)
}
