// Why a move's bound fits in an Int, and no division that follows from the move beats it.
//
// An unplaced item's floor is the least that it can add to the bytes, which is never more than if
// every pass fetched it.

part of search

spec fn is_share(bytes: Int, puzzle: Puzzle, member: Int) -> Bool {
  0 <= bytes <= puzzle.size_of(member) * puzzle.weights.sum()
}

spec fn stay_under(floors: [Int], puzzle: Puzzle, homes: [Int]) -> Bool {
  floors.size == homes.size and every member, floor in floors {
    floor == 0 or (homes[member] == homeless and is_share(floor, puzzle, member))
  }
}

spec fn are_sound(floors: [Int], puzzle: Puzzle, homes: [Int]) -> Bool {
  every member, floor in floors {
    floor == 0 or (puzzle.is_read(member) and is_floor(floor, member, puzzle, homes))
  }
}

// Whether an item's moves to the buffers before `end` all cost at least what the outlook says.
spec fn is_least(outlook: Outlook?, end: Int, member: Int, puzzle: Puzzle, homes: [Int]) -> Bool {
  every buffer in 0..end {
    if is_move(buffer, member, puzzle, homes) {
      outlook is some(least)
        and least.own_bytes
          <= puzzle.size_of(member) * puzzle.weight(homes.with_item_at(member, buffer), buffer)
    }
  }
}

// Whether these are floors for the items of some kinds, and zeros for the rest.
spec fn are_floors(floors: [Int], done: [Kind], puzzle: Puzzle, homes: [Int]) -> Bool {
  homes.size == puzzle.items.size
    and stay_under(floors, puzzle, homes)
    and are_sound(floors, puzzle, homes)
    and every member, floor in floors {
      floor == 0 or any kind in done { kind.item == puzzle.items[member] }
    }
}

spec fn is_waiting(member: Int, kind: Kind) -> Bool {
  any at, each in kind.members { at >= kind.placed_count and each == member }
}

spec fn with_floor(floors: [Int], kind: Kind, floor: Int) -> [Int] {
  opaque

  claim result.size == floors.size
  claim every member, each in result {
    each == if is_waiting(member, kind) { floor } else { floors[member] }
  }

  range_list(0, floors.size)
    .map(member => if is_waiting(member, kind) { floor } else { floors.get(member) else 0 })
}

proof fn floors_gain_a_kind(
  floors: [Int],
  all: [Kind],
  index: Int,
  floor: Int,
  count: Int,
  puzzle: Puzzle,
  homes: [Int],
) {
  require kinds.track(all, puzzle, homes),
    0 <= index < all.size,
    are_floors(floors, all[..index], puzzle, homes)
  require totals.is_division(puzzle, homes)

  spec kind = all[index]

  require kind.placed_count < kind.members.size,
    is_share(floor, puzzle, kind.members[kind.placed_count])

  require uses_buffers(homes, count),
    count >= 0,
    is_below_moves(floor, kind.members[kind.placed_count], puzzle, homes)

  spec raised = with_floor(floors, kind, floor)
  spec added = (kind.members.size - kind.placed_count) * floor
  claim are_floors(raised, all[..index + 1], puzzle, homes)
  claim raised.sum() == floors.sum() + added
  claim 0 <= added <= puzzle.unpadded_bytes(homes) + raised.sum() <= Int.max_value()
  claim raised[kind.members[kind.placed_count]] == floor
  claim every member, item in puzzle.items { item == kind.item or raised[member] == floors[member] }

  prove every member, each in floors {
    if is_waiting(member, kind) {
      each == 0 and homes[member] == homeless and puzzle.items[member] == kind.item
    }
  }

  prove every member in 0..homes.size {
    if is_waiting(member, kind) {
      puzzle.is_read(member) and is_floor(floor, member, puzzle, homes)
    }
  } by {
    symmetry.cheapest_move_is_a_floor(
      floor,
      member,
      kind.members[kind.placed_count],
      count,
      puzzle,
      homes,
    )
  }

  floor_adds_up(floors, raised, kind, floor, puzzle)
  floors_fit(floors, puzzle, homes)
  floors_fit(raised, puzzle, homes)
}

proof fn floor_adds_up(floors: [Int], raised: [Int], kind: Kind, floor: Int, puzzle: Puzzle) {
  require kind.lists(puzzle.items),
    kind.placed_count <= kind.members.size,
    floors.size == puzzle.items.size
  require raised == with_floor(floors, kind, floor),
    every member, each in floors { each == 0 or not is_waiting(member, kind) }
  claim raised.sum() == floors.sum() + (kind.members.size - kind.placed_count) * floor

  waiting = kind.members[kind.placed_count..]

  sums.over_subset(
    waiting,
    floors.size,
    _ => floor,
    member => (raised.get(member) else 0) - (floors.get(member) else 0),
  )
  sum_bounds(waiting, _ => floor, floor, floor)
  sums.by_index(floors, each => each, member => floors.get(member) else 0)
  sums.by_index(raised, each => each, member => raised.get(member) else 0)
}

proof fn floors_fit(floors: [Int], puzzle: Puzzle, homes: [Int]) {
  require totals.is_division(puzzle, homes), stay_under(floors, puzzle, homes)
  claim floors.sum() >= 0 and puzzle.unpadded_bytes(homes) >= 0
  claim puzzle.unpadded_bytes(homes) + floors.sum() <= Int.max_value()

  totals.bytes_are_shares(puzzle, homes)
  sums.by_index(floors, each => each, member => floors.get(member) else 0)

  totals.shares_fit(
    puzzle,
    member => totals.share(puzzle, homes, member) + (floors.get(member) else 0),
  )
}

proof fn price_is_a_share(puzzle: Puzzle, homes: [Int], member: Int, buffer: Int) {
  require 0 <= member < homes.size, puzzle.allows(homes.with_item_at(member, buffer))

  spec after = homes.with_item_at(member, buffer)
  claim is_share(puzzle.size_of(member) * puzzle.weight(after, buffer), puzzle, member)
  claim puzzle.unpadded_bytes(homes) >= 0 and puzzle.unpadded_bytes(after) <= Int.max_value()

  totals.unpadded_bytes_fit(puzzle, after)
}

proof fn bound_fits(floors: [Int], puzzle: Puzzle, homes: [Int], member: Int, buffer: Int) {
  require 0 <= member < homes.size, puzzle.allows(homes.with_item_at(member, buffer))
  require stay_under(floors, puzzle, homes)

  spec after = homes.with_item_at(member, buffer)
  claim puzzle.unpadded_bytes(after) + floors.sum() - floors[member] <= Int.max_value()
  claim puzzle.unpadded_bytes(homes) >= 0 and floors.sum() >= floors[member]
  claim 0 <= puzzle.total_bindings(after) <= Int.max_value()

  floors_fit(floors.with_item_at(member, 0), puzzle, after)
  totals.bindings_fit(puzzle, after)
}

// An item that's placed costs at least what it does now, and any other at least its floor.
proof fn item_pays_its_part(
  rival: Rival,
  floors: [Int],
  next: Int,
  buffer: Int,
  member: Int,
  puzzle: Puzzle,
  homes: [Int],
) {
  require 0 <= next < homes.size, homes[next] == homeless, 0 <= member < homes.size, buffer >= 0
  require stay_under(floors, puzzle, homes), are_sound(floors, puzzle, homes)

  spec after = homes.with_item_at(next, buffer)

  require rival.is_legal(puzzle), rival.follows(after, puzzle)

  claim totals.share(puzzle, after, member) + (if member == next { 0 } else { floors[member] })
    <= totals.share(puzzle, rival.homes, member)

  if after[member] != homeless {
    sums.product_grows(
      puzzle.size_of(member),
      puzzle.weight(after, after[member]),
      puzzle.size_of(member),
      puzzle.weight(rival.homes, after[member]),
    )
  } else if floors[member] != 0 {
    prove rival.extends(homes) and is_in_order(rival.homes[member], member, puzzle, homes)
  }
}

proof fn rival_pays_the_bound(
  rival: Rival,
  floors: [Int],
  next: Int,
  buffer: Int,
  puzzle: Puzzle,
  homes: [Int],
) {
  require 0 <= next < homes.size, homes[next] == homeless, buffer >= 0
  require stay_under(floors, puzzle, homes), are_sound(floors, puzzle, homes)

  spec after = homes.with_item_at(next, buffer)

  require rival.is_legal(puzzle), rival.follows(after, puzzle)

  claim puzzle.unpadded_bytes(after) + floors.sum() - floors[next] <= rival.bytes(puzzle)

  placed = homes.with_item_at(next, buffer)
  others = floors.with_item_at(next, 0)
  prove every member in 0..homes.size {
    totals.share(puzzle, placed, member) + (others.get(member) else 0)
      <= totals.share(puzzle, rival.homes, member)
  } by {
    item_pays_its_part(rival, floors, next, buffer, member, puzzle, homes)
  }

  sums.by_index(others, each => each, member => others.get(member) else 0)
  totals.bytes_are_shares(puzzle, placed)
  totals.bytes_are_shares(puzzle, rival.homes)
  sums.both_fit(
    homes.size,
    member => totals.share(puzzle, placed, member),
    member => others.get(member) else 0,
    member => totals.share(puzzle, rival.homes, member),
  )
  rivals.padding_only_adds(rival, puzzle)
}

proof fn bound_holds(
  bound: Cost,
  floors: [Int],
  next: Int,
  buffer: Int,
  puzzle: Puzzle,
  homes: [Int],
) {
  require 0 <= next < homes.size, homes[next] == homeless, buffer >= 0
  require stay_under(floors, puzzle, homes), are_sound(floors, puzzle, homes)

  spec after = homes.with_item_at(next, buffer)

  require bound.bytes == puzzle.unpadded_bytes(after) + floors.sum() - floors[next],
    bound.bindings == puzzle.total_bindings(after)

  claim are_ruled_out(after, bound, puzzle)

  prove every rival: Rival {
    if rival.is_legal(puzzle) and rival.follows(after, puzzle) { not rival.beats(bound, puzzle) }
  } by {
    rival_pays_the_bound(rival, floors, next, buffer, puzzle, homes)
    rivals.bindings_only_grow(rival, puzzle, after)
  }
}
