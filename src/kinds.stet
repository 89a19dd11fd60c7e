// Sorts a puzzle's items into kinds, whose members are interchangeable.

import ./puzzle { Item, Puzzle, homeless }

// A kind's members are placed in ascending order of buffer, so that divisions that only swap them
// aren't tried again.
pub data Kind { item: Item, members: List<Size>, placed_count: Size = 0 }

// Returns the kinds with the largest first, since those are the hardest to fit in later.
pub fn of(puzzle: Puzzle) -> List<Kind> {
  claim track(result, puzzle, puzzle.items.map(_ => homeless))
  claim never panics
  claim terminates

  var kinds = List<Kind>()
  for index, item in puzzle.items {
    invariant kinds.size <= index and kinds.all_distinct(kind => kind.item)
    invariant every kind in kinds { kind.placed_count == 0 and kind.lists(puzzle.items[..index]) }
    invariant cover(kinds, puzzle.items[..index])

    if item.readers.is_empty() { continue }
    if kinds.find_where(kind => kind.item == item) is some(at) {
      kinds[at].members.push(index)
    } else {
      kinds.push(Kind { item, members: [index] })
    }
  }

  kinds.sorted_by(kind => (-kind.item.footprint.size, -kind.item.readers.size))
}

pub fn Kind.unplaced_count(self) -> Int { @members.size - @placed_count }

pub fn Kind.next_member(self) -> Size { @members[@placed_count] }

pub fn Kind.first_allowed_buffer(self, homes: [Int]) -> Int {
  if @placed_count == 0 { 0 } else { homes[@members[@placed_count - 1]] }
}

// Whether the members are the indexes of just the items of this kind, in ascending order.
pub spec fn Kind.lists(self, items: [Item]) -> Bool {
  @item.readers.size > 0
    and (every at, member in @members {
      member < items.size
        and items[member] == @item
        and every earlier in 0..at { @members[earlier] < member }
    })
    and every member, item in items {
      if item == @item {
        any each in @members { each == member }
      }
    }
}

// Whether it's also just the first `placed_count` of them that have homes.
pub spec fn Kind.tracks(self, puzzle: Puzzle, homes: [Int]) -> Bool {
  homes.size == puzzle.items.size
    and @lists(puzzle.items)
    and @placed_count <= @members.size
    and every at, member in @members { (homes[member] != homeless) == (at < @placed_count) }
}

pub spec fn cover(kinds: [Kind], items: [Item]) -> Bool {
  every item in items {
    item.readers.size == 0 or any kind in kinds { kind.item == item }
  }
}

pub spec fn track(kinds: [Kind], puzzle: Puzzle, homes: [Int]) -> Bool {
  kinds.size <= puzzle.items.size
    and kinds.all_distinct(kind => kind.item)
    and cover(kinds, puzzle.items)
    and every kind in kinds { kind.tracks(puzzle, homes) }
}

// Whether an item is the first of its kind that has no home, and none after it has one.
pub spec fn is_next(member: Int, puzzle: Puzzle, homes: [Int]) -> Bool {
  homes.size == puzzle.items.size and puzzle.is_read(member) and every other, item in puzzle.items {
    if item == puzzle.items[member] { (homes[other] != homeless) == (other < member) }
  }
}

pub proof fn next_is_next(kind: Kind, puzzle: Puzzle, homes: [Int]) {
  require kind.tracks(puzzle, homes), kind.placed_count < kind.members.size
  claim is_next(kind.members[kind.placed_count], puzzle, homes)
}

pub proof fn all_are_placed(kinds: [Kind], puzzle: Puzzle, homes: [Int]) {
  require track(kinds, puzzle, homes), homes.size == puzzle.items.size
  require every kind in kinds { kind.placed_count == kind.members.size }
  claim puzzle.is_finished(homes)
}

pub proof fn placing_is_tracked(
  kinds: [Kind],
  index: Int,
  member: Int,
  buffer: Int,
  puzzle: Puzzle,
  homes: [Int],
) {
  require track(kinds, puzzle, homes), is_next(member, puzzle, homes), buffer >= 0
  require 0 <= index < kinds.size, kinds[index].item == puzzle.items[member]

  spec kind = kinds[index]
  claim kind.placed_count < kind.members.size and kind.members[kind.placed_count] == member
  claim track(
    kinds.with_item_at(index, Kind { ..kind, placed_count: kind.placed_count + 1 }),
    puzzle,
    homes.with_item_at(member, buffer),
  )
}

pub proof fn undoing_is_tracked(
  kinds: [Kind],
  index: Int,
  member: Int,
  puzzle: Puzzle,
  homes: [Int],
) {
  require track(kinds, puzzle, homes), 0 <= member < homes.size, homes[member] != homeless
  require is_next(member, puzzle, homes.with_item_at(member, homeless))
  require 0 <= index < kinds.size, kinds[index].item == puzzle.items[member]

  spec kind = kinds[index]
  claim kind.placed_count > 0 and kind.members[kind.placed_count - 1] == member
  claim track(
    kinds.with_item_at(index, Kind { ..kind, placed_count: kind.placed_count - 1 }),
    puzzle,
    homes.with_item_at(member, homeless),
  )
}
