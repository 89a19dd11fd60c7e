// Finds a layout that fits, with no regard for its cost.
//
// The search gives out buffers freely, and can spend all its steps on drafts that leave some pass
// without a binding. This opens a buffer only when it has to, and gives the search a layout to
// beat.

import ./draft { Draft }
import ./layout { rounded }
import ./proofs/sums
import ./proofs/totals
import ./puzzle { Puzzle, home_of, homeless, uses_buffers }
import ./proofs/rivals { Rival }

part proofs/first_fit

// Puts each item, from the largest down, in the first buffer that can take it. Returns none if some
// item is left with nowhere to go.
pub fn place_all(puzzle: Puzzle) -> Draft? {
  claim if result is some(draft) { draft.puzzle == puzzle and puzzle.is_finished(draft.homes) }
  claim if has_room(puzzle) or fits_one_buffer(puzzle) { result is not none }
  claim never panics
  claim terminates

  var draft = Draft.new(copy puzzle)
  order = puzzle.items.sorted_indexes((a, b) => a.footprint.size > b.footprint.size)
  for done, member in order {
    invariant every at, each in order {
      (draft.homes[each] != homeless) == (at < done and puzzle.is_read(each))
    }

    invariant if fits_one_buffer(puzzle) {
      every home in draft.homes { home <= 0 }
    }

    if puzzle.items[member].readers.is_empty() { continue }
    proof a_buffer_is_spare(draft, member)
    proof new_buffer_has_room(member, draft.buffer_count, puzzle, draft.homes)
    proof first_buffer_has_room(member, puzzle, draft.homes)
    draft.place(member, try first_buffer_for(member, draft))
  }

  draft
}

fn first_buffer_for(member: Size, draft: Draft) -> Size? {
  proved require draft.can_try(member, 0)
  claim if result is some(found) {
    found <= draft.buffer_count and can_take(found, member, draft.puzzle, draft.homes)
  }

  claim every buffer in 0..draft.buffer_count + 1 {
    if can_take(buffer, member, draft.puzzle, draft.homes) {
      result is some(found) and found <= buffer
    }
  }

  claim never panics
  claim terminates

  for buffer in 0..draft.buffer_count + 1 {
    if draft.price(member, buffer) is not none { return buffer }
  }

  none
}

spec fn can_take(buffer: Int, member: Int, puzzle: Puzzle, homes: [Int]) -> Bool {
  0 <= member < homes.size and puzzle.allows(homes.with_item_at(member, buffer))
}

// Whether all the items that are read could share a buffer.
pub spec fn fits_one_buffer(puzzle: Puzzle) -> Bool {
  opaque
  any rival: Rival {
    rival.is_legal(puzzle) and every home in rival.homes { home <= 0 }
  }
}

// Whether each item could have a buffer to itself.
pub spec fn has_room(puzzle: Puzzle) -> Bool {
  opaque
  count = puzzle.items.size
  limits = puzzle.limits
  (limits.max_buffers else count) >= count
    and (every member in 0..count {
      rounded(puzzle.size_of(member), max(puzzle.alignment_of(member), limits.stride_alignment))
        <= limits.max_stride
    })
    and every pass in 0..puzzle.weights.size {
      range_list(0, count).count(member => puzzle.reads(pass, member)) <= limits.max_bindings
    }
}
