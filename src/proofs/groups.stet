// What groups cost, and why that's just what the homes that they were made from cost.

part of groups

pub spec fn alignment(group: [Size], puzzle: Puzzle) -> Int {
  opaque

  claim result.is_power_of_two() and result >= puzzle.limits.stride_alignment
  claim every member in group { result >= puzzle.alignment_of(member) }
  claim result == puzzle.limits.stride_alignment
    or any member in group { result == puzzle.alignment_of(member) }

  var strictest = Int(puzzle.limits.stride_alignment)
  for member in group { strictest = max(strictest, puzzle.alignment_of(member)) }
  strictest
}

pub spec fn stride(group: [Size], puzzle: Puzzle) -> Int {
  rounded(group.sum(member => puzzle.size_of(member)), alignment(group, puzzle))
}

pub spec fn is_bound(group: [Size], puzzle: Puzzle, pass: Int) -> Bool {
  any member in group { puzzle.reads(pass, member) }
}

pub spec fn bindings(groups: [List<Size>], puzzle: Puzzle, pass: Int) -> Int {
  groups.sum(group => Int(is_bound(group, puzzle, pass)))
}

pub spec fn fetched(groups: [List<Size>], puzzle: Puzzle, pass: Int) -> Int {
  groups.sum(group => if is_bound(group, puzzle, pass) { stride(group, puzzle) } else { 0 })
}

// Whether the groups have every item that's read, and break none of the device's limits.
pub spec fn keep_to_limits(groups: [List<Size>], puzzle: Puzzle) -> Bool {
  (if puzzle.limits.max_buffers is some(most) { groups.size <= most })
    and (every group in groups {
      stride(group, puzzle) <= puzzle.limits.max_stride
        and every member in group { puzzle.is_read(member) }
    })
    and (every pass in 0..puzzle.weights.size {
      bindings(groups, puzzle, pass) <= puzzle.limits.max_bindings
    })
    and every member in 0..puzzle.items.size {
      if puzzle.is_read(member) {
        any group in groups {
          any each in group { each == member }
        }
      }
    }
}

pub spec fn cost_as_much(groups: [List<Size>], puzzle: Puzzle, homes: [Int]) -> Bool {
  every pass in 0..puzzle.weights.size {
    bindings(groups, puzzle, pass) == puzzle.bindings(homes, pass)
      and fetched(groups, puzzle, pass) == puzzle.fetched(homes, pass)
  }
}

pub spec fn bytes(groups: [List<Size>], puzzle: Puzzle) -> Int {
  range_list(0, puzzle.weights.size)
    .sum(pass => puzzle.weight_of(pass) * fetched(groups, puzzle, pass))
}

pub spec fn total_bindings(groups: [List<Size>], puzzle: Puzzle) -> Int {
  range_list(0, puzzle.weights.size).sum(pass => bindings(groups, puzzle, pass))
}

// Whether no layout fetches fewer bytes, or as few with fewer bindings.
pub spec fn are_unbeaten(groups: [List<Size>], puzzle: Puzzle) -> Bool {
  every rival: Rival {
    if rival.is_legal(puzzle) {
      bytes(groups, puzzle) < rival.bytes(puzzle)
        or (bytes(groups, puzzle) == rival.bytes(puzzle)
          and total_bindings(groups, puzzle) <= puzzle.total_bindings(rival.homes))
    }
  }
}

// Whether a group is a buffer's items among the first `end`, in ascending order.
spec fn lists(group: [Size], buffer: Int, homes: [Int], end: Int) -> Bool {
  (every at, member in group {
    member < end
      and home_of(homes, member) == buffer
      and every earlier in 0..at { group[earlier] < member }
  })
    and every member in 0..end {
      if home_of(homes, member) == buffer {
        any each in group { each == member }
      }
    }
}

proof fn group_matches_buffer(group: [Size], buffer: Int, puzzle: Puzzle, homes: [Int]) {
  require homes.size == puzzle.items.size, lists(group, buffer, homes, homes.size)
  claim stride(group, puzzle) == puzzle.stride(homes, buffer)
  claim every pass in 0..puzzle.weights.size {
    is_bound(group, puzzle, pass) == puzzle.binds(homes, buffer, pass)
  }

  sums.over_subset(
    group,
    homes.size,
    member => puzzle.size_of(member),
    member => if home_of(homes, member) == buffer { puzzle.size_of(member) } else { 0 },
  )
  prove alignment(group, puzzle) == puzzle.alignment(homes, buffer)
}

proof fn pass_matches(groups: [List<Size>], puzzle: Puzzle, homes: [Int], pass: Int) {
  require puzzle.allows(homes), uses_buffers(homes, groups.size), groups.size <= homes.size
  require every buffer, group in groups {
    stride(group, puzzle) == puzzle.stride(homes, buffer)
      and is_bound(group, puzzle, pass) == puzzle.binds(homes, buffer, pass)
  }

  claim bindings(groups, puzzle, pass) == puzzle.bindings(homes, pass)
  claim fetched(groups, puzzle, pass) == puzzle.fetched(homes, pass)

  sums.ends_in_zeros(groups.size, homes.size, buffer => Int(puzzle.binds(homes, buffer, pass)))
  sums.ends_in_zeros(groups.size, homes.size, buffer => if puzzle.binds(homes, buffer, pass) {
    puzzle.stride(homes, buffer)
  } else {
    0
  })
}

proof fn groups_match_homes(groups: [List<Size>], puzzle: Puzzle, homes: [Int]) {
  require puzzle.allows(homes), puzzle.is_finished(homes), uses_buffers(homes, groups.size)
  require every buffer, group in groups { lists(group, buffer, homes, homes.size) }
  claim cost_as_much(groups, puzzle, homes), keep_to_limits(groups, puzzle)

  prove groups.size == 0 or any home in homes { home == groups.size - 1 }
  prove every buffer, group in groups {
    stride(group, puzzle) == puzzle.stride(homes, buffer) and every pass in 0..puzzle.weights.size {
      is_bound(group, puzzle, pass) == puzzle.binds(homes, buffer, pass)
    }
  } by {
    group_matches_buffer(group, buffer, puzzle, homes)
  }

  prove every pass in 0..puzzle.weights.size {
    bindings(groups, puzzle, pass) == puzzle.bindings(homes, pass)
      and fetched(groups, puzzle, pass) == puzzle.fetched(homes, pass)
  } by {
    pass_matches(groups, puzzle, homes, pass)
  }

  prove every member, home in homes {
    if puzzle.is_read(member) {
      any each in groups[home] { each == member }
    }
  }
}

proof fn order_is_ignored(
  groups: [List<Size>],
  sorted: [List<Size>],
  puzzle: Puzzle,
  homes: [Int],
) {
  require is_permutation(groups, sorted),
    keep_to_limits(groups, puzzle),
    cost_as_much(groups, puzzle, homes)
  claim cost_as_much(sorted, puzzle, homes), keep_to_limits(sorted, puzzle)
}
