// The layouts that the search's answer is compared with. Only proofs use these.

import ../layout { rounded }
import ./sums
import ./totals
import ../puzzle { Cost, Puzzle, home_of, homeless }

// A buffer for each item, and a stride for each buffer.
pub spec data Rival { homes: List<Int>, strides: List<Int> }

pub spec fn Rival.stride(self, buffer: Int) -> Int { @strides.get(buffer) else 0 }

pub spec fn Rival.is_legal(self, puzzle: Puzzle) -> Bool {
  limits = puzzle.limits
  @homes.size == puzzle.items.size
    and @strides.size == puzzle.items.size
    and (every member, home in @homes {
      if puzzle.is_read(member) {
        0 <= home < @strides.size
          and home < (limits.max_buffers else @strides.size)
          and @stride(home) % puzzle.alignment_of(member) == 0
      } else {
        home == homeless
      }
    })
    and (every buffer, stride in @strides {
      puzzle.size(@homes, buffer) <= stride <= limits.max_stride
        and stride % limits.stride_alignment == 0
    })
    and every pass in 0..puzzle.weights.size {
      puzzle.bindings(@homes, pass) <= limits.max_bindings
    }
}

pub spec fn Rival.fetched(self, puzzle: Puzzle, pass: Int) -> Int {
  range_list(0, puzzle.items.size)
    .sum(buffer => if puzzle.binds(@homes, buffer, pass) { @stride(buffer) } else { 0 })
}

pub spec fn Rival.bytes(self, puzzle: Puzzle) -> Int {
  range_list(0, puzzle.weights.size).sum(pass => puzzle.weight_of(pass) * @fetched(puzzle, pass))
}

// Anything beats none.
pub spec fn Rival.beats(self, record: Cost?, puzzle: Puzzle) -> Bool {
  cost = record else return true
  @bytes(puzzle) < cost.bytes
    or (@bytes(puzzle) == cost.bytes and puzzle.total_bindings(@homes) < cost.bindings)
}

// Whether the rival has every item that's placed in the same buffer.
pub spec fn Rival.extends(self, homes: [Int]) -> Bool {
  homes.size == @homes.size
    and every member, home in homes { home == homeless or @homes[member] == home }
}

// Whether no item that's the same as this one has a later buffer.
pub spec fn is_in_order(buffer: Int, member: Int, puzzle: Puzzle, homes: [Int]) -> Bool {
  every other, home in homes {
    if puzzle.items.get(other) == puzzle.items.get(member) { home <= buffer }
  }
}

// Whether the search would look for the rival among the ways of finishing these homes.
pub spec fn Rival.follows(self, homes: [Int], puzzle: Puzzle) -> Bool {
  @extends(homes) and every member, home in homes {
    if home == homeless and puzzle.is_read(member) {
      is_in_order(@homes[member], member, puzzle, homes)
    }
  }
}

// Whether no way of finishing these homes beats the record.
pub spec fn are_ruled_out(homes: [Int], record: Cost?, puzzle: Puzzle) -> Bool {
  opaque
  every rival: Rival {
    not (rival.is_legal(puzzle) and rival.follows(homes, puzzle) and rival.beats(record, puzzle))
  }
}

pub spec fn is_as_good(record: Cost?, other: Cost?) -> Bool {
  worse = other else return true
  record is some(cost) and cost <= worse
}

pub proof fn buffer_only_grows(rival: Rival, puzzle: Puzzle, homes: [Int], buffer: Int) {
  require rival.is_legal(puzzle), rival.extends(homes), 0 <= buffer < homes.size
  claim puzzle.stride(homes, buffer) <= rival.stride(buffer)
  claim puzzle.weight(homes, buffer) <= puzzle.weight(rival.homes, buffer)

  size = puzzle.size(homes, buffer)
  alignment = puzzle.alignment(homes, buffer)
  prove size <= puzzle.size(rival.homes, buffer)
  prove rival.stride(buffer) % alignment == 0
  layout.rounding_gives_next_multiple(size, alignment)
  layout.next_multiple_is_least(size, alignment, rounded(size, alignment), rival.stride(buffer))
}

pub proof fn bindings_only_grow(rival: Rival, puzzle: Puzzle, homes: [Int]) {
  require rival.is_legal(puzzle), rival.extends(homes)
  claim every pass in 0..puzzle.weights.size {
    puzzle.bindings(homes, pass) <= puzzle.bindings(rival.homes, pass)
  }

  claim puzzle.total_bindings(homes) <= puzzle.total_bindings(rival.homes)
}

// So a draft that breaks a limit can't be mended by placing more items.
pub proof fn part_is_allowed(rival: Rival, puzzle: Puzzle, homes: [Int]) {
  require rival.is_legal(puzzle), rival.extends(homes)
  claim puzzle.allows(homes)

  bindings_only_grow(rival, puzzle, homes)
  prove every buffer in 0..homes.size { puzzle.stride(homes, buffer) <= rival.stride(buffer) } by {
    buffer_only_grows(rival, puzzle, homes, buffer)
  }
}

pub proof fn fetches_the_least(rival: Rival, puzzle: Puzzle, homes: [Int], pass: Int) {
  require rival.is_legal(puzzle), rival.extends(homes)
  claim puzzle.least_fetched(homes, pass) <= rival.fetched(puzzle, pass)
  claim puzzle.unplaced(homes, pass) <= puzzle.bound_size(rival.homes, pass)

  prove every buffer in 0..homes.size { puzzle.stride(homes, buffer) <= rival.stride(buffer) } by {
    buffer_only_grows(rival, puzzle, homes, buffer)
  }

  prove puzzle.fetched(homes, pass) <= rival.fetched(puzzle, pass) by {
    // This step saves the prover time when a program that uses the package is released.
    sum_le(
      range_list(0, homes.size),
      buffer => if puzzle.binds(homes, buffer, pass) { puzzle.stride(homes, buffer) } else { 0 },
      buffer => if puzzle.binds(rival.homes, buffer, pass) { rival.stride(buffer) } else { 0 },
    )
  }

  needed = puzzle.unplaced(homes, pass) + puzzle.bound_size(homes, pass)
  totals.needed_by_item(puzzle, homes, pass)
  totals.needed_by_item(puzzle, rival.homes, pass)
  prove puzzle.unplaced(rival.homes, pass) == 0 by {
    // This step saves the prover time when a program that uses the package is released.
    unfold puzzle.unplaced(rival.homes, pass)
  }

  prove every member in 0..homes.size {
    totals.needed_size(puzzle, homes, pass, member)
      <= totals.needed_size(puzzle, rival.homes, pass, member)
  }

  prove 0 <= needed <= puzzle.bound_size(rival.homes, pass) <= rival.fetched(puzzle, pass)

  step = Int(puzzle.limits.stride_alignment)
  sums.of_multiples(homes.size, step, buffer => if puzzle.binds(rival.homes, buffer, pass) {
    rival.stride(buffer)
  } else {
    0
  })

  layout.rounding_gives_next_multiple(needed, step)
  layout.next_multiple_is_least(needed, step, rounded(needed, step), rival.fetched(puzzle, pass))
}

pub proof fn least_cost_is_a_bound(homes: [Int], least: Cost, puzzle: Puzzle) {
  require least.bytes == puzzle.least_bytes(homes), least.bindings == puzzle.total_bindings(homes)
  claim are_ruled_out(homes, least, puzzle)

  prove every rival: Rival {
    if rival.is_legal(puzzle) and rival.extends(homes) { not rival.beats(least, puzzle) }
  } by {
    costs_the_least(rival, puzzle, homes)
    bindings_only_grow(rival, puzzle, homes)
  }
}

proof fn costs_the_least(rival: Rival, puzzle: Puzzle, homes: [Int]) {
  require rival.is_legal(puzzle), rival.extends(homes)
  claim puzzle.least_bytes(homes) <= rival.bytes(puzzle)

  prove every pass in 0..puzzle.weights.size {
    puzzle.weight_of(pass) * puzzle.least_fetched(homes, pass)
      <= puzzle.weight_of(pass) * rival.fetched(puzzle, pass)
  } by {
    fetches_the_least(rival, puzzle, homes, pass)
  }
}

spec fn cell(puzzle: Puzzle, homes: [Int], buffer: Int, pass: Int) -> Int {
  if puzzle.binds(homes, buffer, pass) {
    puzzle.size(homes, buffer) * puzzle.weight_of(pass)
  } else {
    0
  }
}

// The unpadded bytes come to the same by pass as by buffer.
pub proof fn padding_only_adds(rival: Rival, puzzle: Puzzle) {
  require rival.is_legal(puzzle)
  claim puzzle.unpadded_bytes(rival.homes) <= rival.bytes(puzzle)

  homes = rival.homes
  buffers = range_list(0, puzzle.items.size)
  passes = range_list(0, puzzle.weights.size)
  prove every buffer in buffers {
    puzzle.size(homes, buffer) * puzzle.weight(homes, buffer)
      == passes.sum(pass => cell(puzzle, homes, buffer, pass))
  } by {
    sum_scaled(
      passes,
      puzzle.size(homes, buffer),
      pass => if puzzle.binds(homes, buffer, pass) { puzzle.weight_of(pass) } else { 0 },
      pass => cell(puzzle, homes, buffer, pass),
    )
  }

  prove every pass in passes {
    puzzle.weight_of(pass) * puzzle.bound_size(homes, pass)
      == buffers.sum(buffer => cell(puzzle, homes, buffer, pass))
  } by {
    sum_scaled(
      buffers,
      puzzle.weight_of(pass),
      buffer => if puzzle.binds(homes, buffer, pass) { puzzle.size(homes, buffer) } else { 0 },
      buffer => cell(puzzle, homes, buffer, pass),
    )
  }

  sum_by_rows_or_columns(
    buffers,
    passes,
    (buffer, pass) => cell(puzzle, homes, buffer, pass),
    buffer => puzzle.size(homes, buffer) * puzzle.weight(homes, buffer),
    pass => puzzle.weight_of(pass) * puzzle.bound_size(homes, pass),
  )
  prove every pass in passes {
    puzzle.weight_of(pass) * puzzle.bound_size(homes, pass)
      <= puzzle.weight_of(pass) * rival.fetched(puzzle, pass)
  } by {
    prove puzzle.bound_size(homes, pass) <= rival.fetched(puzzle, pass)
  }
}
