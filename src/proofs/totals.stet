// Lemmas about a division's totals: how placing an item changes them, and why an Int holds them.

import ../layout { rounded }
import ../puzzle { Puzzle, home_of, homeless }
import ./sums

pub spec fn is_division(puzzle: Puzzle, homes: [Int]) -> Bool {
  homes.size == puzzle.items.size and every home in homes { homeless <= home < puzzle.items.size }
}

// Whether `after` is `before` with one more item placed.
pub spec fn is_step(puzzle: Puzzle, before: [Int], after: [Int], member: Int, buffer: Int) -> Bool {
  before.size == puzzle.items.size
    and 0 <= member < before.size
    and 0 <= buffer < before.size
    and before[member] == homeless
    and after == before.with_item_at(member, buffer)
}

// The weights of those of the passes that don't bind a buffer.
pub spec fn unbound_weight(puzzle: Puzzle, homes: [Int], buffer: Int, passes: [Size]) -> Int {
  passes.sum(pass => if puzzle.binds(homes, buffer, pass) { 0 } else { puzzle.weight_of(pass) })
}

pub spec fn unbound_count(puzzle: Puzzle, homes: [Int], buffer: Int, passes: [Size]) -> Int {
  passes.sum(pass => if puzzle.binds(homes, buffer, pass) { 0 } else { 1 })
}

pub proof fn one_more_reader(puzzle: Puzzle, homes: [Int], buffer: Int, passes: [Size], at: Int) {
  require 0 <= at < passes.size
  claim unbound_weight(puzzle, homes, buffer, passes[..at + 1])
    == unbound_weight(puzzle, homes, buffer, passes[..at])
      + if puzzle.binds(homes, buffer, passes[at]) { 0 } else { puzzle.weight_of(passes[at]) }
}

pub spec fn is_same_buffer(puzzle: Puzzle, a: [Int], b: [Int], buffer: Int) -> Bool {
  puzzle.size(a, buffer) == puzzle.size(b, buffer)
    and puzzle.alignment(a, buffer) == puzzle.alignment(b, buffer)
    and puzzle.stride(a, buffer) == puzzle.stride(b, buffer)
    and puzzle.weight(a, buffer) == puzzle.weight(b, buffer)
    and every pass in 0..puzzle.weights.size {
      puzzle.read_count(a, buffer, pass) == puzzle.read_count(b, buffer, pass)
    }
}

pub proof fn step_leaves_buffer(
  puzzle: Puzzle,
  before: [Int],
  after: [Int],
  member: Int,
  buffer: Int,
  other: Int,
) {
  require is_step(puzzle, before, after, member, buffer), other >= 0, other != buffer
  claim is_same_buffer(puzzle, before, after, other)

  all = range_list(0, puzzle.items.size)
  prove puzzle.size(before, other) == puzzle.size(after, other) by {
    unfold puzzle.size(before, other)
    unfold puzzle.size(after, other)
  }

  prove every pass in 0..puzzle.weights.size {
    puzzle.binds(before, other, pass) == puzzle.binds(after, other, pass)
  }

  prove every pass in 0..puzzle.weights.size {
    puzzle.read_count(before, other, pass) == puzzle.read_count(after, other, pass)
  } by {
    count_same(
      all,
      each => home_of(before, each) == other and puzzle.reads(pass, each),
      each => home_of(after, each) == other and puzzle.reads(pass, each),
    )
  }
}

pub proof fn step_changes_buffer(
  puzzle: Puzzle,
  before: [Int],
  after: [Int],
  member: Int,
  buffer: Int,
) {
  require is_step(puzzle, before, after, member, buffer)
  claim puzzle.size(after, buffer) == puzzle.size(before, buffer) + puzzle.size_of(member)
  claim puzzle.alignment(after, buffer)
    == max(puzzle.alignment(before, buffer), puzzle.alignment_of(member))
  claim puzzle.weight(after, buffer)
    == puzzle.weight(before, buffer)
      + unbound_weight(puzzle, before, buffer, puzzle.items[member].readers)

  sum_differs_at(
    range_list(0, puzzle.items.size),
    member,
    each => if home_of(before, each) == buffer { puzzle.size_of(each) } else { 0 },
    each => if home_of(after, each) == buffer { puzzle.size_of(each) } else { 0 },
  )
  prove every pass in 0..puzzle.weights.size {
    puzzle.binds(after, buffer, pass)
      == (puzzle.binds(before, buffer, pass) or puzzle.reads(pass, member))
  }

  sums.over_subset(
    puzzle.items[member].readers,
    puzzle.weights.size,
    pass => if puzzle.binds(before, buffer, pass) { 0 } else { puzzle.weight_of(pass) },
    pass => (if puzzle.binds(after, buffer, pass) { puzzle.weight_of(pass) } else { 0 })
      - (if puzzle.binds(before, buffer, pass) { puzzle.weight_of(pass) } else { 0 }),
  )
}

pub proof fn step_changes_pass(
  puzzle: Puzzle,
  before: [Int],
  after: [Int],
  member: Int,
  buffer: Int,
  pass: Int,
) {
  require is_step(puzzle, before, after, member, buffer)
  claim puzzle.read_count(after, buffer, pass)
    == puzzle.read_count(before, buffer, pass) + Int(puzzle.reads(pass, member))
  claim puzzle.bindings(after, pass)
    == puzzle.bindings(before, pass)
      + Int(puzzle.reads(pass, member) and not puzzle.binds(before, buffer, pass))
  claim puzzle.unplaced(after, pass)
    == puzzle.unplaced(before, pass)
      - if puzzle.reads(pass, member) { puzzle.size_of(member) } else { 0 }

  all = range_list(0, puzzle.items.size)
  count_differs_at(
    all,
    member,
    each => home_of(before, each) == buffer and puzzle.reads(pass, each),
    each => home_of(after, each) == buffer and puzzle.reads(pass, each),
  )
  count_differs_at(
    all,
    buffer,
    each => puzzle.binds(before, each, pass),
    each => puzzle.binds(after, each, pass),
  )
  sum_differs_at(
    all,
    member,
    each => if home_of(before, each) == homeless and puzzle.reads(pass, each) {
      puzzle.size_of(each)
    } else {
      0
    },
    each => if home_of(after, each) == homeless and puzzle.reads(pass, each) {
      puzzle.size_of(each)
    } else {
      0
    },
  )
}

pub proof fn step_changes_totals(
  puzzle: Puzzle,
  before: [Int],
  after: [Int],
  member: Int,
  buffer: Int,
) {
  require is_step(puzzle, before, after, member, buffer)
  claim puzzle.total_bindings(after)
    == puzzle.total_bindings(before)
      + unbound_count(puzzle, before, buffer, puzzle.items[member].readers)
  claim puzzle.unpadded_bytes(after) - puzzle.size(after, buffer) * puzzle.weight(after, buffer)
    == puzzle.unpadded_bytes(before) - puzzle.size(before, buffer) * puzzle.weight(before, buffer)

  prove every pass in 0..puzzle.weights.size {
    puzzle.bindings(after, pass)
      == puzzle.bindings(before, pass)
        + Int(puzzle.reads(pass, member) and not puzzle.binds(before, buffer, pass))
  } by {
    step_changes_pass(puzzle, before, after, member, buffer, pass)
  }

  sums.over_subset(
    puzzle.items[member].readers,
    puzzle.weights.size,
    pass => if puzzle.binds(before, buffer, pass) { 0 } else { 1 },
    pass => puzzle.bindings(after, pass) - puzzle.bindings(before, pass),
  )
  prove every other in 0..puzzle.items.size {
    if other != buffer { is_same_buffer(puzzle, before, after, other) }
  } by {
    step_leaves_buffer(puzzle, before, after, member, buffer, other)
  }

  sum_differs_at(
    range_list(0, puzzle.items.size),
    buffer,
    each => puzzle.size(before, each) * puzzle.weight(before, each),
    each => puzzle.size(after, each) * puzzle.weight(after, each),
  )
}

pub proof fn unused_buffer_is_empty(puzzle: Puzzle, homes: [Int], buffer: Int) {
  require buffer >= 0, every home in homes { home != buffer }
  claim puzzle.size(homes, buffer) == 0 and puzzle.weight(homes, buffer) == 0
  claim puzzle.alignment(homes, buffer) == puzzle.limits.stride_alignment
  claim puzzle.stride(homes, buffer) == 0
}

pub proof fn buffer_holds_item(puzzle: Puzzle, homes: [Int], member: Int) {
  require homes.size == puzzle.items.size, 0 <= member < homes.size
  claim puzzle.size(homes, homes[member]) >= puzzle.size_of(member) > 0

  home = homes[member]

  // The item is one term of the size. Without these steps, the prover gives up when a program that
  // uses the package is released.
  unfold puzzle.size(homes, home)
  sums.term_is_within_sum(puzzle.items.size, member, each => if home_of(homes, each) == home {
    puzzle.size_of(each)
  } else {
    0
  })
}

// Sizes can be added up by buffer or by item.
pub proof fn sizes_by_item(
  puzzle: Puzzle,
  homes: [Int],
  factor: fn(Int) -> Int,
  of_buffer: fn(Int) -> Int,
  of_item: fn(Int) -> Int,
) {
  require is_division(puzzle, homes)
  require every buffer in 0..homes.size {
    of_buffer(buffer) == puzzle.size(homes, buffer) * factor(buffer)
  }

  require every member, home in homes {
    of_item(member) == if home == homeless { 0 } else { puzzle.size_of(member) * factor(home) }
  }

  claim range_list(0, homes.size).sum(of_buffer) == range_list(0, homes.size).sum(of_item)

  all = range_list(0, homes.size)
  prove every buffer in 0..homes.size {
    of_buffer(buffer)
      == all.sum(member => if home_of(homes, member) == buffer { of_item(member) } else { 0 })
  } by {
    sum_scaled(
      all,
      factor(buffer),
      member => if home_of(homes, member) == buffer { puzzle.size_of(member) } else { 0 },
      member => if home_of(homes, member) == buffer { of_item(member) } else { 0 },
    )
  }

  sums.by_group(homes.size, member => home_of(homes, member), of_item, of_buffer)
}

pub proof fn totals_fit(puzzle: Puzzle) {
  claim 0 <= puzzle.weights.sum() <= Int.max_value()
  claim 0
    <= puzzle.total_size()
    <= puzzle.widest() - puzzle.items.size * puzzle.limits.stride_alignment
  claim puzzle.items.size <= puzzle.widest() <= Int.max_value()
  claim puzzle.widest() * puzzle.weights.sum() <= Int.max_value()
  claim puzzle.total_size() * puzzle.weights.sum() <= Int.max_value()
  claim puzzle.items.size * puzzle.weights.size <= Int.max_value()

  sums.by_index(
    puzzle.items,
    item => item.footprint.size + item.footprint.alignment + puzzle.limits.stride_alignment,
    member => puzzle.room_of(member),
  )
}

pub proof fn buffer_fits(puzzle: Puzzle, homes: [Int], buffer: Int) {
  claim puzzle.size(homes, buffer) <= puzzle.total_size()
  claim 0 <= puzzle.size(homes, buffer) * puzzle.weight(homes, buffer) <= Int.max_value()

  totals_fit(puzzle)
}

pub proof fn bindings_fit(puzzle: Puzzle, homes: [Int]) {
  claim 0 <= puzzle.total_bindings(homes) <= Int.max_value()

  totals_fit(puzzle)
  sum_bounds(
    range_list(0, puzzle.weights.size),
    pass => puzzle.bindings(homes, pass),
    0,
    puzzle.items.size,
  )
}

// What one item adds to the unpadded bytes.
pub spec fn share(puzzle: Puzzle, homes: [Int], member: Int) -> Int {
  home = home_of(homes, member)
  if home == homeless { 0 } else { puzzle.size_of(member) * puzzle.weight(homes, home) }
}

pub proof fn bytes_are_shares(puzzle: Puzzle, homes: [Int]) {
  require is_division(puzzle, homes)
  claim puzzle.unpadded_bytes(homes)
    == range_list(0, homes.size).sum(member => share(puzzle, homes, member))

  sizes_by_item(
    puzzle,
    homes,
    buffer => puzzle.weight(homes, buffer),
    buffer => puzzle.size(homes, buffer) * puzzle.weight(homes, buffer),
    member => share(puzzle, homes, member),
  )
}

// A sum fits if no item is counted as fetched by more than all the passes.
pub proof fn shares_fit(puzzle: Puzzle, of_item: fn(Int) -> Int) {
  require every member in 0..puzzle.items.size {
    of_item(member) <= puzzle.size_of(member) * puzzle.weights.sum()
  }

  claim range_list(0, puzzle.items.size).sum(of_item) <= Int.max_value()

  totals_fit(puzzle)
  all = range_list(0, puzzle.items.size)
  sum_scaled(
    all,
    puzzle.weights.sum(),
    member => puzzle.size_of(member),
    member => puzzle.size_of(member) * puzzle.weights.sum(),
  )
}

pub proof fn unpadded_bytes_fit(puzzle: Puzzle, homes: [Int]) {
  require is_division(puzzle, homes)
  claim puzzle.unpadded_bytes(homes) <= Int.max_value()

  bytes_are_shares(puzzle, homes)
  shares_fit(puzzle, member => share(puzzle, homes, member))
}

// The footprint of an item that a pass has to fetch, wherever the unplaced items go.
pub spec fn needed_size(puzzle: Puzzle, homes: [Int], pass: Int, member: Int) -> Int {
  home = home_of(homes, member)
  is_needed = if home == homeless {
    puzzle.reads(pass, member)
  } else {
    puzzle.binds(homes, home, pass)
  }

  if is_needed { puzzle.size_of(member) } else { 0 }
}

pub proof fn needed_by_item(puzzle: Puzzle, homes: [Int], pass: Int) {
  require is_division(puzzle, homes)
  claim puzzle.unplaced(homes, pass) + puzzle.bound_size(homes, pass)
    == range_list(0, homes.size).sum(member => needed_size(puzzle, homes, pass, member))

  unfold puzzle.unplaced(homes, pass)
  sizes_by_item(
    puzzle,
    homes,
    buffer => Int(puzzle.binds(homes, buffer, pass)),
    buffer => if puzzle.binds(homes, buffer, pass) { puzzle.size(homes, buffer) } else { 0 },
    member => if home_of(homes, member) == homeless {
      0
    } else {
      needed_size(puzzle, homes, pass, member)
    },
  )
}

spec fn room(puzzle: Puzzle, homes: [Int], buffer: Int) -> Int {
  range_list(0, puzzle.items.size)
    .sum(member => if home_of(homes, member) == buffer { puzzle.room_of(member) } else { 0 })
}

proof fn stride_is_within_room(puzzle: Puzzle, homes: [Int], buffer: Int) {
  require is_division(puzzle, homes), buffer >= 0
  claim puzzle.stride(homes, buffer) <= room(puzzle, homes, buffer)

  if every home in homes { home != buffer } {
    unused_buffer_is_empty(puzzle, homes, buffer)
  } else {
    padding = range_list(0, homes.size).sum(member => if home_of(homes, member) == buffer {
      puzzle.alignment_of(member) + puzzle.limits.stride_alignment
    } else {
      0
    })

    prove every member, home in homes {
      if home == buffer {
        puzzle.alignment_of(member) + puzzle.limits.stride_alignment <= padding
      }
    }

    prove puzzle.alignment(homes, buffer) <= padding
    prove puzzle.size(homes, buffer) + padding == room(puzzle, homes, buffer) by {
      unfold puzzle.size(homes, buffer)
    }
  }
}

pub proof fn fetches_fit(puzzle: Puzzle, homes: [Int], pass: Int) {
  require is_division(puzzle, homes)
  claim puzzle.unplaced(homes, pass)
      + puzzle.bound_size(homes, pass)
      + puzzle.limits.stride_alignment
    <= Int.max_value()
  claim puzzle.fetched(homes, pass) <= puzzle.least_fetched(homes, pass) <= puzzle.widest()

  totals_fit(puzzle)
  needed_by_item(puzzle, homes, pass)
  all = range_list(0, homes.size)
  needed = puzzle.unplaced(homes, pass) + puzzle.bound_size(homes, pass)
  prove 0 <= needed <= puzzle.total_size() by {
    // These steps save the prover time when a program that uses the package is released.
    sum_le(all, _ => 0, member => needed_size(puzzle, homes, pass, member))
    sum_le(
      all,
      member => needed_size(puzzle, homes, pass, member),
      member => puzzle.size_of(member),
    )
  }

  // Any one item's room covers the rounding.
  prove rounded(needed, puzzle.limits.stride_alignment) <= puzzle.widest() by {
    cases homes.size == 0
  }

  prove every buffer in 0..homes.size {
    puzzle.stride(homes, buffer) <= room(puzzle, homes, buffer)
  } by {
    stride_is_within_room(puzzle, homes, buffer)
  }

  // The buffers' room adds up to that of the items that are placed.
  prove every buffer in 0..homes.size {
    room(puzzle, homes, buffer) == all.sum(member => if home_of(homes, member) == buffer {
      if home_of(homes, member) == homeless { 0 } else { puzzle.room_of(member) }
    } else {
      0
    })
  }

  sums.by_group(
    homes.size,
    member => home_of(homes, member),
    member => if home_of(homes, member) == homeless { 0 } else { puzzle.room_of(member) },
    buffer => room(puzzle, homes, buffer),
  )

  // A pass fetches no more than every buffer's room.
  prove puzzle.fetched(homes, pass) <= all.sum(buffer => room(puzzle, homes, buffer))
  prove puzzle.fetched(homes, pass) <= puzzle.widest() by {
    // This step saves the prover time when a program that uses the package is released.
    sum_le(
      all,
      member => if home_of(homes, member) == homeless { 0 } else { puzzle.room_of(member) },
      member => puzzle.room_of(member),
    )
  }
}

pub proof fn least_bytes_fit(puzzle: Puzzle, homes: [Int]) {
  require is_division(puzzle, homes)
  claim puzzle.least_bytes(homes) <= Int.max_value()

  totals_fit(puzzle)
  passes = range_list(0, puzzle.weights.size)
  prove every pass in 0..puzzle.weights.size {
    puzzle.weight_of(pass) * puzzle.least_fetched(homes, pass)
      <= puzzle.widest() * puzzle.weight_of(pass)
  } by {
    fetches_fit(puzzle, homes, pass)
  }

  sums.by_index(puzzle.weights, weight => weight, pass => puzzle.weight_of(pass))
  sum_scaled(
    passes,
    puzzle.widest(),
    pass => puzzle.weight_of(pass),
    pass => puzzle.widest() * puzzle.weight_of(pass),
  )
  sum_le(
    passes,
    pass => puzzle.weight_of(pass) * puzzle.least_fetched(homes, pass),
    pass => puzzle.widest() * puzzle.weight_of(pass),
  )
}
