// What the search has to solve, and what a division of its items comes to.

import ./inputs { Limits }
import ./layout { Footprint, rounded }

// All that matters about an attribute when choosing its buffer.
pub data Item { footprint: Footprint, readers: List<Size> }

pub spec fn Item.is_well_formed(self, pass_count: Int, limits: Limits) -> Bool {
  @footprint.size > 0
    and @footprint.alignment.is_power_of_two()
    and @footprint.alignment >= limits.offset_alignment
    and every at, pass in @readers {
      pass < pass_count and every earlier in 0..at { @readers[earlier] < pass }
    }
}

pub type Puzzle {
  pub readonly items: List<Item>,
  pub readonly weights: List<Int>,  // How many vertices each pass fetches, over all of its draws.
  pub readonly limits: Limits,
}
  claim @limits.is_well_formed()
  claim every item in @items { item.is_well_formed(@weights.size, @limits) }
  claim every weight in @weights { weight >= 0 }
  claim costs_fit(@items, @weights.sum(), @weights.size, @limits)

// Whether an Int can hold the worst cost: every pass binding and fetching every item, each with
// its own padding.
pub spec fn costs_fit(items: [Item], total_weight: Int, pass_count: Int, limits: Limits) -> Bool {
  widest =
    items.sum(item => item.footprint.size + item.footprint.alignment + limits.stride_alignment)
  total_weight <= Int.max_value()
    and widest <= Int.max_value()
    and total_weight * widest <= Int.max_value()
    and pass_count * widest <= Int.max_value()
}

// Returns none if the costs would be too large to count.
pub fn Puzzle.new(items: [Item], weights: [u64], limits: Limits) -> Puzzle? {
  proved require limits.is_well_formed()
  proved require every item in items { item.is_well_formed(weights.size, limits) }
  claim (result is not none) == costs_fit(items, weights.sum(), weights.size, limits)
  claim if result is some(made) {
    made.items == items
      and made.limits == limits
      and made.weights.size == weights.size
      and every pass, weight in weights { made.weights[pass] == weight }
  }

  claim never panics
  claim terminates

  var widest = 0, total_weight = 0
  for at, item in items {
    invariant widest == items[..at].sum(
      item => item.footprint.size + item.footprint.alignment + limits.stride_alignment
    )

    widest = try widest.checked_add(
      item.footprint.size + item.footprint.alignment + limits.stride_alignment
    )
  }

  for at, weight in weights {
    invariant total_weight == weights[..at].sum()

    total_weight = try total_weight.checked_add(try Int.of(weight))
  }

  // No cost is more than this product, so if it fits, the search needn't check its arithmetic.
  _ = try widest.checked_mul(max(total_weight, weights.size))
  Puzzle { items, weights: weights.map(weight => Int(weight)), limits }
}

// Fewer bytes are better. Bindings, counted over all passes, only break ties.
pub data Cost { bytes: Int, bindings: Int }

pub Cost is Ordered

// An item's home is the index of its buffer, or this if it has none.
pub const homeless = -1

// The rest is what proofs know of a division, which is a list with each item's home. No division
// needs more buffers than there are items, so the sums go over that many.

pub spec fn Puzzle.size_of(self, member: Int) -> Int {
  claim result >= 0

  if @items.get(member) is some(item) { item.footprint.size } else { 0 }
}

pub spec fn Puzzle.alignment_of(self, member: Int) -> Int {
  claim result.is_power_of_two()

  if @items.get(member) is some(item) { item.footprint.alignment } else { 1 }
}

pub spec fn Puzzle.reads(self, pass: Int, member: Int) -> Bool {
  @items.get(member) is some(item) and any reader in item.readers { reader == pass }
}

pub spec fn Puzzle.is_read(self, member: Int) -> Bool {
  @items.get(member) is some(item) and item.readers.size > 0
}

pub spec fn Puzzle.weight_of(self, pass: Int) -> Int {
  claim result >= 0

  @weights.get(pass) else 0
}

pub spec fn home_of(homes: [Int], member: Int) -> Int { homes.get(member) else homeless }

// The sum of the footprints in a buffer.
pub spec fn Puzzle.size(self, homes: [Int], buffer: Int) -> Int {
  opaque

  claim result >= 0

  range_list(0, @items.size)
    .sum(member => if home_of(homes, member) == buffer { @size_of(member) } else { 0 })
}

// What a buffer's stride has to be a multiple of.
pub spec fn Puzzle.alignment(self, homes: [Int], buffer: Int) -> Int {
  opaque

  claim result.is_power_of_two() and @limits.stride_alignment <= result <= 1 << 56
  claim every member, home in homes {
    if home == buffer { result >= @alignment_of(member) }
  }

  claim result == @limits.stride_alignment
    or any member, home in homes { home == buffer and result == @alignment_of(member) }

  var strictest = Int(@limits.stride_alignment)
  for member, home in homes {
    if home == buffer { strictest = max(strictest, @alignment_of(member)) }
  }

  strictest
}

pub spec fn Puzzle.stride(self, homes: [Int], buffer: Int) -> Int {
  opaque

  claim result >= 0

  rounded(@size(homes, buffer), @alignment(homes, buffer))
}

// How many of a buffer's items a pass reads.
pub spec fn Puzzle.read_count(self, homes: [Int], buffer: Int, pass: Int) -> Int {
  opaque

  claim 0 <= result <= @items.size
  claim (result > 0) == @binds(homes, buffer, pass)

  range_list(0, @items.size)
    .count(member => home_of(homes, member) == buffer and @reads(pass, member))
}

pub spec fn Puzzle.binds(self, homes: [Int], buffer: Int, pass: Int) -> Bool {
  any member in 0..@items.size { home_of(homes, member) == buffer and @reads(pass, member) }
}

// How many buffers a pass binds.
pub spec fn Puzzle.bindings(self, homes: [Int], pass: Int) -> Int {
  opaque

  claim 0 <= result <= @items.size

  range_list(0, @items.size).count(buffer => @binds(homes, buffer, pass))
}

// The sum of the weights of the passes that bind a buffer.
pub spec fn Puzzle.weight(self, homes: [Int], buffer: Int) -> Int {
  opaque

  claim 0 <= result <= @weights.sum()

  range_list(0, @weights.size)
    .sum(pass => if @binds(homes, buffer, pass) { @weight_of(pass) } else { 0 })
}

// The sum of the footprints that a pass reads and that have no buffer.
pub spec fn Puzzle.unplaced(self, homes: [Int], pass: Int) -> Int {
  opaque

  claim result >= 0

  range_list(0, @items.size)
    .sum(member => if home_of(homes, member) == homeless and @reads(pass, member) {
      @size_of(member)
    } else {
      0
    })
}

// Whether the items that are placed are ones that are read, and break none of the device's limits.
pub spec fn Puzzle.allows(self, homes: [Int]) -> Bool {
  homes.size == @items.size
    and (every member, home in homes {
      home == homeless
        or (@is_read(member)
          and 0 <= home < @items.size
          and home < (@limits.max_buffers else @items.size))
    })
    and (every buffer in 0..@items.size { @stride(homes, buffer) <= @limits.max_stride })
    and every pass in 0..@weights.size { @bindings(homes, pass) <= @limits.max_bindings }
}

// Whether every item that's read has a buffer.
pub spec fn Puzzle.is_finished(self, homes: [Int]) -> Bool {
  every member, home in homes {
    if @is_read(member) { home != homeless }
  }
}

// Whether just the first `count` buffers are in use.
pub spec fn uses_buffers(homes: [Int], count: Int) -> Bool {
  (every home in homes { home < count }) and every buffer in 0..count {
    any home in homes { home == buffer }
  }
}

// The bytes that a pass fetches for each vertex.
pub spec fn Puzzle.fetched(self, homes: [Int], pass: Int) -> Int {
  range_list(0, @items.size)
    .sum(buffer => if @binds(homes, buffer, pass) { @stride(homes, buffer) } else { 0 })
}

// The footprints in the buffers that a pass binds.
pub spec fn Puzzle.bound_size(self, homes: [Int], pass: Int) -> Int {
  range_list(0, @items.size)
    .sum(buffer => if @binds(homes, buffer, pass) { @size(homes, buffer) } else { 0 })
}

// The least that a pass can fetch for each vertex, wherever the unplaced items go.
pub spec fn Puzzle.least_fetched(self, homes: [Int], pass: Int) -> Int {
  opaque

  claim result >= 0

  needed = @unplaced(homes, pass) + @bound_size(homes, pass)
  max(@fetched(homes, pass), rounded(needed, @limits.stride_alignment))
}

pub spec fn Puzzle.least_bytes(self, homes: [Int]) -> Int {
  range_list(0, @weights.size).sum(pass => @weight_of(pass) * @least_fetched(homes, pass))
}

// The bytes that the passes would fetch if strides weren't padded.
pub spec fn Puzzle.unpadded_bytes(self, homes: [Int]) -> Int {
  range_list(0, @items.size).sum(buffer => @size(homes, buffer) * @weight(homes, buffer))
}

pub spec fn Puzzle.total_bindings(self, homes: [Int]) -> Int {
  range_list(0, @weights.size).sum(pass => @bindings(homes, pass))
}

pub spec fn Puzzle.total_size(self) -> Int {
  range_list(0, @items.size).sum(member => @size_of(member))
}

// No item takes more of a stride than this, even with all the padding that it can cause.
pub spec fn Puzzle.room_of(self, member: Int) -> Int {
  @size_of(member) + @alignment_of(member) + @limits.stride_alignment
}

pub spec fn Puzzle.widest(self) -> Int {
  range_list(0, @items.size).sum(member => @room_of(member))
}
