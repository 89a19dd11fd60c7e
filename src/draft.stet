// A division of attributes among buffers that's still being made, with what it costs so far.

import ./layout { rounded }
import ./proofs/sums
import ./proofs/totals
import ./puzzle { Cost, Puzzle, homeless, uses_buffers }
import ./proofs/rivals { Rival, are_ruled_out }

part proofs/draft

// What putting an item in a buffer would add, leaving out the padding at the end of the stride.
pub data Price {
  own_bytes: Int,      // The item is fetched by every pass that then binds the buffer.
  dragged_bytes: Int,  // The buffer's other items are fetched by the passes that start to bind it.
  bindings: Int,
}

type Buffer {
  size: Int,         // The sum of its items' footprints.
  alignment: Int,    // What its stride has to be a multiple of.
  weight: Int,       // The sum of the weights of the passes that bind it.
  reads: List<Int>,  // How many of its items each pass reads. A pass binds it unless that's 0.
}

pub type Draft {
  pub readonly puzzle: Puzzle,
  pub readonly homes: List<Int>,  // Each item's buffer.
  buffers: List<Buffer>,          // Those in use, followed by at least one that's empty.
  pub readonly buffer_count: Size,
  bindings: List<Int>,  // How many buffers each pass binds.
  unplaced: List<Int>,  // The footprints that each pass reads and that have no buffer yet.
  pub readonly history: List<Placement>,
}
  claim @puzzle.allows(@homes) and uses_buffers(@homes, @buffer_count)
  claim @buffer_count < @buffers.size <= @homes.size + 1
  claim every index, buffer in @buffers { buffer.describes(@puzzle, @homes, index) }
  claim count_for_passes(@bindings, @unplaced, @puzzle, @homes)
  claim unwinds(@history, @puzzle, @homes, @buffer_count)

// What's needed to take an item out again.
pub data Placement { item: Size, previous_alignment: Int }

// Returns a draft in which none of the items is placed.
pub fn Draft.new(take puzzle: Puzzle) -> Draft {
  claim result.puzzle == old puzzle and result.history.size == 0
  claim every home in result.homes { home == homeless }
  claim never panics
  claim terminates

  homes = List.filled(puzzle.items.size, homeless)
  proof nothing_is_placed(puzzle, homes)
  proof totals.totals_fit(puzzle)

  var unplaced = List.filled(puzzle.weights.size, 0)
  for member, item in puzzle.items {
    invariant unplaced.size == puzzle.weights.size
    invariant every pass, size in unplaced { size == read_size(puzzle, pass, member) }

    proof one_more_is_read(puzzle, member)
    for at, pass in item.readers {
      invariant unplaced.size == puzzle.weights.size
      invariant every each, size in unplaced {
        size == read_size(puzzle, each, member + Int(is_among(each, item.readers, at)))
      }

      unplaced[pass] += item.footprint.size
    }
  }

  Draft {
    homes,
    buffers: [empty_buffer(puzzle)],
    buffer_count: 0,
    bindings: List.filled(puzzle.weights.size, 0),
    unplaced,
    history: [],
    puzzle,
  }
}

fn empty_buffer(puzzle: Puzzle) -> Buffer {
  reads = List.filled(puzzle.weights.size, 0)
  Buffer { size: 0, alignment: puzzle.limits.stride_alignment, weight: 0, reads }
}

// Whether the items would overflow the buffers even if they could be cut to fit. Call it before any
// is placed.
pub fn Draft.is_overfull(self) -> Bool {
  claim if result { are_ruled_out(@homes, none, @puzzle) }
  claim never panics
  claim terminates

  proof read_items_fit(@puzzle)
  stride = u64(@puzzle.limits.max_stride)
    .round_down(max(@puzzle.limits.stride_alignment, @puzzle.limits.offset_alignment))
  total =
    @puzzle.items.sum(item => if item.readers.is_empty() { 0 } else { Int(item.footprint.size) })
  proof nothing_fits_if_overfull(@puzzle, @homes, stride)
  if @puzzle.limits.max_buffers is some(most) and u64(total) > stride * most { return true }
  @unplaced.any(size => u64(size) > stride * @puzzle.limits.max_bindings)
}

// Whether an item is still to be placed, and the buffer is one in use or the next.
pub spec fn Draft.can_try(self, member: Int, index: Int) -> Bool {
  @puzzle.is_read(member) and @homes[member] == homeless and 0 <= index <= @buffer_count
}

pub spec fn Price.is_difference(
  self,
  puzzle: Puzzle,
  homes: [Int],
  member: Int,
  index: Int,
) -> Bool {
  if not (0 <= member < homes.size) { return false }
  after = homes.with_item_at(member, index)
  @own_bytes == puzzle.size_of(member) * puzzle.weight(after, index)
    and @dragged_bytes >= 0
    and @own_bytes + @dragged_bytes == puzzle.unpadded_bytes(after) - puzzle.unpadded_bytes(homes)
    and @bindings == puzzle.total_bindings(after) - puzzle.total_bindings(homes)
}

// Returns none if the item would break a limit there. More items never change that answer. The
// index `buffer_count` stands for a new buffer.
pub inline fn Draft.price(self, member: Size, index: Size) -> Price? {
  proved require @can_try(member, index)
  spec after = @homes.with_item_at(member, index)
  claim (result is not none) == @puzzle.allows(after)
  claim if result is some(price) { price.is_difference(@puzzle, @homes, member, index) }
  claim never panics
  claim terminates

  proof there_is_a_spare_buffer(@history, @puzzle, @homes, @buffer_count, member)
  proof totals.step_changes_buffer(@puzzle, @homes, after, member, index)
  proof totals.step_changes_totals(@puzzle, @homes, after, member, index)
  proof step_is_allowed(@puzzle, @homes, after, member, index)
  proof price_fits(@puzzle, @homes, after, member, index)

  item = @puzzle.items[member]
  if @puzzle.limits.max_buffers is some(most) and index >= most { return none }
  buffer = @buffers[index]
  alignment = max(buffer.alignment, item.footprint.alignment)
  if align(buffer.size + item.footprint.size, alignment) > @puzzle.limits.max_stride { return none }

  var added_weight = 0, bindings = 0
  for at, pass in item.readers {
    invariant added_weight == totals.unbound_weight(@puzzle, @homes, index, item.readers[..at])
    invariant bindings == totals.unbound_count(@puzzle, @homes, index, item.readers[..at])
    invariant every done in 0..at { can_bind(@puzzle, @homes, index, item.readers[done]) }

    // This step saves the prover time when a program that uses the package is released.
    proof totals.one_more_reader(@puzzle, @homes, index, item.readers, at)
    if buffer.reads[pass] > 0 { continue }
    if @bindings[pass] >= @puzzle.limits.max_bindings { return none }
    added_weight += @puzzle.weights[pass]
    bindings += 1
  }

  // Neither product is more than the buffer's bytes with the item in it.
  prove buffer.weight + added_weight == @puzzle.weight(after, index)
  proof sums.product_grows(
    buffer.size,
    added_weight,
    @puzzle.size(after, index),
    @puzzle.weight(after, index),
  )
  proof sums.product_grows(
    item.footprint.size,
    buffer.weight + added_weight,
    @puzzle.size(after, index),
    @puzzle.weight(after, index),
  )
  Price {
    own_bytes: item.footprint.size * (buffer.weight + added_weight),
    dragged_bytes: buffer.size * added_weight,
    bindings,
  }
}

pub fn Draft.place(edit self, member: Size, index: Size) {
  proved require @can_try(member, index) and @puzzle.allows(@homes.with_item_at(member, index))
  claim @puzzle == old @puzzle and @homes == (old @homes).with_item_at(member, index)
  claim @history.size == old @history.size + 1 and @history[old @history.size].item == member
  claim every at, placement in old @history { @history[at] == placement }
  claim never panics
  claim terminates

  spec before = @homes
  spec after = before.with_item_at(member, index)
  proof there_is_a_spare_buffer(@history, @puzzle, before, @buffer_count, member)
  proof step_changes(@puzzle, before, after, member, index)
  proof totals.unused_buffer_is_empty(@puzzle, after, max(@buffer_count, index + 1))
  proof step_unwinds(
    @history,
    @puzzle,
    before,
    @buffer_count,
    Placement { item: member, previous_alignment: @buffers[index].alignment },
    index,
  )

  if index == @buffer_count { @buffer_count += 1 }
  if @buffer_count == @buffers.size { @buffers.push(empty_buffer(@puzzle)) }

  item = @puzzle.items[member]
  edit buffer = @buffers[index]
  @history.push(Placement { item: member, previous_alignment: buffer.alignment })
  @homes[member] = index
  buffer.size += item.footprint.size
  buffer.alignment = max(buffer.alignment, item.footprint.alignment)
  for at, pass in item.readers {
    invariant are_partly_counted(
      buffer.reads, @bindings, @unplaced, @puzzle, before, after, index, item.readers, at,
    )
    invariant buffer.weight
      == @puzzle.weight(before, index)
        + totals.unbound_weight(@puzzle, before, index, item.readers[..at])
    invariant buffer.size == @puzzle.size(after, index)
      and buffer.alignment == @puzzle.alignment(after, index)

    @unplaced[pass] -= item.footprint.size
    buffer.reads[pass] += 1
    if buffer.reads[pass] == 1 {
      buffer.weight += @puzzle.weights[pass]
      @bindings[pass] += 1
    }
  }
}

// Takes out the item that was placed last.
pub fn Draft.undo(edit self) {
  proved require @history.size > 0
  claim @puzzle == old @puzzle and @history == (old @history)[..old @history.size - 1]
  claim (old @history).last() is some(last)
    and last.item < @homes.size
    and @homes == (old @homes).with_item_at(last.item, homeless)
  claim never panics
  claim terminates

  spec after = @homes
  proof last_step(@history, @puzzle, after, @buffer_count)
  placement = @history.pop() else panic("only a move that was made is undone")
  spec before = after.with_item_at(placement.item, homeless)
  spec index = after[placement.item]
  proof step_changes(@puzzle, before, after, placement.item, index)

  item = @puzzle.items[placement.item]
  edit buffer = @buffers[@homes[placement.item]]
  @homes[placement.item] = homeless
  buffer.size -= item.footprint.size
  buffer.alignment = placement.previous_alignment
  for at, pass in item.readers {
    invariant are_partly_counted(
      buffer.reads, @bindings, @unplaced, @puzzle, after, before, index, item.readers, at,
    )
    invariant buffer.weight
      == @puzzle.weight(after, index)
        - totals.unbound_weight(@puzzle, before, index, item.readers[..at])
    invariant buffer.size == @puzzle.size(before, index)
      and buffer.alignment == @puzzle.alignment(before, index)

    // This step saves the prover time when a program that uses the package is released.
    proof totals.one_more_reader(@puzzle, before, index, item.readers, at)
    @unplaced[pass] += item.footprint.size
    buffer.reads[pass] -= 1
    if buffer.reads[pass] == 0 {
      buffer.weight -= @puzzle.weights[pass]
      @bindings[pass] -= 1
    }
  }

  prove buffer.describes(@puzzle, before, index)
  if buffer.size == 0 { @buffer_count -= 1 }
}

// Returns the bytes that an item costs if only its own readers fetch it.
pub fn Draft.needed_bytes(self, member: Size) -> Int {
  proved require member < @homes.size
  claim result >= 0
  claim never panics
  claim terminates

  proof needed_bytes_fit(@puzzle, member)
  item = @puzzle.items[member]
  var weight = 0
  for at, pass in item.readers {
    invariant weight == item.readers[..at].sum(each => @puzzle.weight_of(each))

    weight += @puzzle.weights[pass]
  }

  item.footprint.size * weight
}

// Returns the sum of the prices of the items that are placed.
pub fn Draft.unpadded_bytes(self) -> Int {
  claim result == @puzzle.unpadded_bytes(@homes)
  claim never panics
  claim terminates

  proof spare_buffers_add_nothing(@puzzle, @homes, @buffer_count)
  var bytes = 0
  for index, buffer in @buffers[..@buffer_count] {
    invariant bytes == unpadded_before(@puzzle, @homes, index)

    proof one_more_is_unpadded(@puzzle, @homes, index)
    bytes += buffer.size * buffer.weight
  }

  bytes
}

// Returns a cost that no way of finishing the draft can beat. It's exact once every item is placed.
pub fn Draft.least_cost(self) -> Cost {
  claim result.bytes == @puzzle.least_bytes(@homes)
    and result.bindings == @puzzle.total_bindings(@homes)
  claim are_ruled_out(@homes, result, @puzzle) by {
    rivals.least_cost_is_a_bound(@homes, result, @puzzle)
  }

  claim never panics
  claim terminates

  proof totals.least_bytes_fit(@puzzle, @homes)
  proof totals.bindings_fit(@puzzle, @homes)
  proof sums.by_index(@bindings, count => count, pass => @puzzle.bindings(@homes, pass))

  var bytes = 0
  for pass, weight in @puzzle.weights {
    invariant bytes == least_bytes_before(@puzzle, @homes, pass)

    proof one_more_pass(@puzzle, @homes, @buffer_count, pass)
    var strides = 0, needed = @unplaced[pass]
    for index, buffer in @buffers[..@buffer_count] {
      invariant strides == strides_before(@puzzle, @homes, pass, index)
      invariant needed == @unplaced[pass] + sizes_before(@puzzle, @homes, pass, index)

      proof one_more_buffer(@puzzle, @homes, pass, index)
      if buffer.reads[pass] == 0 { continue }
      strides += align(buffer.size, buffer.alignment)
      needed += buffer.size
    }

    // The unplaced items may yet fill the padding, so they can't just be added to the strides.
    bytes += weight * max(strides, align(needed, @puzzle.limits.stride_alignment))
  }

  Cost { bytes, bindings: @bindings.sum() }
}

// Rounds up to a multiple of a power of two, without dividing.
fn align(size: Int, alignment: Int) -> Int {
  proved require size >= 0 and alignment.is_power_of_two() and size + alignment <= Int.max_value()
  claim result == rounded(size, alignment)
  claim never panics

  (size + alignment - 1) & ~(alignment - 1)
}
