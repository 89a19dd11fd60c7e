// A division of attributes among buffers that's still being made, with what it costs so far.

import ./puzzle { Cost, Puzzle, homeless }

// What putting an item in a buffer would add, leaving out the padding at the end of the stride.
pub data Price {
  own_bytes: Int,      // The item is fetched by every pass that then binds the buffer.
  dragged_bytes: Int,  // The buffer's other items are fetched by the passes that start to bind it.
  bindings: Int,
}

type Buffer {
  size: Int,         // The sum of its items' footprints.
  alignment: Int,    // What its stride has to be a multiple of.
  weight: Int,       // The sum of the weights of the passes that bind it.
  reads: List<Int>,  // How many of its items each pass reads. A pass binds it unless that's 0.
}

pub type Draft {
  pub readonly puzzle: Puzzle,
  pub readonly homes: List<Int>,  // Each item's buffer.
  buffers: List<Buffer>,          // Those in use, followed by at least one that's empty.
  pub readonly buffer_count: Size,
  bindings: List<Int>,  // How many buffers each pass binds.
  unplaced: List<Int>,  // The footprints that each pass reads and that have no buffer yet.
  history: List<Placement>,
}

// What's needed to take an item out again.
type Placement { item: Size, previous_alignment: Int }

// Returns a draft in which none of the items is placed.
pub fn Draft.new(take puzzle: Puzzle) -> Draft {
  var unplaced = List.filled(puzzle.weights.size, 0)
  for item in puzzle.items {
    for pass in item.readers { unplaced[pass] += item.footprint.size }
  }

  Draft {
    homes: List.filled(puzzle.items.size, homeless),
    buffers: [empty_buffer(puzzle)],
    buffer_count: 0,
    bindings: List.filled(puzzle.weights.size, 0),
    unplaced,
    history: [],
    puzzle,
  }
}

fn empty_buffer(puzzle: Puzzle) -> Buffer {
  reads = List.filled(puzzle.weights.size, 0)
  Buffer { size: 0, alignment: puzzle.limits.stride_alignment, weight: 0, reads }
}

// Whether the items would overflow the buffers even if they could be cut to fit. Call it before any
// is placed.
pub fn Draft.is_overfull(self) -> Bool {
  stride = u64(@puzzle.limits.max_stride)
    .round_down(max(@puzzle.limits.stride_alignment, @puzzle.limits.offset_alignment))
  total =
    @puzzle.items.sum(item => if item.readers.is_empty() { 0 } else { Int(item.footprint.size) })
  if @puzzle.limits.max_buffers is some(most) and u64(total) > stride * most { return true }
  @unplaced.any(size => u64(size) > stride * @puzzle.limits.max_bindings)
}

// Returns none if the item would break a limit there. More items never change that answer. The
// index `buffer_count` stands for a new buffer.
pub inline fn Draft.price(self, member: Size, index: Size) -> Price? {
  item = @puzzle.items[member]
  if @puzzle.limits.max_buffers is some(most) and index >= most { return none }
  buffer = @buffers[index]
  alignment = max(buffer.alignment, item.footprint.alignment)
  if align(buffer.size + item.footprint.size, alignment) > @puzzle.limits.max_stride { return none }

  var added_weight = 0, bindings = 0
  for pass in item.readers {
    if buffer.reads[pass] > 0 { continue }
    if @bindings[pass] >= @puzzle.limits.max_bindings { return none }
    added_weight += @puzzle.weights[pass]
    bindings += 1
  }

  Price {
    own_bytes: item.footprint.size * (buffer.weight + added_weight),
    dragged_bytes: buffer.size * added_weight,
    bindings,
  }
}

pub fn Draft.place(edit self, member: Size, index: Size) {
  if index == @buffer_count { @buffer_count += 1 }
  if @buffer_count == @buffers.size { @buffers.push(empty_buffer(@puzzle)) }

  item = @puzzle.items[member]
  edit buffer = @buffers[index]
  @history.push(Placement { item: member, previous_alignment: buffer.alignment })
  @homes[member] = index
  buffer.size += item.footprint.size
  buffer.alignment = max(buffer.alignment, item.footprint.alignment)
  for pass in item.readers {
    @unplaced[pass] -= item.footprint.size
    buffer.reads[pass] += 1
    if buffer.reads[pass] == 1 {
      buffer.weight += @puzzle.weights[pass]
      @bindings[pass] += 1
    }
  }
}

// Takes out the item that was placed last.
pub fn Draft.undo(edit self) {
  placement = @history.pop() else panic("only a move that was made is undone")
  item = @puzzle.items[placement.item]
  edit buffer = @buffers[@homes[placement.item]]
  @homes[placement.item] = homeless
  buffer.size -= item.footprint.size
  buffer.alignment = placement.previous_alignment
  for pass in item.readers {
    @unplaced[pass] += item.footprint.size
    buffer.reads[pass] -= 1
    if buffer.reads[pass] == 0 {
      buffer.weight -= @puzzle.weights[pass]
      @bindings[pass] -= 1
    }
  }

  if buffer.size == 0 { @buffer_count -= 1 }
}

// Returns the bytes that an item costs if only its own readers fetch it.
pub fn Draft.needed_bytes(self, member: Size) -> Int {
  item = @puzzle.items[member]
  item.footprint.size * item.readers.sum(pass => @puzzle.weights[pass])
}

// Returns the sum of the prices of the items that are placed.
pub fn Draft.unpadded_bytes(self) -> Int {
  @buffers[..@buffer_count].sum(buffer => buffer.size * buffer.weight)
}

// Returns a cost that no way of finishing the draft can beat. It's exact once every item is placed.
pub fn Draft.least_cost(self) -> Cost {
  var bytes = 0
  for pass, weight in @puzzle.weights {
    var strides = 0, needed = @unplaced[pass]
    for buffer in @buffers[..@buffer_count] {
      if buffer.reads[pass] == 0 { continue }
      strides += align(buffer.size, buffer.alignment)
      needed += buffer.size
    }

    // The unplaced items may yet fill the padding, so they can't just be added to the strides.
    bytes += weight * max(strides, align(needed, @puzzle.limits.stride_alignment))
  }

  Cost { bytes, bindings: @bindings.sum() }
}

// Rounds up to a multiple of a power of two, without dividing.
fn align(size: Int, alignment: Int) -> Int { (size + alignment - 1) & ~(alignment - 1) }
