// Finds the vertices that a selection can't tell apart. A selection is a list of attribute indexes.
//
// Such vertices form a class, and the first of them is its leader. All vertices start in one class,
// and each attribute in turn splits the classes further. Once the positions have done so, most
// vertices are alone or still match their leader, so only those along seams have to be hashed.

import ./inputs { Attribute, Mesh }
import ./sizes

// Vertex 0 leads its class from the start, so it's never put in the hash table.
const empty_slot: u32 = 0

// How many vertices ahead a slot of the hash table is requested from memory.
const prefetch_distance = 16

// The hash has no secret, so a mesh's values can be picked to collide. The table is given up once
// its probes have passed over this many slots for each stray, which is about what doing without it
// costs. Random values pass over less than one.
const max_mean_probes = 64

// Returns each vertex's leader, for each selection.
pub fn leaders_for_each(mesh: Mesh, selections: [List<Size>]) -> List<List<u32>> {
  proved require mesh.is_well_formed()
  proved require inputs.all_name_attributes(selections, mesh.attributes)
  claim result.size == selections.size
  claim every at, selection in selections { are_leaders(result[at], mesh, selection) }
  claim never panics
  claim terminates

  var found = List.filled(selections.size, List<u32>())
  smallest_first = selections.sorted_indexes((a, b) => a.size < b.size)
  for done, index in smallest_first {
    invariant every at in smallest_first[..done] { are_leaders(found[at], mesh, selections[at]) }

    // Passes tend to read more of the same attributes, so carry on from the largest subset so far.
    selection = selections[index]
    subset =
      smallest_first[..done].last_where(other => selections[other].all(each => selection.has(each)))
    found[index] = if subset is some(other) {
      refine(found[other], mesh, from: selections[other], to: selection)
    } else {
      refine(List.filled(mesh.vertex_count, u32(0)), mesh, from: [], to: selection)
    }
  }

  found
}

// Whether two vertices have the same leader just when the selection can't tell them apart.
pub spec fn are_leaders(leaders: [u32], mesh: Mesh, selection: [Size]) -> Bool {
  match_their_leaders(leaders, mesh, selection) and keeps_equals_together(leaders, mesh, selection)
}

// Whether every vertex has a leader, with the same value as its own for each attribute in the
// selection.
pub spec fn match_their_leaders(leaders: [u32], mesh: Mesh, selection: [Size]) -> Bool {
  leaders.size == mesh.vertex_count
    and lead_their_classes(leaders)
    and inputs.name_attributes(selection, mesh.attributes)
    and every index in selection {
      every vertex, leader in leaders {
        value(mesh.attributes[index], leader) == value(mesh.attributes[index], vertex)
      }
    }
}

// Whether each leader is the first vertex of its own class.
spec fn lead_their_classes(leaders: [u32]) -> Bool {
  every vertex, leader in leaders { leader <= vertex and leaders[leader] == leader }
}

spec fn keeps_equals_together(leaders: [u32], mesh: Mesh, selection: [Size]) -> Bool {
  every a in 0..leaders.size {
    every b in 0..leaders.size {
      if are_equal(a, b, mesh, selection) { leaders[a] == leaders[b] }
    }
  }
}

pub spec fn are_equal(a: Size, b: Size, mesh: Mesh, selection: [Size]) -> Bool {
  every index in selection {
    value(mesh.attributes[index], a) == value(mesh.attributes[index], b)
  }
}

pub spec fn value(attribute: Attribute, vertex: Int) -> [u8] {
  start = vertex * attribute.size
  if vertex < 0 or start + attribute.size > attribute.bytes.size { return [] }
  attribute.bytes.chunk(vertex, attribute.size)
}

// Turns the leaders for one selection of attributes into those for a larger selection.
fn refine(take leaders: List<u32>, mesh: Mesh, from: [Size], to: [Size]) -> List<u32> {
  proved require mesh.is_well_formed()
  proved require inputs.name_attributes(to, mesh.attributes)
  proved require are_leaders(leaders, mesh, from) and every index in from { to.has(index) }
  claim are_leaders(result, mesh, to)
  claim never panics
  claim terminates

  for done, index in to {
    invariant match_their_leaders(leaders, mesh, from)
    invariant match_their_leaders(leaders, mesh, to[..done])
    invariant keeps_equals_together(leaders, mesh, to)

    if from.has(index) { continue }
    attribute = mesh.attributes[index]
    sizes.specialize(attribute.size, size => split(edit leaders, attribute.bytes, size))
  }

  leaders
}

// A vertex whose value differs from its leader's, so that it needs a new one.
type Stray { vertex: u32, hash: u32 }

// Splits each class into classes whose vertices have equal values.
inline fn split(edit leaders: List<u32>, values: [u8], size: u32) {
  proved require values.size == leaders.size * size and leaders.size <= u32.max_value()
  proved require lead_their_classes(leaders)
  claim is_split(leaders, old leaders, values, size)
  claim never panics
  claim terminates

  strays = find_strays(leaders, values, size)
  if strays.is_empty() { return }

  // The table is under half full, so every probe reaches an empty slot.
  before = copy leaders
  var slots = List.filled(2 << strays.size.bit_width(), empty_slot)
  mask = slots.size - 1
  var probes_left = max_mean_probes * strays.size
  spec var places = List<Int>()  // The slot of each stray's new leader.
  for index, stray in strays {
    invariant leaders.size == before.size and places.size == index
    invariant slots.count(other => other != empty_slot) <= index
    invariant every other in slots {
      other == empty_slot or any at in 0..index { strays[at].vertex == other }
    }

    invariant every vertex in 0..before.size {
      is_stray(vertex, before, values, size) or leaders[vertex] == before[vertex]
    }

    invariant every at in 0..index {
      ends_probe(places[at], strays[at], slots, before, values, size)
        and slots[places[at]] != empty_slot
        and leaders[strays[at].vertex] == slots[places[at]]
        and leaders[strays[at].vertex] <= strays[at].vertex
    }

    if strays.get(index + prefetch_distance) is some(later) {
      slots.prefetch(Int(later.hash) & mask)
    }

    slot = probe(stray, slots, before, values, size)
    probes_left -= (slot - stray.hash) & mask
    if probes_left < 0 {
      leaders = split_by_sorting(before, values, size)
      return
    }

    if slots[slot] == empty_slot { slots[slot] = stray.vertex }
    leaders[stray.vertex] = slots[slot]
    spec places = places + [slot]
  }

  // Twins have the same hash, so their probes end at the same slot.
  prove every i, a in strays {
    every j, b in strays {
      if are_twins(a.vertex, b.vertex, before, values, size) { places[i] == places[j] }
    }
  }
}

// This is many times slower than the hash table, but takes n log n comparisons at worst.
fn split_by_sorting(before: [u32], values: [u8], size: u32) -> List<u32> {
  proved require values.size == before.size * size and before.size <= u32.max_value()
  claim is_split(result, before, values, size)
  claim never panics
  claim terminates

  // The sort is stable, so it puts twins side by side with the first of them in front.
  keys = List.filled_by(before.size, vertex => (before[vertex], values.chunk(vertex, size)))
  order = keys.sorted_indexes((a, b) => a < b)
  var leaders = List.filled_by(before.size, vertex => u32(vertex))
  for at, vertex in order {
    invariant every later in at..order.size { leaders[order[later]] == order[later] }
    invariant every each, leader in leaders {
      leader <= each and leaders[leader] == leader and keys[leader] == keys[each]
    }

    invariant every done in 0..at {
      every earlier in 0..done {
        if keys[order[earlier]] == keys[order[done]] {
          leaders[order[earlier]] == leaders[order[done]]
        }
      }
    }

    if at > 0 and keys[vertex] == keys[order[at - 1]] { leaders[vertex] = leaders[order[at - 1]] }
  }

  leaders
}

inline fn find_strays(leaders: [u32], values: [u8], size: u32) -> List<Stray> {
  proved require values.size == leaders.size * size and leaders.size <= u32.max_value()
  proved require lead_their_classes(leaders)
  claim result.size <= leaders.size and lists_strays(result, leaders.size, leaders, values, size)
  claim never panics
  claim terminates

  var strays = List<Stray>()
  for vertex, leader in leaders {
    invariant strays.size <= vertex and lists_strays(strays, vertex, leaders, values, size)

    value = values.chunk(vertex, size)
    if value != values.chunk(leader, size) {
      strays.push(Stray { vertex: u32(vertex), hash: hash(leader, value) })
    }
  }

  strays
}

// Returns the slot that holds a twin of the stray, or else the empty one where it belongs.
inline fn probe(stray: Stray, slots: [u32], before: [u32], values: [u8], size: u32) -> Size {
  proved require values.size == before.size * size and stray.vertex < before.size
  proved require slots.size.is_power_of_two() and slots.has(empty_slot)
  proved require every other in slots { other < before.size }
  claim ends_probe(result, stray, slots, before, values, size)
  claim never panics
  claim terminates

  vertex = stray.vertex
  mask = slots.size - 1
  var slot = Int(stray.hash) & mask
  spec start = slot
  loop {
    invariant 0 <= slot < slots.size and passes_over(slot, stray, slots, before, values, size)
    decreases slots.size - distance(start, slot, slots.size)

    other = slots[slot]
    if other == empty_slot { return slot }
    if before[other] == before[vertex] and values.chunk(other, size) == values.chunk(vertex, size) {
      return slot
    }

    slot = (slot + 1) & mask
  }
}

// Whether two vertices have the same leader just when they're twins.
spec fn is_split(leaders: [u32], before: [u32], values: [u8], size: u32) -> Bool {
  leaders.size == before.size
    and lead_their_classes(leaders)
    and (every vertex, leader in leaders { are_twins(leader, vertex, before, values, size) })
    and every a in 0..leaders.size {
      every b in 0..leaders.size {
        if are_twins(a, b, before, values, size) { leaders[a] == leaders[b] }
      }
    }
}

// Whether two vertices were in one class before the split, and have the same value.
spec fn are_twins(a: Size, b: Size, before: [u32], values: [u8], size: u32) -> Bool {
  before[a] == before[b] and values.chunk(a, size) == values.chunk(b, size)
}

spec fn is_stray(vertex: Size, before: [u32], values: [u8], size: u32) -> Bool {
  values.chunk(vertex, size) != values.chunk(before[vertex], size)
}

// Whether these are just the strays below `end`, in order and with their hashes.
spec fn lists_strays(strays: [Stray], end: Size, before: [u32], values: [u8], size: u32) -> Bool {
  (every at, stray in strays {
    stray.vertex < end
      and is_stray(stray.vertex, before, values, size)
      and stray.hash == hash(before[stray.vertex], values.chunk(stray.vertex, size))
      and every earlier in 0..at { strays[earlier].vertex < stray.vertex }
  })
    and every vertex in 0..end {
      if is_stray(vertex, before, values, size) {
        any stray in strays { stray.vertex == vertex }
      }
    }
}

// Whether a slot is the first that's empty or holds a twin, going on from where the hash points.
spec fn ends_probe(
  slot: Int,
  stray: Stray,
  slots: [u32],
  before: [u32],
  values: [u8],
  size: u32,
) -> Bool {
  0 <= slot < slots.size
    and (slots[slot] == empty_slot or are_twins(slots[slot], stray.vertex, before, values, size))
    and passes_over(slot, stray, slots, before, values, size)
}

// Whether a probe finds neither an empty slot nor a twin before it gets to `end`.
spec fn passes_over(
  end: Int,
  stray: Stray,
  slots: [u32],
  before: [u32],
  values: [u8],
  size: u32,
) -> Bool {
  start = Int(stray.hash) % slots.size
  every slot, other in slots {
    if distance(start, slot, slots.size) < distance(start, end, slots.size) {
      other != empty_slot and not are_twins(other, stray.vertex, before, values, size)
    }
  }
}

// How many steps a probe takes from one slot to another, wrapping at the end of the table.
spec fn distance(from: Int, to: Int, size: Int) -> Int {
  if from <= to { to - from } else { to - from + size }
}

inline fn hash(leader: u32, value: [u8]) -> u32 {
  claim never panics
  claim terminates

  var state = mix(u64(leader)), rest = value
  while rest.size > 8 {
    state = mix(state ^ rest.load_le64(0))
    rest = rest[8..]
  }

  u32.wrap(mix(state ^ rest.load_le64_padded()))
}

// Folds a 128-bit product, so that a float's high bits reach the low bits that choose a slot.
inline fn mix(word: u64) -> u64 {
  golden_ratio: u64 = 0x9e37_79b9_7f4a_7c15
  (word *% golden_ratio) ^ word.mul_high(golden_ratio)
}
