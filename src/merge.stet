// Finds the vertices that a set of attributes can't tell apart.
//
// Such vertices form a class, and the first of them is its leader. All vertices start in one class,
// and each attribute in turn splits the classes further. Once the positions have done so, most
// vertices are alone or still match their leader, so only those along seams have to be hashed.

import ./inputs { Attribute, Mesh }
import ./sizes

// Vertex 0 leads its class from the start, so it's never put in the hash table.
const empty_slot: u32 = 0

// How many vertices ahead a slot of the hash table is requested from memory.
const prefetch_distance = 16

// Returns each vertex's leader, for each set of attribute indexes.
pub fn leaders_for_each(mesh: Mesh, sets: [List<Size>]) -> List<List<u32>> {
  proved require mesh.is_well_formed()
  proved require every set in sets {
    every index in set { index < mesh.attributes.size }
  }

  claim result.size == sets.size
  claim every at, set in sets { match_their_leaders(result[at], mesh, set) }

  var found = List.filled(sets.size, List<u32>())
  smallest_first = sets.sorted_indexes((a, b) => a.size < b.size)
  for done, index in smallest_first {
    invariant every at in smallest_first[..done] { match_their_leaders(found[at], mesh, sets[at]) }

    // Passes tend to read more of the same attributes, so carry on from the largest subset so far.
    set = sets[index]
    subset = smallest_first[..done].last_where(other => sets[other].all(each => set.has(each)))
    found[index] = if subset is some(other) {
      refine(found[other], mesh, from: sets[other], to: set)
    } else {
      refine(List.filled(mesh.vertex_count, u32(0)), mesh, from: [], to: set)
    }
  }

  found
}

// Whether every vertex has a leader, with the same value as its own for each attribute in the set.
pub spec fn match_their_leaders(leaders: [u32], mesh: Mesh, set: [Size]) -> Bool {
  leaders.size == mesh.vertex_count
    and (every leader in leaders { leader < leaders.size })
    and every index in set {
      index < mesh.attributes.size and every vertex, leader in leaders {
        mesh.attributes[index].value(leader) == mesh.attributes[index].value(vertex)
      }
    }
}

// Turns the leaders for one set of attributes into those for a larger set.
fn refine(take leaders: List<u32>, mesh: Mesh, from: [Size], to: [Size]) -> List<u32> {
  proved require mesh.is_well_formed()
  proved require match_their_leaders(leaders, mesh, from)
  claim match_their_leaders(result, mesh, to)

  for done, index in to {
    invariant match_their_leaders(leaders, mesh, from)
    invariant match_their_leaders(leaders, mesh, to[..done])

    if from.has(index) { continue }
    attribute = mesh.attributes[index]
    sizes.specialize(attribute.size, size => split(edit leaders, attribute.bytes, size))
  }

  leaders
}

// A vertex whose value differs from its leader's, so that it needs a new one.
type Stray { vertex: u32, hash: u32 }

// Splits each class into classes whose vertices have equal values.
inline fn split(edit leaders: List<u32>, values: [u8], size: u32) {
  proved require values.size == leaders.size * size
  proved require every leader in leaders { leader < leaders.size }
  claim leaders.size == old leaders.size
  claim every vertex, leader in leaders { can_lead(leader, vertex, old leaders, values, size) }

  var strays = List<Stray>()
  for vertex, leader in leaders {
    invariant every stray in strays { stray.vertex < leaders.size }
    invariant every done in 0..vertex {
      can_lead(leaders[done], done, leaders, values, size)
        or any stray in strays { stray.vertex == done }
    }

    value = values.chunk(vertex, size)
    if value != values.chunk(leader, size) {
      strays.push(Stray { vertex: u32(vertex), hash: hash(leader, value) })
    }
  }

  if strays.is_empty() { return }

  // The table is under half full, so every probe reaches an empty slot.
  before = copy leaders
  var slots = List.filled(2 << strays.size.bit_width(), empty_slot)
  mask = slots.size - 1
  for index, stray in strays {
    invariant leaders.size == before.size
    invariant every other in slots { other < before.size }
    invariant every vertex, leader in leaders {
      can_lead(leader, vertex, before, values, size)
        or any at in index..strays.size { strays[at].vertex == vertex }
    }

    if strays.get(index + prefetch_distance) is some(later) {
      slots.prefetch(Int(later.hash) & mask)
    }

    vertex = stray.vertex
    var slot = Int(stray.hash) & mask
    loop {
      other = slots[slot]
      if other == empty_slot {
        slots[slot] = vertex
        leaders[vertex] = vertex
        break
      }

      if before[other] == before[vertex]
          and values.chunk(other, size) == values.chunk(vertex, size) {
        leaders[vertex] = other
        break
      }

      slot = (slot + 1) & mask
    }
  }
}

// Whether the leader was in the vertex's class before the split, and has the same value.
spec fn can_lead(leader: u32, vertex: Size, before: [u32], values: [u8], size: u32) -> Bool {
  leader < before.size
    and (leader == before[vertex] or before[leader] == before[vertex])
    and values.chunk(leader, size) == values.chunk(vertex, size)
}

inline fn hash(leader: u32, value: [u8]) -> u32 {
  var state = mix(u64(leader)), rest = value
  while rest.size > 8 {
    state = mix(state ^ rest.load_le64(0))
    rest = rest[8..]
  }

  u32.wrap(mix(state ^ rest.load_le64_padded()))
}

// Folds a 128-bit product, so that a float's high bits reach the low bits that choose a slot.
inline fn mix(word: u64) -> u64 {
  golden_ratio: u64 = 0x9e37_79b9_7f4a_7c15
  (word *% golden_ratio) ^ word.mul_high(golden_ratio)
}
