import random

fn mesh_of(size: u32, columns: [List<u8>]) -> Mesh {
  attributes = columns.map(bytes => Attribute { name: "", size, alignment: 1, bytes })
  Mesh { vertex_count: u32(columns[0].size / size), attributes, triangles: [] }
}

// The plain version compares each vertex with every one before it.
fn plain_leaders(mesh: Mesh, selection: [Size]) -> List<u32> {
  keys = List.filled_by(mesh.vertex_count, vertex => selection.flat_map(index => {
    attribute = mesh.attributes[index]
    copy attribute.bytes[vertex * attribute.size..(vertex + 1) * attribute.size]
  }))

  keys.map(key => u32(keys.find(key) else panic("each key is in the list")))
}

test "vertices merge only if every attribute in the selection is equal" {
  mesh = mesh_of(1, [[5, 6, 5, 6, 5, 6], [1, 1, 2, 2, 2, 1]])
  expect leaders_for_each(mesh, [[0, 1], [0], [1], []])
    == [[0, 1, 2, 3, 2, 1], [0, 1, 0, 1, 0, 1], [0, 0, 2, 2, 2, 0], [0, 0, 0, 0, 0, 0]]
}

test "one differing bit keeps vertices apart, wherever it is in a value of any size" {
  for size in 1..=33 {
    for at in 0..size {
      // Vertex 0 differs from the rest, so that those are compared in the hash table too.
      var bytes = List.filled(size * 5, u8(1))
      bytes[..size * 2].fill(0)
      bytes[size + at] ^= 0x80
      bytes[size * 3 + at] ^= 0x80
      expect leaders_for_each(mesh_of(u32(size), [bytes]), [[0]]) == [[0, 1, 2, 3, 2]]
    }
  }
}

test "it matches the plain version" (seed: u32, vertex_count: u8) {
  var rng = random.new(seed)
  attributes = List.filled_by(4, _ => {
    size = [1, 3, 4, 6, 8, 12, 16, 20][rng.below(8)]
    palette = List.filled_by(1 + rng.below(12), _ => List.filled_by(size, _ => u8(rng.below(3))))
    values = List.filled_by(vertex_count, _ => palette[rng.below(palette.size)])
    Attribute { name: "", size: u32(size), alignment: 1, bytes: values.flatten() }
  })

  mesh = Mesh { vertex_count, attributes, triangles: [] }
  indexes: List<Size> = [0, 1, 2, 3]
  selections = List.filled_by(4, _ => indexes.filter(_ => rng.below(2) == 0))
  expect leaders_for_each(mesh, selections)
    == selections.map(selection => plain_leaders(mesh, selection))
}

// These take billions of probes if they all go through the hash table, and the test then times out.
test "different values that all have the same hash don't stall the merging" {
  count = 100_000
  var bytes = List<u8>()
  for vertex in 0..count {
    bytes.put_le64s([u64(vertex), mix(u64(vertex))], word => word)
  }

  expect hash(0, bytes.chunk(1, 16)) == hash(0, bytes.chunk(2, 16))
  expect leaders_for_each(mesh_of(16, [bytes]), [[0]]) == [List.filled_by(count, at => u32(at))]
}

// Returns distinct values that hash to the first eighth of a table that's sized for `count` of
// them. They're found by trial, so this works on any hash that has no secret.
fn crowded_values(count: Size, size: u32, edit rng: random.Rng) -> List<List<u8>> {
  slot_count = 2 << count.bit_width()
  var values = List<List<u8>>(), value = List.filled_by(size, _ => u8(rng.below(256))), trial = 0
  while values.size < count {
    trial += 1
    for at in 0..3 { value[at] = u8.wrap(trial >> (8 * at)) }
    if Int(hash(0, value)) % slot_count < slot_count / 8 { values.push(value) }
  }

  values
}

test "merging is right and prompt for values that are chosen to crowd the hash table" {
  size = u32(each(3, 4, 12, 20))
  var rng = random.new(size)
  palette = crowded_values(200_000, size, edit rng)

  // Some values are used more than once, and an earlier attribute has parted some of those uses.
  picks = List.filled_by(204_000, vertex => if 2000 <= vertex < 202_000 {
    vertex - 2000
  } else {
    rng.below(200_000)
  })

  crowded = Attribute { name: "", size, alignment: 1, bytes: picks.flat_map(pick => palette[pick]) }
  side = Attribute {
    name: "",
    size: 1,
    alignment: 1,
    bytes: picks.map(_ => u8(rng.below(20) / 19)),
  }

  mesh = Mesh { vertex_count: u32(picks.size), attributes: [side, crowded], triangles: [] }

  var firsts = Map<(Int, u8), u32>()
  expected = List.filled_by(
    picks.size,
    vertex => firsts.get_or_insert((picks[vertex], side.bytes[vertex]), u32(vertex)),
  )
  expect leaders_for_each(mesh, [[0, 1]]) == [expected]
}
