import vertexstreams { IndexBuffer, Mesh, Pass, PassPlan, plan, plan_compact }
import ./samples { attribute, color, device, shadow, square, words }

// The triangles use each vertex once, in order, and all the shades differ.
fn mesh_of(vertex_count: Size, position: fn(Int) -> Int) -> Mesh {
  vertices = List.filled_by(vertex_count, vertex => u32(vertex))
  positions = vertices.map(vertex => u32(position(vertex)))
  Mesh {
    vertex_count: u32(vertex_count),
    attributes: [attribute("position", positions), attribute("shade", vertices)],
    triangles: vertices,
  }
}

// Reads the indexes back, as a GPU would.
fn indexes_in(buffer: IndexBuffer) -> List<u32> {
  expect buffer.index_size is 2 | 4 and buffer.bytes.size % buffer.index_size == 0
  List.filled_by(buffer.bytes.size / buffer.index_size, corner => {
    var index = 0
    for byte in reverse buffer.bytes.chunk(corner, buffer.index_size) { index = 256 * index + byte }
    u32(index)
  })
}

test "the square's passes get two-byte indexes" {
  expect plan(square(), [shadow, color], device).passes.map(pass => pass.index_buffer()) == [
    IndexBuffer { index_size: 2, bytes: [0, 0, 1, 0, 2, 0, 2, 0, 1, 0, 5, 0] },
    IndexBuffer { index_size: 2, bytes: [0, 0, 1, 0, 2, 0, 3, 0, 4, 0, 5, 0] },
  ]
}

test "a compact plan's passes get index buffers, which don't count toward its budget" {
  planned = plan_compact(square(), [shadow, color], device, budget: 64, line_size: 8)
  passes = planned.passes.map(place => planned.sets[place.set].passes[place.index])
  expect passes.map(pass => pass.index_buffer()) == [
    IndexBuffer { index_size: 2, bytes: [0, 0, 1, 0, 2, 0, 2, 0, 1, 0, 3, 0] },
    IndexBuffer { index_size: 2, bytes: [0, 0, 1, 0, 2, 0, 3, 0, 4, 0, 5, 0] },
  ]
  expect planned.size == 64 and planned.total_traffic == 112
}

test "65,535 vertices get two-byte indexes" {
  buffer = plan(mesh_of(65_535, vertex => vertex), [shadow], device).passes[0].index_buffer()
  expect buffer.index_size == 2 and buffer.bytes.size == 131_070
  expect buffer.bytes.last_items(6) == [252, 255, 253, 255, 254, 255]
}

test "65,536 vertices get four-byte indexes" {
  var mesh = mesh_of(65_536, vertex => vertex)
  mesh.triangles.truncate(65_535)
  mesh.triangles.extend([0, 1, 65_535])
  buffer = plan(mesh, [shadow], device).passes[0].index_buffer()
  expect buffer.index_size == 4 and buffer.bytes.size == 262_152
  expect buffer.bytes.last_items(12) == [0, 0, 0, 0, 1, 0, 0, 0, 255, 255, 0, 0]
}

test "one plan may have both sizes of index" {
  planned = plan(mesh_of(90_000, vertex => vertex % 3), [shadow, color], device)
  triangle: List<u8> = [0, 0, 1, 0, 2, 0]
  expect planned.passes[0].index_buffer()
    == IndexBuffer { index_size: 2, bytes: List.filled(30_000, triangle).flatten() }

  wide = planned.passes[1].index_buffer()
  expect wide.index_size == 4 and wide.bytes.size == 360_000
  expect wide.bytes.last_items(4) == [143, 95, 1, 0]
}

test "a pass that reads nothing has an index of 0 for each corner" {
  planned = plan(square(), [Pass { name: "blind", reads: [] }], device)
  expect planned.passes[0].index_buffer()
    == IndexBuffer { index_size: 2, bytes: List.filled(12, u8(0)) }
}

test "a pass with no triangles has the index size 2 and no bytes" {
  planned = plan(Mesh { ..square(), triangles: [] }, [shadow, color], device)
  expect planned.passes[0].index_buffer() == IndexBuffer { index_size: 2, bytes: [] }
}

test "a pass of four vertices gets four-byte indexes if two would lose one of them" {
  // The color pass has every vertex stored, so the fourth position's index is its vertex's number.
  (fourth, index_size) = each((65_534, 2), (65_535, 4), (65_536, 4), (89_999, 4))
  mesh = mesh_of(90_000, vertex => if vertex == fourth { 3 } else { vertex % 3 })
  planned = plan(mesh, [shadow, color], device)
  pass = planned.passes[0]
  expect pass.vertex_count == 4 and pass.triangles[fourth] == fourth

  buffer = pass.index_buffer()
  expect buffer.index_size == index_size

  binding = pass.bindings[0]
  stored = planned.buffers[binding.buffer].bytes
  drawn = indexes_in(buffer)
    .map(index => stored.load_le32(index * binding.stride + binding.fields[0].offset))
  expect words(drawn) == mesh.attributes[0].bytes
}

test "such a pass gets two-byte indexes in a set of its own, and four-byte ones in a shared set" {
  (budget, set_count, index_size) = each((720_016, 2, 2), (720_015, 1, 4))
  mesh = mesh_of(90_000, vertex => if vertex == 89_999 { 3 } else { vertex % 3 })
  planned = plan_compact(mesh, [shadow, color], device, budget)
  pass = planned.sets[0].passes[0]
  expect planned.sets.size == set_count and pass.index_buffer().index_size == index_size
  expect indexes_in(pass.index_buffer()) == pass.triangles
}

test "any triangle list can be read back from its index buffer" (small: List<u16>, other: u32?) {
  var triangles = small.map(index => u32(index))
  if other is some(index) { triangles.insert(triangles.size / 2, index) }
  pass = PassPlan { name: "p", bindings: [], triangles, vertex_count: Set.of(triangles).size }
  buffer = pass.index_buffer()
  expect indexes_in(buffer) == triangles
  expect (buffer.index_size == 4) == triangles.any(index => index >= 65_535)
}
