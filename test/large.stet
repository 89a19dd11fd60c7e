// Times the planner on large inputs, and checks every corner of what it returns.
//
// slow/release.sh copies this file into another program, so it can't import the tests' helpers.

import random
import vertexstreams { Attribute, Buffer, IndexBuffer, Limits, Mesh, Pass, PassPlan, Plan }

const device = Limits {
  max_bindings: 3,
  max_stride: 2048,
  stride_alignment: 4,
  offset_alignment: 4,
}

// The texture has a seam after this many columns of squares.
const chart_width = 16

// A vertex of a flat grid. One on a seam has a twin at the same place in the next chart.
data Point { x: Int, y: Int, chart: Int }

data WrongPlan { reason: Text }

fn main() {
  time_grid("a fighter", side: 224, is_indexed: true)
  time_grid("a scan", side: 1024, is_indexed: true)
  time_grid("a scan with no shared vertices", side: 1024, is_indexed: false)
  time_search(attribute_count: 16, pass_count: 6)
  time_search(attribute_count: 32, pass_count: 8)
  time_search(attribute_count: 300, pass_count: 100)
  time_flat_fighter()
  time_scattered_fighter()
}

fn time_grid(title: Str, side: Int, is_indexed: Bool) {
  skinned: List<Text> = ["position", "joints", "weights"]
  passes = [
    Pass { name: "shadow", reads: skinned, draws: 4 },
    Pass { name: "outline", reads: skinned + ["normal"] },
    Pass { name: "cutout", reads: skinned + ["uv"] },
    Pass { name: "color", reads: skinned + ["normal", "tangent", "uv"] },
  ]

  plan = timed_plan(title, grid(side, is_indexed), passes)
  places = (side + 1) * (side + 1)
  with_seams = places + (side / chart_width - 1) * (side + 1)
  if plan.passes.map(pass => Int(pass.vertex_count)) != [places, places, with_seams, with_seams] {
    fail WrongPlan { reason: "a pass has the wrong number of vertices" }
  }

  time_index_buffers(plan.passes, index_size: if with_seams <= 65_535 { 2 } else { 4 })
}

fn time_index_buffers(passes: [PassPlan], index_size: Int) {
  start = Clock.monotonic()
  buffers = passes.map(pass => pass.index_buffer())
  elapsed = Clock.monotonic() - start

  size = buffers.sum(buffer => Int(buffer.bytes.size))
  Console.print("  its index buffers: {size} bytes in {elapsed}")
  if buffers.any(buffer => buffer.index_size != index_size) {
    fail WrongPlan { reason: "a pass has the wrong index size" }
  }
}

// Passes that read at random are the hardest for the search, since few attributes belong together.
fn time_search(attribute_count: Int, pass_count: Int) {
  var rng = random.new(1)
  attributes = List.filled_by(attribute_count, index => {
    size = 4 + 4 * rng.below(4)
    bytes = List.filled_by(3 * size, _ => u8(rng.below(256)))
    Attribute { name: "a{index}", size: u32(size), alignment: 4, bytes }
  })

  names = attributes.map(attribute => attribute.name)
  passes = List.filled_by(pass_count, index => {
    Pass { name: "p{index}", reads: names.filter(_ => rng.below(2) == 0) }
  })

  mesh = Mesh { vertex_count: 3, attributes, triangles: [0, 1, 2] }
  _ = timed_plan("{attribute_count} attributes in {pass_count} passes", mesh, passes)
}

fn timed_plan(title: Str, mesh: Mesh, passes: [Pass]) -> Plan {
  start = Clock.monotonic()
  plan = vertexstreams.plan(mesh, passes, device)
  elapsed = Clock.monotonic() - start

  verdict = if plan.is_optimal { "optimal" } else { "best found" }
  Console.print("{title}: {mesh.triangles.size / 3} triangles in {elapsed}, {verdict}")
  check_corners(plan.passes, plan.buffers, mesh)
  plan
}

// A flat-shaded mesh has a vertex for each corner, which only the passes with no normal can merge.
fn time_flat_fighter() {
  var mesh = grid(224, is_indexed: false)
  faces = List.filled_by(mesh.vertex_count, vertex => Point { x: vertex / 3, y: 0, chart: 0 })
  mesh.attributes.push(floats("face", faces, face => [face.x, 1, 0]))
  mesh.attributes.push(floats("tint", faces, face => [face.x / 5000]))
  mesh.attributes.push(floats("damage", faces, face => [face.x / 64, face.x % 2]))

  skinned: List<Text> = ["position", "joints", "weights"]
  passes = [
    Pass { name: "shadow", reads: skinned, draws: 4 },
    Pass { name: "outline", reads: skinned + ["normal"] },
    Pass { name: "cutout", reads: skinned + ["uv"], draws: 2 },
    Pass { name: "reflection", reads: skinned + ["face", "tint"] },
    Pass { name: "decals", reads: skinned + ["face", "damage"] },
    Pass { name: "color", reads: skinned + ["face", "tangent", "uv", "tint"] },
  ]

  elapsed = time_compact("a flat-shaded fighter", mesh, passes)
  if elapsed > 2s { fail WrongPlan { reason: "a fighter took over two seconds" } }
}

// This is the hardest case that we know for its size. Each pass has an attribute to itself, so no
// two sets merge alike, and each uses about half of the vertices, scattered at random.
fn time_scattered_fighter() {
  var rng = random.new(1)
  count = 300_000
  attributes = List.filled_by(9, index => {
    size = 4 + 4 * (index % 4)
    var bytes = List<u8>()
    for _ in 0..count {
      value = rng.below(if index < 6 { 50_000 } else { 2 })
      for _ in 0..size / 4 { bytes.put_le32(u32(value)) }
    }

    Attribute { name: "a{index}", size: u32(size), alignment: 4, bytes }
  })

  passes = List.filled_by(6, index => {
    Pass { name: "p{index}", reads: ["a{index}", "a{6 + index % 3}", "a{6 + (index + 1) % 3}"] }
  })

  var triangles = List.filled_by(count, vertex => u32(vertex))
  rng.shuffle(edit triangles)
  _ = time_compact(
    "a scattered fighter",
    Mesh { vertex_count: u32(count), attributes, triangles },
    passes,
  )
}

fn time_compact(title: Str, mesh: Mesh, passes: [Pass]) -> Duration {
  budget = 3 * mesh.attributes.sum(attribute => Int(attribute.bytes.size)) / 2
  start = Clock.monotonic()
  plan = vertexstreams.plan_compact(mesh, passes, Limits { ..device, max_bindings: 8 }, budget)
  elapsed = Clock.monotonic() - start

  Console.print("{title}: {mesh.triangles.size / 3} triangles in {elapsed}, {plan.sets.size} sets")
  if not plan.is_complete { fail WrongPlan { reason: "the search wasn't complete" } }
  size = plan.sets.sum(set => set.buffers.sum(buffer => Int(buffer.bytes.size)))
  if size != plan.size or size > budget { fail WrongPlan { reason: "it has the wrong size" } }
  for set in plan.sets { check_corners(set.passes, set.buffers, mesh) }
  elapsed
}

fn check_corners(passes: [PassPlan], buffers: [Buffer], mesh: Mesh) {
  for pass in passes {
    indexes = pass.index_buffer()
    if indexes.bytes.size != mesh.triangles.size * indexes.index_size {
      fail WrongPlan { reason: "{pass.name} doesn't have one index for each corner" }
    }

    for binding in pass.bindings {
      bytes = buffers[binding.buffer].bytes
      for field in binding.fields {
        attribute = mesh.attributes[field.attribute]
        for corner, vertex in mesh.triangles {
          at = index_at(indexes, corner) * binding.stride + field.offset
          if bytes[at..at + attribute.size] != attribute.value(vertex) {
            fail WrongPlan {
              reason: "{pass.name} sees another {attribute.name} at corner {corner}",
            }
          }
        }
      }
    }
  }
}

fn index_at(indexes: IndexBuffer, corner: Int) -> Int {
  at = corner * indexes.index_size
  if indexes.index_size == 2 { indexes.bytes.load_le16(at) } else { indexes.bytes.load_le32(at) }
}

fn grid(side: Int, is_indexed: Bool) -> Mesh {
  var points = List<Point>(), numbers = Map<Point, u32>(), triangles = List<u32>()
  for y in 0..side {
    for x in 0..side {
      for (right, up) in [(0, 0), (1, 0), (1, 1), (0, 0), (1, 1), (0, 1)] {
        point = Point { x: x + right, y: y + up, chart: x / chart_width }
        next = u32(points.size)
        number = if is_indexed { numbers.get_or_insert(point, next) } else { next }
        if number == next { points.push(point) }
        triangles.push(number)
      }
    }
  }

  attributes = [
    floats("position", points, point => [point.x, point.y, 0]),
    floats("joints", points, point => [point.y / 32]),
    floats("weights", points, point => [point.y % 32]),
    floats("normal", points, point => [point.x % 7, point.y % 5, 1]),
    floats("tangent", points, point => [1, point.chart, point.y % 3, 1]),
    floats("uv", points, point => [point.x - point.chart * chart_width, point.y]),
  ]

  Mesh { vertex_count: u32(points.size), attributes, triangles }
}

fn floats<n>(name: Str, points: [Point], components: fn(Point) -> [Int; n]) -> Attribute {
  var bytes = List<u8>()
  for point in points {
    bytes.put_le32s(components(point), number => F32(number).bits())
  }

  Attribute { name, size: u32(4 * n), alignment: 4, bytes }
}
