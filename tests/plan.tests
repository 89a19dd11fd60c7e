// Tests `plan` on examples, and on drawn meshes by following its bindings as a GPU would.

import random
import vertexstreams { Attribute, Binding, Buffer, Field, Limits, Mesh, Pass, PassPlan, Plan, plan }
import ./drawn
import ./samples { device, square }

const roomy = Limits { max_bindings: 8, max_stride: 64, stride_alignment: 1, offset_alignment: 1 }

// A square whose two triangles share an edge. Vertices 1 and 4 are the same apart from their tag,
// which no pass reads, while 2 and 3 differ in color too.
fn tagged_square() -> Mesh {
  Mesh {
    vertex_count: 6,
    attributes: [
      Attribute { name: "tag", size: 1, alignment: 1, bytes: [1, 2, 3, 4, 5, 6] },
      Attribute { name: "xy", size: 2, alignment: 1, bytes: [0, 0, 1, 0, 0, 1, 0, 1, 1, 0, 1, 1] },
      Attribute { name: "color", size: 1, alignment: 1, bytes: [7, 7, 7, 9, 7, 9] },
    ],
    triangles: [0, 1, 2, 3, 4, 5],
  }
}

fn two_passes() -> List<Pass> {
  [Pass { name: "color", reads: ["color", "xy"] }, Pass { name: "shadow", reads: ["xy"] }]
}

test "a plan, worked by hand" {
  xy = Field { attribute: 1, offset: 0 }
  color = Field { attribute: 2, offset: 0 }
  xy_binding = Binding { buffer: 0, stride: 2, fields: [xy] }
  color_binding = Binding { buffer: 1, stride: 1, fields: [color] }
  expect plan(tagged_square(), two_passes(), roomy) == Plan {
    buffers: [
      Buffer { stride: 2, fields: [xy], bytes: [0, 0, 1, 0, 0, 1, 0, 1, 1, 1] },
      Buffer { stride: 1, fields: [color], bytes: [7, 7, 7, 9, 9] },
    ],
    passes: [
      PassPlan {
        name: "color",
        bindings: [xy_binding, color_binding],
        triangles: [0, 1, 2, 3, 1, 4],
        vertex_count: 5,
      },
      PassPlan {
        name: "shadow",
        bindings: [xy_binding],
        triangles: [0, 1, 2, 2, 1, 4],
        vertex_count: 4,
      },
    ],
    sources: [0, 1, 2, 3, 5],
    is_optimal: true,
  }
}

test "vertices are stored in the order that the triangles first use them" {
  mesh = Mesh { ..square(), triangles: [5, 4, 3, 3, 1, 0] }
  planned = plan(mesh, [samples.shadow, samples.color], device)
  expect planned.sources == [5, 4, 3, 1, 0]
  expect planned.buffers.map(buffer => Int(buffer.stride)) == [4, 4]
  expect planned.passes.map(pass => pass.triangles) == [[0, 1, 2, 2, 1, 4], [0, 1, 2, 2, 3, 4]]
  expect planned.passes.map(pass => pass.fetched_bytes()) == [16, 40]
}

test "passes may share a name, and one may name an attribute twice" {
  passes = [
    Pass { name: "p", reads: ["position", "position"] },
    Pass { name: "p", reads: ["shade"] },
  ]
  planned = plan(square(), passes, device)
  expect planned.passes.all(pass => pass.bindings.size == 1 and pass.bindings[0].fields.size == 1)
  expect planned.passes.map(pass => pass.triangles) == [[0, 1, 2, 2, 1, 5], [0, 0, 0, 3, 3, 3]]
  expect planned.passes.map(pass => pass.fetched_bytes()) == [16, 8]
}

test "a pass that has to share a buffer is told only of its own fields" {
  shadow = plan(tagged_square(), two_passes(), Limits { ..roomy, max_bindings: 1 }).passes[1]
  expect shadow.bindings
    == [Binding { buffer: 0, stride: 3, fields: [Field { attribute: 1, offset: 0 }] }]
  expect shadow.fetched_bytes() == 12
}

test "a pass's say in the layout is its draws times its merged vertices" {
  // One pass has to fetch the tag needlessly, and the first has 4 vertices to the second's 2.
  (draws, strides) = each((1, [2, 2]), (3, [3, 1]))
  passes = [
    Pass { name: "shadow", reads: ["xy"] },
    Pass { name: "tint", reads: ["color"], draws: u32(draws) },
    Pass { name: "debug", reads: ["tag", "xy", "color"] },
  ]

  planned = plan(tagged_square(), passes, Limits { ..roomy, max_bindings: 2 })
  expect planned.passes[..2].map(pass => Int(pass.bindings[0].stride)) == strides
}

test "floats are compared by their bytes, so the two zeros stay apart and equal NaNs merge" {
  var bytes = List<u8>()
  for bits in [0, 0x8000_0000, 0x7fc0_0000, 0x7fc0_0000, 0x7fc0_0001, 0] {
    bytes.put_le32(u32(bits))
  }

  attribute = Attribute { name: "x", size: 4, alignment: 4, bytes }
  planned = plan(
    Mesh { ..tagged_square(), attributes: [attribute] },
    [Pass { name: "p", reads: ["x"] }],
    roomy,
  )
  expect planned.passes[0].triangles == [0, 1, 2, 2, 3, 0]
}

test "a pass that reads nothing binds nothing, and keeps its collapsed triangles" {
  planned =
    plan(tagged_square(), [Pass { name: "blind", reads: [] }], Limits { ..roomy, max_bindings: 0 })
  expect planned.buffers == [] and planned.passes[0].bindings == []
  expect planned.passes[0].triangles == [0, 0, 0, 0, 0, 0]
}

test "a mesh without triangles still gets bindings" {
  planned = plan(Mesh { ..tagged_square(), triangles: [] }, two_passes(), roomy)
  expect planned.buffers.all(buffer => buffer.bytes.is_empty())
  expect planned.passes.all(pass => pass.bindings.size == 1 and pass.triangles.is_empty())
}

test "limits that nothing can meet are refused" {
  limits = each(
    Limits { ..roomy, max_bindings: 0 },
    Limits { ..roomy, max_buffers: 0 },
    Limits { ..roomy, max_stride: 1 },
    Limits { ..roomy, max_stride: 2, max_bindings: 1 },
    Limits { ..roomy, stride_alignment: 1 << 31 },
    Limits { ..roomy, offset_alignment: 1 << 31 },
  )

  expect plan(tagged_square(), two_passes(), limits) fails :no_layout_fits
}

test "a search that runs out of steps returns its best layout, and says that it may not be optimal" {
  attributes = List.filled_by(12, index => {
    Attribute {
      name: "a{index}",
      size: u32(1 + index),
      alignment: 1,
      bytes: List.filled(1 + index, u8(index)),
    }
  })

  mesh = Mesh { vertex_count: 1, attributes, triangles: [0, 0, 0] }
  passes = List.filled_by(4, bit => {
    read = attributes.filter(attribute => (attribute.size >> bit) & 1 == 1)
    Pass { name: "p{bit}", reads: read.map(attribute => attribute.name) }
  })

  limits = Limits { ..roomy, max_bindings: 3 }
  hasty = plan(mesh, passes, limits, max_steps: 400)
  patient = plan(mesh, passes, limits)
  expect patient.is_optimal and not hasty.is_optimal and is_within_limits(hasty, mesh, limits)
  expect patient.passes.sum(pass => pass.fetched_bytes())
    <= hasty.passes.sum(pass => pass.fetched_bytes())
}

test "the mesh, the passes and the limits are all checked" {
  expect plan(Mesh { ..tagged_square(), triangles: [0, 1, 6] }, [], roomy) fails :missing_vertex(2)
  expect plan(tagged_square(), [Pass { name: "p", reads: ["uv"] }], roomy) fails :unknown_attribute(
    "p",
    "uv",
  )
  expect plan(tagged_square(), [], Limits { ..roomy, stride_alignment: 3 }) fails :bad_alignment(3)
}

type Damage = count(u32) | size(u32) | alignment(u32) | bytes(List<u8>) | triangles(List<u32>)

test "no damage to a mesh, and no odd limit, causes a panic" (
  damages: List<Damage>,
  limits: Limits?,
  draws: u32,
) {
  var mesh = tagged_square()
  for damage in damages {
    match damage {
      :count(count) => mesh.vertex_count = count
      :size(size) => mesh.attributes[1].size = size
      :alignment(alignment) => mesh.attributes[1].alignment = alignment
      :bytes(bytes) => mesh.attributes[1].bytes = bytes
      :triangles(triangles) => mesh.triangles = triangles
    }
  }

  passes = two_passes().map(pass => Pass { ..pass, draws })
  planned = plan(mesh, passes, limits else roomy) catch reason {
    expect not reason.text().is_empty()
    return
  }

  expect is_within_limits(planned, mesh, limits else roomy)
}

// Returns what a shader is given for one index, by following the bindings as a GPU would.
fn fetch(planned: Plan, pass: PassPlan, mesh: Mesh, index: u32) -> List<(Text, List<u8>)> {
  var values = List<(Text, List<u8>)>()
  for binding in pass.bindings {
    for field in binding.fields {
      attribute = mesh.attributes[field.attribute]
      at = index * binding.stride + field.offset
      values.push(
        (attribute.name, copy planned.buffers[binding.buffer].bytes[at..at + attribute.size])
      )
    }
  }

  values.sorted()
}

fn original(pass: Pass, mesh: Mesh, vertex: Int) -> List<(Text, List<u8>)> {
  attributes = mesh.attributes.filter(attribute => pass.reads.has(attribute.name))
  attributes
    .map(each => (each.name, copy each.bytes[vertex * each.size..(vertex + 1) * each.size]))
    .sorted()
}

// Returns what a buffer should hold: its sources' values, with zeros everywhere else.
fn plain_bytes(buffer: Buffer, sources: [u32], mesh: Mesh) -> List<u8> {
  sources.flat_map(source => {
    var stored = List.filled(buffer.stride, u8(0))
    for field in buffer.fields {
      attribute = mesh.attributes[field.attribute]
      for at in 0..attribute.size {
        stored[field.offset + at] = attribute.bytes[source * attribute.size + at]
      }
    }

    stored
  })
}

fn is_within_limits(planned: Plan, mesh: Mesh, limits: Limits) -> Bool {
  if limits.max_buffers is some(most) and planned.buffers.size > most { return false }
  for pass in planned.passes {
    if pass.bindings.size > limits.max_bindings { return false }
    for binding in pass.bindings {
      if binding.stride > limits.max_stride { return false }
      if binding.stride % limits.stride_alignment != 0 { return false }
      for field in binding.fields {
        attribute = mesh.attributes[field.attribute]
        if field.offset + attribute.size > binding.stride { return false }
        for at in [field.offset, binding.stride + field.offset] {
          if at % limits.offset_alignment != 0 or at % attribute.alignment != 0 { return false }
        }
      }
    }
  }

  true
}

test "every plan keeps the bytes, merges just the equal vertices and fits the device" (seed: u32) {
  var rng = random.new(seed)
  mesh = drawn.mesh_with_repeats([1, 2, 4, 8], max_components: 4, max_values: 3, edit rng)
  names = mesh.attributes.map(attribute => attribute.name)
  passes = drawn.passes(rng.below(5), mesh, edit rng)
  limits = Limits {
    max_bindings: u32(1 + rng.below(4)),
    max_stride: u32(32 + rng.below(40)),
    stride_alignment: u32(1 << rng.below(5)),
    offset_alignment: u32(1 << rng.below(4)),
    max_buffers: if rng.below(2) == 0 { u32(1 + rng.below(4)) } else { none },
  }

  planned = plan(mesh, passes, limits) catch :no_layout_fits {
    // Any one attribute fits in a stride of 32, so there must be too few buffers for one each.
    expect names.size > min(limits.max_bindings, limits.max_buffers else limits.max_bindings)
    return
  }

  expect planned.is_optimal and is_within_limits(planned, mesh, limits)
  expect planned.passes.size == passes.size
  for at, pass in planned.passes {
    expected = mesh.triangles.map(vertex => original(passes[at], mesh, vertex))
    expect pass.triangles.map(index => fetch(planned, pass, mesh, index)) == expected

    // Two corners share an index exactly when they have the same values.
    expect pass.triangles.map(index => pass.triangles.find(index))
      == expected.map(values => expected.find(values))
    expect pass.vertex_count == Set.of(expected).size

    // A draw fetches a stride, for each of its vertices, from every buffer that has what it reads.
    needed = planned.buffers.filter(
      buffer => buffer.fields.any(field => passes[at].reads.has(names[field.attribute]))
    )
    expect pass.fetched_bytes() == Set.of(expected).size * needed.sum(buffer => buffer.stride)

    // A pass refers to the first of the stored vertices that look the same to it.
    stored = planned.sources.map(source => original(passes[at], mesh, source))
    expect pass.triangles.map(index => some(Int(index)))
      == expected.map(values => stored.find(values))
  }

  for buffer in planned.buffers {
    expect buffer.bytes == plain_bytes(buffer, planned.sources, mesh)

    // The strictest alignment on this device comes first, and then the mesh's order.
    expect buffer.fields == buffer.fields.sorted_by(field => field.offset)
    expect buffer.fields == buffer.fields.sorted_by(
      field => (
        -Int(max(mesh.attributes[field.attribute].alignment, limits.offset_alignment)),
        field.attribute,
      )
    )
  }

  // An attribute is stored once if some pass reads it, and otherwise not at all.
  kept = planned.buffers.flat_map(buffer => buffer.fields.map(field => names[field.attribute]))
  expect kept.sorted() == names.filter(name => passes.any(pass => pass.reads.has(name)))
}

test "a plan whose costs an Int can't count is refused" {
  // Each of the passes would fetch 2^31 bytes for each vertex, about 2^32 times over.
  wide = Limits { ..roomy, max_stride: 1 << 31, stride_alignment: 1 << 31 }
  passes = two_passes().map(pass => Pass { ..pass, draws: u32.max_value() })
  expect plan(tagged_square(), passes, wide) fails :too_many_bytes
}

test "a device with a buffer for each attribute gets a plan, even with no steps" {
  limits = Limits { ..roomy, max_bindings: 2, max_buffers: 3, max_stride: 2 }
  expect plan(tagged_square(), two_passes(), limits, max_steps: each(0, 27)).buffers.size == 2
}

test "a tight fit that there are no steps to find isn't said to be impossible" {
  attributes = List.filled_by(6, index => {
    Attribute { name: "a{index}", size: if index < 2 { 3 } else { 2 }, alignment: 1, bytes: [] }
  })

  mesh = Mesh { vertex_count: 0, attributes, triangles: [] }
  passes = [Pass { name: "p", reads: attributes.map(attribute => attribute.name) }]
  limits = Limits { ..roomy, max_bindings: 2, max_stride: 7 }
  expect plan(mesh, passes, limits, max_steps: 2) fails :out_of_steps(2)
  expect plan(mesh, passes, limits).buffers.map(buffer => Int(buffer.stride)) == [7, 7]
}

// Each pass reads about one attribute in `rarity`, and the mesh has a single vertex.
fn sparse_case(
  attribute_count: Size,
  pass_count: Size,
  rarity: Int,
  edit rng: random.Rng,
) -> (Mesh, List<Pass>) {
  mesh = drawn.float_point(attribute_count, edit rng)
  names = mesh.attributes.map(attribute => attribute.name)
  passes = List.filled_by(pass_count, index => {
    Pass {
      name: "p{index}",
      reads: names.filter(_ => rng.below(rarity) == 0),
      draws: u32(1 + rng.below(4)),
    }
  })

  (mesh, passes)
}

test "a mesh that fits in one buffer gets a plan, though the search meets only dead ends" {
  var rng = random.new(76)
  (mesh, passes) = sparse_case(80, 40, 10, edit rng)
  limits = Limits { max_bindings: 4, max_stride: 2048, stride_alignment: 4, offset_alignment: 4 }
  expect mesh.attributes.sum(attribute => Int(attribute.size)) <= limits.max_stride
  expect is_within_limits(plan(mesh, passes, limits), mesh, limits)
}

test "a mesh that packs loosely into the buffers that any pass may bind needs no steps" (
  seed: u32,
) {
  var rng = random.new(seed)
  (mesh, passes) = sparse_case(1 + rng.below(40), 1 + rng.below(20), 1 + rng.below(8), edit rng)
  total = mesh.attributes.sum(attribute => Int(attribute.size))
  count = 1 + rng.below(4)

  // No attribute is over 16 bytes, so a buffer can't refuse one until it has its share of them all.
  limits = Limits {
    max_bindings: u32(count),
    max_stride: u32(total.ceil_div(count) + 16),
    stride_alignment: 4,
    offset_alignment: 4,
    max_buffers: if rng.below(2) == 0 { u32(count) } else { none },
  }

  expect is_within_limits(plan(mesh, passes, limits, max_steps: each(0, 1000)), mesh, limits)
}
