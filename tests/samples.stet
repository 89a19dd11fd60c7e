// The device, passes and meshes that tests share. This isn't a .tests file, since the scripts in
// test/ import it too.

import vertexstreams { Attribute, Limits, Mesh, Pass }

pub const device = Limits {
  max_bindings: 8,
  max_stride: 2048,
  stride_alignment: 4,
  offset_alignment: 4,
}

pub const shadow = Pass { name: "shadow", reads: ["position"], draws: 4 }
pub const color = Pass { name: "color", reads: ["position", "shade"] }

pub fn words(values: [u32]) -> List<u8> {
  var bytes = List<u8>()
  for value in values { bytes.put_le32(value) }
  bytes
}

pub fn attribute(name: Str, values: [u32]) -> Attribute {
  Attribute { name, size: 4, alignment: 4, bytes: words(values) }
}

pub fn square() -> Mesh {
  Mesh {
    vertex_count: 6,
    attributes: [attribute("position", [1, 2, 3, 3, 2, 4]), attribute("shade", [7, 7, 7, 9, 9, 9])],
    triangles: [0, 1, 2, 3, 4, 5],
  }
}

// Returns an attribute for one triangle. Each byte of vertex v is v.
pub fn corner_numbers(name: Str, size: u32, alignment: u32) -> Attribute {
  Attribute { name, size, alignment, bytes: List.filled_by(3 * size, at => u8(at / size)) }
}

pub fn triangle_with(attributes: [Attribute]) -> Mesh {
  Mesh { vertex_count: 3, attributes, triangles: [0, 1, 2] }
}

// Returns one triangle, whose attributes a0, a1 and so on have these sizes and alignments.
pub fn triangle(formats: [(u32, u32)]) -> Mesh {
  triangle_with(List.filled_by(formats.size, index => {
    (size, alignment) = formats[index]
    corner_numbers("a{index}", size, alignment)
  }))
}

// Returns a `triangle` whose attributes are one, two, three and four floats in turn.
pub fn float_triangle(attribute_count: Size) -> Mesh {
  triangle(List.filled_by(attribute_count, index => (u32(4 * (1 + index % 4)), u32(4))))
}

// Returns a pass that reads these attributes of a `triangle`.
pub fn reading(indexes: [Int]) -> Pass {
  Pass { name: "p", reads: indexes.map(index => "a{index}") }
}

// Returns a mesh with a single vertex, whose attributes a0, a1 and so on have these sizes.
pub fn point(sizes: [Int]) -> Mesh {
  attributes = List.filled_by(sizes.size, index => {
    size = sizes[index]
    Attribute { name: "a{index}", size: u32(size), alignment: 4, bytes: List.filled(size, u8(0)) }
  })

  Mesh { vertex_count: 1, attributes, triangles: [0, 0, 0] }
}
