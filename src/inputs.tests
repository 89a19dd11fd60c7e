fn triangle() -> Mesh {
  Mesh {
    vertex_count: 3,
    attributes: [
      Attribute { name: "position", size: 2, alignment: 2, bytes: [1, 2, 3, 4, 5, 6] },
      Attribute { name: "color", size: 1, alignment: 1, bytes: [7, 8, 9] },
    ],
    triangles: [0, 1, 2],
  }
}

test "a well-formed mesh is accepted, even if it's empty" {
  check_mesh(triangle())
  check_mesh(Mesh { vertex_count: 0, attributes: [], triangles: [] })
}

test "a count of vertices has to be backed by data" {
  mesh = Mesh { vertex_count: u32.max_value(), attributes: [], triangles: [0, 1, 2] }
  expect check_mesh(mesh) fails :no_attributes
}

test "two attributes can't share a name" {
  var mesh = triangle()
  mesh.attributes[1].name = "position"
  expect check_mesh(mesh) fails :duplicate_attribute("position")
}

test "an attribute is a whole number of components" {
  var mesh = triangle()
  (size, alignment) = each((0, 1), (2, 0), (3, 3), (2, 4), (6, 4))
  mesh.attributes[0].size = u32(size)
  mesh.attributes[0].alignment = u32(alignment)
  expect check_mesh(mesh) fails :bad_format("position")
}

test "an attribute has one value for each vertex" {
  var mesh = triangle()
  mesh.attributes[0].bytes = List.filled(each(0, 5, 7, 8), u8(0))
  expect check_mesh(mesh) fails :wrong_byte_count("position")
}

test "the largest count and size don't overflow" {
  var mesh = triangle()
  mesh.vertex_count = u32.max_value()
  mesh.attributes[0].size = u32.max_value() - 1
  expect check_mesh(mesh) fails :wrong_byte_count("position")
}

test "a triangle has three corners, at vertices that exist" {
  expect check_mesh(Mesh { ..triangle(), triangles: [0, 1] }) fails :incomplete_triangle
  expect check_mesh(Mesh { ..triangle(), triangles: [0, 3, 2] }) fails :missing_vertex(1)
}

test "a device's alignments are powers of two" {
  limits = Limits { max_bindings: 2, max_stride: 64, stride_alignment: 4, offset_alignment: 1 }
  check_limits(limits)
  expect check_limits(Limits { ..limits, stride_alignment: 0 }) fails :bad_alignment(0)
  expect check_limits(Limits { ..limits, offset_alignment: 12 }) fails :bad_alignment(12)
}

test "a pass may name its attributes in any order, and more than once" {
  pass = Pass { name: "main", reads: ["color", "position", "color"] }
  expect resolve_reads(pass, triangle().attributes) == [0, 1]
}

test "a pass can't read an attribute that the mesh lacks" {
  pass = Pass { name: "main", reads: ["position", "normal"] }
  expect resolve_reads(pass, triangle().attributes) fails :unknown_attribute("main", "normal")
}
