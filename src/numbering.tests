test "vertices are stored in the order of their first use, and unused ones aren't" {
  expect choose_sources([4, 2, 0, 0, 2, 3], [0, 1, 2, 3, 4]) == [4, 2, 0, 3]
  expect choose_sources([2, 1, 0, 0, 1, 2], [0, 1, 2]) == [2, 1, 0]
  expect choose_sources([], [0, 1]) == []
}

test "a class is stored once, even if no triangle uses its leader" {
  expect choose_sources([3, 1, 2], [0, 1, 0, 0]) == [3, 1]
}

test "a pass refers to the first stored vertex of each of its classes" {
  // Vertices 0 and 4 look the same to this pass.
  list = renumber([4, 2, 0, 0, 2, 3], sources: [4, 2, 0, 3], leaders: [0, 1, 2, 3, 0])
  expect list == TriangleList { indexes: [0, 1, 0, 0, 1, 3], vertex_count: 3 }
}

test "classes that are found together merge each list of passes as if it were alone" {
  attributes = [
    inputs.Attribute { name: "a", size: 1, alignment: 1, bytes: [1, 1, 1, 2] },
    inputs.Attribute { name: "b", size: 1, alignment: 1, bytes: [1, 1, 2, 2] },
  ]

  mesh = Mesh { vertex_count: 4, attributes, triangles: [0, 1, 2, 2, 1, 3] }
  classes = Classes.new(mesh, [[[0]], [[1]], [[0], [1]]])
  expect classes.merge(mesh, [[0]]).sources == [0, 3]
  expect classes.merge(mesh, [[1]]).sources == [0, 2]
  expect classes.merge(mesh, [[0], [1]]) == Merged {
    sources: [0, 2, 3],
    lists: [
      TriangleList { indexes: [0, 0, 0, 0, 0, 2], vertex_count: 2 },
      TriangleList { indexes: [0, 0, 1, 1, 0, 1], vertex_count: 2 },
    ],
  }
}
