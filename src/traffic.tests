fn draw_traffic(triangles: [u32], strides: [Size], line_size: Int) -> Int? {
  bindings = strides.map(stride => Binding { buffer: 0, stride, fields: [] })
  of_draw(runs_of(triangles, 256), bindings, 256, line_size, proof_only(copy triangles))
}

test "used vertices are gathered into runs, whatever their order" {
  expect runs_of([5, 0, 1, 5, 3, 6], 7)
    == [Run { start: 0, end: 2 }, Run { start: 3, end: 4 }, Run { start: 5, end: 7 }]
  expect runs_of([], 7) == []
}

test draw_traffic {
  [0, 1, 2, 2, 1, 3], [4], 8 => 16
  [0, 1, 2, 2, 1, 5], [4], 8 => 24
  [0, 2, 4], [4], 64         => 64
  [0, 2, 4], [4, 4], 64      => 128
  [1, 1, 1], [12], 8         => 16
  [0, 0, 0], [], 8           => 0
  [], [4], 8                 => 0
}

test "traffic that an Int can't count is none" {
  expect draw_traffic([0, 1, 2], [4], 1 << 62) == 1 << 62
  expect draw_traffic([0, 1, 2], [4, 4], 1 << 62) is none
  expect draw_traffic([0, 1, 255], [1 << 56], 1) is none
}

test "a draw touches the line of every byte of every vertex that it uses" (
  indexes: List<u8>,
  width: u8,
  bits: u8,
) {
  stride = 1 + Int(width % 40)
  line_size = 1 << Int(bits % 8)
  var lines = Set<Int>()
  for index in indexes {
    for byte in 0..stride { lines.add((Int(index) * stride + byte) / line_size) }
  }

  expect draw_traffic(indexes.map(index => u32(index)), [stride], line_size)
    == lines.size * line_size
}
