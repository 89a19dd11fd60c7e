import ./layout { Field }

test "a buffer, worked by hand" {
  attributes = [
    Attribute { name: "shade", size: 1, alignment: 1, bytes: [7, 8, 9] },
    Attribute { name: "height", size: 2, alignment: 2, bytes: [1, 2, 3, 4, 5, 6] },
  ]

  fields = [Field { attribute: 1, offset: 0 }, Field { attribute: 0, offset: 2 }]
  expect interleave(attributes, Layout { stride: 4, fields }, [2, 0]) == [5, 6, 9, 0, 1, 2, 7, 0]
}

test "it matches a plain version for each size of value, at the edges of a block" {
  size = each(1, 4, 6, 8, 12, 16, 20)
  count = each(0, block_vertices - 1, block_vertices, 2 * block_vertices + 1)
  bytes = List.filled_by(count * size, at => u8(1 + at % 251))
  sources = List.filled_by(count, vertex => u32(count - 1 - vertex))

  var expected = List<u8>()
  for source in sources {
    expected.push(0)
    for at in 0..size { expected.push(bytes[source * size + at]) }
    expected.extend([0, 0])
  }

  attribute = Attribute { name: "", size: u32(size), alignment: 1, bytes }
  arranged = Layout { stride: size + 3, fields: [Field { attribute: 0, offset: 1 }] }
  expect interleave([attribute], arranged, sources) == expected
}
