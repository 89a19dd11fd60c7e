// Arranges attributes that are given as a size and an alignment.
fn arranged(formats: [(u32, u32)], stride_alignment: u32, offset_alignment: u32) -> Layout {
  attributes =
    formats.map(((size, alignment)) => Attribute { name: "", size, alignment, bytes: [] })
  limits = Limits { max_bindings: 1, max_stride: 2048, stride_alignment, offset_alignment }
  arrange(List.filled_by(formats.size, index => index), attributes, limits)
}

fn Layout.places(self) -> List<(Int, Int)> { @fields.map(field => (field.attribute, field.offset)) }

test "the strictest alignment goes first, which leaves no gaps" {
  layout = arranged([(1, 1), (12, 4), (1, 1), (6, 2)], 1, 1)
  expect layout.places() == [(1, 0), (3, 12), (0, 18), (2, 19)]
  expect layout.stride == 20
}

test "a device's offset alignment pads small attributes" {
  layout = arranged([(1, 1), (6, 2), (3, 1)], 1, 4)
  expect layout.places() == [(0, 0), (1, 4), (2, 12)]
  expect layout.stride == 16
}

test "the stride is padded for the device" {
  expect arranged([(12, 4)], 16, 4).stride == 16
  expect arranged([(12, 4), (4, 1)], 16, 4).stride == 16
}

test "the stride is padded so that the second vertex is aligned too" {
  expect arranged([(8, 8), (1, 1)], 1, 1).stride == 16
}
