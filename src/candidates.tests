const device = Limits { max_bindings: 8, max_stride: 64, stride_alignment: 1, offset_alignment: 1 }

// A square, whose shadow pass reads the position and whose color pass reads the shade too.
fn for_square(members: [Size], limits: Limits, max_steps: Size = 1000) -> Candidates {
  attributes = [
    inputs.Attribute { name: "position", size: 1, alignment: 1, bytes: [1, 2, 3, 3, 2, 4] },
    inputs.Attribute { name: "shade", size: 1, alignment: 1, bytes: [7, 7, 7, 9, 9, 9] },
  ]

  mesh = Mesh { vertex_count: 6, attributes, triangles: [0, 1, 2, 3, 4, 5] }
  passes = [
    Pass { name: "shadow", reads: ["position"], draws: 4 },
    Pass { name: "color", reads: ["position", "shade"] },
  ]

  reads = inputs.check(mesh, passes, limits)
  allowance = Allowance.new(max_steps, reads, limits)
  request = Request { mesh, passes, reads, limits, line_size: 2, allowance }
  for_set(members, request, Classes.new(mesh, [request.reads_of(members)]))
}

fn prices(found: Candidates) -> List<(Int, Int, List<Int>, Int)> {
  found.list.map(
    each => (Int(each.outline.layouts.size), each.size, each.traffics, each.total_traffic)
  )
}

test "a set is priced with the device's limits, and then with fewer buffers" {
  found = for_square([0, 1], device)
  expect prices(found) == [(2, 12, [6, 12], 36), (1, 12, [8, 12], 44)] and found.is_complete
  expect prices(for_square([0, 1], Limits { ..device, max_buffers: 1 })) == [(1, 12, [8, 12], 44)]
}

test "a set stores only the vertices that its own passes tell apart" {
  expect prices(for_square([0], device)) == [(1, 4, [4], 16)]
}

test "a layout that several limits give is listed once" {
  expect prices(for_square([1], device)) == [(1, 12, [12], 12)]
}

test "a set that can't fit has no candidates" {
  found = for_square([1], Limits { ..device, max_bindings: 1, max_stride: 1 })
  expect found.list.is_empty() and found.is_complete
}

test "a search that runs out of steps is reported" {
  expect not for_square([0, 1], device, max_steps: 0).is_complete
}

test "no limit is tried that the attributes or the bindings couldn't reach" {
  reads: List<List<Size>> = [[0, 1, 2], [2, 3, 4]]
  expect buffer_limits(reads, device) == [none, 4, 3, 2, 1]
  expect buffer_limits(reads, Limits { ..device, max_bindings: 2 }) == [none, 3, 2, 1]
  expect buffer_limits(reads, Limits { ..device, max_buffers: 3 }) == [3, 2, 1]
  expect buffer_limits([[]], device) == [none]
}
