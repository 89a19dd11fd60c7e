// Tests `plan_compact` on examples. compact_model.tests has the drawn cases.

import vertexstreams {
  Attribute, CompactPlan, Limits, Mesh, Pass, PassPlace, PassSet, plan, plan_compact,
}
import ./samples { attribute, color, corner_numbers, device, shadow, square, triangle_with, words }

fn members(planned: CompactPlan) -> List<List<Size>> { planned.sets.map(set => set.members) }

fn strides(planned: CompactPlan) -> List<List<Size>> {
  planned.sets.map(set => set.buffers.map(buffer => buffer.stride))
}

fn traffics(planned: CompactPlan) -> List<Int> { planned.passes.map(place => place.traffic) }

test "with room for it, the shadow pass gets its own compact copy" {
  planned = plan_compact(square(), [shadow, color], device, budget: 64, line_size: 8)
  expect members(planned) == [[0], [1]] and strides(planned) == [[4], [8]]
  expect planned.sets.map(set => set.sources) == [[0, 1, 2, 5], [0, 1, 2, 3, 4, 5]]
  expect planned.sets[0].buffers[0].bytes == words([1, 2, 3, 4])
  expect planned.sets[0].passes[0].triangles == [0, 1, 2, 2, 1, 3]
  expect planned.passes
    == [PassPlace { set: 0, index: 0, traffic: 16 }, PassPlace { set: 1, index: 0, traffic: 48 }]
  expect planned.size == 64 and planned.total_traffic == 112 and planned.is_complete
}

test "without room, the passes share the buffers that plan gives" {
  planned = plan_compact(square(), [shadow, color], device, budget: each(63, 48), line_size: 8)
  plain = plan(square(), [shadow, color], device)
  expect planned.sets == [
    PassSet {
      members: [0, 1],
      buffers: plain.buffers,
      passes: plain.passes,
      sources: plain.sources,
    },
  ]
  expect strides(planned) == [[4, 4]] and planned.sets[0].passes[0].triangles == [0, 1, 2, 2, 1, 5]
  expect traffics(planned) == [24, 48] and planned.size == 48 and planned.total_traffic == 144
}

test "a budget that's too small is refused with the smallest that would do" {
  budget = each(47, 0, -1)
  expect plan_compact(square(), [shadow, color], device, budget, line_size: 8) fails :over_budget(
    48
  )
}

test "lines are 64 bytes unless given, and then one buffer beats two" {
  planned = plan_compact(square(), [shadow, color], device, budget: 1000)
  expect strides(planned) == [[8]] and traffics(planned) == [64, 64]
  expect planned.size == 48 and planned.total_traffic == 320
}

test "with lines of one byte, a pass's traffic is the bytes that it fetches" {
  planned = plan_compact(square(), [shadow, color], device, budget: 1000, line_size: 1)
  expect strides(planned) == [[4, 4]] and traffics(planned) == [16, 48]
  expect planned.sets[0].passes.map(pass => pass.fetched_bytes()) == [16, 48]
  expect planned.size == 48 and planned.total_traffic == 112
}

test "a pass with no draws has a traffic, which doesn't count toward the total" {
  idle = Pass { ..shadow, draws: 0 }
  planned = plan_compact(square(), [idle, color], device, budget: 1000, line_size: 8)
  expect strides(planned) == [[8]] and traffics(planned) == [32, 48]
  expect planned.size == 48 and planned.total_traffic == 48 and planned.is_complete
}

test "a set gives up a buffer if the mesh may have too few" {
  (max_buffers, second, expected, total): (u32?, List<Size>, List<Int>, Int) =
    each((none, [8, 4], [16, 48, 72], 184), (2, [12], [16, 72, 72], 208))
  var mesh = square()
  mesh.attributes.push(attribute("uv", [1, 2, 3, 4, 5, 6]))
  passes = [
    shadow,
    Pass { name: "depth", reads: ["position", "uv"] },
    Pass { name: "color", reads: ["position", "shade", "uv"] },
  ]

  planned = plan_compact(mesh, passes, Limits { ..device, max_buffers }, budget: 1000, line_size: 8)
  expect members(planned) == [[0], [1, 2]] and strides(planned) == [[4], second]
  expect traffics(planned) == expected and planned.size == 88 and planned.total_traffic == total
}

// Two passes that can't share a layout on a device that binds one buffer of 8 bytes.
fn overlapping() -> (Mesh, List<Pass>, Limits) {
  attributes: List<Attribute> = ["a", "b", "c"].map(name => attribute(name, [1, 2, 3]))
  (
    triangle_with(attributes),
    [Pass { name: "first", reads: ["a", "b"] }, Pass { name: "second", reads: ["b", "c"] }],
    Limits { ..device, max_bindings: 1, max_stride: 8 },
  )
}

test "separate sets can fit a device that one plan can't" {
  (mesh, passes, limits) = overlapping()
  expect plan(mesh, passes, limits) fails :no_layout_fits

  planned = plan_compact(mesh, passes, limits, budget: 1000, line_size: 8)
  expect strides(planned) == [[8], [8]] and planned.size == 48 and planned.total_traffic == 48
  expect plan_compact(mesh, passes, limits, budget: 47, line_size: 8) fails :over_budget(48)

  single = Limits { ..limits, max_buffers: 1 }
  expect plan_compact(mesh, passes, single, budget: 1000, line_size: 8) fails :no_layout_fits
}

test "with seven passes, those that read the same stay together and the search isn't complete" {
  passes = List.filled(6, color) + [shadow]
  planned = plan_compact(square(), passes, device, budget: 1000, line_size: 8)
  expect members(planned) == [[0, 1, 2, 3, 4, 5], [6]]
  expect planned.size == 64 and planned.total_traffic == 352 and not planned.is_complete
}

// Returns the passes with one more among them.
fn with_pass_at(at: Size, pass: Pass, others: [Pass]) -> List<Pass> {
  others[..at] + [pass] + others[at..]
}

test "seven passes get a plan in any order" {
  (mesh, two, limits) = overlapping()
  five = List.filled(5, Pass { name: "third", reads: ["b"] })
  passes = with_pass_at(each(0..7), two[1], with_pass_at(each(0..6), two[0], five))
  planned = plan_compact(mesh, passes, limits, budget: 1_000_000_000)
  expect strides(planned) == [[8], [8]]
  expect planned.size == 48 and planned.total_traffic == 448 and not planned.is_complete
}

test "a shadow pass gets its own set wherever it's listed among six color passes" {
  at = each(0..7)
  passes = with_pass_at(at, Pass { ..shadow, draws: 1 }, List.filled(6, color))
  planned = plan_compact(square(), passes, device, budget: 1_000_000_000, line_size: 8)
  expect planned.sets.size == 2 and members(planned).has([at]) and traffics(planned)[at] == 16
  expect planned.size == 64 and planned.total_traffic == 304
}

test "of seven families with equal draws, the one that reads the fewest bytes may have its own set" {
  var mesh = square(), others = List<Pass>()
  for index in 0..6 {
    mesh.attributes.push(attribute("a{index}", [1, 2, 3, 4, 5, 6]))
    others.push(Pass { name: "p{index}", reads: ["position", "a{index}"] })
  }

  at = each(0..7)
  passes = with_pass_at(at, Pass { ..shadow, draws: 1 }, others)
  planned = plan_compact(mesh, passes, device, budget: 1_000_000_000, line_size: 8)
  expect planned.sets.size == 2 and members(planned).has([at])
  expect planned.size == 184 and planned.total_traffic == 304
}

test "in a tie between families, each attribute counts once and without padding" {
  wide = ["a", "b", "c", "d", "e", "z"].map(name => corner_numbers(name, 4, 4))
  narrow = ["x", "y"].map(name => Attribute { name, size: 1, alignment: 1, bytes: [0, 0, 0] })
  var passes = ["a", "b", "c", "d"].map(name => Pass { name, reads: [name], draws: 2 }) + [
    Pass { name: "loser", reads: ["z"] },
    Pass { name: "winner", reads: ["x", "y", "x", "y", "x"] },
    Pass { name: "idle", reads: ["e"], draws: 0 },
  ]

  (is_reversed, winner): (Bool, Size) = each((false, 5), (true, 1))
  if is_reversed { passes.reverse() }
  planned = plan_compact(triangle_with(wide + narrow), passes, device, budget: 1000, line_size: 4)
  expect planned.sets.size == 2 and members(planned).has([winner])
  expect traffics(planned)[winner] == 8 and planned.size == 80 and planned.total_traffic == 116
}

test "a search that ran out of steps isn't complete" {
  expect not plan_compact(square(), [shadow, color], device, budget: 1000, max_steps: 0).is_complete
}

test "a layout that too many passes hide isn't said to be impossible" {
  // The last two passes are the least drawn, so they stay together. They can't share a layout.
  (mesh, two, limits) = overlapping()
  reads: List<List<Text>> = [[], ["a"], ["b"], ["c"], ["a", "c"]]
  passes = reads.map(names => Pass { name: "busy", reads: names, draws: 2 }) + two
  expect plan_compact(mesh, passes, limits, budget: 1000) fails :no_layout_found
  expect plan_compact(mesh, passes[1..], limits, budget: 1000).is_complete
}

test "a layout that there are no steps to find isn't said to be impossible" {
  attributes = List.filled_by(6, index => {
    Attribute { name: "a{index}", size: if index < 2 { 12 } else { 8 }, alignment: 4, bytes: [] }
  })

  mesh = Mesh { vertex_count: 0, attributes, triangles: [] }
  passes = [Pass { name: "p", reads: attributes.map(each => each.name) }]
  limits = Limits { ..device, max_bindings: 2, max_stride: 28 }
  expect plan_compact(mesh, passes, limits, budget: 0, max_steps: 2) fails :no_layout_found
  expect strides(plan_compact(mesh, passes, limits, budget: 0)) == [[28, 28]]
}

test "buffers that are too large for the budget are never filled" {
  vertices = List.filled_by(3000, vertex => u32(vertex))
  mesh = Mesh { vertex_count: 3000, attributes: [attribute("a", vertices)], triangles: vertices }
  limits = Limits { ..device, max_stride: 1 << 31, stride_alignment: 1 << 31 }
  passes = [Pass { name: "p", reads: ["a"] }]
  expect plan_compact(mesh, passes, limits, budget: 1_000_000, line_size: 8) fails :over_budget(
    6_442_450_944_000
  )
}

test "no passes need no sets" {
  expect plan_compact(square(), [], device, budget: 0, line_size: 8)
    == CompactPlan { sets: [], passes: [], size: 0, total_traffic: 0, is_complete: true }
}

test "even no passes are over a negative budget" {
  mesh = each(square(), Mesh { ..square(), triangles: [] })
  expect plan_compact(mesh, [], device, budget: -1) fails :over_budget(0)
}

test "a mesh with no triangles needs no budget" {
  planned = plan_compact(Mesh { ..square(), triangles: [] }, [shadow, color], device, budget: 0)
  expect strides(planned) == [[8]] and planned.sets[0].buffers[0].bytes.is_empty()
  expect traffics(planned) == [0, 0] and planned.total_traffic == 0
  expect planned.size == 0 and planned.is_complete
}

test "a line size has to be a power of two" {
  line_size = each(0, 48, -8, Int.min_value())
  expect plan_compact(square(), [shadow, color], device, 1000, line_size) fails :bad_line_size(
    line_size
  )
}

test "a refusal says what's wrong" {
  (reason, words) = each(
    (vertexstreams.Problem.over_budget(48), "at least 48 bytes"),
    (vertexstreams.Problem.bad_line_size(48), "line size of 48"),
    (vertexstreams.Problem.no_layout_found, "no layout was found"),
  )

  expect reason.text().contains(words)
}

test "malformed input is refused as plan refuses it" {
  mesh = Mesh { ..square(), triangles: [0, 1, 6] }
  expect plan_compact(mesh, [], device, budget: 0, line_size: 0) fails :missing_vertex(2)
  expect plan_compact(
    square(),
    [Pass { name: "p", reads: ["uv"] }],
    device,
    budget: 0,
  ) fails :unknown_attribute("p", "uv")
  expect plan_compact(
    square(),
    [],
    Limits { ..device, stride_alignment: 3 },
    budget: 0,
  ) fails :bad_alignment(3)
}

test "numbers that are too large to count are refused" {
  busy = [shadow, color].map(pass => Pass { ..pass, draws: u32.max_value() })
  wide = Limits { ..device, max_stride: 1 << 31, stride_alignment: 1 << 31 }
  expect plan_compact(square(), busy, wide, budget: 1000) fails :too_many_bytes
  expect plan_compact(
    square(),
    busy,
    device,
    budget: 1000,
    line_size: 1 << 31,
  ) fails :too_many_bytes
  expect plan_compact(
    square(),
    [shadow],
    device,
    budget: 1000,
    line_size: 1 << 61,
  ) fails :too_many_bytes
  expect plan_compact(square(), [shadow], device, budget: 1000, line_size: 1 << 60).total_traffic
    == 1 << 62
}
