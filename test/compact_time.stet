// Checks that `plan_compact` takes seconds at most when it's given no step limit, and still does as
// well as `plan`.

import random
import tasks
import vertexstreams { Attribute, Limits, Mesh, Pass, PassPlan }
import ../tests/samples { corner_numbers, device, float_triangle, triangle, triangle_with }

// This counts CPU time, since other scripts run at the same time.
const time_limit = 5s

const ample = 1_000_000_000

const tight_packer = Limits { ..device, max_bindings: 16, offset_alignment: 1 }

data Case { title: Text, mesh: Mesh, passes: List<Pass>, limits: Limits }

// A result's total traffic and its size.
type Cost = (Int, Int)

data WrongResult { title: Text, reason: Text }

fn main() {
  var rng = random.new(1)
  for pass_count in [3, 5, 6, 6, 7, 12, 30, 60] {
    case = drawn_case(pass_count, edit rng)
    _ = timed_cost(case, ample)
    (traffic, size) = cost_of_plan(case)
    check_cost(case, at_most: (traffic, size), budget: size)
  }

  check_cost(fighter(morph_count: 16, tight_packer), at_most: (4032, 1392))
  check_cost(fighter(morph_count: 8, tight_packer), at_most: (2368, 612))
  _ = timed_cost(hashed_reads(attribute_count: 16, pass_count: 100), ample)

  check_exactly(fighter(morph_count: 0, tight_packer), none, (768, 168), is_complete: true)
  check_exactly(fighter(morph_count: 16, tight_packer), 0, (4032, 1896), is_complete: false)
}

fn check_exactly(case: Case, max_steps: Size?, cost: Cost, is_complete: Bool) {
  plan = vertexstreams.plan_compact(case.mesh, case.passes, case.limits, ample, 64, max_steps)
  if (plan.total_traffic, plan.size) != cost or plan.is_complete != is_complete {
    fail WrongResult { title: case.title, reason: "it has another result" }
  }
}

fn check_cost(case: Case, at_most: Cost, budget: Int = ample) {
  if timed_cost(case, budget) > at_most {
    fail WrongResult { title: case.title, reason: "it costs more" }
  }
}

fn timed_cost(case: Case, budget: Int) -> Cost {
  start = Clock.monotonic()
  cost = tasks.isolated(limits: tasks.Limits { cpu: :total(time_limit) }, () => {
    plan = vertexstreams.plan_compact(case.mesh, case.passes, case.limits, budget)
    (plan.total_traffic, plan.size)
  }) catch tasks.StopReport(_) {
    fail WrongResult { title: case.title, reason: "it took over {time_limit}" }
  }

  Console.print("{case.title}: traffic {cost.0}, size {cost.1}, in {Clock.monotonic() - start}")
  cost
}

fn cost_of_plan(case: Case) -> Cost {
  plan = vertexstreams.plan(case.mesh, case.passes, case.limits)
  var traffic = 0
  for at, pass in plan.passes { traffic += case.passes[at].draws * traffic_of(pass) }
  (traffic, plan.buffers.sum(buffer => Int(buffer.bytes.size)))
}

// A pass uses all of a triangle's vertices, so it touches every line of the buffers that it binds.
fn traffic_of(pass: PassPlan) -> Int {
  pass.bindings.sum(binding => (3 * binding.stride).round_up(64))
}

// Small formats and random reads make many of the searches run out of steps.
fn drawn_case(pass_count: Size, edit rng: random.Rng) -> Case {
  mesh = triangle(List.filled_by(10 + rng.below(50), _ => {
    alignment = 1 << rng.below(3)
    (u32(alignment * (1 + rng.below(4))), u32(alignment))
  }))

  passes = List.filled_by(pass_count, index => {
    reads = mesh.attributes.filter(_ => rng.below(2) == 0).map(each => each.name)
    Pass { name: "p{index}", reads, draws: u32(1 + rng.below(4)) }
  })

  limits = Limits {
    ..device,
    max_bindings: u32(2 + rng.below(15)),
    stride_alignment: u32(4 << rng.below(3)),
    offset_alignment: u32(1 << rng.below(3)),
  }

  title = "{mesh.attributes.size} drawn attributes in {pass_count} passes"
  Case { title, mesh, passes, limits }
}

fn fighter(morph_count: Size, limits: Limits) -> Case {
  var attributes: List<Attribute> = [
    corner_numbers("position", 6, 2),
    corner_numbers("joints", 4, 1),
    corner_numbers("weights", 4, 1),
    corner_numbers("normal", 3, 1),
    corner_numbers("tangent", 4, 1),
    corner_numbers("uv", 4, 2),
    corner_numbers("uv2", 4, 2),
    corner_numbers("color", 3, 1),
    corner_numbers("damage", 1, 1),
  ]

  var skinned: List<Text> = ["position", "joints", "weights"], normals: List<Text> = ["normal"]
  for morph in 0..morph_count {
    attributes.extend([corner_numbers("move{morph}", 6, 2), corner_numbers("turn{morph}", 3, 1)])
    skinned.push("move{morph}")
    normals.push("turn{morph}")
  }

  lit = skinned + normals
  passes: List<Pass> = [
    Pass { name: "shadow", reads: skinned, draws: 4 },
    Pass { name: "cutout", reads: skinned + ["uv"] },
    Pass { name: "outline", reads: lit },
    Pass { name: "reflection", reads: lit + ["uv", "color"] },
    Pass { name: "decals", reads: lit + ["uv2", "damage"] },
    Pass { name: "color", reads: lit + ["tangent", "uv", "uv2", "color", "damage"] },
  ]

  Case {
    title: "a fighter with {morph_count} morphs",
    mesh: triangle_with(attributes),
    passes,
    limits,
  }
}

fn hashed_reads(attribute_count: Size, pass_count: Size) -> Case {
  mesh = float_triangle(attribute_count)
  passes = List.filled_by(pass_count, index => {
    var reads = List<Text>()
    for at, each in mesh.attributes {
      if (((index + 1) * 2_654_435_761) >> (8 + at)) & 1 == 1 { reads.push(each.name) }
    }

    Pass { name: "p{index}", reads }
  })

  title = "{attribute_count} attributes in {pass_count} passes"
  Case { title, mesh, passes, limits: device }
}
