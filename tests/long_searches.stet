// Cases on which `plan_compact` would search for minutes if its steps weren't rationed. Each mesh
// is one triangle.

import random
import vertexstreams { Attribute, CompactPlan, Limits, Mesh, Pass, Plan }
import ./samples { corner_numbers, device, float_triangle, triangle, triangle_with }

pub const ample_budget = 1_000_000_000

pub const tight_packer = Limits { ..device, max_bindings: 16, offset_alignment: 1 }

pub data Case { title: Text, mesh: Mesh, passes: List<Pass>, limits: Limits }

pub fn Case.plan(self) -> Plan { vertexstreams.plan(@mesh, @passes, @limits) }

pub fn Case.plan_compact(self, budget: Int = ample_budget, max_steps: Size? = none) -> CompactPlan {
  vertexstreams.plan_compact(@mesh, @passes, @limits, budget, line_size: 64, max_steps)
}

// Returns the budget that just holds a plan's buffers.
pub fn size_of(plan: Plan) -> Int { plan.buffers.sum(buffer => Int(buffer.bytes.size)) }

pub fn drawn_cases() -> List<Case> {
  var rng = random.new(1)
  [3, 5, 6, 6, 7, 12, 30, 60].map(pass_count => drawn_case(pass_count, edit rng))
}

// Small formats and random reads make many of the searches run out of steps.
fn drawn_case(pass_count: Size, edit rng: random.Rng) -> Case {
  mesh = triangle(List.filled_by(10 + rng.below(50), _ => {
    alignment = 1 << rng.below(3)
    (u32(alignment * (1 + rng.below(4))), u32(alignment))
  }))

  passes = List.filled_by(pass_count, index => {
    reads = mesh.attributes.filter(_ => rng.below(2) == 0).map(each => each.name)
    Pass { name: "p{index}", reads, draws: u32(1 + rng.below(4)) }
  })

  limits = Limits {
    ..device,
    max_bindings: u32(2 + rng.below(15)),
    stride_alignment: u32(4 << rng.below(3)),
    offset_alignment: u32(1 << rng.below(3)),
  }

  title = "{mesh.attributes.size} drawn attributes in {pass_count} passes"
  Case { title, mesh, passes, limits }
}

pub fn fighter(morph_count: Size, limits: Limits) -> Case {
  var attributes: List<Attribute> = [
    corner_numbers("position", 6, 2),
    corner_numbers("joints", 4, 1),
    corner_numbers("weights", 4, 1),
    corner_numbers("normal", 3, 1),
    corner_numbers("tangent", 4, 1),
    corner_numbers("uv", 4, 2),
    corner_numbers("uv2", 4, 2),
    corner_numbers("color", 3, 1),
    corner_numbers("damage", 1, 1),
  ]

  var skinned: List<Text> = ["position", "joints", "weights"], normals: List<Text> = ["normal"]
  for morph in 0..morph_count {
    attributes.extend([corner_numbers("move{morph}", 6, 2), corner_numbers("turn{morph}", 3, 1)])
    skinned.push("move{morph}")
    normals.push("turn{morph}")
  }

  lit = skinned + normals
  passes: List<Pass> = [
    Pass { name: "shadow", reads: skinned, draws: 4 },
    Pass { name: "cutout", reads: skinned + ["uv"] },
    Pass { name: "outline", reads: lit },
    Pass { name: "reflection", reads: lit + ["uv", "color"] },
    Pass { name: "decals", reads: lit + ["uv2", "damage"] },
    Pass { name: "color", reads: lit + ["tangent", "uv", "uv2", "color", "damage"] },
  ]

  Case {
    title: "a fighter with {morph_count} morphs",
    mesh: triangle_with(attributes),
    passes,
    limits,
  }
}

pub fn hashed_reads(attribute_count: Size, pass_count: Size) -> Case {
  mesh = float_triangle(attribute_count)
  passes = List.filled_by(pass_count, index => {
    var reads = List<Text>()
    for at, each in mesh.attributes {
      if (((index + 1) * 2_654_435_761) >> (8 + at)) & 1 == 1 { reads.push(each.name) }
    }

    Pass { name: "p{index}", reads }
  })

  title = "{attribute_count} attributes in {pass_count} passes"
  Case { title, mesh, passes, limits: device }
}
