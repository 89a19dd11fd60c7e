// Checks what `plan` does with no step limit, on drawn meshes that only just fit their devices.

import random
import vertexstreams { Attribute, Limits, Mesh, Pass, Plan }
import ../tests/drawn

const case_count = 40

data Case { mesh: Mesh, passes: List<Pass>, limits: Limits }
data WrongAnswer { case_number: Int }
data NoHardCase {}

fn main() {
  var rng = random.new(1), late_count = 0, refused_count = 0
  for case_number in 0..case_count {
    case = tight_case(edit rng)

    // Most are easy, and searching them in full would take minutes.
    if case_number % 20 != 0 and case.plan_in(100_000) is not none { continue }

    early = case.plan_in(10_000_000)
    expected = early else case.plan_in(100_000_000)
    if case.plan_with_no_limit() != expected { fail WrongAnswer { case_number } }
    late_count += Int(early is none and expected is not none)
    refused_count += Int(expected is none)
  }

  Console.print("of {case_count}, {late_count} were planned late and {refused_count} refused")
  if late_count == 0 or refused_count == 0 { fail NoHardCase {} }
}

// These return none if the search gave up, after the steps that it should have had.
fn Case.plan_in(self, max_steps: Size) -> Plan? {
  vertexstreams.plan(@mesh, @passes, @limits, max_steps) catch reason {
    if reason == :out_of_steps(max_steps) { return none }
    fail reason
  }
}

fn Case.plan_with_no_limit(self) -> Plan? {
  vertexstreams.plan(@mesh, @passes, @limits) catch reason {
    if reason == :out_of_steps(100_000_000) { return none }
    fail reason
  }
}

// Deals the attributes among three buffers. Each pass reads from two, and the stride is just
// enough.
fn tight_case(edit rng: random.Rng) -> Case {
  mesh = drawn.float_point(32 + rng.below(17), edit rng)
  var buffers = List.filled(3, List<Attribute>())
  for attribute in mesh.attributes { buffers[rng.below(3)].push(attribute) }
  passes = List.filled_by(4 + rng.below(4), index => {
    skipped = rng.below(3)
    bound = buffers[(skipped + 1) % 3] + buffers[(skipped + 2) % 3]
    Pass { name: "p{index}", reads: bound.filter(_ => rng.below(4) > 0).map(each => each.name) }
  })

  var max_stride = 0
  for buffer in buffers { max_stride = max(max_stride, buffer.sum(each => each.size)) }
  Case {
    mesh,
    passes,
    limits: Limits {
      max_bindings: 2,
      max_stride: u32(max_stride),
      stride_alignment: 4,
      offset_alignment: 4,
    },
  }
}
