// Plans one fighter for three devices, and prints what a renderer would upload and bind.

import vertexstreams { Field, Limits, Mesh, Pass, Plan }
import ./fighter

fn main() {
  mesh = fighter.mesh()
  passes = [
    Pass { name: "shadow", reads: ["position", "bone"], draws: 4 },
    Pass { name: "outline", reads: ["position", "bone", "normal"] },
    Pass { name: "color", reads: ["position", "bone", "normal", "uv"] },
  ]

  for max_bindings in [u32(8), 2, 1] {
    limits = Limits { max_bindings, max_stride: 2048, stride_alignment: 4, offset_alignment: 4 }
    plan = vertexstreams.plan(mesh, passes, limits)
    Console.print("A device that binds {Int(max_bindings).with_noun("buffer", "buffers")}")
    print_plan(plan, mesh)
  }
}

fn print_plan(plan: Plan, mesh: Mesh) {
  Console.print("  {plan.sources.size} of {mesh.vertex_count} vertices are stored")

  // A renderer would upload each buffer's bytes once.
  for index, buffer in plan.buffers {
    Console.print("  buffer {index}, stride {buffer.stride}: {describe(buffer.fields, mesh)}")
  }

  // It would upload each pass's `index_buffer()`, and make a pipeline from its bindings.
  for pass in plan.passes {
    buffers = pass.bindings.map(binding => binding.buffer)
    fetches = "{pass.vertex_count} vertices, {pass.fetched_bytes()} bytes a draw"
    Console.print("  {pass.name} binds {buffers}: {fetches}")
  }
}

fn describe(fields: [Field], mesh: Mesh) -> Text {
  fields.map(field => "{mesh.attributes[field.attribute].name} at {field.offset}").join(", ")
}
