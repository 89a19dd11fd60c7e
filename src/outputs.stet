// What the planner returns.

import ./layout { Field }

pub data Plan {
  buffers: List<Buffer>,
  passes: List<PassPlan>,  // In the order that the passes were given.
  sources: List<u32>,      // For each stored vertex, the mesh's vertex that it was copied from.
  is_optimal: Bool,        // False if `max_steps` ran out, so that a better layout may exist.
}

pub data Buffer {
  stride: Size,
  fields: List<Field>,
  bytes: List<u8>,  // One stride for each stored vertex.
}

// All that's needed to draw one pass.
pub data PassPlan {
  name: Text,
  bindings: List<Binding>,  // A binding's position in this list is its slot.
  triangles: List<u32>,     // The mesh's triangles in their order, as indexes of stored vertices.
  vertex_count: Size,       // How many different vertices the triangles use.
}

pub data Binding {
  buffer: Size,  // An index into the plan's buffers.
  stride: Size,
  fields: List<Field>,  // Only those that the pass reads.
}

// Returns the bytes that one draw fetches, counting each of its vertices once.
pub fn PassPlan.fetched_bytes(self) -> Int {
  @vertex_count * @bindings.sum(binding => binding.stride)
}
