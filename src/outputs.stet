// What the planner returns.

import ./layout { Field }
import ./rules

// The largest two-byte value, which some devices take as a marker and not as a vertex.
const reserved_index = u16.max_value()

pub data Plan {
  buffers: List<Buffer>,
  passes: List<PassPlan>,  // In the order that the passes were given.
  sources: List<u32>,      // For each stored vertex, the mesh's vertex that it was copied from.
  is_optimal: Bool,        // False if `max_steps` ran out, so that a better layout may exist.
}

pub data Buffer {
  stride: Size,
  fields: List<Field>,
  bytes: List<u8>,  // One stride for each stored vertex.
}

// All that's needed to draw one pass.
pub data PassPlan {
  name: Text,
  bindings: List<Binding>,  // A binding's position in this list is its slot.
  triangles: List<u32>,     // The mesh's triangles in their order, as indexes of stored vertices.
  vertex_count: Size,       // How many different vertices the triangles use.
}

pub data Binding {
  buffer: Size,  // An index into the plan's buffers.
  stride: Size,
  fields: List<Field>,  // Only those that the pass reads.
}

// Returns the bytes that one draw fetches, counting each of its vertices once.
pub fn PassPlan.fetched_bytes(self) -> Int {
  @vertex_count * @bindings.sum(binding => binding.stride)
}

// A pass's triangle list, ready to upload.
pub data IndexBuffer {
  index_size: Size,  // The bytes in one index, which is 2 or 4.
  bytes: List<u8>,   // An unsigned index for each corner, with its lowest byte first.
}

// Returns the triangle list with two bytes to an index if they're all below 65,535, or else four.
pub fn PassPlan.index_buffer(self) -> IndexBuffer {
  claim rules.holds_the_triangles(result, @triangles)
  claim result.index_size == if every index in @triangles { index < 65_535 } { 2 } else { 4 }
  claim rules.has_no_reserved_index(result)
  claim never panics
  claim terminates

  var bytes = List<u8>()

  // `vertex_count` can't decide this. The indexes number the vertices that are stored for all the
  // passes, so a pass that uses few of them may still have a large index.
  if @triangles.all(index => index < reserved_index) {
    bytes.put_le16s(@triangles, index => u16(index))
    IndexBuffer { index_size: 2, bytes }
  } else {
    bytes.put_le32s(@triangles, index => index)
    IndexBuffer { index_size: 4, bytes }
  }
}

pub data CompactPlan {
  sets: List<PassSet>,      // In the order of their first pass.
  passes: List<PassPlace>,  // In the order that the passes were given.
  size: Int,                // The bytes in all the sets' buffers.
  total_traffic: Int,       // The sum of each pass's traffic times its draws.
  is_complete: Bool,        // False if there are over six passes, or some search ran out of steps.
}

// Passes that share their vertices. Its bindings and triangles refer to its own buffers.
pub data PassSet {
  // The indexes of its passes among those that were given, in ascending order.
  members: List<Size>,
  buffers: List<Buffer>,
  passes: List<PassPlan>,  // One for each member.
  sources: List<u32>,
}

// Where a pass's plan is, which is `sets[set].passes[index]`.
pub data PassPlace {
  set: Size,
  index: Size,
  traffic: Int,  // The bytes in the cache lines that one draw touches.
}
