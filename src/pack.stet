// Copies attribute values into an interleaved buffer.

import ./inputs { Attribute }
import ./layout { Layout }
import ./sizes

// A buffer is filled one field at a time, in blocks that are small enough to stay in the cache.
const block_vertices = 512

// Returns a buffer whose vertices are copies of `sources`, with zeros for padding.
pub fn interleave(attributes: [Attribute], layout: Layout, sources: [u32]) -> List<u8> {
  var bytes = List.filled(sources.size * layout.stride, u8(0))
  for start in 0..sources.size by block_vertices {
    end = min(start + block_vertices, sources.size)
    for field in layout.fields {
      attribute = attributes[field.attribute]
      sizes.specialize(attribute.size, size => {
        for vertex in start..end {
          at = vertex * layout.stride + field.offset
          bytes[at..at + size].copy_from(attribute.bytes.chunk(sources[vertex], size))
        }
      })
    }
  }

  bytes
}
