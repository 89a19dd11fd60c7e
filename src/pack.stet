// Copies attribute values into an interleaved buffer.

import ./inputs { Attribute }
import ./layout { Layout }
import ./sizes

// A buffer is filled one field at a time, in blocks that are small enough to stay in the cache.
const block_vertices = 512

// Returns a buffer whose vertices are copies of `sources`, with zeros for padding.
pub fn interleave(attributes: [Attribute], arranged: Layout, sources: [u32]) -> List<u8> {
  proved require layout.are_apart(arranged.stride, arranged.fields, attributes)
  proved require sources.size * arranged.stride <= Int.max_value()
  proved require every attribute in attributes { has_values_for(attribute, sources) }
  claim result.size == sources.size * arranged.stride
  claim every field in arranged.fields {
    every vertex, source in sources {
      stored = result.chunk(vertex, arranged.stride)
      holds(stored, field.offset, attributes[field.attribute], source)
    }
  }

  claim never panics
  claim terminates

  stride = arranged.stride
  var bytes = List.filled(sources.size * stride, u8(0)), start = 0
  while start < sources.size {
    end = min(start + block_vertices, sources.size)
    for field in arranged.fields {
      strip = Strip { stride, offset: field.offset, start, end }
      fill(edit bytes, strip, attributes[field.attribute], sources)
    }

    start = end
  }

  bytes
}

pub spec fn has_values_for(attribute: Attribute, sources: [u32]) -> Bool {
  attribute.size > 0
    and every source in sources { (Int(source) + 1) * attribute.size <= attribute.bytes.size }
}

// Whether one stored vertex has a source's value at an offset.
pub spec fn holds(stored: [u8], offset: Size, attribute: Attribute, source: u32) -> Bool {
  (Int(source) + 1) * attribute.size <= attribute.bytes.size
    and offset + attribute.size <= stored.size
    and stored[offset..offset + attribute.size] == attribute.bytes.chunk(source, attribute.size)
}

// One field of the vertices from `start` to `end`.
data Strip { stride: Size, offset: Size, start: Size, end: Size }

fn fill(edit bytes: [u8], strip: Strip, attribute: Attribute, sources: [u32]) {
  proved require bytes.size == sources.size * strip.stride
  proved require strip.start <= strip.end <= sources.size
  proved require strip.offset + attribute.size <= strip.stride
  proved require has_values_for(attribute, sources)
  claim is_filled(bytes, old bytes, strip, attribute, sources)
  claim never panics
  claim terminates

  Strip { stride, offset, start, end } = strip
  sizes.specialize(attribute.size, size => {
    for vertex in start..end {
      invariant is_filled(bytes, old bytes, Strip { ..strip, end: vertex }, attribute, sources)

      value = attribute.bytes.chunk(sources[vertex], size)
      bytes.chunk(vertex, stride)[offset..offset + size].copy_from(value)
    }
  })
}

// Whether the strip has its sources' values, and every other byte is as it was before.
spec fn is_filled(
  bytes: [u8],
  before: [u8],
  strip: Strip,
  attribute: Attribute,
  sources: [u32],
) -> Bool {
  every vertex, source in sources {
    now = bytes.chunk(vertex, strip.stride)
    was = before.chunk(vertex, strip.stride)
    after = strip.offset + attribute.size
    if strip.start <= vertex < strip.end {
      holds(now, strip.offset, attribute, source)
        and now[..strip.offset] == was[..strip.offset]
        and now[after..] == was[after..]
    } else {
      now == was
    }
  }
}
