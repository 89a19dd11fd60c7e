// When `plan` may refuse valid input, in the terms of its callers.

import ./inputs { Attribute, Limits, Mesh, Pass }

// Whether a count of bytes might not fit in an Int.
pub spec fn is_huge(mesh: Mesh, passes: [Pass], limits: Limits) -> Bool {
  fetches = mesh.vertex_count * passes.sum(pass => pass.draws) + passes.size
  widest = mesh.attributes.sum(each => each.size + 3 * strictest(each, limits))
  mesh.vertex_count > 1 << 31 or (fetches + 1) * (widest + 1) > Int.max_value()
}

// Whether the device would let each attribute have a buffer to itself.
pub spec fn has_room(mesh: Mesh, passes: [Pass], limits: Limits) -> Bool {
  (if limits.max_buffers is some(most) { mesh.attributes.size <= most })
    and (every attribute in mesh.attributes { lone_stride(attribute, limits) <= limits.max_stride })
    and every pass in passes {
      mesh.attributes.count(each => pass.reads.has(each.name)) <= limits.max_bindings
    }
}

pub spec fn strictest(attribute: Attribute, limits: Limits) -> Int {
  max(max(attribute.alignment, limits.offset_alignment), max(limits.stride_alignment, 1))
}

// The stride of a buffer that holds only this attribute.
pub spec fn lone_stride(attribute: Attribute, limits: Limits) -> Int {
  step = strictest(attribute, limits)
  (attribute.size + step - 1) / step * step
}
