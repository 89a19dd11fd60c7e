// What a plan has to be, in the terms of its callers. These are the claims on `plan` and on
// `index_buffer`. They call none of the code that they judge, so that one slip can't change both.

import ./inputs { Attribute, Limits, Mesh, Pass }
import ./layout { Field }
import ./outputs { Binding, Buffer, IndexBuffer, PassPlan, Plan }

// All that has to hold of one pass's plan.
pub spec fn draws_the_mesh(
  planned: PassPlan,
  pass: Pass,
  buffers: [Buffer],
  sources: [u32],
  mesh: Mesh,
) -> Bool {
  planned.name == pass.name
    and binds_its_reads(planned, pass, mesh)
    and matches_its_buffers(planned, buffers)
    and sees_original_bytes(planned, buffers, mesh)
    and merges_only_equals(planned, pass, mesh)
    and merges_all_equals(planned, pass, mesh)
    and counts_its_vertices(planned, sources.size)
    and follows_sources(planned, sources, pass, mesh)
}

spec fn original(attribute: Attribute, vertex: Int) -> [u8]? {
  attribute.bytes.slice(vertex * attribute.size, (vertex + 1) * attribute.size)
}

// A pass's bindings have a field for each attribute that it reads, and for no other.
pub spec fn binds_its_reads(planned: PassPlan, pass: Pass, mesh: Mesh) -> Bool {
  every index, attribute in mesh.attributes {
    pass.reads.has(attribute.name) == any binding in planned.bindings {
      any field in binding.fields { field.attribute == index }
    }
  }
}

// Following the bindings from any corner, as a GPU does, leads to that corner's original bytes.
pub spec fn sees_original_bytes(planned: PassPlan, buffers: [Buffer], mesh: Mesh) -> Bool {
  planned.triangles.size == mesh.triangles.size and every binding in planned.bindings {
    binding.buffer < buffers.size and every field in binding.fields {
      field.attribute < mesh.attributes.size and every corner, vertex in mesh.triangles {
        attribute = mesh.attributes[field.attribute]
        at = planned.triangles[corner] * binding.stride + field.offset
        fetched = buffers[binding.buffer].bytes.slice(at, at + attribute.size)
        fetched is not none and fetched == original(attribute, vertex)
      }
    }
  }
}

pub spec fn look_the_same(a: Int, b: Int, pass: Pass, mesh: Mesh) -> Bool {
  every attribute in mesh.attributes {
    if pass.reads.has(attribute.name) { original(attribute, a) == original(attribute, b) }
  }
}

pub spec fn merges_only_equals(planned: PassPlan, pass: Pass, mesh: Mesh) -> Bool {
  every i, a in mesh.triangles {
    every j, b in mesh.triangles {
      if planned.triangles[i] == planned.triangles[j] { look_the_same(a, b, pass, mesh) }
    }
  }
}

pub spec fn merges_all_equals(planned: PassPlan, pass: Pass, mesh: Mesh) -> Bool {
  every i, a in mesh.triangles {
    every j, b in mesh.triangles {
      if look_the_same(a, b, pass, mesh) { planned.triangles[i] == planned.triangles[j] }
    }
  }
}

// Every index names a stored vertex, even if the pass binds nothing, and the pass counts them
// right.
pub spec fn counts_its_vertices(planned: PassPlan, stored_count: Int) -> Bool {
  (every index in planned.triangles { index < stored_count })
    and planned.vertex_count == used_count(planned.triangles, stored_count)
}

// Each stored vertex is a vertex of the mesh that some pass needs, and every buffer has a copy of
// it.
pub spec fn stores_its_sources(plan: Plan, mesh: Mesh, passes: [Pass]) -> Bool {
  are_in_order_of_use(plan.sources, mesh.triangles)
    and (every source in plan.sources { source < mesh.vertex_count })
    and has_no_repeats(plan.sources, mesh, passes)
    and every buffer in plan.buffers { copies_sources(buffer, plan.sources, mesh) }
}

// Any two stored vertices look different to some pass.
pub spec fn has_no_repeats(sources: [u32], mesh: Mesh, passes: [Pass]) -> Bool {
  every i, source in sources {
    every j in 0..i {
      any pass in passes { not look_the_same(source, sources[j], pass, mesh) }
    }
  }
}

// A buffer is one whole stride for each source, and each field holds that source's bytes.
pub spec fn copies_sources(buffer: Buffer, sources: [u32], mesh: Mesh) -> Bool {
  buffer.bytes.size == sources.size * buffer.stride and every field in buffer.fields {
    field.attribute < mesh.attributes.size and every stored, source in sources {
      attribute = mesh.attributes[field.attribute]
      at = stored * buffer.stride + field.offset
      copied = buffer.bytes.slice(at, at + attribute.size)
      copied is not none and copied == original(attribute, source)
    }
  }
}

// Each index leads through `sources` to a vertex that looks the same as the corner's own.
pub spec fn follows_sources(planned: PassPlan, sources: [u32], pass: Pass, mesh: Mesh) -> Bool {
  every corner, vertex in mesh.triangles {
    sources.get(planned.triangles[corner]) is some(source)
      and look_the_same(source, vertex, pass, mesh)
  }
}

// A binding has its buffer's stride, and some of its fields.
pub spec fn matches_its_buffers(planned: PassPlan, buffers: [Buffer]) -> Bool {
  every binding in planned.bindings {
    buffers.get(binding.buffer) is some(buffer)
      and binding.stride == buffer.stride
      and binding.fields.size > 0
      and every field in binding.fields { buffer.fields.has(field) }
  }
}

// How many of the stored vertices appear among these indexes.
pub spec fn used_count(indexes: [u32], stored_count: Int) -> Int {
  range_list(0, stored_count).count(stored => any index in indexes { index == stored })
}

// The triangles use every source, and none before all of those that come before it.
pub spec fn are_in_order_of_use(sources: [u32], triangles: [u32]) -> Bool {
  every at, source in sources {
    triangles.has(source) and every corner, vertex in triangles {
      if vertex == source {
        every earlier in 0..at { triangles[..corner].has(sources[earlier]) }
      }
    }
  }
}

pub spec fn fits_device(plan: Plan, mesh: Mesh, limits: Limits) -> Bool {
  (if limits.max_buffers is some(most) { plan.buffers.size <= most })
    and (every buffer in plan.buffers { is_legal(buffer.stride, buffer.fields, mesh, limits) })
    and every pass in plan.passes { can_be_bound(pass.bindings, mesh, limits) }
}

pub spec fn can_be_bound(bindings: [Binding], mesh: Mesh, limits: Limits) -> Bool {
  bindings.size <= limits.max_bindings
    and every binding in bindings { is_legal(binding.stride, binding.fields, mesh, limits) }
}

// A field's alignments have to divide the stride too, or only the first vertex would be aligned.
pub spec fn is_legal(stride: Int, fields: [Field], mesh: Mesh, limits: Limits) -> Bool {
  stride <= limits.max_stride and stride % limits.stride_alignment == 0 and every field in fields {
    mesh.attributes.get(field.attribute) is some(attribute)
      and field.offset + attribute.size <= stride
      and field.offset % attribute.alignment == 0
      and stride % attribute.alignment == 0
      and field.offset % limits.offset_alignment == 0
      and stride % limits.offset_alignment == 0
  }
}

// An index buffer has one index for each corner and nothing else, and it's that corner's index.
pub spec fn holds_the_triangles(buffer: IndexBuffer, triangles: [u32]) -> Bool {
  buffer.bytes.size == triangles.size * buffer.index_size
    and every corner, index in triangles { is_index_at(buffer, corner, index) }
}

// Whether a GPU reads this index for a corner.
spec fn is_index_at(buffer: IndexBuffer, corner: Int, index: u32) -> Bool {
  match buffer.index_size {
    2 => buffer.bytes.le16(2 * corner) is some(found) and found == index
    4 => buffer.bytes.le32(4 * corner) is some(found) and found == index
    else => false
  }
}

pub spec fn has_no_reserved_index(buffer: IndexBuffer) -> Bool {
  if buffer.index_size == 2 {
    every corner in 0..buffer.bytes.size / 2 { not is_index_at(buffer, corner, 0xffff) }
  }
}
