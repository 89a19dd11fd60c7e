// What a plan has to be, in the terms of its callers. These are the claims on `plan`. They call
// none of the code that they judge, so that one slip can't change both.

import ./inputs { Attribute, Limits, Mesh, Pass }
import ./layout { Field }
import ./outputs { Binding, Buffer, PassPlan, Plan }

spec fn original(attribute: Attribute, vertex: Int) -> [u8]? {
  attribute.bytes.slice(vertex * attribute.size, (vertex + 1) * attribute.size)
}

// A pass's bindings have a field for each attribute that it reads, and for no other.
pub spec fn binds_its_reads(planned: PassPlan, pass: Pass, mesh: Mesh) -> Bool {
  every index, attribute in mesh.attributes {
    pass.reads.has(attribute.name) == any binding in planned.bindings {
      any field in binding.fields { field.attribute == index }
    }
  }
}

// Following the bindings from any corner, as a GPU does, leads to that corner's original bytes.
pub spec fn sees_original_bytes(planned: PassPlan, buffers: [Buffer], mesh: Mesh) -> Bool {
  planned.triangles.size == mesh.triangles.size and every binding in planned.bindings {
    binding.buffer < buffers.size and every field in binding.fields {
      field.attribute < mesh.attributes.size and every corner, vertex in mesh.triangles {
        attribute = mesh.attributes[field.attribute]
        at = planned.triangles[corner] * binding.stride + field.offset
        fetched = buffers[binding.buffer].bytes.slice(at, at + attribute.size)
        fetched is not none and fetched == original(attribute, vertex)
      }
    }
  }
}

spec fn look_the_same(a: Int, b: Int, pass: Pass, mesh: Mesh) -> Bool {
  every attribute in mesh.attributes {
    if pass.reads.has(attribute.name) { original(attribute, a) == original(attribute, b) }
  }
}

pub spec fn merges_only_equals(planned: PassPlan, pass: Pass, mesh: Mesh) -> Bool {
  every i, a in mesh.triangles {
    every j, b in mesh.triangles {
      if planned.triangles[i] == planned.triangles[j] { look_the_same(a, b, pass, mesh) }
    }
  }
}

pub spec fn fits_device(plan: Plan, mesh: Mesh, limits: Limits) -> Bool {
  (if limits.max_buffers is some(most) { plan.buffers.size <= most })
    and (every buffer in plan.buffers { is_legal(buffer.stride, buffer.fields, mesh, limits) })
    and every pass in plan.passes { can_be_bound(pass.bindings, mesh, limits) }
}

pub spec fn can_be_bound(bindings: [Binding], mesh: Mesh, limits: Limits) -> Bool {
  bindings.size <= limits.max_bindings
    and every binding in bindings { is_legal(binding.stride, binding.fields, mesh, limits) }
}

// A field's alignments have to divide the stride too, or only the first vertex would be aligned.
pub spec fn is_legal(stride: Int, fields: [Field], mesh: Mesh, limits: Limits) -> Bool {
  stride <= limits.max_stride and stride % limits.stride_alignment == 0 and every field in fields {
    mesh.attributes.get(field.attribute) is some(attribute)
      and field.offset + attribute.size <= stride
      and field.offset % attribute.alignment == 0
      and stride % attribute.alignment == 0
      and field.offset % limits.offset_alignment == 0
      and stride % limits.offset_alignment == 0
  }
}
