// Turns a division of the attributes into buffers and bindings.
//
// The search that chose the division isn't proved, so its answer is checked here before anyone can
// draw with it.

import ./inputs { Limits, Mesh, Pass }
import ./layout
import ./merge
import ./numbering { Merged }
import ./outputs { Binding, Buffer, PassPlan, Plan }
import ./pack
import ./rules
import ./search { Division }

pub fn build_plan(
  mesh: Mesh,
  passes: [Pass],
  reads: [List<Size>],
  limits: Limits,
  take merged: Merged,
  division: Division,
) -> Plan {
  proved require mesh.is_well_formed() and limits.is_well_formed()
  proved require reads.size == passes.size and merged.stands_for(mesh, reads)
  proved require every at, pass in passes { inputs.lists_reads(reads[at], pass, mesh.attributes) }
  claim rules.fits_device(result, mesh, limits)
  claim rules.stores_its_sources(result, mesh, passes)
  claim result.passes.size == passes.size
  claim every at, planned in result.passes {
    rules.draws_the_mesh(planned, passes[at], result.buffers, result.sources, mesh)
  }

  if limits.max_buffers is some(most) and division.groups.size > most {
    panic("the search keeps to max_buffers")
  }

  Merged { sources, lists } = take merged
  buffers = division.groups.map(group => build_buffer(group, mesh, sources, limits))

  var plans = List<PassPlan>()
  for at, list in take lists {
    planned = PassPlan {
      name: passes[at].name,
      bindings: bind(reads[at], buffers, limits),
      triangles: list.indexes,
      vertex_count: list.vertex_count,
    }

    prove rules.can_be_bound(planned.bindings, mesh, limits)
    prove rules.binds_its_reads(planned, passes[at], mesh)
    proof bindings_lead_to_originals(planned, reads[at], buffers, sources, mesh)
    proof merges_just_equals(planned, passes[at], reads[at], sources, mesh)
    prove rules.draws_the_mesh(planned, passes[at], buffers, sources, mesh)
    plans.push(planned)
  }

  prove every buffer in buffers { rules.copies_sources(buffer, sources, mesh) }
  proof sources_look_different(sources, passes, reads, mesh)
  Plan { buffers, passes: plans, sources, is_optimal: division.is_optimal }
}

fn build_buffer(group: [Size], mesh: Mesh, sources: [u32], limits: Limits) -> Buffer {
  proved require mesh.is_well_formed() and limits.is_well_formed()
  claim rules.is_legal(result.stride, result.fields, mesh, limits)
  claim is_packed(result, sources, mesh)

  arranged = layout.arrange(group, mesh.attributes, limits)
  if arranged.stride > limits.max_stride { panic("the search keeps to max_stride") }
  bytes = pack.interleave(mesh.attributes, arranged, sources)
  Buffer { stride: arranged.stride, fields: arranged.fields, bytes }
}

fn bind(reads: [Size], buffers: [Buffer], limits: Limits) -> List<Binding> {
  claim result.size <= limits.max_bindings
  claim every binding in result { describes(binding, reads, buffers) }
  claim every index in reads {
    any binding in result {
      any field in binding.fields { field.attribute == index }
    }
  }

  var bindings = List<Binding>()
  for index, buffer in buffers {
    fields = buffer.fields.filter(field => reads.has(field.attribute))
    if fields.is_empty() { continue }
    bindings.push(Binding { buffer: index, stride: buffer.stride, fields })
  }

  if bindings.size > limits.max_bindings { panic("the search keeps to max_bindings") }
  for index in reads {
    if not bindings.any(binding => binding.fields.any(field => field.attribute == index)) {
      panic("the search places every attribute that's read")
    }
  }

  bindings
}

// Whether each of a buffer's vertices has its source's values.
spec fn is_packed(buffer: Buffer, sources: [u32], mesh: Mesh) -> Bool {
  buffer.bytes.size == sources.size * buffer.stride and every field in buffer.fields {
    field.attribute < mesh.attributes.size and every vertex, source in sources {
      stored = buffer.bytes.chunk(vertex, buffer.stride)
      pack.holds(stored, field.offset, mesh.attributes[field.attribute], source)
    }
  }
}

// Whether a binding has its buffer's stride, and only fields of that buffer that the pass reads.
spec fn describes(binding: Binding, reads: [Size], buffers: [Buffer]) -> Bool {
  buffer = buffers.get(binding.buffer) else return false
  binding.stride == buffer.stride
    and binding.fields.size > 0
    and every field in binding.fields { buffer.fields.has(field) and reads.has(field.attribute) }
}

// A corner's index names a source with the corner's values, and the buffers hold that source's
// bytes.
proof fn bindings_lead_to_originals(
  planned: PassPlan,
  reads: [Size],
  buffers: [Buffer],
  sources: [u32],
  mesh: Mesh,
) {
  require mesh.is_well_formed()
  require every index in reads { index < mesh.attributes.size }
  require every buffer in buffers { is_packed(buffer, sources, mesh) }
  require every binding in planned.bindings { describes(binding, reads, buffers) }
  require numbering.keeps_values(planned.triangles, sources, mesh, reads)
  claim rules.sees_original_bytes(planned, buffers, mesh)
}

proof fn merges_just_equals(
  planned: PassPlan,
  pass: Pass,
  reads: [Size],
  sources: [u32],
  mesh: Mesh,
) {
  require mesh.is_well_formed(), inputs.lists_reads(reads, pass, mesh.attributes)
  require every source in sources { source < mesh.vertex_count }
  require numbering.keeps_values(planned.triangles, sources, mesh, reads)
  require numbering.merges_equals(planned.triangles, mesh, reads)
  claim rules.merges_only_equals(planned, pass, mesh), rules.merges_all_equals(planned, pass, mesh)
  claim rules.follows_sources(planned, sources, pass, mesh)

  equal_values_look_the_same(pass, reads, mesh)
}

proof fn sources_look_different(sources: [u32], passes: [Pass], reads: [List<Size>], mesh: Mesh) {
  require mesh.is_well_formed(), reads.size == passes.size
  require every at, pass in passes { inputs.lists_reads(reads[at], pass, mesh.attributes) }
  require every source in sources { source < mesh.vertex_count }
  require numbering.are_told_apart(sources, mesh, reads)
  claim rules.has_no_repeats(sources, mesh, passes)

  prove every at, pass in passes { compare_alike(pass, reads[at], mesh) } by {
    equal_values_look_the_same(pass, reads[at], mesh)
  }
}

// Whether the merging and the rules agree on which vertices a pass can tell apart.
spec fn compare_alike(pass: Pass, reads: [Size], mesh: Mesh) -> Bool {
  every a in 0..Int(mesh.vertex_count) {
    every b in 0..Int(mesh.vertex_count) {
      merge.are_equal(a, b, mesh, reads) == rules.look_the_same(a, b, pass, mesh)
    }
  }
}

proof fn equal_values_look_the_same(pass: Pass, reads: [Size], mesh: Mesh) {
  require mesh.is_well_formed(), inputs.lists_reads(reads, pass, mesh.attributes)
  claim compare_alike(pass, reads, mesh)
}
