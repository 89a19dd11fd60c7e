// Why an outline costs no more than its division, and its plan keeps the rules.

part of assemble

// Whether each pass can bind what it reads. This leaves out the limit on a mesh's buffers.
pub spec fn Outline.serves(self, reads: [List<Size>], mesh: Mesh, limits: Limits) -> Bool {
  @bindings.size == reads.size
    and (every each in @layouts { is_sound(each, mesh, limits) })
    and every at, bindings in @bindings {
      bindings.size <= limits.max_bindings and bind_all(bindings, reads[at], @layouts)
    }
}

// Whether an Int can count the bytes in each buffer.
pub spec fn Outline.can_count(self, stored_count: Int) -> Bool {
  every each in @layouts { stored_count * each.stride <= Int.max_value() }
}

// Whether a plan has the outline's layouts and bindings, and the merged vertices and triangles.
pub spec fn follows(plan: Plan, outline: Outline, merged: Merged) -> Bool {
  plan.is_optimal == outline.is_optimal
    and plan.sources == merged.sources
    and have_layouts(plan.buffers, outline.layouts)
    and plan.passes.size == outline.bindings.size == merged.lists.size
    and every at, planned in plan.passes {
      draws_from(planned, outline.bindings[at], merged.lists[at])
    }
}

spec fn have_layouts(buffers: [Buffer], layouts: [Layout]) -> Bool {
  buffers.size == layouts.size and every index, buffer in buffers {
    buffer.stride == layouts[index].stride and buffer.fields == layouts[index].fields
  }
}

spec fn draws_from(planned: PassPlan, bindings: [Binding], list: TriangleList) -> Bool {
  planned.bindings == bindings
    and planned.triangles == list.indexes
    and planned.vertex_count == list.vertex_count
}

spec fn is_sound(arranged: Layout, mesh: Mesh, limits: Limits) -> Bool {
  rules.is_legal(arranged.stride, arranged.fields, mesh, limits)
    and layout.are_apart(arranged.stride, arranged.fields, mesh.attributes)
}

// Whether the bindings have a field for each attribute in `reads`, and for no other.
spec fn bind_all(bindings: [Binding], reads: [Size], buffers: [Layout]) -> Bool {
  (every binding in bindings { describes(binding, reads, buffers) }) and every index in reads {
    any binding in bindings { has_field(binding.fields, index) }
  }
}

spec fn has_field(fields: [Field], index: Int) -> Bool {
  any field in fields { field.attribute == index }
}

spec fn is_bound(buffer: Layout, reads: [Size]) -> Bool {
  any field in buffer.fields { reads.has(field.attribute) }
}

spec fn bound_count(reads: [Size], buffers: [Layout]) -> Int {
  buffers.sum(buffer => Int(is_bound(buffer, reads)))
}

spec fn bound_strides(reads: [Size], buffers: [Layout]) -> Int {
  buffers.sum(buffer => if is_bound(buffer, reads) { Int(buffer.stride) } else { 0 })
}

spec fn is_built_from(buffer: Layout, group: [Size], puzzle: Puzzle) -> Bool {
  buffer.stride <= groups.stride(group, puzzle) and layout.has_just(buffer.fields, group)
}

proof fn stride_holds_group(
  group: [Size],
  puzzle: Puzzle,
  mesh: Mesh,
  passes: [Pass],
  limits: Limits,
) {
  require is_puzzle_for(puzzle, mesh, passes, limits),
    every member in group { puzzle.is_read(member) }
  claim layout.can_hold(groups.stride(group, puzzle), group, mesh.attributes, limits)

  stride = groups.stride(group, puzzle)
  strictest = groups.alignment(group, puzzle)
  size = group.sum(member => puzzle.size_of(member))
  layout.rounding_gives_next_multiple(size, strictest)
  layout.weaker_alignment_holds(stride, strictest, limits.stride_alignment)
  prove every member in group { stride % puzzle.alignment_of(member) == 0 }
}

proof fn buffers_match_groups(
  buffers: [Layout],
  all: [List<Size>],
  reads: [Size],
  puzzle: Puzzle,
  pass: Int,
) {
  require 0 <= pass < puzzle.weights.size, groups.keep_to_limits(all, puzzle)
  require buffers.size == all.size,
    every index, buffer in buffers { is_built_from(buffer, all[index], puzzle) }
  require every index in reads { index < puzzle.items.size }
  require every index in 0..puzzle.items.size { puzzle.reads(pass, index) == reads.has(index) }
  claim bound_count(reads, buffers)
    == groups.bindings(all, puzzle, pass)
    <= puzzle.limits.max_bindings
  claim bound_strides(reads, buffers) <= groups.fetched(all, puzzle, pass)
  claim every index in reads {
    any buffer in buffers { has_field(buffer.fields, index) }
  }

  prove every index, buffer in buffers {
    is_bound(buffer, reads) == groups.is_bound(all[index], puzzle, pass)
  }

  prove every index in reads { puzzle.is_read(index) }
}

// Whether each of a buffer's vertices has its source's values.
spec fn is_packed(buffer: Buffer, sources: [u32], mesh: Mesh) -> Bool {
  buffer.bytes.size == sources.size * buffer.stride and every field in buffer.fields {
    field.attribute < mesh.attributes.size and every vertex, source in sources {
      stored = buffer.bytes.chunk(vertex, buffer.stride)
      pack.holds(stored, field.offset, mesh.attributes[field.attribute], source)
    }
  }
}

// Whether a binding has its buffer's stride, and only fields of that buffer that the pass reads.
spec fn describes(binding: Binding, reads: [Size], buffers: [Layout]) -> Bool {
  buffer = buffers.get(binding.buffer) else return false
  binding.stride == buffer.stride
    and binding.fields.size > 0
    and every field in binding.fields { buffer.fields.has(field) and reads.has(field.attribute) }
}

// A corner's index names a source with the corner's values, and the buffers hold that source's
// bytes.
proof fn bindings_lead_to_originals(
  planned: PassPlan,
  reads: [Size],
  buffers: [Buffer],
  layouts: [Layout],
  sources: [u32],
  mesh: Mesh,
) {
  require mesh.is_well_formed()
  require inputs.name_attributes(reads, mesh.attributes)
  require every buffer in buffers { is_packed(buffer, sources, mesh) }
  require have_layouts(buffers, layouts)
  require every binding in planned.bindings { describes(binding, reads, layouts) }
  require numbering.keeps_values(planned.triangles, sources, mesh, reads)
  claim rules.sees_original_bytes(planned, buffers, mesh)
}

proof fn merges_just_equals(
  planned: PassPlan,
  pass: Pass,
  reads: [Size],
  sources: [u32],
  mesh: Mesh,
) {
  require mesh.is_well_formed(), inputs.lists_reads(reads, pass, mesh.attributes)
  require every source in sources { source < mesh.vertex_count }
  require numbering.keeps_values(planned.triangles, sources, mesh, reads)
  require numbering.merges_equals(planned.triangles, mesh, reads)
  claim rules.merges_only_equals(planned, pass, mesh), rules.merges_all_equals(planned, pass, mesh)
  claim rules.follows_sources(planned, sources, pass, mesh)

  equal_values_look_the_same(pass, reads, mesh)
}

proof fn sources_look_different(sources: [u32], passes: [Pass], reads: [List<Size>], mesh: Mesh) {
  require mesh.is_well_formed(), inputs.are_reads_of(reads, passes, mesh.attributes)
  require every source in sources { source < mesh.vertex_count }
  require numbering.are_told_apart(sources, mesh, reads)
  claim rules.has_no_repeats(sources, mesh, passes)

  prove every at, pass in passes { compare_alike(pass, reads[at], mesh) } by {
    equal_values_look_the_same(pass, reads[at], mesh)
  }
}

// Whether the merging and the rules agree on which vertices a pass can tell apart.
spec fn compare_alike(pass: Pass, reads: [Size], mesh: Mesh) -> Bool {
  every a in 0..Int(mesh.vertex_count) {
    every b in 0..Int(mesh.vertex_count) {
      merge.are_equal(a, b, mesh, reads) == rules.look_the_same(a, b, pass, mesh)
    }
  }
}

proof fn equal_values_look_the_same(pass: Pass, reads: [Size], mesh: Mesh) {
  require mesh.is_well_formed(), inputs.lists_reads(reads, pass, mesh.attributes)
  claim compare_alike(pass, reads, mesh)
}
