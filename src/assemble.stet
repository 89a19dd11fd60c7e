// Turns a division of the attributes into buffers and bindings.

import ./groups
import ./inputs { Limits, Mesh, Pass }
import ./layout { Field }
import ./merge
import ./numbering { Merged }
import ./outputs { Binding, Buffer, PassPlan, Plan }
import ./pack
import ./problem { Problem }
import ./proofs/sums
import ./proofs/verdicts { is_puzzle_for }
import ./puzzle { Puzzle }
import ./rules
import ./search { Division }

pub fn build_plan(
  mesh: Mesh,
  passes: [Pass],
  reads: [List<Size>],
  limits: Limits,
  take merged: Merged,
  division: Division,
  puzzle: ProofOnly<Puzzle>,
) -> Plan fails Problem {
  proved require mesh.is_well_formed() and limits.is_well_formed()
  proved require reads.size == passes.size and merged.stands_for(mesh, reads)
  proved require every at, pass in passes { inputs.lists_reads(reads[at], pass, mesh.attributes) }
  proved require is_puzzle_for(puzzle, mesh, passes, limits)
    and groups.keep_to_limits(division.groups, puzzle)
  proved require every at, list in merged.lists {
    puzzle.weight_of(at) == Int(passes[at].draws) * list.vertex_count
  }

  claim if succeeds {
    verdicts.costs_no_more(result, division.groups, puzzle, passes)
      and result.is_optimal == division.is_optimal
  }

  claim succeeds or (fails :too_many_bytes and mesh.vertex_count > 1 << 31)
  claim if succeeds { rules.fits_device(result, mesh, limits) }
  claim if succeeds { rules.stores_its_sources(result, mesh, passes) }
  claim if succeeds {
    result.passes.size == passes.size and every at, planned in result.passes {
      rules.draws_the_mesh(planned, passes[at], result.buffers, result.sources, mesh)
    }
  }

  claim never panics
  claim terminates

  Merged { sources, lists } = take merged
  var buffers = List<Buffer>()
  for index, group in division.groups {
    invariant buffers.size == index
    invariant every done, buffer in buffers { is_built_from(buffer, division.groups[done], puzzle) }
    invariant every buffer in buffers {
      rules.is_legal(buffer.stride, buffer.fields, mesh, limits)
        and is_packed(buffer, sources, mesh)
    }

    proof stride_holds_group(group, puzzle, mesh, passes, limits)
    buffers.push(
      build_buffer(group, mesh, sources, limits, proof_only(groups.stride(group, puzzle)))
    )
  }

  var plans = List<PassPlan>()
  for at, list in take lists {
    invariant plans.size == at and every done, planned in plans {
      puzzle.weight_of(done) == Int(passes[done].draws) * planned.vertex_count
        and planned.bindings.size == groups.bindings(division.groups, puzzle, done)
        and planned.bindings.sum(binding => binding.stride)
          <= groups.fetched(division.groups, puzzle, done)
    }

    proof buffers_match_groups(buffers, division.groups, reads[at], puzzle, at)
    planned = PassPlan {
      name: passes[at].name,
      bindings: bind(reads[at], buffers),
      triangles: list.indexes,
      vertex_count: list.vertex_count,
    }

    prove rules.can_be_bound(planned.bindings, mesh, limits)
    prove rules.binds_its_reads(planned, passes[at], mesh)
    proof bindings_lead_to_originals(planned, reads[at], buffers, sources, mesh)
    proof merges_just_equals(planned, passes[at], reads[at], sources, mesh)
    prove rules.draws_the_mesh(planned, passes[at], buffers, sources, mesh)
    plans.push(planned)
  }

  prove every buffer in buffers { rules.copies_sources(buffer, sources, mesh) }
  proof sources_look_different(sources, passes, reads, mesh)
  Plan { buffers, passes: plans, sources, is_optimal: division.is_optimal }
}

// The group is known to fit in a stride of `room`.
fn build_buffer(
  group: [Size],
  mesh: Mesh,
  sources: [u32],
  limits: Limits,
  room: ProofOnly<Int>,
) -> Buffer fails Problem {
  proved require mesh.is_well_formed() and limits.is_well_formed()
  proved require every index in group { index < mesh.attributes.size }
  proved require layout.can_hold(room, group, mesh.attributes, limits) and room <= limits.max_stride
  proved require every source in sources { source < mesh.vertex_count }
  claim succeeds or (fails :too_many_bytes and sources.size > 1 << 31)
  claim if succeeds { rules.is_legal(result.stride, result.fields, mesh, limits) }
  claim if succeeds { is_packed(result, sources, mesh) }
  claim if succeeds {
    result.stride <= room and layout.has_just(result.fields, group)
  }

  claim never panics
  claim terminates

  arranged = layout.arrange(group, mesh.attributes, limits)
  if sources.size.checked_mul(arranged.stride) is none { fail :too_many_bytes }
  bytes = pack.interleave(mesh.attributes, arranged, sources)
  Buffer { stride: arranged.stride, fields: arranged.fields, bytes }
}

fn bind(reads: [Size], buffers: [Buffer]) -> List<Binding> {
  claim result.size == bound_count(reads, buffers)
  claim result.sum(binding => binding.stride) == bound_strides(reads, buffers)
  claim every binding in result { describes(binding, reads, buffers) }
  claim every index in reads {
    if any buffer in buffers { has_field(buffer.fields, index) } {
      any binding in result { has_field(binding.fields, index) }
    }
  }

  claim never panics
  claim terminates

  var bindings = List<Binding>()
  for index, buffer in buffers {
    invariant bindings.size == bound_count(reads, buffers[..index])

    fields = buffer.fields.filter(field => reads.has(field.attribute))
    if fields.is_empty() { continue }
    bindings.push(Binding { buffer: index, stride: buffer.stride, fields })
  }

  bindings
}

spec fn has_field(fields: [Field], index: Int) -> Bool {
  any field in fields { field.attribute == index }
}

spec fn is_bound(buffer: Buffer, reads: [Size]) -> Bool {
  any field in buffer.fields { reads.has(field.attribute) }
}

spec fn bound_count(reads: [Size], buffers: [Buffer]) -> Int {
  buffers.sum(buffer => Int(is_bound(buffer, reads)))
}

spec fn bound_strides(reads: [Size], buffers: [Buffer]) -> Int {
  buffers.sum(buffer => if is_bound(buffer, reads) { Int(buffer.stride) } else { 0 })
}

spec fn is_built_from(buffer: Buffer, group: [Size], puzzle: Puzzle) -> Bool {
  buffer.stride <= groups.stride(group, puzzle) and layout.has_just(buffer.fields, group)
}

proof fn stride_holds_group(
  group: [Size],
  puzzle: Puzzle,
  mesh: Mesh,
  passes: [Pass],
  limits: Limits,
) {
  require is_puzzle_for(puzzle, mesh, passes, limits),
    every member in group { puzzle.is_read(member) }
  claim layout.can_hold(groups.stride(group, puzzle), group, mesh.attributes, limits)

  stride = groups.stride(group, puzzle)
  strictest = groups.alignment(group, puzzle)
  size = group.sum(member => puzzle.size_of(member))
  layout.rounding_gives_next_multiple(size, strictest)
  layout.weaker_alignment_holds(stride, strictest, limits.stride_alignment)
  prove every member in group { stride % puzzle.alignment_of(member) == 0 }
}

proof fn buffers_match_groups(
  buffers: [Buffer],
  all: [List<Size>],
  reads: [Size],
  puzzle: Puzzle,
  pass: Int,
) {
  require 0 <= pass < puzzle.weights.size, groups.keep_to_limits(all, puzzle)
  require buffers.size == all.size,
    every index, buffer in buffers { is_built_from(buffer, all[index], puzzle) }
  require every index in reads { index < puzzle.items.size }
  require every index in 0..puzzle.items.size { puzzle.reads(pass, index) == reads.has(index) }
  claim bound_count(reads, buffers)
    == groups.bindings(all, puzzle, pass)
    <= puzzle.limits.max_bindings
  claim bound_strides(reads, buffers) <= groups.fetched(all, puzzle, pass)
  claim every index in reads {
    any buffer in buffers { has_field(buffer.fields, index) }
  }

  prove every index, buffer in buffers {
    is_bound(buffer, reads) == groups.is_bound(all[index], puzzle, pass)
  }

  prove every index in reads { puzzle.is_read(index) }
}

// Whether each of a buffer's vertices has its source's values.
spec fn is_packed(buffer: Buffer, sources: [u32], mesh: Mesh) -> Bool {
  buffer.bytes.size == sources.size * buffer.stride and every field in buffer.fields {
    field.attribute < mesh.attributes.size and every vertex, source in sources {
      stored = buffer.bytes.chunk(vertex, buffer.stride)
      pack.holds(stored, field.offset, mesh.attributes[field.attribute], source)
    }
  }
}

// Whether a binding has its buffer's stride, and only fields of that buffer that the pass reads.
spec fn describes(binding: Binding, reads: [Size], buffers: [Buffer]) -> Bool {
  buffer = buffers.get(binding.buffer) else return false
  binding.stride == buffer.stride
    and binding.fields.size > 0
    and every field in binding.fields { buffer.fields.has(field) and reads.has(field.attribute) }
}

// A corner's index names a source with the corner's values, and the buffers hold that source's
// bytes.
proof fn bindings_lead_to_originals(
  planned: PassPlan,
  reads: [Size],
  buffers: [Buffer],
  sources: [u32],
  mesh: Mesh,
) {
  require mesh.is_well_formed()
  require every index in reads { index < mesh.attributes.size }
  require every buffer in buffers { is_packed(buffer, sources, mesh) }
  require every binding in planned.bindings { describes(binding, reads, buffers) }
  require numbering.keeps_values(planned.triangles, sources, mesh, reads)
  claim rules.sees_original_bytes(planned, buffers, mesh)
}

proof fn merges_just_equals(
  planned: PassPlan,
  pass: Pass,
  reads: [Size],
  sources: [u32],
  mesh: Mesh,
) {
  require mesh.is_well_formed(), inputs.lists_reads(reads, pass, mesh.attributes)
  require every source in sources { source < mesh.vertex_count }
  require numbering.keeps_values(planned.triangles, sources, mesh, reads)
  require numbering.merges_equals(planned.triangles, mesh, reads)
  claim rules.merges_only_equals(planned, pass, mesh), rules.merges_all_equals(planned, pass, mesh)
  claim rules.follows_sources(planned, sources, pass, mesh)

  equal_values_look_the_same(pass, reads, mesh)
}

proof fn sources_look_different(sources: [u32], passes: [Pass], reads: [List<Size>], mesh: Mesh) {
  require mesh.is_well_formed(), reads.size == passes.size
  require every at, pass in passes { inputs.lists_reads(reads[at], pass, mesh.attributes) }
  require every source in sources { source < mesh.vertex_count }
  require numbering.are_told_apart(sources, mesh, reads)
  claim rules.has_no_repeats(sources, mesh, passes)

  prove every at, pass in passes { compare_alike(pass, reads[at], mesh) } by {
    equal_values_look_the_same(pass, reads[at], mesh)
  }
}

// Whether the merging and the rules agree on which vertices a pass can tell apart.
spec fn compare_alike(pass: Pass, reads: [Size], mesh: Mesh) -> Bool {
  every a in 0..Int(mesh.vertex_count) {
    every b in 0..Int(mesh.vertex_count) {
      merge.are_equal(a, b, mesh, reads) == rules.look_the_same(a, b, pass, mesh)
    }
  }
}

proof fn equal_values_look_the_same(pass: Pass, reads: [Size], mesh: Mesh) {
  require mesh.is_well_formed(), inputs.lists_reads(reads, pass, mesh.attributes)
  claim compare_alike(pass, reads, mesh)
}
