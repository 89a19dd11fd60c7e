// Turns a division of the attributes into buffers and bindings.

import ./groups
import ./inputs { Limits, Mesh, Pass }
import ./layout { Field, Layout }
import ./merge
import ./numbering { Merged, TriangleList }
import ./outputs { Binding, Buffer, PassPlan, Plan }
import ./pack
import ./problem { Problem }
import ./proofs/sums
import ./proofs/verdicts { is_puzzle_for }
import ./puzzle { Puzzle }
import ./rules
import ./search { Division }

part proofs/assemble

// A plan before its buffers are filled, which is enough to tell what it would cost.
pub data Outline {
  layouts: List<Layout>,          // One for each buffer.
  bindings: List<List<Binding>>,  // Each pass's.
  is_optimal: Bool,
}

// Lays out each of a division's buffers, and finds those that each pass binds.
pub fn outline_of(
  division: Division,
  mesh: Mesh,
  passes: ProofOnly<List<Pass>>,
  reads: [List<Size>],
  limits: Limits,
  puzzle: ProofOnly<Puzzle>,
) -> Outline {
  proved require inputs.are_checked(mesh, passes, reads, limits)
  proved require is_puzzle_for(puzzle, mesh, passes, limits)
    and groups.keep_to_limits(division.groups, puzzle)
  claim result.serves(reads, mesh, limits)
  claim result.layouts.size == division.groups.size and result.is_optimal == division.is_optimal
  claim every at, bindings in result.bindings {
    bindings.size == groups.bindings(division.groups, puzzle, at)
      and bindings.sum(binding => binding.stride) <= groups.fetched(division.groups, puzzle, at)
  }

  claim never panics
  claim terminates

  var layouts = List<Layout>()
  for index, group in division.groups {
    invariant layouts.size == index
    invariant every done, each in layouts { is_built_from(each, division.groups[done], puzzle) }
    invariant every each in layouts { is_sound(each, mesh, limits) }

    proof stride_holds_group(group, puzzle, mesh, passes, limits)
    layouts.push(layout.arrange(group, mesh.attributes, limits))
  }

  var bindings = List<List<Binding>>()
  for at, pass_reads in reads {
    invariant bindings.size == at and every done, each in bindings {
      each.size == groups.bindings(division.groups, puzzle, done)
        and each.sum(binding => binding.stride) <= groups.fetched(division.groups, puzzle, done)
        and bind_all(each, reads[done], layouts)
    }

    proof buffers_match_groups(layouts, division.groups, pass_reads, puzzle, at)
    bindings.push(bind(pass_reads, layouts))
  }

  Outline { layouts, bindings, is_optimal: division.is_optimal }
}

// Fills an outline's buffers.
pub fn build_plan(
  outline: Outline,
  mesh: Mesh,
  passes: [Pass],
  reads: ProofOnly<List<List<Size>>>,
  limits: ProofOnly<Limits>,
  take merged: Merged,
) -> Plan fails Problem {
  proved require inputs.are_checked(mesh, passes, reads, limits) and merged.stands_for(mesh, reads)
  proved require outline.serves(reads, mesh, limits)
  claim if succeeds { follows(result, outline, old merged) }
  claim succeeds or (fails :too_many_bytes and mesh.vertex_count > 1 << 31)
  claim if outline.can_count(old merged.sources.size) { succeeds }

  // `max_buffers` is left to the caller, since this plan may be one of several sets that share it.
  claim if succeeds {
    rules.fits_device(result, mesh, Limits { ..limits, max_buffers: none })
  }

  claim if succeeds { rules.stores_its_sources(result, mesh, passes) }
  claim if succeeds {
    result.passes.size == passes.size and every at, planned in result.passes {
      rules.draws_the_mesh(planned, passes[at], result.buffers, result.sources, mesh)
    }
  }

  claim never panics
  claim terminates

  Merged { sources, lists } = take merged
  var buffers = List<Buffer>()
  for arranged in outline.layouts {
    if sources.size.checked_mul(arranged.stride) is none { fail :too_many_bytes }
    bytes = pack.interleave(mesh.attributes, arranged, sources)
    buffers.push(Buffer { stride: arranged.stride, fields: arranged.fields, bytes })
  }

  var plans = List<PassPlan>()
  for at, list in take lists {
    planned = PassPlan {
      name: passes[at].name,
      bindings: outline.bindings[at],
      triangles: list.indexes,
      vertex_count: list.vertex_count,
    }

    prove rules.binds_its_reads(planned, passes[at], mesh)
    proof bindings_lead_to_originals(planned, reads[at], buffers, outline.layouts, sources, mesh)
    proof merges_just_equals(planned, passes[at], reads[at], sources, mesh)
    plans.push(planned)
  }

  proof sources_look_different(sources, passes, reads, mesh)
  Plan { buffers, passes: plans, sources, is_optimal: outline.is_optimal }
}

fn bind(reads: [Size], buffers: [Layout]) -> List<Binding> {
  claim result.size == bound_count(reads, buffers)
  claim result.sum(binding => binding.stride) == bound_strides(reads, buffers)
  claim every binding in result { describes(binding, reads, buffers) }
  claim every index in reads {
    if any buffer in buffers { has_field(buffer.fields, index) } {
      any binding in result { has_field(binding.fields, index) }
    }
  }

  claim never panics
  claim terminates

  var bindings = List<Binding>()
  for index, buffer in buffers {
    invariant bindings.size == bound_count(reads, buffers[..index])

    fields = buffer.fields.filter(field => reads.has(field.attribute))
    if fields.is_empty() { continue }
    bindings.push(Binding { buffer: index, stride: buffer.stride, fields })
  }

  bindings
}
