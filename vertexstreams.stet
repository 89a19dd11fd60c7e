// Divides a mesh's attributes among interleaved vertex buffers to suit the passes that draw it.

pub module

import ./src/alternatives
import ./src/assemble
import ./src/candidates { Request }
import ./src/compact
import ./src/compact_rules
import ./src/inputs
import ./src/layout
import ./src/numbering
import ./src/outputs
import ./src/posing
import ./src/problem
import ./src/proofs/acceptance
import ./src/proofs/verdicts
import ./src/proposals
import ./src/refusals
import ./src/rules
import ./src/steps { Allowance }

pub type Attribute = inputs.Attribute
pub type Mesh = inputs.Mesh
pub type Pass = inputs.Pass
pub type Limits = inputs.Limits

pub type Plan = outputs.Plan
pub type Buffer = outputs.Buffer
pub type PassPlan = outputs.PassPlan
pub type Binding = outputs.Binding
pub type IndexBuffer = outputs.IndexBuffer
pub type Field = layout.Field
pub type CompactPlan = outputs.CompactPlan
pub type PassSet = outputs.PassSet
pub type PassPlace = outputs.PassPlace
pub type Problem = problem.Problem

// This is roughly 0.2 s of searching for eight passes. A step takes longer with more of them.
pub const default_max_steps = steps.default_limit

// Packs a mesh into the buffers from which its passes fetch the fewest bytes, and gives each pass
// its own bindings and triangle list. The search for that layout gives up after `max_steps`, and
// then uses the best one that it has found. With no limit given, it has `default_max_steps`, or ten
// times as many if those find no layout at all.
pub fn plan(mesh: Mesh, passes: [Pass], limits: Limits, max_steps: Size? = none) -> Plan
    fails Problem {
  claim if succeeds { rules.fits_device(result, mesh, limits) }
  claim if succeeds { rules.stores_its_sources(result, mesh, passes) }
  claim if succeeds {
    result.passes.size == passes.size and every at, planned in result.passes {
      rules.draws_the_mesh(planned, passes[at], result.buffers, result.sources, mesh)
    }
  }

  claim if succeeds and result.is_optimal {
    alternatives.none_is_better(result, mesh, passes, limits)
  }

  // Malformed input is refused for being so, and any other only for one of three reasons.
  spec last_limit = max_steps else (10 * default_max_steps)
  claim inputs.are_valid(mesh, passes, limits)
    == (succeeds
      or fails :no_layout_fits
      or fails :too_many_bytes
      or fails :out_of_steps(last_limit))
  claim if fails :no_layout_fits { alternatives.none_fits(mesh, passes, limits) }
  claim if fails :too_many_bytes { refusals.is_huge(mesh, passes, limits) }

  // A buffer for each attribute, or one for them all, takes no steps to find.
  claim if inputs.are_valid(mesh, passes, limits) and not refusals.is_huge(mesh, passes, limits) {
    if refusals.has_room(mesh, passes, limits)
        or alternatives.one_buffer_fits(mesh, passes, limits) {
      succeeds
    }
  }

  claim never panics
  claim terminates

  reads = inputs.check(mesh, passes, limits)

  // Merging comes first, since a pass with fewer vertices has less say in the layout.
  merged = numbering.merge_vertices(mesh, reads)
  puzzle = posing.puzzle_for(mesh, passes, reads, limits, merged) else fail :too_many_bytes
  proof acceptance.room_is_enough(puzzle, mesh, passes, limits)
  proof verdicts.one_buffer_is_enough(puzzle, mesh, passes, limits)
  division = steps.divide(puzzle, max_steps) catch reason {
    prove if reason is :no_layout_fits { alternatives.none_fits(mesh, passes, limits) } by {
      verdicts.no_alternative_fits(puzzle, mesh, passes, limits)
    }

    fail reason
  }

  outline =
    assemble.outline_of(division, mesh, proof_only(passes), reads, limits, proof_only(puzzle))
  planned =
    assemble.build_plan(outline, mesh, passes, proof_only(reads), proof_only(limits), merged)
  prove if planned.is_optimal { alternatives.none_is_better(planned, mesh, passes, limits) } by {
    verdicts.no_alternative_is_better(planned, division.groups, puzzle, mesh, passes, limits)
  }

  planned
}

// Divides the passes into sets that each have their own vertices, so that their draws touch the
// fewest cache lines that `budget` bytes of vertex buffers allow. Each set is what `plan` gives for
// its passes alone, perhaps with fewer buffers, and `max_steps` limits each of those searches. With
// no limit given, `plan`'s own layout is among them, and each other search gets 4,000,000 steps
// divided by the attributes that are read and by the passes.
pub fn plan_compact(
  mesh: Mesh,
  passes: [Pass],
  limits: Limits,
  budget: Int,
  line_size: Int = 64,
  max_steps: Size? = none,
) -> CompactPlan fails Problem {
  claim if succeeds {
    result.size == compact_rules.size(result) and result.size <= budget
  }

  claim if succeeds { compact_rules.reports_its_traffic(result, passes, line_size) }
  claim if succeeds { compact_rules.fits_device(result, mesh, limits) }
  claim if succeeds { compact_rules.places_each_pass(result, passes) }
  claim if succeeds {
    every set in result.sets { compact_rules.is_plan_of_its_members(set, mesh, passes) }
  }

  claim if succeeds and result.is_complete { passes.size <= 6 }

  // Malformed input is refused for being so, and any other only for one of four reasons.
  claim (inputs.are_valid(mesh, passes, limits) and line_size.is_power_of_two())
    == (succeeds
      or fails :over_budget(_)
      or fails :no_layout_fits
      or fails :no_layout_found
      or fails :too_many_bytes)
  claim if fails :over_budget(smallest) { smallest > budget }
  claim never panics
  claim terminates

  reads = inputs.check(mesh, passes, limits)
  if not line_size.is_power_of_two() { fail :bad_line_size(line_size) }

  allowance = Allowance.new(max_steps, reads, limits)
  request = Request { mesh, passes, reads, limits, line_size, allowance }
  surveyed = compact.survey(request)
  chosen = proposals.choose(surveyed.proposals, budget, surveyed.is_complete)
  compact.build(chosen, surveyed, request)
}
