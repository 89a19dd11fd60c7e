// Finds the layouts that one set of passes may have, and prices them without filling a buffer.

import ./assemble { Outline }
import ./inputs { Limits, Mesh, Pass }
import ./numbering { Classes, Merged }
import ./posing
import ./problem { Problem }
import ./search
import ./traffic

// The checked input to a compact plan. The budget is left out, so that it can't change what's
// compared.
pub data Request {
  mesh: read Mesh,
  passes: [Pass],
  reads: [List<Size>],  // The indexes of each pass's attributes.
  limits: Limits,
  line_size: Int,
  max_steps: Size,
}

pub fn Request.passes_of(self, members: [Size]) -> List<Pass> { members.map(pass => @passes[pass]) }

pub fn Request.reads_of(self, members: [Size]) -> List<List<Size>> {
  members.map(pass => @reads[pass])
}

// One layout for one set.
pub data Candidate {
  members: List<Size>,  // The indexes of the set's passes.
  outline: Outline,
  size: Int,
  traffics: List<Int>,  // For one draw of each member.
  total_traffic: Int,
}

pub data Candidates {
  list: List<Frozen<Candidate>>,
  is_complete: Bool,  // False if some search ran out of steps.
}

// Returns the different layouts that `plan` would give these passes alone, with the device's limits
// or a lower limit on buffers. The one for the device's limits comes first.
pub fn for_set(members: [Size], request: Request, classes: Classes) -> Candidates fails Problem {
  mesh = request.mesh
  passes = request.passes_of(members)
  reads = request.reads_of(members)
  merged = classes.merge(mesh, reads)

  var outlines = List<Outline>(), is_complete = true
  for max_buffers in buffer_limits(reads, request.limits) {
    limits = Limits { ..request.limits, max_buffers }
    puzzle = posing.puzzle_for(mesh, passes, reads, limits, merged) else fail :too_many_bytes
    division = search.divide(puzzle, request.max_steps) catch reason {
      if reason is :out_of_steps(_) { is_complete = false }
      continue
    }

    if not division.is_optimal { is_complete = false }
    outline =
      assemble.outline_of(division, mesh, proof_only(passes), reads, limits, proof_only(puzzle))
    if not outlines.any(other => other.layouts == outline.layouts) { outlines.push(outline) }
  }

  runs = merged.lists.map(list => traffic.runs_of(list.indexes, merged.sources.size))
  var list = List<Frozen<Candidate>>()
  for outline in outlines {
    candidate = price(outline, members, merged, runs, request) else fail :too_many_bytes
    list.push(Frozen.of(candidate))
  }

  Candidates { list, is_complete }
}

// Returns the device's limit on a mesh's buffers, and then each lower one that could change the
// search. Even a limit that the best layout keeps can change which of two equal ones it finds.
fn buffer_limits(reads: [List<Size>], limits: Limits) -> List<u32?> {
  // Every buffer holds an attribute that's read, and is bound by some pass.
  bindable = reads.sum(set => min(set.size, Int(limits.max_bindings)))
  most = min(numbering.union(reads).size, bindable)

  var found: List<u32?> = [limits.max_buffers]
  for lower in reverse 1..min(most, Int(limits.max_buffers else u32.max_value())) {
    found.push(u32(lower))
  }

  found
}

// Returns none if an Int can't count the size or the traffic.
fn price(
  outline: Outline,
  members: [Size],
  merged: Merged,
  runs: [List<traffic.Run>],
  request: Request,
) -> Candidate? {
  stored_count = merged.sources.size
  var size = 0
  for each in outline.layouts {
    size = try size.checked_add(try stored_count.checked_mul(each.stride))
  }

  var traffics = List<Int>(), total_traffic = 0
  for at, pass in members {
    one_draw = try traffic.of_draw(
      runs[at],
      outline.bindings[at],
      stored_count,
      request.line_size,
      proof_only(merged.lists[at].indexes),
    )
    all_draws = try one_draw.checked_mul(request.passes[pass].draws)
    total_traffic = try total_traffic.checked_add(all_draws)
    traffics.push(one_draw)
  }

  Candidate { members, outline, size, traffics, total_traffic }
}
