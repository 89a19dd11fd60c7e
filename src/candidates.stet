// Finds the layouts that one set of passes may have, and prices them without filling a buffer.

import ./assemble { Outline }
import ./compact_rules
import ./inputs { Limits, Mesh, Pass }
import ./numbering { Classes, Merged }
import ./posing
import ./problem { Problem }
import ./steps { Allowance }
import ./traffic

// The checked input to a compact plan. The budget is left out, so that it can't change what's
// compared.
pub data Request {
  mesh: read Mesh,
  passes: [Pass],
  reads: [List<Size>],  // The indexes of each pass's attributes.
  limits: Limits,
  line_size: Int,
  allowance: Allowance,
}

pub spec fn Request.is_valid(self) -> Bool {
  inputs.are_checked(@mesh, @passes, @reads, @limits) and @line_size.is_power_of_two()
}

pub spec fn Request.has_passes(self, members: [Size]) -> Bool {
  every pass in members { pass < @passes.size }
}

// Whether the members are passes, and the classes are ready to merge for them.
pub spec fn Request.can_merge(self, members: [Size], classes: Classes) -> Bool {
  @is_valid() and @has_passes(members) and classes.can_merge(@mesh, @reads_of(members))
}

pub fn Request.passes_of(self, members: [Size]) -> List<Pass> {
  proved require @has_passes(members)
  claim never panics
  claim terminates

  members.map(pass => @passes[pass])
}

pub fn Request.reads_of(self, members: [Size]) -> List<List<Size>> {
  proved require every pass in members { pass < @reads.size }
  claim never panics
  claim terminates

  members.map(pass => @reads[pass])
}

// One way to lay out one set's buffers, with its price.
pub data Candidate {
  members: List<Size>,  // The indexes of the set's passes.
  outline: Outline,
  size: Int,
  traffics: List<Int>,  // For one draw of each member.
  total_traffic: Int,
}

// Whether it's a layout for its members, with the price of the vertices that they would be given.
pub spec fn Candidate.is_sound(self, request: Request, classes: Classes) -> Bool {
  request.can_merge(@members, classes)
    and @outline.serves(request.reads_of(@members), request.mesh, request.limits)
    and @has_true_price(classes.merge(request.mesh, request.reads_of(@members)), request)
}

pub spec fn Candidate.has_true_price(self, merged: Merged, request: Request) -> Bool {
  stored_count = merged.sources.size
  @outline.can_count(stored_count)
    and @size == @outline.layouts.sum(each => stored_count * each.stride)
    and @traffics.size == @outline.bindings.size == merged.lists.size == @members.size
    and (every at, one_draw in @traffics {
      one_draw == compact_rules.traffic(
        merged.lists[at].indexes,
        @outline.bindings[at],
        stored_count,
        request.line_size,
      )
    })
    and @total_traffic == weighed(@traffics, @members, request.passes, @members.size)
}

// The traffic of all the draws of the first `count` members.
pub spec fn weighed(traffics: [Int], members: [Size], passes: [Pass], count: Int) -> Int {
  range_list(0, count)
    .sum(at => if members.get(at) is some(pass) and traffics.get(at) is some(one_draw) {
      compact_rules.draws_of(pass, passes) * one_draw
    } else {
      0
    })
}

pub data Candidates {
  list: List<Frozen<Candidate>>,
  is_complete: Bool,  // False if some search ran out of steps.
}

// Returns the different layouts that `plan` would give these passes alone, with the device's limits
// or a lower limit on buffers. The one for the device's limits comes first.
pub fn for_set(members: [Size], request: Request, classes: Classes) -> Candidates fails Problem {
  proved require request.can_merge(members, classes)
  claim if succeeds {
    every candidate in result.list {
      candidate.members == members and candidate.is_sound(request, classes)
    }
  }

  claim succeeds or fails :too_many_bytes
  claim never panics
  claim terminates

  merged = classes.merge(request.mesh, request.reads_of(members))
  (outlines, is_complete) = find_outlines(members, merged, request)
  Candidates { list: price_all(outlines, members, merged, request), is_complete }
}

// Searches under each limit on buffers. Returns the different outlines that it finds, and whether
// every search finished.
fn find_outlines(members: [Size], merged: Merged, request: Request) -> (List<Outline>, Bool)
    fails Problem {
  proved require request.is_valid() and request.has_passes(members)
  proved require merged.stands_for(request.mesh, request.reads_of(members))
  claim if succeeds {
    every each in result.0 {
      each.serves(request.reads_of(members), request.mesh, request.limits)
    }
  }

  claim succeeds or fails :too_many_bytes
  claim never panics
  claim terminates

  mesh = request.mesh
  passes = request.passes_of(members)
  reads = request.reads_of(members)
  var outlines = List<Outline>(), is_complete = true
  for max_buffers in buffer_limits(reads, request.limits) {
    invariant every each in outlines { each.serves(reads, mesh, request.limits) }

    limits = Limits { ..request.limits, max_buffers }
    puzzle = posing.puzzle_for(mesh, passes, reads, limits, merged) else fail :too_many_bytes
    max_steps = request.allowance.for_search(members.size, limits)
    division = steps.divide(puzzle, max_steps) catch reason {
      if reason is :out_of_steps(_) { is_complete = false }
      continue
    }

    if not division.is_optimal { is_complete = false }
    outline =
      assemble.outline_of(division, mesh, proof_only(passes), reads, limits, proof_only(puzzle))
    if not outlines.any(other => other.layouts == outline.layouts) { outlines.push(outline) }
  }

  (outlines, is_complete)
}

// Returns the device's limit on a mesh's buffers, and then each lower one that could change the
// search. Even a limit that the best layout keeps can change which of two equal ones it finds.
fn buffer_limits(reads: [List<Size>], limits: Limits) -> List<u32?> {
  claim never panics
  claim terminates

  // Every buffer holds an attribute that's read, and is bound by some pass.
  read_count = numbering.union(reads).size
  var most = 0
  for pass_reads in reads {
    most = min(read_count, most + min(pass_reads.size, Int(limits.max_bindings)))
  }

  var found: List<u32?> = [limits.max_buffers]
  for lower in reverse 1..min(most, Int(limits.max_buffers else u32.max_value())) {
    found.push(u32(lower))
  }

  found
}

fn price_all(
  outlines: [Outline],
  members: [Size],
  merged: Merged,
  request: Request,
) -> List<Frozen<Candidate>> fails Problem {
  proved require request.is_valid() and request.has_passes(members)
  proved require merged.stands_for(request.mesh, request.reads_of(members))
  proved require every outline in outlines { outline.bindings.size == members.size }
  claim if succeeds {
    result.size == outlines.size and every at, priced in result {
      priced.members == members
        and priced.outline == outlines[at]
        and priced.has_true_price(merged, request)
    }
  }

  claim succeeds or fails :too_many_bytes
  claim never panics
  claim terminates

  runs = merged.lists.map(list => traffic.runs_of(list.indexes, merged.sources.size))
  var list = List<Frozen<Candidate>>()
  for outline in outlines {
    candidate = price(outline, members, merged, runs, request) else fail :too_many_bytes
    list.push(Frozen.of(candidate))
  }

  list
}

// Returns none if an Int can't count the size or the traffic.
fn price(
  outline: Outline,
  members: [Size],
  merged: Merged,
  runs: [List<traffic.Run>],
  request: Request,
) -> Candidate? {
  proved require request.is_valid() and request.has_passes(members)
  proved require runs.size == outline.bindings.size == merged.lists.size == members.size
  proved require every at, list in merged.lists {
    traffic.are_runs_of(runs[at], list.indexes, merged.sources.size)
      and every index in list.indexes { index < merged.sources.size }
  }

  claim if result is some(priced) {
    priced.members == members
      and priced.outline == outline
      and priced.has_true_price(merged, request)
  }

  claim never panics
  claim terminates

  stored_count = merged.sources.size
  var size = 0
  for each in outline.layouts {
    size = try size.checked_add(try stored_count.checked_mul(each.stride))
  }

  var traffics = List<Int>(), total_traffic = 0
  for at, pass in members {
    invariant traffics.size == at
      and total_traffic == weighed(traffics, members, request.passes, at)

    one_draw = try traffic.of_draw(
      runs[at],
      outline.bindings[at],
      stored_count,
      request.line_size,
      proof_only(merged.lists[at].indexes),
    )
    all_draws = try one_draw.checked_mul(request.passes[pass].draws)
    total_traffic = try total_traffic.checked_add(all_draws)
    traffics.push(one_draw)
  }

  Candidate { members, outline, size, traffics, total_traffic }
}
