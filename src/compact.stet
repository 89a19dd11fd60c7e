// Prices the ways to give sets of passes their own vertices, and builds the one that's chosen.

import ./assemble
import ./candidates { Candidate, Request }
import ./numbering { Classes }
import ./outputs { CompactPlan, PassPlace, PassSet, Plan }
import ./partitions
import ./problem { Problem }
import ./proposals { Proposal }

pub data Survey {
  proposals: List<Proposal>,  // Those that fit the device.
  is_complete: Bool,
  classes: Classes,
}

// Prices the results, whatever their size. No buffer is filled.
pub fn survey(request: Request) -> Survey fails Problem {
  all = partitions.all(request.passes)

  // Most sets are in several partitions, and each is only searched once.
  sets = Set.of(all.flat_map(partition => partition.sets)).keys()
  classes = Classes.new(request.mesh, sets.map(members => request.reads_of(members)))
  var layouts = Map<List<Size>, List<Frozen<Candidate>>>()
  var is_complete = partitions.are_complete(request.passes)
  for members in sets {
    found = candidates.for_set(members, request, classes)
    if not found.is_complete { is_complete = false }
    layouts[members] = found.list
  }

  var fitting = List<Proposal>()
  for partition in all {
    var partial: List<Proposal> = [Proposal()]
    for members in partition.sets {
      partial = proposals.extend(partial, layouts[members], request.limits)
    }

    fitting.append(partial)
  }

  Survey { proposals: fitting, is_complete, classes }
}

pub fn build(chosen: Proposal, surveyed: Survey, request: Request) -> CompactPlan fails Problem {
  var sets = List<PassSet>()
  for candidate in chosen.sets {
    sets.push(build_set(candidate.value, surveyed.classes, request))
  }

  CompactPlan {
    sets,
    passes: places_in(chosen.sets, request.passes.size),
    size: chosen.size,
    total_traffic: chosen.total_traffic,
    is_complete: surveyed.is_complete,
  }
}

fn build_set(candidate: Candidate, classes: Classes, request: Request) -> PassSet fails Problem {
  // Keeping every set's triangle lists would take many times the mesh's memory, so they're made
  // again.
  reads = request.reads_of(candidate.members)
  planned = assemble.build_plan(
    candidate.outline,
    request.mesh,
    request.passes_of(candidate.members),
    proof_only(reads),
    proof_only(request.limits),
    classes.merge(request.mesh, reads),
  )

  Plan { buffers, passes, sources, .. } = take planned
  PassSet { members: candidate.members, buffers, passes, sources }
}

fn places_in(sets: [Frozen<Candidate>], pass_count: Size) -> List<PassPlace> {
  // Every pass is in a set, so each of these is replaced.
  var places = List.filled(pass_count, PassPlace { set: 0, index: 0, traffic: 0 })
  for set, candidate in sets {
    for index, pass in candidate.members {
      places[pass] = PassPlace { set, index, traffic: candidate.traffics[index] }
    }
  }

  places
}
