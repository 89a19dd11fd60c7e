// Prices the ways to give sets of passes their own vertices, and builds the one that's chosen.

import ./assemble
import ./candidates { Candidate, Request }
import ./compact_rules
import ./inputs { Limits }
import ./numbering { Classes }
import ./outputs { CompactPlan, PassPlace, PassSet, Plan }
import ./partitions
import ./problem { Problem }
import ./proposals { Proposal }
import ./rules
import ./units

pub data Survey {
  proposals: List<Proposal>,  // Those that fit the device.
  is_complete: Bool,
  classes: Classes,
}

// Whether a proposal has a sound candidate for each pass, and fits the device.
pub spec fn is_sound(proposal: Proposal, request: Request, classes: Classes) -> Bool {
  proposal.fits(request.limits)
    and partitions.is_partition(members_of(proposal.sets), request.passes.size)
    and every candidate in proposal.sets { candidate.is_sound(request, classes) }
}

spec fn members_of(sets: [Frozen<Candidate>]) -> List<List<Size>> { sets.map(set => set.members) }

// Prices the results, whatever their size. No buffer is filled.
pub fn survey(request: Request) -> Survey fails Problem {
  proved require request.is_valid()
  claim if succeeds {
    every proposal in result.proposals { is_sound(proposal, request, result.classes) }
  }

  claim if succeeds and result.is_complete { request.passes.size <= 6 }
  claim succeeds or fails :too_many_bytes
  claim never panics
  claim terminates

  pass_units = units.of(request.passes, request.reads, request.mesh.attributes)
  all = partitions.all(pass_units)

  // Most sets are in several partitions, and each is only searched once.
  sets = Set.of(all.flat_map(partition => partition.sets)).keys()
  classes = Classes.new(request.mesh, sets.map(members => request.reads_of(members)))
  var candidates_by_set = Map<List<Size>, List<Frozen<Candidate>>>()
  var is_complete = pass_units.are_single_passes
  for done, members in sets {
    invariant every each in sets[..done] { candidates_by_set.has(each) }
    invariant every each, list in candidates_by_set { are_for(list, each, request, classes) }

    found = candidates.for_set(members, request, classes)
    if not found.is_complete { is_complete = false }
    candidates_by_set[members] = found.list
  }

  var fitting = List<Proposal>()
  for partition in all {
    invariant every proposal in fitting { is_sound(proposal, request, classes) }

    var partial: List<Proposal> = [Proposal()]
    for done, members in partition.sets {
      invariant every each in partial {
        each.fits(request.limits) and begins(each, partition.sets, done, request, classes)
      }

      partial = proposals.extend(partial, candidates_by_set[members], request.limits)
    }

    prove every each in partial { members_of(each.sets) == partition.sets }
    fitting.append(partial)
  }

  Survey { proposals: fitting, is_complete, classes }
}

spec fn are_for(
  list: [Frozen<Candidate>],
  members: [Size],
  request: Request,
  classes: Classes,
) -> Bool {
  every candidate in list {
    candidate.members == members and candidate.is_sound(request, classes)
  }
}

// Whether a proposal has a sound candidate for just the first `count` sets.
spec fn begins(
  proposal: Proposal,
  sets: [List<Size>],
  count: Int,
  request: Request,
  classes: Classes,
) -> Bool {
  proposal.sets.size == count <= sets.size and every at, candidate in proposal.sets {
    candidate.members == sets[at] and candidate.is_sound(request, classes)
  }
}

pub fn build(chosen: Proposal, surveyed: Survey, request: Request) -> CompactPlan fails Problem {
  proved require is_sound(chosen, request, surveyed.classes)
  claim succeeds
    and result.size == chosen.size
    and result.total_traffic == chosen.total_traffic
    and result.is_complete == surveyed.is_complete
  claim if succeeds { compact_rules.places_each_pass(result, request.passes) }
  claim if succeeds {
    every set in result.sets {
      compact_rules.is_plan_of_its_members(set, request.mesh, request.passes)
    }
  }

  claim if succeeds {
    compact_rules.fits_device(result, request.mesh, request.limits)
  }

  claim if succeeds { result.size == compact_rules.size(result) }
  claim if succeeds {
    compact_rules.reports_its_traffic(result, request.passes, request.line_size)
  }

  claim never panics
  claim terminates

  var sets = List<PassSet>()
  for at, candidate in chosen.sets {
    invariant sets.size == at
      and every done, set in sets { is_built_from(set, chosen.sets[done].value, request) }

    sets.push(build_set(candidate.value, surveyed.classes, request))
  }

  CompactPlan {
    sets,
    passes: places_in(chosen.sets, request.passes.size),
    size: chosen.size,
    total_traffic: chosen.total_traffic,
    is_complete: surveyed.is_complete,
  }
}

fn build_set(candidate: Candidate, classes: Classes, request: Request) -> PassSet fails Problem {
  proved require candidate.is_sound(request, classes)
  claim succeeds and is_built_from(result, candidate, request)
  claim never panics
  claim terminates

  // Keeping every set's triangle lists would take many times the mesh's memory, so they're made
  // again.
  reads = request.reads_of(candidate.members)
  planned = assemble.build_plan(
    candidate.outline,
    request.mesh,
    request.passes_of(candidate.members),
    proof_only(reads),
    proof_only(request.limits),
    classes.merge(request.mesh, reads),
  )

  Plan { buffers, passes, sources, .. } = take planned
  PassSet { members: candidate.members, buffers, passes, sources }
}

// Whether a set keeps the rules, and costs what its candidate said that it would. This leaves out
// `max_buffers`, which limits all the sets together, and which `Proposal.fits` covers.
spec fn is_built_from(set: PassSet, candidate: Candidate, request: Request) -> Bool {
  set.members == candidate.members
    and compact_rules.is_plan_of_its_members(set, request.mesh, request.passes)
    and rules.fits_device(compact_rules.as_plan(set), request.mesh, Limits {
      ..request.limits,
      max_buffers: none,
    })
    and set.buffers.size == candidate.outline.layouts.size
    and compact_rules.size_of(set) == candidate.size
    and compact_rules.total_traffic(set, request.passes, request.line_size)
      == candidate.total_traffic
    and candidate.traffics.size == set.members.size
    and every index, one_draw in candidate.traffics {
      one_draw == compact_rules.traffic_in(set, index, request.line_size)
    }
}

fn places_in(sets: [Frozen<Candidate>], pass_count: Size) -> List<PassPlace> {
  proved require partitions.is_partition(members_of(sets), pass_count)
  proved require every candidate in sets { candidate.traffics.size == candidate.members.size }
  claim result.size == pass_count
  claim every set, candidate in sets {
    has_places(result, set, candidate.value, candidate.members.size)
  }

  claim never panics
  claim terminates

  // Every pass is in a set, so each of these is replaced.
  var places = List.filled(pass_count, PassPlace { set: 0, index: 0, traffic: 0 })
  for set, candidate in sets {
    invariant places.size == pass_count
    invariant every done in 0..set {
      has_places(places, done, sets[done].value, sets[done].members.size)
    }

    for index, pass in candidate.members {
      invariant places.size == pass_count and has_places(places, set, candidate.value, index)
      invariant every done in 0..set {
        has_places(places, done, sets[done].value, sets[done].members.size)
      }

      places[pass] = PassPlace { set, index, traffic: candidate.traffics[index] }
    }
  }

  places
}

// Whether the first `count` members of a set have their places.
spec fn has_places(places: [PassPlace], set: Int, candidate: Candidate, count: Int) -> Bool {
  every index, pass in candidate.members {
    if index < count {
      places.get(pass) is some(place)
        and place.set == set
        and place.index == index
        and candidate.traffics.get(index) == place.traffic
    }
  }
}
