// Why the search's verdicts on a puzzle are true of the mesh that the puzzle was made from.

import ../alternatives { Alternative, is_read }
import ../first_fit
import ../groups
import ../inputs { Attribute, Limits, Mesh, Pass }
import ../layout
import ../outputs { Plan }
import ../puzzle { Puzzle, home_of, homeless }
import ./rivals { Rival }
import ./sums

// Whether the puzzle has an item for each attribute, and a weight for each pass.
pub spec fn is_puzzle_for(puzzle: Puzzle, mesh: Mesh, passes: [Pass], limits: Limits) -> Bool {
  mesh.is_well_formed()
    and puzzle.limits == limits
    and puzzle.items.size == mesh.attributes.size
    and puzzle.weights.size == passes.size
    and every index, attribute in mesh.attributes {
      puzzle.size_of(index) == layout.size_on(attribute, limits)
        and puzzle.alignment_of(index) == layout.alignment_on(attribute, limits)
        and every at, pass in passes { puzzle.reads(at, index) == pass.reads.has(attribute.name) }
    }
}

pub proof fn same_are_read(puzzle: Puzzle, mesh: Mesh, passes: [Pass], limits: Limits) {
  require is_puzzle_for(puzzle, mesh, passes, limits)
  claim every index in 0..mesh.attributes.size {
    puzzle.is_read(index) == is_read(index, mesh, passes)
  } by {
    if puzzle.items[index].readers.first() is some(at) {
      prove at < passes.size and puzzle.reads(at, index)
    }
  }
}

spec fn as_rival(other: Alternative, puzzle: Puzzle) -> Rival {
  opaque

  claim result.strides == other.strides and result.homes.size == other.places.size
  claim every index, home in result.homes {
    home == if puzzle.is_read(index) { other.places[index].buffer } else { homeless }
  }

  homes = range_list(0, other.places.size).map(index => {
    if puzzle.is_read(index) and other.places.get(index) is some(place) {
      place.buffer
    } else {
      homeless
    }
  })

  Rival { homes, strides: other.strides }
}

// Whatever comes after an attribute is aligned too, so it can't begin inside the footprint.
proof fn footprint_ends_in_time(attribute: Attribute, offset: Int, next: Int, limits: Limits) {
  require limits.is_well_formed(),
    attribute.alignment.is_power_of_two(),
    attribute.size % attribute.alignment == 0
  require offset % limits.offset_alignment == 0,
    next % limits.offset_alignment == 0,
    offset + attribute.size <= next
  claim offset + layout.size_on(attribute, limits) <= next

  step = layout.alignment_on(attribute, limits)
  room = if step == attribute.alignment { Int(attribute.size) } else { next - offset }
  prove room % step == 0
}

spec fn offset_of(other: Alternative, index: Int) -> Int {
  if other.places.get(index) is some(place) { place.offset } else { 0 }
}

proof fn footprints_are_apart(
  other: Alternative,
  a: Int,
  b: Int,
  puzzle: Puzzle,
  mesh: Mesh,
  passes: [Pass],
  limits: Limits,
) {
  require is_puzzle_for(puzzle, mesh, passes, limits), other.fits(mesh, passes, limits)
  require is_read(a, mesh, passes),
    is_read(b, mesh, passes),
    other.places[a].buffer == other.places[b].buffer
  claim 0 <= offset_of(other, a)
    and offset_of(other, a) + puzzle.size_of(a) <= other.strides[other.places[a].buffer]
  claim a == b
    or offset_of(other, a) + puzzle.size_of(a) <= offset_of(other, b)
    or offset_of(other, b) + puzzle.size_of(b) <= offset_of(other, a)

  footprint_ends_in_time(
    mesh.attributes[a],
    offset_of(other, a),
    other.strides[other.places[a].buffer],
    limits,
  )
  if offset_of(other, a) + mesh.attributes[a].size <= offset_of(other, b) {
    footprint_ends_in_time(mesh.attributes[a], offset_of(other, a), offset_of(other, b), limits)
  } else if a != b {
    footprint_ends_in_time(mesh.attributes[b], offset_of(other, b), offset_of(other, a), limits)
  }
}

proof fn footprints_fit_stride(
  other: Alternative,
  buffer: Int,
  puzzle: Puzzle,
  mesh: Mesh,
  passes: [Pass],
  limits: Limits,
) {
  require is_puzzle_for(puzzle, mesh, passes, limits),
    other.fits(mesh, passes, limits),
    0 <= buffer < other.strides.size
  claim puzzle.size(as_rival(other, puzzle).homes, buffer) <= other.strides[buffer]

  same_are_read(puzzle, mesh, passes, limits)
  homes = as_rival(other, puzzle).homes
  stride = other.strides[buffer]
  prove every a in 0..homes.size {
    every b in 0..homes.size {
      if homes[a] == buffer and homes[b] == buffer {
        0 <= offset_of(other, a)
          and offset_of(other, a) + puzzle.size_of(a) <= stride
          and (a == b
            or offset_of(other, a) + puzzle.size_of(a) <= offset_of(other, b)
            or offset_of(other, b) + puzzle.size_of(b) <= offset_of(other, a))
      }
    }
  } by {
    footprints_are_apart(other, a, b, puzzle, mesh, passes, limits)
  }

  sums.spans_fit(
    homes.size,
    stride,
    index => offset_of(other, index),
    index => if home_of(homes, index) == buffer { puzzle.size_of(index) } else { 0 },
  )
  unfold puzzle.size(homes, buffer)
}

proof fn pass_costs_the_same(
  other: Alternative,
  at: Int,
  puzzle: Puzzle,
  mesh: Mesh,
  passes: [Pass],
  limits: Limits,
) {
  require is_puzzle_for(puzzle, mesh, passes, limits), 0 <= at < passes.size
  require other.places.size == mesh.attributes.size, other.strides.size == mesh.attributes.size
  claim puzzle.bindings(as_rival(other, puzzle).homes, at) == other.bindings(passes[at], mesh)
  claim as_rival(other, puzzle).fetched(puzzle, at) == other.fetched(passes[at], mesh)

  homes = as_rival(other, puzzle).homes
  pass = passes[at]
  prove every buffer in 0..homes.size {
    puzzle.binds(homes, buffer, at) == other.binds(buffer, pass, mesh)
  }
}

proof fn alternative_is_a_rival(
  other: Alternative,
  puzzle: Puzzle,
  mesh: Mesh,
  passes: [Pass],
  limits: Limits,
) {
  require is_puzzle_for(puzzle, mesh, passes, limits), other.fits(mesh, passes, limits)

  spec rival = as_rival(other, puzzle)
  claim every at, pass in passes {
    puzzle.bindings(rival.homes, at) == other.bindings(pass, mesh)
      and rival.fetched(puzzle, at) == other.fetched(pass, mesh)
  } by {
    pass_costs_the_same(other, at, puzzle, mesh, passes, limits)
  }

  claim rival.is_legal(puzzle)

  same_are_read(puzzle, mesh, passes, limits)
  prove every buffer, stride in other.strides { puzzle.size(rival.homes, buffer) <= stride } by {
    footprints_fit_stride(other, buffer, puzzle, mesh, passes, limits)
  }
}

pub proof fn no_alternative_fits(puzzle: Puzzle, mesh: Mesh, passes: [Pass], limits: Limits) {
  require is_puzzle_for(puzzle, mesh, passes, limits),
    every rival: Rival { not rival.is_legal(puzzle) }
  claim alternatives.none_fits(mesh, passes, limits)

  prove every other: Alternative {
    if other.fits(mesh, passes, limits) { as_rival(other, puzzle).is_legal(puzzle) }
  } by {
    alternative_is_a_rival(other, puzzle, mesh, passes, limits)
  }
}

pub proof fn one_buffer_is_enough(puzzle: Puzzle, mesh: Mesh, passes: [Pass], limits: Limits) {
  require is_puzzle_for(puzzle, mesh, passes, limits)
  claim if alternatives.one_buffer_fits(mesh, passes, limits) { first_fit.fits_one_buffer(puzzle) }

  prove every other: Alternative {
    if other.fits(mesh, passes, limits) and (every place in other.places { place.buffer == 0 }) {
      first_fit.fits_one_buffer(puzzle)
    }
  } by {
    alternative_is_a_rival(other, puzzle, mesh, passes, limits)
  }
}

// Whether each pass has the puzzle's weight, and costs no more than it does with these groups.
pub spec fn costs_no_more(plan: Plan, all: [List<Size>], puzzle: Puzzle, passes: [Pass]) -> Bool {
  plan.passes.size == passes.size and every at, planned in plan.passes {
    puzzle.weight_of(at) == alternatives.fetches(at, plan, passes)
      and planned.bindings.size == groups.bindings(all, puzzle, at)
      and alternatives.planned_strides(at, plan) <= groups.fetched(all, puzzle, at)
  }
}

proof fn alternative_is_no_better(
  other: Alternative,
  plan: Plan,
  all: [List<Size>],
  puzzle: Puzzle,
  mesh: Mesh,
  passes: [Pass],
  limits: Limits,
) {
  require is_puzzle_for(puzzle, mesh, passes, limits), other.fits(mesh, passes, limits)
  require costs_no_more(plan, all, puzzle, passes), groups.are_unbeaten(all, puzzle)
  claim not other.is_better(plan, mesh, passes)

  alternative_is_a_rival(other, puzzle, mesh, passes, limits)
  rival = as_rival(other, puzzle)
  indexes = range_list(0, passes.size)
  sums.by_index(passes, pass => other.bindings(pass, mesh), at => puzzle.bindings(rival.homes, at))
  sums.by_index(
    plan.passes,
    planned => planned.bindings.size,
    at => groups.bindings(all, puzzle, at),
  )
  sum_same(
    indexes,
    at => alternatives.fetches(at, plan, passes)
      * if passes.get(at) is some(pass) { other.fetched(pass, mesh) } else { 0 },
    at => puzzle.weight_of(at) * rival.fetched(puzzle, at),
  )
  sum_le(
    indexes,
    at => alternatives.fetches(at, plan, passes) * alternatives.planned_strides(at, plan),
    at => puzzle.weight_of(at) * groups.fetched(all, puzzle, at),
  )
}

pub proof fn no_alternative_is_better(
  plan: Plan,
  all: [List<Size>],
  puzzle: Puzzle,
  mesh: Mesh,
  passes: [Pass],
  limits: Limits,
) {
  require is_puzzle_for(puzzle, mesh, passes, limits)
  require costs_no_more(plan, all, puzzle, passes), groups.are_unbeaten(all, puzzle)
  claim alternatives.none_is_better(plan, mesh, passes, limits)

  prove every other: Alternative {
    if other.fits(mesh, passes, limits) { not other.is_better(plan, mesh, passes) }
  } by {
    alternative_is_no_better(other, plan, all, puzzle, mesh, passes, limits)
  }
}
