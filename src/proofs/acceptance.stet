// Why a mesh that isn't huge, and whose device has room for it, gets a plan.

import ../alternatives { Alternative, Place }
import ../first_fit
import ../inputs { Attribute, Limits, Mesh, Pass }
import ../layout { rounded }
import ../puzzle { Item, Puzzle, costs_fit }
import ../refusals { lone_stride, strictest }
import ./sums
import ./verdicts { is_puzzle_for }

pub proof fn costs_fit_unless_huge(
  items: [Item],
  weights: [u64],
  mesh: Mesh,
  passes: [Pass],
  limits: Limits,
) {
  require mesh.is_well_formed(), limits.is_well_formed()
  require items.size == mesh.attributes.size, weights.size == passes.size
  require every index, attribute in mesh.attributes {
    items[index].footprint.size == layout.size_on(attribute, limits)
      and items[index].footprint.alignment == layout.alignment_on(attribute, limits)
  }

  require every at, pass in passes { weights[at] <= Int(mesh.vertex_count) * pass.draws }
  claim refusals.is_huge(mesh, passes, limits)
    or costs_fit(items, weights.sum(), weights.size, limits)

  vertex_count = Int(mesh.vertex_count)
  sums.pairwise(weights, passes, weight => Int(weight), pass => vertex_count * pass.draws)

  fetches = vertex_count * passes.sum(pass => pass.draws) + passes.size
  widest = mesh.attributes.sum(each => each.size + 3 * strictest(each, limits))
  room = items.sum(item => item.footprint.size + item.footprint.alignment + limits.stride_alignment)
  sums.product_grows(weights.sum(), room, fetches + 1, widest + 1)
}

proof fn lone_stride_holds(attribute: Attribute, limits: Limits) {
  require limits.is_well_formed(), attribute.alignment.is_power_of_two()

  spec stride = lone_stride(attribute, limits)
  claim stride >= attribute.size and stride % attribute.alignment == 0
  claim stride % limits.offset_alignment == 0 and stride % limits.stride_alignment == 0
  claim rounded(layout.size_on(attribute, limits), strictest(attribute, limits)) <= stride

  step = strictest(attribute, limits)
  own = layout.alignment_on(attribute, limits)
  size = layout.size_on(attribute, limits)
  layout.weaker_alignment_holds(stride, step, attribute.alignment)
  layout.weaker_alignment_holds(stride, step, limits.offset_alignment)
  layout.weaker_alignment_holds(stride, step, limits.stride_alignment)
  layout.next_multiple_is_least(attribute.size, own, size, stride)
}

spec fn is_read_by(pass: Pass, index: Int, mesh: Mesh) -> Bool {
  mesh.attributes.get(index) is some(attribute) and pass.reads.has(attribute.name)
}

proof fn reads_by_index(pass: Pass, mesh: Mesh, reads: fn(Int) -> Bool) {
  require every index in 0..mesh.attributes.size { reads(index) == is_read_by(pass, index, mesh) }
  claim range_list(0, mesh.attributes.size).count(reads)
    == mesh.attributes.count(each => pass.reads.has(each.name))
}

proof fn puzzle_has_room(puzzle: Puzzle, mesh: Mesh, passes: [Pass], limits: Limits) {
  require is_puzzle_for(puzzle, mesh, passes, limits), refusals.has_room(mesh, passes, limits)
  claim first_fit.has_room(puzzle)

  prove every index, attribute in mesh.attributes {
    rounded(puzzle.size_of(index), max(puzzle.alignment_of(index), limits.stride_alignment))
      <= limits.max_stride
  } by {
    lone_stride_holds(attribute, limits)
  }

  prove every at, pass in passes {
    range_list(0, puzzle.items.size).count(member => puzzle.reads(at, member))
      <= limits.max_bindings
  } by {
    reads_by_index(pass, mesh, member => puzzle.reads(at, member))
  }
}

spec fn one_buffer_each(mesh: Mesh, limits: Limits) -> Alternative {
  opaque

  claim result.places.size == mesh.attributes.size and result.strides.size == mesh.attributes.size
  claim every index, place in result.places { place.buffer == index and place.offset == 0 }
  claim every index, stride in result.strides {
    stride == lone_stride(mesh.attributes[index], limits)
  }

  Alternative {
    places: range_list(0, mesh.attributes.size).map(buffer => Place { buffer, offset: 0 }),
    strides: mesh.attributes.map(attribute => lone_stride(attribute, limits)),
  }
}

// This also shows that the rules for an alternative aren't so strict that none could meet them.
proof fn something_fits(mesh: Mesh, passes: [Pass], limits: Limits) {
  require mesh.is_well_formed(), limits.is_well_formed(), refusals.has_room(mesh, passes, limits)
  claim not alternatives.none_fits(mesh, passes, limits)

  other = one_buffer_each(mesh, limits)
  prove every index, attribute in mesh.attributes {
    other.is_well_placed(index, mesh, limits)
      and other.strides[index] >= 0
      and other.strides[index] % limits.stride_alignment == 0
  } by {
    lone_stride_holds(attribute, limits)
  }

  prove every pass in passes { other.bindings(pass, mesh) <= limits.max_bindings }
}

pub proof fn room_is_enough(puzzle: Puzzle, mesh: Mesh, passes: [Pass], limits: Limits) {
  require is_puzzle_for(puzzle, mesh, passes, limits)
  claim if refusals.has_room(mesh, passes, limits) {
    first_fit.has_room(puzzle) and not alternatives.none_fits(mesh, passes, limits)
  } by {
    puzzle_has_room(puzzle, mesh, passes, limits)
    something_fits(mesh, passes, limits)
  }
}
