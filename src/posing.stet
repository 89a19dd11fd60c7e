// Poses a mesh and its passes as a puzzle for the search.

import ./inputs { Attribute, Limits, Mesh, Pass }
import ./layout
import ./numbering { Merged }
import ./proofs/acceptance
import ./proofs/verdicts
import ./puzzle { Item, Puzzle }
import ./refusals

// Describes the mesh to the search. Returns none if its costs would be too large to count.
pub fn puzzle_for(
  mesh: Mesh,
  passes: [Pass],
  reads: [List<Size>],
  limits: Limits,
  merged: Merged,
) -> Puzzle? {
  proved require inputs.are_checked(mesh, passes, reads, limits) and merged.stands_for(mesh, reads)
  claim result is not none or refusals.is_huge(mesh, passes, limits)
  claim if result is some(puzzle) {
    verdicts.is_puzzle_for(puzzle, mesh, passes, limits) and every at, list in merged.lists {
      puzzle.weight_of(at) == Int(passes[at].draws) * list.vertex_count
    }
  }

  claim never panics
  claim terminates

  items = items_of(mesh.attributes, reads, limits)
  weights =
    List.filled_by(passes.size, at => u64(passes[at].draws) * u64(merged.lists[at].vertex_count))
  proof acceptance.costs_fit_unless_huge(items, weights, mesh, passes, limits)
  Puzzle.new(items, weights, limits)
}

// Describes each attribute to the search.
fn items_of(attributes: [Attribute], reads: [List<Size>], limits: Limits) -> List<Item> {
  proved require limits.is_well_formed() and inputs.have_valid_formats(attributes)
  claim result.size == attributes.size
  claim every index, item in result {
    item.is_well_formed(reads.size, limits)
      and item.footprint.size == layout.size_on(attributes[index], limits)
      and item.footprint.alignment == layout.alignment_on(attributes[index], limits)
      and every pass, pass_reads in reads { item.readers.has(pass) == pass_reads.has(index) }
  }

  claim never panics
  claim terminates

  var items = List<Item>()
  for index, attribute in attributes {
    var readers = List<Size>()
    for pass, pass_reads in reads {
      if pass_reads.has(index) { readers.push(pass) }
    }

    items.push(Item { footprint: layout.footprint(attribute, limits), readers })
  }

  items
}
