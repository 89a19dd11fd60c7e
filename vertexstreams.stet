// Divides a mesh's attributes among interleaved vertex buffers to suit the passes that draw it.

pub module

import ./src/draft { Item }
import ./src/inputs
import ./src/layout
import ./src/numbering
import ./src/outputs
import ./src/pack
import ./src/problem
import ./src/search

pub type Attribute = inputs.Attribute
pub type Mesh = inputs.Mesh
pub type Pass = inputs.Pass
pub type Limits = inputs.Limits

pub type Plan = outputs.Plan
pub type Buffer = outputs.Buffer
pub type PassPlan = outputs.PassPlan
pub type Binding = outputs.Binding
pub type Field = layout.Field
pub type Problem = problem.Problem

// This is roughly a tenth of a second of searching.
pub const default_max_steps = 10_000_000

// Packs a mesh into the buffers from which its passes fetch the fewest bytes, and gives each pass
// its own bindings and triangle list. The search for that layout gives up after `max_steps`, and
// then uses the best one that it has found.
pub fn plan(mesh: Mesh, passes: [Pass], limits: Limits, max_steps: Size = default_max_steps) -> Plan
    fails Problem {
  inputs.check_mesh(mesh)
  inputs.check_limits(limits)
  reads = passes.map(pass => inputs.resolve_reads(pass, mesh.attributes))

  // Merging comes first, since a pass with fewer vertices has less say in the layout.
  merged = numbering.merge_vertices(mesh, reads)
  weights =
    List.filled_by(passes.size, at => u64(passes[at].draws) * u64(merged.lists[at].vertex_count))
  division = search.divide(items_of(mesh.attributes, reads, limits), weights, limits, max_steps)

  buffers = division.groups.map(group => {
    arranged = layout.arrange(group, mesh.attributes, limits)
    bytes = pack.interleave(mesh.attributes, arranged, merged.sources)
    Buffer { stride: arranged.stride, fields: arranged.fields, bytes }
  })

  numbering.Merged { sources, lists } = take merged
  var planned = List<PassPlan>()
  for at, list in take lists {
    planned.push(PassPlan {
      name: passes[at].name,
      bindings: bindings_for(reads[at], buffers),
      triangles: list.indexes,
      vertex_count: list.vertex_count,
    })
  }

  Plan { buffers, passes: planned, sources, is_optimal: division.is_optimal }
}

// Describes each attribute to the search.
fn items_of(attributes: [Attribute], reads: [List<Size>], limits: Limits) -> List<Item> {
  var items = attributes.map(attribute => Item {
    footprint: layout.footprint(attribute, limits),
    readers: [],
  })

  for pass, indexes in reads {
    for index in indexes { items[index].readers.push(pass) }
  }

  items
}

fn bindings_for(reads: [Size], buffers: [Buffer]) -> List<Binding> {
  var bindings = List<Binding>()
  for index, buffer in buffers {
    fields = buffer.fields.filter(field => reads.has(field.attribute))
    if not fields.is_empty() {
      bindings.push(Binding { buffer: index, stride: buffer.stride, fields })
    }
  }

  bindings
}
