// Chooses the vertices that are stored, and rewrites the triangles to refer to them.
//
// A draw looks up the same index in every buffer that it binds, so all buffers share one numbering.
// A pass merges more vertices than the buffers do by referring to only one of those it sees as
// equal.

import ./inputs { Mesh }
import ./merge

// No stored vertex has this number, since a mesh has at most this many vertices.
const unnumbered = u32.max_value()

pub data TriangleList {
  indexes: List<u32>,
  vertex_count: Size,  // How many different indexes it has.
}

pub data Merged {
  sources: List<u32>,         // The mesh's vertices that have to be stored.
  lists: List<TriangleList>,  // One for each pass.
}

// Merges the vertices that no pass can tell apart, and then for each pass those that it can't.
pub fn merge_vertices(mesh: Mesh, reads: [List<Size>]) -> Merged {
  proved require mesh.is_well_formed()
  proved require every set in reads {
    every index in set { index < mesh.attributes.size }
  }

  claim result.stands_for(mesh, reads)

  var read_by_any = reads.flatten().sorted()
  read_by_any.dedup()

  leaders = merge.leaders_for_each(mesh, reads + [read_by_any])
  sources = choose_sources(mesh.triangles, leaders[reads.size])
  lists = List.filled_by(reads.size, pass => renumber(mesh.triangles, sources, leaders[pass]))
  Merged { sources, lists }
}

pub spec fn Merged.stands_for(self, mesh: Mesh, reads: [List<Size>]) -> Bool {
  @lists.size == reads.size
    and (every source in @sources { source < mesh.vertex_count })
    and every pass, set in reads { keeps_values(@lists[pass].indexes, @sources, mesh, set) }
}

// Whether each corner refers to a stored vertex that has the corner's values for these attributes.
pub spec fn keeps_values(indexes: [u32], sources: [u32], mesh: Mesh, set: [Size]) -> Bool {
  indexes.size == mesh.triangles.size and every corner, vertex in mesh.triangles {
    indexes[corner] < sources.size and every index in set {
      mesh.attributes[index].value(sources[indexes[corner]]) == mesh.attributes[index].value(vertex)
    }
  }
}

// Returns one vertex from each class that the triangles use. They're in the order of their first
// use, so that a draw moves forward through its buffers.
fn choose_sources(triangles: [u32], leaders: [u32]) -> List<u32> {
  claim every source in result { source < leaders.size }

  var is_stored = List.filled(leaders.size, false)
  var sources = List.filled(leaders.size + 1, u32(0)), count = 0
  for vertex in triangles {
    // First uses are hard to predict, so every corner is written, and then kept or overwritten.
    sources[count] = vertex
    count += Int(not is_stored[leaders[vertex]])
    is_stored[leaders[vertex]] = true
  }

  sources.truncate(count)
  sources.shrink_to_fit()
  sources
}

// Points each corner at the first stored vertex of its class. Every corner's class has to have one.
fn renumber(triangles: [u32], sources: [u32], leaders: [u32]) -> TriangleList {
  claim result.indexes.size == triangles.size
  claim every corner, index in result.indexes {
    index < sources.size and leaders[sources[index]] == leaders[triangles[corner]]
  }

  var numbers = List.filled(leaders.size, unnumbered), vertex_count = 0
  for number, source in sources {
    invariant every leader, found in numbers {
      found == unnumbered or (found < number and leaders[sources[found]] == leader)
    }

    if numbers[leaders[source]] == unnumbered {
      numbers[leaders[source]] = u32(number)
      vertex_count += 1
    }
  }

  indexes = triangles.map(vertex => {
    number = numbers[leaders[vertex]]
    if number == unnumbered { panic("a stored vertex stands for each corner") }
    number
  })

  TriangleList { indexes, vertex_count }
}
