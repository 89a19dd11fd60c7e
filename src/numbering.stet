// Chooses the vertices that are stored, and rewrites the triangles to refer to them.
//
// A draw looks up the same index in every buffer that it binds, so all buffers share one numbering.
// A pass merges more vertices than the buffers do by referring to only one of those it sees as
// equal.

// No stored vertex has this number, since a mesh has at most this many vertices.
const unnumbered = u32.max_value()

// Returns one vertex from each class that the triangles use. They're in the order of their first
// use, so that a draw moves forward through its buffers.
pub fn choose_sources(triangles: [u32], leaders: [u32]) -> List<u32> {
  var is_stored = List.filled(leaders.size, false)
  var sources = List.filled(leaders.size + 1, u32(0)), count = 0
  for vertex in triangles {
    // First uses are hard to predict, so every corner is written, and then kept or overwritten.
    sources[count] = vertex
    count += Int(not is_stored[leaders[vertex]])
    is_stored[leaders[vertex]] = true
  }

  sources.truncate(count)
  sources.shrink_to_fit()
  sources
}

pub data TriangleList {
  indexes: List<u32>,
  vertex_count: Size,  // How many different indexes it has.
}

// Points each corner at the first stored vertex of its class. Every corner's class has to have one.
pub fn renumber(triangles: [u32], sources: [u32], leaders: [u32]) -> TriangleList {
  var numbers = List.filled(leaders.size, unnumbered), vertex_count = 0
  for number, source in sources {
    if numbers[leaders[source]] == unnumbered {
      numbers[leaders[source]] = u32(number)
      vertex_count += 1
    }
  }

  indexes = triangles.map(vertex => {
    number = numbers[leaders[vertex]]
    if number == unnumbered { panic("a stored vertex stands for each corner") }
    number
  })

  TriangleList { indexes, vertex_count }
}
