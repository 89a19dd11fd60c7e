// Chooses the vertices that are stored, and rewrites the triangles to refer to them.
//
// A draw looks up the same index in every buffer that it binds, so all buffers share one numbering.
// A pass merges more vertices than the buffers do by referring to only one of those it sees as
// equal.

import ./inputs { Mesh }
import ./merge
import ./rules

// No stored vertex has this number, since a mesh has at most this many vertices.
const unnumbered = u32.max_value()

pub data TriangleList {
  indexes: List<u32>,
  vertex_count: Size,  // How many different indexes it has.
}

pub data Merged {
  sources: List<u32>,         // The mesh's vertices that have to be stored.
  lists: List<TriangleList>,  // One for each pass.
}

// Merges the vertices that no pass can tell apart, and then for each pass those that it can't.
pub fn merge_vertices(mesh: Mesh, reads: [List<Size>]) -> Merged {
  proved require mesh.is_well_formed()
  proved require inputs.all_name_attributes(reads, mesh.attributes)
  claim result.stands_for(mesh, reads)
  claim never panics
  claim terminates

  Classes.new(mesh, [copy reads]).merge(mesh, reads)
}

// Each vertex's leader, for several selections of attributes. Finding those is most of the work of
// merging, so it's done once for all the lists of passes that will be merged.
pub data Classes { leaders: Map<List<Size>, List<u32>> }

pub spec fn Classes.can_merge(self, mesh: Mesh, reads: [List<Size>]) -> Bool {
  (every selection, leaders in @leaders { merge.are_leaders(leaders, mesh, selection) })
    and @leaders.has(union(reads))
    and every selection in reads { @leaders.has(selection) }
}

// Prepares for a call of `merge` with each of the lists.
pub fn Classes.new(mesh: Mesh, lists_of_reads: [List<List<Size>>]) -> Classes {
  proved require mesh.is_well_formed()
  proved require every reads in lists_of_reads {
    inputs.all_name_attributes(reads, mesh.attributes)
  }

  claim every reads in lists_of_reads { result.can_merge(mesh, reads) }
  claim never panics
  claim terminates

  var wanted = Set<List<Size>>()
  for done, reads in lists_of_reads {
    invariant every each in lists_of_reads[..done] {
      wanted.has(union(each)) and every selection in each { wanted.has(selection) }
    }

    invariant every selection in wanted { inputs.name_attributes(selection, mesh.attributes) }

    wanted.extend(reads)
    wanted.add(union(reads))
  }

  selections = wanted.keys()
  found = merge.leaders_for_each(mesh, selections)
  var leaders = Map<List<Size>, List<u32>>()
  for at, each in take found {
    invariant every done in 0..at { leaders.has(selections[done]) }
    invariant every selection, known in leaders { merge.are_leaders(known, mesh, selection) }

    leaders[selections[at]] = each
  }

  Classes { leaders }
}

pub fn Classes.merge(self, mesh: Mesh, reads: [List<Size>]) -> Merged {
  proved require mesh.is_well_formed() and @can_merge(mesh, reads)
  claim result.stands_for(mesh, reads)
  claim never panics
  claim terminates

  read_by_any = union(reads)
  finest = @leaders[read_by_any]
  sources = choose_sources(mesh.triangles, finest)
  proof sources_differ(sources, finest, mesh, reads, read_by_any)

  var lists = List<TriangleList>()
  for pass, selection in reads {
    invariant lists.size == pass

    leaders = @leaders[selection]
    proof sources_cover_a_subset(sources, finest, leaders, mesh, read_by_any, selection)
    list = renumber(mesh.triangles, sources, leaders)
    prove list.stands_for(sources, mesh, selection)
    lists.push(list)
  }

  Merged { sources, lists }
}

pub fn union(selections: [List<Size>]) -> List<Size> {
  claim is_union(result, selections)
  claim never panics
  claim terminates

  var all = selections.flatten().sorted()
  all.dedup()
  all
}

pub spec fn is_union(all: [Size], selections: [List<Size>]) -> Bool {
  (every selection in selections {
    every index in selection { all.has(index) }
  })
    and every index in all {
      any selection in selections { selection.has(index) }
    }
}

// A source that stands for a corner in all the passes does so in each of them.
proof fn sources_cover_a_subset(
  sources: [u32],
  finest: [u32],
  leaders: [u32],
  mesh: Mesh,
  all: [Size],
  selection: [Size],
) {
  require mesh.is_well_formed(), every index in selection { all.has(index) }
  require merge.are_leaders(finest, mesh, all), merge.are_leaders(leaders, mesh, selection)
  require are_in_range(sources, finest), covers(sources, mesh.triangles, finest)
  claim covers(sources, mesh.triangles, leaders)
}

proof fn sources_differ(
  sources: [u32],
  finest: [u32],
  mesh: Mesh,
  reads: [List<Size>],
  all: [Size],
) {
  require mesh.is_well_formed(), is_union(all, reads), merge.are_leaders(finest, mesh, all)
  require are_in_range(sources, finest), sources.all_distinct(source => finest[source])
  claim are_told_apart(sources, mesh, reads)
}

pub spec fn Merged.stands_for(self, mesh: Mesh, reads: [List<Size>]) -> Bool {
  @lists.size == reads.size
    and @sources.size <= mesh.vertex_count
    and (every source in @sources { source < mesh.vertex_count })
    and rules.are_in_order_of_use(@sources, mesh.triangles)
    and are_told_apart(@sources, mesh, reads)
    and every pass, list in @lists { list.stands_for(@sources, mesh, reads[pass]) }
}

pub spec fn TriangleList.stands_for(self, sources: [u32], mesh: Mesh, selection: [Size]) -> Bool {
  keeps_values(@indexes, sources, mesh, selection)
    and merges_equals(@indexes, mesh, selection)
    and @vertex_count == rules.used_count(@indexes, sources.size)
}

// Whether each corner refers to a stored vertex that has the corner's values for these attributes.
pub spec fn keeps_values(indexes: [u32], sources: [u32], mesh: Mesh, selection: [Size]) -> Bool {
  indexes.size == mesh.triangles.size and every corner, vertex in mesh.triangles {
    indexes[corner] < sources.size
      and merge.are_equal(sources[indexes[corner]], vertex, mesh, selection)
  }
}

// Whether corners that have the same values for these attributes have the same index.
pub spec fn merges_equals(indexes: [u32], mesh: Mesh, selection: [Size]) -> Bool {
  every i, a in mesh.triangles {
    every j, b in mesh.triangles {
      if merge.are_equal(a, b, mesh, selection) { indexes[i] == indexes[j] }
    }
  }
}

// Whether any two of the sources differ for some pass.
pub spec fn are_told_apart(sources: [u32], mesh: Mesh, reads: [List<Size>]) -> Bool {
  every i, source in sources {
    every j in 0..i {
      any selection in reads { not merge.are_equal(source, sources[j], mesh, selection) }
    }
  }
}

// Whether every corner's class has one of the sources.
spec fn covers(sources: [u32], triangles: [u32], leaders: [u32]) -> Bool {
  every vertex in triangles {
    any source in sources { leaders[source] == leaders[vertex] }
  }
}

spec fn are_in_range(vertices: [u32], leaders: [u32]) -> Bool {
  (every vertex in vertices { vertex < leaders.size })
    and every leader in leaders { leader < leaders.size }
}

// Returns one vertex from each class that the triangles use. They're in the order of their first
// use, so that a draw moves forward through its buffers.
fn choose_sources(triangles: [u32], leaders: [u32]) -> List<u32> {
  proved require are_in_range(triangles, leaders)
  claim result.size <= leaders.size and are_in_range(result, leaders)
  claim covers(result, triangles, leaders) and result.all_distinct(source => leaders[source])
  claim rules.are_in_order_of_use(result, triangles)
  claim never panics
  claim terminates

  var is_stored = List.filled(leaders.size, false)
  var sources = List.filled(leaders.size + 1, u32(0)), count = 0
  for corner, vertex in triangles {
    invariant count == is_stored.count(each => each)

    invariant every leader, each in is_stored {
      if each {
        any at in 0..count { leaders[sources[at]] == leader }
      }
    }

    invariant every done in 0..corner { is_stored[leaders[triangles[done]]] }
    invariant rules.are_in_order_of_use(sources[..count], triangles[..corner])

    // First uses are hard to predict, so every corner is written, and then kept or overwritten.
    sources[count] = vertex
    count += Int(not is_stored[leaders[vertex]])
    is_stored[leaders[vertex]] = true
  }

  sources.truncate(count)
  sources.shrink_to_fit()
  sources
}

// Points each corner at the first stored vertex of its class.
fn renumber(triangles: [u32], sources: [u32], leaders: [u32]) -> TriangleList {
  proved require are_in_range(triangles, leaders) and sources.size <= unnumbered
  proved require every source in sources { source < leaders.size and triangles.has(source) }
  proved require covers(sources, triangles, leaders)
  claim result.indexes.size == triangles.size
  claim every corner, index in result.indexes {
    is_first_of(index, leaders[triangles[corner]], sources, leaders)
  }

  claim result.vertex_count == rules.used_count(result.indexes, sources.size)
  claim never panics
  claim terminates

  var numbers = List.filled(leaders.size, unnumbered), vertex_count = 0
  for number, source in sources {
    invariant numbers.size == leaders.size
    invariant every leader, found in numbers {
      found == unnumbered or (found < number and is_first_of(found, leader, sources, leaders))
    }

    invariant every done in 0..number { numbers[leaders[sources[done]]] != unnumbered }
    invariant vertex_count == range_list(0, number).count(at => is_first(at, sources, leaders))

    if numbers[leaders[source]] == unnumbered {
      numbers[leaders[source]] = u32(number)
      vertex_count += 1
    }
  }

  indexes = triangles.map(vertex => numbers[leaders[vertex]])
  prove every at in 0..sources.size { indexes.has(u32(at)) == is_first(at, sources, leaders) }
  TriangleList { indexes, vertex_count }
}

// Whether a stored vertex is the first of those that have this leader.
spec fn is_first_of(number: Int, leader: Int, sources: [u32], leaders: [u32]) -> Bool {
  0 <= number < sources.size
    and leaders.get(sources[number]) is some(own)
    and own == leader
    and every earlier in 0..number { leaders[sources[earlier]] != leader }
}

spec fn is_first(number: Int, sources: [u32], leaders: [u32]) -> Bool {
  source = sources.get(number) else return false
  every earlier in 0..number { leaders.get(sources[earlier]) != leaders.get(source) }
}
