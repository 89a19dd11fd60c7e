// What a caller gives the planner, and the checks that it has to pass.

import ./problem { Problem }

// One value for each vertex, such as its position. The planner never interprets the bytes.
pub data Attribute {
  name: Text,
  size: u32,        // The bytes in one vertex's value, such as 12 for three floats.
  alignment: u32,   // The bytes in one component, such as 4 for floats.
  bytes: List<u8>,  // The values in the order of their vertices, with nothing between them.
}

pub data Mesh {
  vertex_count: u32,
  attributes: List<Attribute>,
  triangles: List<u32>,  // Three vertex indexes for each triangle.
}

pub data Pass {
  name: Text,
  reads: List<Text>,  // The names of the attributes that its shader uses.
  draws: u32 = 1,     // How often it's drawn, such as 4 for a shadow pass with four cascades.
}

pub data Limits {
  max_bindings: u32,  // The most buffers that one pass can bind.
  max_stride: u32,
  stride_alignment: u32,     // Every stride is a multiple of this.
  offset_alignment: u32,     // Every value starts at a multiple of this in its buffer.
  max_buffers: u32? = none,  // The most buffers that the whole mesh can have.
}

// Returns one vertex's bytes.
pub fn Attribute.value(self, vertex: Size) -> [u8] { @bytes.chunk(vertex, @size) }

// Whether the attribute is a whole number of components, as every vertex format is.
fn Attribute.has_valid_format(self) -> Bool {
  @alignment.is_power_of_two() and @size > 0 and @size % @alignment == 0
}

pub spec fn Mesh.is_well_formed(self) -> Bool {
  have_valid_formats(@attributes)
    and (@vertex_count == 0 or @attributes.size > 0)
    and (every each in @attributes { each.bytes.size == Int(@vertex_count) * each.size })
    and @triangles.size % 3 == 0
    and every vertex in @triangles { vertex < @vertex_count }
}

pub spec fn have_valid_formats(attributes: [Attribute]) -> Bool {
  every each in attributes {
    each.alignment.is_power_of_two() and each.size > 0 and each.size % each.alignment == 0
  }
}

spec fn have_distinct_names(attributes: [Attribute]) -> Bool {
  every i, each in attributes {
    every j in 0..i { attributes[j].name != each.name }
  }
}

pub spec fn Limits.is_well_formed(self) -> Bool {
  @stride_alignment.is_power_of_two() and @offset_alignment.is_power_of_two()
}

pub spec fn are_valid(mesh: Mesh, passes: [Pass], limits: Limits) -> Bool {
  mesh.is_well_formed()
    and have_distinct_names(mesh.attributes)
    and limits.is_well_formed()
    and every pass in passes {
      every name in pass.reads {
        any attribute in mesh.attributes { attribute.name == name }
      }
    }
}

// What other modules may assume of input that has passed `check`, which gave these `reads`.
pub spec fn are_checked(mesh: Mesh, passes: [Pass], reads: [List<Size>], limits: Limits) -> Bool {
  mesh.is_well_formed() and limits.is_well_formed() and are_reads_of(reads, passes, mesh.attributes)
}

// Whether `reads` lists what each of the passes reads.
pub spec fn are_reads_of(reads: [List<Size>], passes: [Pass], attributes: [Attribute]) -> Bool {
  reads.size == passes.size
    and every at, pass in passes { lists_reads(reads[at], pass, attributes) }
}

// Whether these are the indexes of just the attributes that a pass reads.
pub spec fn lists_reads(indexes: [Size], pass: Pass, attributes: [Attribute]) -> Bool {
  name_attributes(indexes, attributes)
    and every index, each in attributes { indexes.has(index) == pass.reads.has(each.name) }
}

pub spec fn name_attributes(indexes: [Size], attributes: [Attribute]) -> Bool {
  every index in indexes { index < attributes.size }
}

pub spec fn all_name_attributes(lists: [List<Size>], attributes: [Attribute]) -> Bool {
  every indexes in lists { name_attributes(indexes, attributes) }
}

// Checks all of the input, and returns the indexes of the attributes that each pass reads.
pub fn check(mesh: Mesh, passes: [Pass], limits: Limits) -> List<List<Size>> fails Problem {
  claim succeeds == are_valid(mesh, passes, limits)
  claim not (fails :no_layout_fits or fails :too_many_bytes or fails :out_of_steps(_))
  claim not (fails :no_layout_found or fails :over_budget(_))
  claim if succeeds { are_checked(mesh, passes, result, limits) }
  claim never panics
  claim terminates

  check_mesh(mesh)
  check_limits(limits)
  var reads = List<List<Size>>()
  for pass in passes { reads.push(resolve_reads(pass, mesh.attributes)) }
  reads
}

fn check_mesh(mesh: Mesh) fails Problem {
  claim succeeds == (mesh.is_well_formed() and have_distinct_names(mesh.attributes))
  claim never panics

  // Merging takes memory for each vertex, so a count that no data backs could ask for gigabytes.
  if mesh.vertex_count > 0 and mesh.attributes.is_empty() { fail :no_attributes }

  for index, attribute in mesh.attributes {
    if mesh.attributes[..index].any(other => other.name == attribute.name) {
      fail :duplicate_attribute(attribute.name)
    }

    if not attribute.has_valid_format() { fail :bad_format(attribute.name) }
    if u64(attribute.bytes.size) != u64(mesh.vertex_count) * u64(attribute.size) {
      fail :wrong_byte_count(attribute.name)
    }
  }

  if mesh.triangles.size % 3 != 0 { fail :incomplete_triangle }
  if mesh.triangles.find_where(vertex => vertex >= mesh.vertex_count) is some(corner) {
    fail :missing_vertex(corner)
  }
}

fn check_limits(limits: Limits) fails Problem {
  claim succeeds == limits.is_well_formed()
  claim never panics

  if not limits.stride_alignment.is_power_of_two() { fail :bad_alignment(limits.stride_alignment) }
  if not limits.offset_alignment.is_power_of_two() { fail :bad_alignment(limits.offset_alignment) }
}

// Returns the indexes of the attributes that a pass reads, in ascending order and without repeats.
fn resolve_reads(pass: Pass, attributes: [Attribute]) -> List<Size> fails Problem {
  claim succeeds == every name in pass.reads {
    any each in attributes { each.name == name }
  }

  claim if succeeds { lists_reads(result, pass, attributes) }
  claim never panics

  for name in pass.reads {
    if not attributes.any(attribute => attribute.name == name) {
      fail :unknown_attribute(pass.name, name)
    }
  }

  var reads = List<Size>()
  for index, attribute in attributes {
    if pass.reads.has(attribute.name) { reads.push(index) }
  }

  reads
}
