// Draws meshes and passes at random, for the tests here and the scripts in test/.
//
// Some tests get a hard input from a fixed seed, so don't change the order or the ranges of the
// numbers that these draw.

import random
import vertexstreams { Attribute, Mesh, Pass }
import ./samples

// An attribute has up to `max_components`, each of one of the `alignments`. It has at most
// `max_values` different values, so that many vertices are partly or wholly equal.
pub fn mesh_with_repeats(
  alignments: [Int],
  max_components: Int,
  max_values: Int,
  edit rng: random.Rng,
) -> Mesh {
  vertex_count = 1 + rng.below(20)
  attributes = List.filled_by(1 + rng.below(6), index => {
    alignment = alignments[rng.below(alignments.size)]
    size = alignment * (1 + rng.below(max_components))
    palette =
      List.filled_by(1 + rng.below(max_values), _ => List.filled_by(size, _ => u8(rng.below(256))))
    bytes = List.filled_by(vertex_count, _ => palette[rng.below(palette.size)]).flatten()
    Attribute { name: "a{index}", size: u32(size), alignment: u32(alignment), bytes }
  })

  triangles = List.filled_by(3 * rng.below(10), _ => u32(rng.below(vertex_count)))
  Mesh { vertex_count: u32(vertex_count), attributes, triangles }
}

// Returns a mesh with a single vertex, whose attributes are each of one to four floats.
pub fn float_point(attribute_count: Size, edit rng: random.Rng) -> Mesh {
  samples.point(List.filled_by(attribute_count, _ => 4 + 4 * rng.below(4)))
}

// Each pass reads about half of the attributes, and has up to three draws.
pub fn passes(count: Size, mesh: Mesh, edit rng: random.Rng) -> List<Pass> {
  names = mesh.attributes.map(attribute => attribute.name)
  List.filled_by(count, index => {
    Pass { name: "p{index}", reads: names.filter(_ => rng.below(2) == 0), draws: u32(rng.below(4)) }
  })
}
