// Stands in for a model loader. It makes a blocky fighter, with a vertex for every triangle corner.

import vertexstreams { Attribute, Mesh }

// A box from one corner to the opposite one, in centimeters. Each is moved by its own bone.
data Part { low: [Int; 3], high: [Int; 3] }

const parts = [
  Part { low: [-10, 150, -10], high: [10, 175, 10] },  // The head.
  Part { low: [-20, 85, -12], high: [20, 150, 12] },   // The torso.
  Part { low: [-32, 90, -6], high: [-20, 150, 6] },    // An arm at rest.
  Part { low: [20, 138, -6], high: [32, 150, 60] },    // An arm that's punching.
  Part { low: [-20, 0, -8], high: [-4, 85, 8] },       // The legs.
  Part { low: [4, 0, -8], high: [20, 85, 8] },
]

// The corners of a face's two triangles, counterclockwise.
const face_corners = [(0, 0), (1, 0), (1, 1), (0, 0), (1, 1), (0, 1)]

type Columns {
  positions: List<u8> = [],
  bones: List<u8> = [],
  normals: List<u8> = [],
  uvs: List<u8> = [],
}

pub fn mesh() -> Mesh {
  var columns = Columns {}
  for bone, part in parts {
    for axis in 0..3 {
      for side in 0..2 { columns.add_face(part, u8(bone), axis, side) }
    }
  }

  vertex_count = columns.bones.size
  Mesh {
    vertex_count: u32(vertex_count),
    attributes: [
      Attribute { name: "position", size: 12, alignment: 4, bytes: columns.positions },
      Attribute { name: "bone", size: 1, alignment: 1, bytes: columns.bones },
      Attribute { name: "normal", size: 12, alignment: 4, bytes: columns.normals },
      Attribute { name: "uv", size: 8, alignment: 4, bytes: columns.uvs },
    ],
    triangles: List.filled_by(vertex_count, vertex => u32(vertex)),
  }
}

// Adds the face at the low (0) or high (1) side of an axis.
fn Columns.add_face(edit self, part: Part, bone: u8, axis: Size, side: Size) {
  for (u, v) in face_corners {
    var ends = [side; 3], normal = [0; 3]
    ends[(axis + 2 - side) % 3] = u
    ends[(axis + 1 + side) % 3] = v
    normal[axis] = 2 * side - 1

    for at, end in ends {
      @positions.put_le32(F32(if end == 0 { part.low[at] } else { part.high[at] }).bits())
    }

    @bones.push(bone)
    @normals.put_le32s(normal, n => F32(n).bits())
    @uvs.put_le32s([u, v], n => F32(n).bits())
  }
}
