// Places attributes inside one interleaved buffer.

import ./inputs { Attribute, Limits }

// Where one attribute is in each of a buffer's vertices.
pub data Field {
  attribute: Size,  // An index into the mesh's attributes.
  offset: Size,
}

pub data Layout { stride: Size, fields: List<Field> }

// The room that an attribute takes on a device. Its size is a multiple of its alignment.
pub data Footprint { size: Size, alignment: Size }

pub fn footprint(attribute: Attribute, limits: Limits) -> Footprint {
  // Both are powers of two, so the larger is a multiple of the smaller.
  alignment = Int(max(attribute.alignment, limits.offset_alignment))
  Footprint { size: Int(attribute.size).round_up(alignment), alignment }
}

// Lays out the attributes with these indexes, in the smallest stride that keeps them all aligned.
pub fn arrange(members: [Size], attributes: [Attribute], limits: Limits) -> Layout {
  var fields = List<Field>(), end = 0, stride_alignment = Int(limits.stride_alignment)

  // With the strictest alignment first, each footprint ends just where the next can start.
  for index in members.sorted_by(index => -footprint(attributes[index], limits).alignment) {
    room = footprint(attributes[index], limits)
    fields.push(Field { attribute: index, offset: end })
    end += room.size
    stride_alignment = max(stride_alignment, room.alignment)
  }

  Layout { stride: end.round_up(stride_alignment), fields }
}
