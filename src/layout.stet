// Places attributes inside one interleaved buffer.

import ./inputs { Attribute, Limits }

// Where one attribute is in each of a buffer's vertices.
pub data Field {
  attribute: Size,  // An index into the mesh's attributes.
  offset: Size,
}

pub data Layout { stride: Size, fields: List<Field> }

// The room that an attribute takes on a device. Its size is a multiple of its alignment.
pub data Footprint { size: Size, alignment: Size }

pub fn footprint(attribute: Attribute, limits: Limits) -> Footprint {
  // Both are powers of two, so the larger is a multiple of the smaller.
  alignment = Int(max(attribute.alignment, limits.offset_alignment))
  Footprint { size: Int(attribute.size).round_up(alignment), alignment }
}

// Lays out the attributes with these indexes, in the smallest stride that keeps them all aligned.
pub fn arrange(members: [Size], attributes: [Attribute], limits: Limits) -> Layout {
  proved require limits.is_well_formed() and inputs.have_valid_formats(attributes)
  claim is_aligned(result.stride, result.fields, attributes, limits)
  claim are_apart(result.stride, result.fields, attributes)

  var fields = List<Field>(), end = 0, stride_alignment = Int(limits.stride_alignment)

  // With the strictest alignment first, each footprint ends just where the next can start.
  for index in members.sorted_by(index => -footprint(attributes[index], limits).alignment) {
    invariant are_apart(end, fields, attributes)
    invariant every field in fields {
      suits(field.offset, attributes[field.attribute], limits)
        and attributes[field.attribute].alignment <= stride_alignment
        and limits.offset_alignment <= stride_alignment
    }

    room = footprint(attributes[index], limits)
    offset = end.round_up(room.alignment)
    proof weaker_alignment_holds(offset, room.alignment, attributes[index].alignment)
    proof weaker_alignment_holds(offset, room.alignment, limits.offset_alignment)
    fields.push(Field { attribute: index, offset })
    end = offset + room.size
    stride_alignment = max(stride_alignment, room.alignment)
  }

  stride = end.round_up(stride_alignment)

  // A multiple of the strictest alignment is a multiple of all the others.
  proof weaker_alignment_holds(stride, stride_alignment, limits.stride_alignment)
  prove every field in fields { suits(stride, attributes[field.attribute], limits) } by {
    weaker_alignment_holds(stride, stride_alignment, attributes[field.attribute].alignment)
    weaker_alignment_holds(stride, stride_alignment, limits.offset_alignment)
  }

  Layout { stride, fields }
}

// Whether the stride suits the device, and each field is aligned in every vertex.
pub spec fn is_aligned(
  stride: Int,
  fields: [Field],
  attributes: [Attribute],
  limits: Limits,
) -> Bool {
  stride % limits.stride_alignment == 0 and every field in fields {
    suits(field.offset, attributes[field.attribute], limits)
      and suits(stride, attributes[field.attribute], limits)
  }
}

spec fn suits(offset: Int, attribute: Attribute, limits: Limits) -> Bool {
  offset % attribute.alignment == 0 and offset % limits.offset_alignment == 0
}

// Whether each field ends within the stride, and before the later ones begin.
pub spec fn are_apart(stride: Int, fields: [Field], attributes: [Attribute]) -> Bool {
  every i, field in fields {
    field.attribute < attributes.size
      and field.offset + attributes[field.attribute].size <= stride
      and every j in i + 1..fields.size {
        field.offset + attributes[field.attribute].size <= fields[j].offset
      }
  }
}

proof fn weaker_alignment_holds(offset: Int, strong: Int, weak: Int) {
  require strong.is_power_of_two(), weak.is_power_of_two(), weak <= strong
  require offset >= 0, offset % strong == 0
  claim offset % weak == 0
}
