// Places attributes inside one interleaved buffer.

import ./inputs { Attribute, Limits }

// Where one attribute is in each of a buffer's vertices.
pub data Field {
  attribute: Size,  // An index into the mesh's attributes.
  offset: Size,
}

pub data Layout { stride: Size, fields: List<Field> }

// The room that an attribute takes on a device. Its size is a multiple of its alignment.
pub data Footprint { size: Size, alignment: Size }

pub fn footprint(attribute: Attribute, limits: Limits) -> Footprint {
  proved require limits.is_well_formed()
  claim result.size == size_on(attribute, limits)
    and result.alignment == alignment_on(attribute, limits)
  claim never panics

  // Both are powers of two, so the larger is a multiple of the smaller.
  alignment = Int(max(attribute.alignment, limits.offset_alignment))
  Footprint { size: Int(attribute.size).round_up(alignment), alignment }
}

// Lays out the attributes with these indexes, in the smallest stride that keeps them all aligned.
pub fn arrange(members: [Size], attributes: [Attribute], limits: Limits) -> Layout {
  proved require limits.is_well_formed() and inputs.have_valid_formats(attributes)
  proved require every index in members { index < attributes.size }
  proved require total_size(members, attributes, limits) <= u32.max_value()
  claim is_aligned(result.stride, result.fields, attributes, limits)
  claim are_apart(result.stride, result.fields, attributes)
  claim has_just(result.fields, members)
  claim every stride: Int {
    if can_hold(stride, members, attributes, limits) { result.stride <= stride }
  }

  claim never panics
  claim terminates

  var fields = List<Field>(), end = 0, stride_alignment = Int(limits.stride_alignment)

  // With the strictest alignment first, each footprint ends just where the next can start.
  order = members.sorted_by(index => -footprint(attributes[index], limits).alignment)
  prove total_size(order, attributes, limits) == total_size(members, attributes, limits)
  for at, index in order {
    invariant fields.size == at and every done, field in fields { field.attribute == order[done] }
    invariant end == total_size(order[..at], attributes, limits)
    invariant at == order.size or end % alignment_on(attributes[order[at]], limits) == 0
    invariant stride_alignment == limits.stride_alignment
      or any each in members { stride_alignment == alignment_on(attributes[each], limits) }
    invariant are_apart(end, fields, attributes)
    invariant every field in fields {
      suits(field.offset, attributes[field.attribute], limits)
        and attributes[field.attribute].alignment <= stride_alignment
        and limits.offset_alignment <= stride_alignment
    }

    room = footprint(attributes[index], limits)
    offset = end
    proof weaker_alignment_holds(offset, room.alignment, attributes[index].alignment)
    proof weaker_alignment_holds(offset, room.alignment, limits.offset_alignment)
    fields.push(Field { attribute: index, offset })
    end = offset + room.size
    stride_alignment = max(stride_alignment, room.alignment)
    proof multiples_add(offset, room.size, room.alignment)
    prove if at + 1 < order.size { end % alignment_on(attributes[order[at + 1]], limits) == 0 } by {
      weaker_alignment_holds(end, room.alignment, alignment_on(attributes[order[at + 1]], limits))
    }
  }

  stride = end.round_up(stride_alignment)

  // A multiple of the strictest alignment is a multiple of all the others.
  proof weaker_alignment_holds(stride, stride_alignment, limits.stride_alignment)
  prove every field in fields { suits(stride, attributes[field.attribute], limits) } by {
    weaker_alignment_holds(stride, stride_alignment, attributes[field.attribute].alignment)
    weaker_alignment_holds(stride, stride_alignment, limits.offset_alignment)
  }

  prove every other: Int {
    if can_hold(other, members, attributes, limits) { stride <= other }
  } by {
    next_multiple_is_least(end, stride_alignment, stride, other)
  }

  Layout { stride, fields }
}

pub spec fn alignment_on(attribute: Attribute, limits: Limits) -> Int {
  max(attribute.alignment, limits.offset_alignment)
}

pub spec fn size_on(attribute: Attribute, limits: Limits) -> Int {
  claim result >= attribute.size

  rounded(attribute.size, alignment_on(attribute, limits))
}

pub spec fn rounded(size: Int, alignment: Int) -> Int {
  if alignment <= 0 { size } else { size + alignment - 1 - (size + alignment - 1) % alignment }
}

pub spec fn total_size(members: [Size], attributes: [Attribute], limits: Limits) -> Int {
  members.sum(index => if attributes.get(index) is some(each) { size_on(each, limits) } else { 0 })
}

// Whether a stride has room for these attributes, and would keep them aligned.
pub spec fn can_hold(
  stride: Int,
  members: [Size],
  attributes: [Attribute],
  limits: Limits,
) -> Bool {
  stride >= total_size(members, attributes, limits)
    and stride % limits.stride_alignment == 0
    and every index in members { stride % alignment_on(attributes[index], limits) == 0 }
}

pub spec fn has_just(fields: [Field], members: [Size]) -> Bool {
  (every field in fields { members.has(field.attribute) }) and every index in members {
    any field in fields { field.attribute == index }
  }
}

// Whether the stride suits the device, and each field is aligned in every vertex.
pub spec fn is_aligned(
  stride: Int,
  fields: [Field],
  attributes: [Attribute],
  limits: Limits,
) -> Bool {
  stride % limits.stride_alignment == 0 and every field in fields {
    suits(field.offset, attributes[field.attribute], limits)
      and suits(stride, attributes[field.attribute], limits)
  }
}

spec fn suits(offset: Int, attribute: Attribute, limits: Limits) -> Bool {
  offset % attribute.alignment == 0 and offset % limits.offset_alignment == 0
}

// Whether each field ends within the stride, and before the later ones begin.
pub spec fn are_apart(stride: Int, fields: [Field], attributes: [Attribute]) -> Bool {
  every i, field in fields {
    field.attribute < attributes.size
      and field.offset + attributes[field.attribute].size <= stride
      and every j in i + 1..fields.size {
        field.offset + attributes[field.attribute].size <= fields[j].offset
      }
  }
}

pub proof fn weaker_alignment_holds(offset: Int, strong: Int, weak: Int) {
  require strong.is_power_of_two(), weak.is_power_of_two(), weak <= strong
  require offset >= 0, offset % strong == 0
  claim offset % weak == 0
}

proof fn multiples_add(a: Int, b: Int, step: Int) {
  require step > 0, a % step == 0, b % step == 0
  claim (a + b) % step == 0
}

pub proof fn next_multiple_is_least(size: Int, step: Int, next: Int, other: Int) {
  require step > 0, next % step == 0, size <= next < size + step
  require other % step == 0, size <= other
  claim next <= other
}

pub proof fn rounding_gives_next_multiple(size: Int, step: Int) {
  require size >= 0, step > 0
  claim rounded(size, step) % step == 0 and size <= rounded(size, step) < size + step
}
