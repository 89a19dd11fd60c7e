// Decides which passes have to share a set, so that there are few enough partitions to try.
//
// A unit is one or more passes that always share a set. With up to six passes, each is a unit. With
// more, those that read the same attributes form a family. The five leading families are then a
// unit each, and all the other passes are one more.

import ./inputs { Attribute, Pass }

// Six units have 203 partitions, which use 63 different sets.
const max_units = 6

// Units are numbered in the order of their first pass.
pub data Units {
  of_passes: List<Size>,  // Each pass's unit.
  count: Size,
  are_single_passes: Bool,  // If so, no partition of the passes is ruled out.
}

pub spec fn Units.is_well_formed(self) -> Bool {
  every unit in @of_passes { unit < @count }
}

pub fn of(passes: [Pass], reads: [List<Size>], attributes: [Attribute]) -> Units {
  proved require reads.size == passes.size and inputs.all_name_attributes(reads, attributes)
  claim result.of_passes.size == passes.size and result.is_well_formed()
  claim result.are_single_passes == (passes.size <= max_units)
  claim never panics
  claim terminates

  if passes.size <= max_units {
    of_passes: List<Size> = List.filled_by(passes.size, pass => pass)
    return Units { of_passes, count: passes.size, are_single_passes: true }
  }

  // One unit is kept for the passes that are left over.
  families = ranked_families(passes, reads, attributes)
  by_family(reads, leading: families.first_items(max_units - 1))
}

// All the passes that read just these attributes. Nothing limits the number of passes or of
// attributes, so an Int might not hold these sums, but an i128 always does.
data Family {
  reads: List<Size>,
  draws: i128,  // The sum of its passes' draws.
  size: i128,   // The sum of its attributes' sizes.
}

// Returns the families with the most draws first. No two tie, so the passes' order has no say.
fn ranked_families(passes: [Pass], reads: [List<Size>], attributes: [Attribute]) -> List<Family> {
  proved require reads.size == passes.size and inputs.all_name_attributes(reads, attributes)
  claim never panics
  claim terminates

  var families = Map<List<Size>, Family>()
  for at, pass_reads in reads {
    invariant every _, family in families { 0 <= family.draws <= at * u32.max_value() }

    size = pass_reads.sum(index => i128(attributes[index].size))
    edit family = families.get_or_insert(pass_reads, Family { reads: pass_reads, draws: 0, size })
    family.draws += passes[at].draws
  }

  // Reads are in ascending order, so the lesser list has the first attribute that only one has.
  families.values().sorted_by(family => (-family.draws, family.size, family.reads[..]))
}

// Makes a unit of each leading family, and one more of any passes that are in none of them.
fn by_family(reads: [List<Size>], leading: [Family]) -> Units {
  claim result.of_passes.size == reads.size and result.is_well_formed()
  claim not result.are_single_passes
  claim never panics
  claim terminates

  var of_passes = List<Size>()
  var unit_families = List<Int?>()  // Each unit's index in `leading`, if it has one.
  for pass_reads in reads {
    family: Int? = leading.find_where(each => each.reads == pass_reads)
    unit = unit_families.find(family) else unit_families.size
    if unit == unit_families.size { unit_families.push(family) }
    of_passes.push(unit)
  }

  Units { of_passes, count: unit_families.size, are_single_passes: false }
}
