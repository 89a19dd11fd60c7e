// Lists the ways to divide the passes into sets.

import ./inputs { Attribute, Pass }

// This many groups of passes move freely, and the others stay together. Six things can be divided
// in 203 ways, which use 63 different sets.
const free_count = 5

// The indexes of each set's passes, in ascending order. Sets are in the order of their first pass.
pub data Partition { sets: List<List<Size>> }

// Whether each pass is in exactly one place.
pub spec fn divide(sets: [List<Size>], pass_count: Int) -> Bool {
  (every pass in 0..pass_count {
    any members in sets {
      any member in members { member == pass }
    }
  })
    and every set, members in sets {
      every index, pass in members { pass < pass_count and is_only_at(pass, set, index, sets) }
    }
}

spec fn is_only_at(pass: Int, set: Int, index: Int, sets: [List<Size>]) -> Bool {
  every other, members in sets {
    every at, member in members {
      if member == pass { other == set and at == index }
    }
  }
}

// Whether `all` is sure to leave out no way to divide the passes.
pub fn are_complete(passes: [Pass]) -> Bool { passes.size <= free_count + 1 }

pub fn all(passes: [Pass], reads: [List<Size>], attributes: [Attribute]) -> List<Partition> {
  proved require reads.size == passes.size and inputs.all_name_attributes(reads, attributes)
  claim every partition in result { divide(partition.sets, passes.size) }
  claim never panics
  claim terminates

  Units { of_passes, count } = units_of(passes, reads, attributes)
  assignments(count).map(assignment => {
    homes = of_passes.map(unit => assignment.homes[unit])
    Partition { sets: sets_of(homes, assignment.set_count) }
  })
}

// A unit's passes always share a set. Units are numbered in the order of their first pass.
data Units { of_passes: List<Size>, count: Size }

fn units_of(passes: [Pass], reads: [List<Size>], attributes: [Attribute]) -> Units {
  proved require reads.size == passes.size and inputs.all_name_attributes(reads, attributes)
  claim result.of_passes.size == passes.size
    and every unit in result.of_passes { unit < result.count }
  claim never panics
  claim terminates

  if are_complete(passes) {
    return Units { of_passes: List.filled_by(passes.size, pass => pass), count: passes.size }
  }

  ranked = ranked_groups(passes, reads, attributes)
  free = ranked.first_items(free_count)

  // Each free group is a unit, and the others are one more.
  var of_passes = List<Size>(), ranks = List<Int>()
  for set in reads {
    rank = free.find_where(group => group.reads == set) else free_count
    unit = ranks.find(rank) else ranks.size
    if unit == ranks.size { ranks.push(rank) }
    of_passes.push(unit)
  }

  Units { of_passes, count: ranks.size }
}

// All the passes that read just these attributes.
data Group { reads: List<Size>, draws: i128, size: i128 }

// Returns the groups with the most draws first. No two tie, so the passes' order has no say.
fn ranked_groups(passes: [Pass], reads: [List<Size>], attributes: [Attribute]) -> List<Group> {
  proved require reads.size == passes.size and inputs.all_name_attributes(reads, attributes)
  claim never panics
  claim terminates

  var groups = Map<List<Size>, Group>()
  for at, set in reads {
    invariant every _, group in groups { 0 <= group.draws <= at * u32.max_value() }

    size = set.sum(index => i128(attributes[index].size))
    groups.get_or_insert(set, Group { reads: set, draws: 0, size }).draws += passes[at].draws
  }

  // Reads are in ascending order, so the lesser list has the first attribute that only one has.
  groups.values().sorted_by(group => (-group.draws, group.size, group.reads[..]))
}

// Each unit's set.
data Assignment { homes: List<Size>, set_count: Size }

spec fn Assignment.places(self, unit_count: Int) -> Bool {
  @homes.size == unit_count
    and @set_count <= unit_count
    and every home in @homes { home < @set_count }
}

// Each unit in turn joins one of the sets so far, or starts the next.
fn assignments(unit_count: Size) -> List<Assignment> {
  claim every each in result { each.places(unit_count) }
  claim never panics
  claim terminates

  var found: List<Assignment> = [Assignment { homes: [], set_count: 0 }]
  for unit in 0..unit_count {
    invariant every each in found { each.places(unit) }

    var longer = List<Assignment>()
    for each in found {
      for set in 0..each.set_count + 1 {
        longer.push(Assignment {
          homes: each.homes + [set],
          set_count: max(each.set_count, set + 1),
        })
      }
    }

    found = longer
  }

  found
}

fn sets_of(homes: [Size], set_count: Size) -> List<List<Size>> {
  proved require every home in homes { home < set_count }
  claim divide(result, homes.size)
  claim never panics
  claim terminates

  sets = List.filled_by(set_count, set => members_of(set, homes))
  prove every pass, home in homes {
    any member in sets[home] { member == pass }
  }

  sets
}

fn members_of(set: Size, homes: [Size]) -> List<Size> {
  claim lists(result, set, homes, homes.size)
  claim never panics
  claim terminates

  var members = List<Size>()
  for pass, home in homes {
    if home == set { members.push(pass) }
  }

  members
}

// Whether the members are a set's passes among the first `end`, in ascending order.
spec fn lists(members: [Size], set: Int, homes: [Size], end: Int) -> Bool {
  (every at, pass in members {
    pass < end
      and homes.get(pass) is some(home)
      and home == set
      and every earlier in 0..at { members[earlier] < pass }
  })
    and every pass, home in homes {
      if pass < end and home == set {
        any member in members { member == pass }
      }
    }
}
