// Lists the partitions of the passes into sets, keeping each unit's passes together.

import ./units { Units }

// The indexes of each set's passes, in ascending order. Sets are in the order of their first pass.
pub data Partition { sets: List<List<Size>> }

// Whether each pass is in exactly one place.
pub spec fn is_partition(sets: [List<Size>], pass_count: Int) -> Bool {
  (every pass in 0..pass_count {
    any members in sets {
      any member in members { member == pass }
    }
  })
    and every set, members in sets {
      every index, pass in members { pass < pass_count and is_only_at(pass, set, index, sets) }
    }
}

spec fn is_only_at(pass: Int, set: Int, index: Int, sets: [List<Size>]) -> Bool {
  every other, members in sets {
    every at, member in members {
      if member == pass { other == set and at == index }
    }
  }
}

pub fn all(units: Units) -> List<Partition> {
  proved require units.is_well_formed()
  claim every partition in result { is_partition(partition.sets, units.of_passes.size) }
  claim never panics
  claim terminates

  assignments(units.count).map(assignment => {
    set_numbers = units.of_passes.map(unit => assignment.set_numbers[unit])
    Partition { sets: sets_of(set_numbers, assignment.set_count) }
  })
}

// Each unit's set.
data Assignment { set_numbers: List<Size>, set_count: Size }

spec fn Assignment.places(self, unit_count: Int) -> Bool {
  @set_numbers.size == unit_count
    and @set_count <= unit_count
    and every number in @set_numbers { number < @set_count }
}

// Each unit in turn joins one of the sets so far, or starts the next.
fn assignments(unit_count: Size) -> List<Assignment> {
  claim every each in result { each.places(unit_count) }
  claim never panics
  claim terminates

  var found: List<Assignment> = [Assignment { set_numbers: [], set_count: 0 }]
  for unit in 0..unit_count {
    invariant every each in found { each.places(unit) }

    var longer = List<Assignment>()
    for each in found {
      for set in 0..each.set_count + 1 {
        longer.push(Assignment {
          set_numbers: each.set_numbers + [set],
          set_count: max(each.set_count, set + 1),
        })
      }
    }

    found = longer
  }

  found
}

fn sets_of(set_numbers: [Size], set_count: Size) -> List<List<Size>> {
  proved require every number in set_numbers { number < set_count }
  claim is_partition(result, set_numbers.size)
  claim never panics
  claim terminates

  sets = List.filled_by(set_count, set => members_of(set, set_numbers))
  prove every pass, number in set_numbers {
    any member in sets[number] { member == pass }
  }

  sets
}

fn members_of(set: Size, set_numbers: [Size]) -> List<Size> {
  claim lists(result, set, set_numbers, set_numbers.size)
  claim never panics
  claim terminates

  var members = List<Size>()
  for pass, number in set_numbers {
    if number == set { members.push(pass) }
  }

  members
}

// Whether the members are a set's passes among the first `end`, in ascending order.
spec fn lists(members: [Size], set: Int, set_numbers: [Size], end: Int) -> Bool {
  (every at, pass in members {
    pass < end
      and set_numbers.get(pass) is some(number)
      and number == set
      and every earlier in 0..at { members[earlier] < pass }
  })
    and every pass, number in set_numbers {
      if pass < end and number == set {
        any member in members { member == pass }
      }
    }
}
