// Lists the partitions of the passes into sets, keeping each unit's passes together.

import ./units { Units }

// The indexes of each set's passes, in ascending order. Sets are in the order of their first pass.
pub data Partition { sets: List<List<Size>> }

// Whether each pass is in exactly one place.
pub spec fn divide(sets: [List<Size>], pass_count: Int) -> Bool {
  (every pass in 0..pass_count {
    any members in sets {
      any member in members { member == pass }
    }
  })
    and every set, members in sets {
      every index, pass in members { pass < pass_count and is_only_at(pass, set, index, sets) }
    }
}

spec fn is_only_at(pass: Int, set: Int, index: Int, sets: [List<Size>]) -> Bool {
  every other, members in sets {
    every at, member in members {
      if member == pass { other == set and at == index }
    }
  }
}

pub fn all(units: Units) -> List<Partition> {
  proved require units.is_well_formed()
  claim every partition in result { divide(partition.sets, units.of_passes.size) }
  claim never panics
  claim terminates

  assignments(units.count).map(assignment => {
    homes = units.of_passes.map(unit => assignment.homes[unit])
    Partition { sets: sets_of(homes, assignment.set_count) }
  })
}

// Each unit's set.
data Assignment { homes: List<Size>, set_count: Size }

spec fn Assignment.places(self, unit_count: Int) -> Bool {
  @homes.size == unit_count
    and @set_count <= unit_count
    and every home in @homes { home < @set_count }
}

// Each unit in turn joins one of the sets so far, or starts the next.
fn assignments(unit_count: Size) -> List<Assignment> {
  claim every each in result { each.places(unit_count) }
  claim never panics
  claim terminates

  var found: List<Assignment> = [Assignment { homes: [], set_count: 0 }]
  for unit in 0..unit_count {
    invariant every each in found { each.places(unit) }

    var longer = List<Assignment>()
    for each in found {
      for set in 0..each.set_count + 1 {
        longer.push(Assignment {
          homes: each.homes + [set],
          set_count: max(each.set_count, set + 1),
        })
      }
    }

    found = longer
  }

  found
}

fn sets_of(homes: [Size], set_count: Size) -> List<List<Size>> {
  proved require every home in homes { home < set_count }
  claim divide(result, homes.size)
  claim never panics
  claim terminates

  sets = List.filled_by(set_count, set => members_of(set, homes))
  prove every pass, home in homes {
    any member in sets[home] { member == pass }
  }

  sets
}

fn members_of(set: Size, homes: [Size]) -> List<Size> {
  claim lists(result, set, homes, homes.size)
  claim never panics
  claim terminates

  var members = List<Size>()
  for pass, home in homes {
    if home == set { members.push(pass) }
  }

  members
}

// Whether the members are a set's passes among the first `end`, in ascending order.
spec fn lists(members: [Size], set: Int, homes: [Size], end: Int) -> Bool {
  (every at, pass in members {
    pass < end
      and homes.get(pass) is some(home)
      and home == set
      and every earlier in 0..at { members[earlier] < pass }
  })
    and every pass, home in homes {
      if pass < end and home == set {
        any member in members { member == pass }
      }
    }
}
