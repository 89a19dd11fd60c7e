// Lists the ways to divide the passes into sets.

import ./inputs { Pass }

// This many passes move freely, and the others stay together. Six things can be divided in 203
// ways, which use 63 different sets.
const free_count = 5

// The indexes of each set's passes, in ascending order. Sets are in the order of their first pass.
pub data Partition { sets: List<List<Size>> }

// Whether `all` leaves out no way to divide the passes.
pub fn are_complete(passes: [Pass]) -> Bool { passes.size <= free_count + 1 }

pub fn all(passes: [Pass]) -> List<Partition> {
  Units { of_passes, count } = units_of(passes)
  assignments(count).map(assignment => {
    homes = of_passes.map(unit => assignment.homes[unit])
    Partition { sets: List.filled_by(assignment.set_count, set => members_of(set, homes)) }
  })
}

// A unit is one free pass, or all the others. They're numbered in the order of their first pass.
data Units { of_passes: List<Size>, count: Size }

fn units_of(passes: [Pass]) -> Units {
  // The sort is stable, so the earlier pass wins a tie.
  busiest_first = passes.sorted_indexes((a, b) => a.draws > b.draws)
  free = busiest_first.first_items(free_count)

  var of_passes = List<Size>(), count = 0, others: Size? = none
  for pass in 0..passes.size {
    if not free.has(pass) {
      if others is some(unit) {
        of_passes.push(unit)
        continue
      }

      others = count
    }

    of_passes.push(count)
    count += 1
  }

  Units { of_passes, count }
}

// Each unit's set.
data Assignment { homes: List<Size>, set_count: Size }

// Each unit in turn joins one of the sets so far, or starts the next.
fn assignments(unit_count: Size) -> List<Assignment> {
  var found: List<Assignment> = [Assignment { homes: [], set_count: 0 }]
  for _ in 0..unit_count {
    var longer = List<Assignment>()
    for each in found {
      for set in 0..each.set_count + 1 {
        longer.push(Assignment {
          homes: each.homes + [set],
          set_count: max(each.set_count, set + 1),
        })
      }
    }

    found = longer
  }

  found
}

fn members_of(set: Size, homes: [Size]) -> List<Size> {
  var members = List<Size>()
  for pass, home in homes {
    if home == set { members.push(pass) }
  }

  members
}
