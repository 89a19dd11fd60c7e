// Lists a division's groups. A group is the items, or attributes, that share one buffer.

import ./layout { rounded }
import ./proofs/sums
import ./puzzle { Puzzle, home_of, homeless, uses_buffers }
import ./proofs/rivals { Rival }

part proofs/groups

// Returns the groups in an order that doesn't depend on how the search came to them.
pub fn of(homes: [Int], count: Size, puzzle: ProofOnly<Puzzle>) -> List<List<Size>> {
  proved require puzzle.allows(homes) and puzzle.is_finished(homes) and uses_buffers(homes, count)
  claim keep_to_limits(result, puzzle) and cost_as_much(result, puzzle, homes)
  claim never panics
  claim terminates

  var groups = List.filled(count, List<Size>())
  for member, home in homes {
    invariant every buffer, group in groups { lists(group, buffer, homes, member) }

    if home != homeless { groups[home].push(member) }
  }

  spec unsorted = groups
  groups.sort()
  proof groups_match_homes(unsorted, puzzle, homes)
  proof order_is_ignored(unsorted, groups, puzzle, homes)
  groups
}
