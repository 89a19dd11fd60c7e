// Puts the sets' layouts together into whole results, and chooses among those.

import ./candidates { Candidate }
import ./inputs { Limits }
import ./problem { Problem }

// A layout for each set of one partition.
pub data Proposal {
  sets: List<Frozen<Candidate>> = [],
  total_traffic: Int = 0,
  size: Int = 0,
  buffer_count: Int = 0,
}

// Returns the ways to add one of a set's layouts to one of the proposals, within the device's limit
// on buffers. One that another is as good as is left out, or their number could multiply with each
// set.
pub fn extend(proposals: [Proposal], layouts: [Frozen<Candidate>], limits: Limits) -> List<Proposal>
    fails Problem {
  var kept = List<Proposal>()
  for proposal in proposals {
    for candidate in layouts {
      buffer_count = proposal.buffer_count + candidate.outline.layouts.size
      if limits.max_buffers is some(most) and buffer_count > most { continue }

      longer = Proposal {
        sets: proposal.sets + [candidate],
        total_traffic: add(proposal.total_traffic, candidate.total_traffic),
        size: add(proposal.size, candidate.size),
        buffer_count,
      }

      if kept.any(other => other.is_as_good_as(longer)) { continue }
      kept.retain(other => not longer.is_as_good_as(other))
      kept.push(longer)
    }
  }

  kept
}

fn add(a: Int, b: Int) -> Int fails Problem { a.checked_add(b) else fail :too_many_bytes }

// Whether it would do as well whatever the budget, and whatever sets were added to both.
fn Proposal.is_as_good_as(self, other: Proposal) -> Bool {
  @total_traffic <= other.total_traffic
    and @size <= other.size
    and @buffer_count <= other.buffer_count
}

// Returns the best proposal within the budget. They all have to fit the device.
pub fn choose(proposals: [Proposal], budget: Int, is_complete: Bool) -> Proposal fails Problem {
  smallest = proposals.map(each => each.size).min()
    else fail if is_complete { :no_layout_fits } else { :no_layout_found }

  proposals
      .filter(each => each.size <= budget)
      .min_by(each => (each.total_traffic, each.size, each.sets.size, each.buffer_count))
    else fail :over_budget(smallest)
}
