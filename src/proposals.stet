// Puts the sets' candidates together into whole results, and chooses among those.

import ./candidates { Candidate }
import ./inputs { Limits }
import ./problem { Problem }

// A candidate for each set of one partition.
pub type Proposal {
  pub readonly sets: List<Frozen<Candidate>> = [],
  pub readonly total_traffic: Int = 0,
  pub readonly size: Int = 0,
  pub readonly buffer_count: Int = 0,
}
  claim @total_traffic == @sets.sum(set => set.total_traffic)
  claim @size == @sets.sum(set => set.size)
  claim @buffer_count == @sets.sum(set => set.outline.layouts.size)

// Returns a proposal that has no sets yet.
pub fn Proposal.new() -> Proposal { Proposal {} }

pub spec fn Proposal.fits(self, limits: Limits) -> Bool {
  if limits.max_buffers is some(most) { @buffer_count <= most }
}

pub spec fn Proposal.extends_one_of(
  self,
  proposals: [Proposal],
  candidates: [Frozen<Candidate>],
) -> Bool {
  any shorter in proposals {
    any candidate in candidates { @sets == shorter.sets + [candidate] }
  }
}

// Returns the ways to add one of a set's candidates to one of the proposals, within the device's
// limit on buffers. One that another is as good as is left out, or their number could multiply with
// each set.
pub fn extend(
  proposals: [Proposal],
  candidates: [Frozen<Candidate>],
  limits: Limits,
) -> List<Proposal> fails Problem {
  claim if succeeds {
    every each in result {
      each.fits(limits) and each.extends_one_of(proposals, candidates)
    }
  }

  claim succeeds or fails :too_many_bytes
  claim never panics
  claim terminates

  var kept = List<Proposal>()
  for proposal in proposals {
    for candidate in candidates {
      buffer_count = add(proposal.buffer_count, candidate.outline.layouts.size)
      if limits.max_buffers is some(most) and buffer_count > most { continue }

      longer = Proposal {
        sets: proposal.sets + [candidate],
        total_traffic: add(proposal.total_traffic, candidate.total_traffic),
        size: add(proposal.size, candidate.size),
        buffer_count,
      }

      if kept.any(other => other.is_as_good_as(longer)) { continue }
      kept.retain(other => not longer.is_as_good_as(other))
      kept.push(longer)
    }
  }

  kept
}

fn add(a: Int, b: Int) -> Int fails Problem { a.checked_add(b) else fail :too_many_bytes }

// Whether it would do as well whatever the budget, and whatever sets were added to both.
fn Proposal.is_as_good_as(self, other: Proposal) -> Bool {
  @total_traffic <= other.total_traffic
    and @size <= other.size
    and @buffer_count <= other.buffer_count
}

// Returns the best proposal within the budget. They all have to fit the device.
pub fn choose(proposals: [Proposal], budget: Int, is_complete: Bool) -> Proposal fails Problem {
  claim succeeds == any each in proposals { each.size <= budget }
  claim if succeeds { proposals.has(result) and result.size <= budget }
  claim if succeeds {
    every each in proposals {
      each.size > budget or result.total_traffic <= each.total_traffic
    }
  }

  claim if fails :over_budget(smallest) {
    (any each in proposals { each.size == smallest })
      and every each in proposals { smallest <= each.size }
  }

  claim (fails :no_layout_fits) == (proposals.size == 0 and is_complete)
  claim (fails :no_layout_found) == (proposals.size == 0 and not is_complete)
  claim succeeds or fails :over_budget(_) or proposals.size == 0
  claim never panics
  claim terminates

  smallest = proposals.map(each => each.size).min()
    else fail if is_complete { :no_layout_fits } else { :no_layout_found }

  proposals
      .filter(each => each.size <= budget)
      .min_by(each => (each.total_traffic, each.size, each.sets.size, each.buffer_count))
    else fail :over_budget(smallest)
}
