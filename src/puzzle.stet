// What the search has to solve, and what a division of its items comes to.

import ./inputs { Limits }
import ./layout { Footprint }

// All that matters about an attribute when choosing its buffer.
pub data Item { footprint: Footprint, readers: List<Size> }

pub spec fn Item.is_well_formed(self, pass_count: Int, limits: Limits) -> Bool {
  @footprint.size > 0
    and @footprint.alignment.is_power_of_two()
    and @footprint.alignment >= limits.offset_alignment
    and every at, pass in @readers {
      pass < pass_count and every earlier in 0..at { @readers[earlier] < pass }
    }
}

pub type Puzzle {
  pub readonly items: List<Item>,
  pub readonly weights: List<Int>,  // How many vertices each pass fetches, over all of its draws.
  pub readonly limits: Limits,
}
  claim @limits.is_well_formed()
  claim every item in @items { item.is_well_formed(@weights.size, @limits) }
  claim every weight in @weights { weight >= 0 }
  claim costs_fit(@items, @weights.sum(), @weights.size, @limits)

// Whether an Int can hold the worst cost: every pass binding and fetching every item, each with
// its own padding.
pub spec fn costs_fit(items: [Item], total_weight: Int, pass_count: Int, limits: Limits) -> Bool {
  widest =
    items.sum(item => item.footprint.size + item.footprint.alignment + limits.stride_alignment)
  total_weight <= Int.max_value()
    and widest <= Int.max_value()
    and total_weight * widest <= Int.max_value()
    and pass_count * widest <= Int.max_value()
}

// Returns none if the costs would be too large to count.
pub fn Puzzle.new(items: [Item], weights: [u64], limits: Limits) -> Puzzle? {
  proved require limits.is_well_formed()
  proved require every item in items { item.is_well_formed(weights.size, limits) }
  claim (result is not none) == costs_fit(items, weights.sum(), weights.size, limits)
  claim if result is some(made) {
    made.items == items
      and made.limits == limits
      and made.weights.size == weights.size
      and every pass, weight in weights { made.weights[pass] == weight }
  }

  claim never panics
  claim terminates

  var widest = 0, total_weight = 0
  for at, item in items {
    invariant widest == items[..at].sum(
      item => item.footprint.size + item.footprint.alignment + limits.stride_alignment
    )

    widest = try widest.checked_add(
      item.footprint.size + item.footprint.alignment + limits.stride_alignment
    )
  }

  for at, weight in weights {
    invariant total_weight == weights[..at].sum()

    total_weight = try total_weight.checked_add(try Int.of(weight))
  }

  _ = try widest.checked_mul(max(total_weight, weights.size))
  Puzzle { items, weights: weights.map(weight => Int(weight)), limits }
}

// Fewer bytes are better. Bindings, counted over all passes, only break ties.
pub data Cost { bytes: Int, bindings: Int }

pub Cost is Ordered

// An item's home is the index of its buffer, or this if it has none.
pub const homeless = -1
