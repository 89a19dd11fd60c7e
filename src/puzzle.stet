// What the search has to solve.

import ./inputs { Limits }
import ./layout { Footprint }

// All that matters about an attribute when choosing its buffer.
pub data Item { footprint: Footprint, readers: List<Size> }

pub data Puzzle {
  items: List<Item>,
  weights: List<Int>,  // How many vertices each pass fetches, over all of its draws.
  limits: Limits,
}

// Fewer bytes are better. Bindings, counted over all passes, only break ties.
pub data Cost { bytes: Int, bindings: Int }

pub Cost is Ordered

// An item's home is the index of its buffer, or this if it has none.
pub const homeless = -1
