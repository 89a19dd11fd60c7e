// Decides how many steps each search for a layout gets.
//
// A limit that the caller gives goes for every search. With none, `plan`'s search has the default,
// which is extended if it finds nothing. A compact plan makes that search too, and rations the
// rest.

import ./first_fit
import ./groups
import ./inputs { Limits }
import ./numbering
import ./problem { Problem }
import ./puzzle { Puzzle }
import ./proofs/rivals { Rival }
import ./search { Division }

pub const default_limit = 10_000_000

// A refusal is worse than a wait, so this is the limit if the default finds no layout at all.
pub const extended_limit = 10 * default_limit

// This leaves nine attributes and six passes enough to finish any search, as steps.tests works out.
const rationed_steps = 4_000_000

// The steps for the many searches of one compact plan.
pub type Allowance { max_steps: Size?, ration: Size, pass_count: Size, device: Limits }

pub fn Allowance.new(max_steps: Size?, reads: [List<Size>], device: Limits) -> Allowance {
  claim never panics
  claim terminates

  read_count = numbering.union(reads).size
  Allowance { max_steps, ration: ration(read_count, reads.size), pass_count: reads.size, device }
}

// Returns the `max_steps` to give `divide`, for a set of this many passes under these limits.
pub fn Allowance.for_search(self, pass_count: Size, limits: Limits) -> Size? {
  // The plan for all the passes gets the steps that `plan` gives it, so that it's never missed.
  is_whole_plan = pass_count == @pass_count and limits == @device
  if is_whole_plan { @max_steps } else { @max_steps else @ration }
}

// A set is searched about once for each attribute, and a step takes longer with more passes.
fn ration(attribute_count: Size, pass_count: Size) -> Size {
  rationed_steps / max(attribute_count, 1) / max(pass_count, 1)
}

// Searches within the limit, if there is one, and otherwise as `plan` does by default.
pub fn divide(puzzle: Puzzle, max_steps: Size?) -> Division fails Problem {
  claim if succeeds { groups.keep_to_limits(result.groups, puzzle) }
  claim if succeeds and result.is_optimal { groups.are_unbeaten(result.groups, puzzle) }
  claim if fails :no_layout_fits {
    every rival: Rival { not rival.is_legal(puzzle) }
  }

  claim if fails :out_of_steps(_) {
    not (first_fit.has_room(puzzle) or first_fit.fits_one_buffer(puzzle))
  }

  spec last_limit = max_steps else extended_limit
  claim succeeds or fails :no_layout_fits or fails :out_of_steps(last_limit)
  claim never panics
  claim terminates

  if max_steps is some(limit) { return search.divide(puzzle, limit) }
  search.divide(puzzle, default_limit) catch :out_of_steps(_) {
    search.divide(puzzle, extended_limit)
  }
}
