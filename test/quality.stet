// Checks how good a layout is when the search runs out of steps.
//
// No one can try every division of these cases, so the yardstick is simulated annealing, which
// shares no code with the planner.

import random
import vertexstreams { Limits, Mesh, Pass }
import ../tests/samples

const case_count = 30
const attribute_count = 32
const pass_count = 8

// Every size is a multiple of the alignments, and all of them fit in one stride. So a division has
// no padding, and only `max_bindings` can rule it out.
const four_bindings = Limits { ..samples.device, max_bindings: 4 }

// How much more than annealing's layout the planner's may fetch, in percent. The planner measures
// 4.2 and 9.2. With no limit on its detours, it would measure 8.5 and 19.4.
const max_mean_excess = 4.5
const max_excess = 10.0

const annealing_moves = 400_000
const annealing_buffers = 12

data Case {
  sizes: List<Int>,    // One for each attribute.
  readers: List<u32>,  // For each attribute, a bit for each pass that reads it.
}

data PoorLayouts { mean_excess: F64, worst_excess: F64 }

fn main() {
  var rng = random.new(1), mean_excess = 0.0, worst_excess = 0.0, stopped = 0
  for _ in 0..case_count {
    drawn = Case {
      sizes: List.filled_by(attribute_count, _ => 4 + 4 * rng.below(4)),
      readers: List.filled_by(attribute_count, _ => u32(1 + rng.below((1 << pass_count) - 1))),
    }

    plan = vertexstreams.plan(drawn.mesh(), drawn.passes(), four_bindings)
    fetched = plan.passes.sum(pass => pass.fetched_bytes())
    excess = 100.0 * (F64(fetched) / F64(drawn.anneal(edit rng)) - 1.0)
    mean_excess += excess / F64(case_count)
    worst_excess = max(worst_excess, excess)
    stopped += Int(not plan.is_optimal)
  }

  Console.print("{stopped} of {case_count} searches ran out of steps")
  Console.print("they fetch {mean_excess.to_fixed(1)}% more than annealing on average")
  Console.print("and {worst_excess.to_fixed(1)}% more at worst")
  if mean_excess > max_mean_excess or worst_excess > max_excess {
    fail PoorLayouts { mean_excess, worst_excess }
  }
}

// The mesh has one vertex, so that a pass fetches just the sum of its strides.
fn Case.mesh(self) -> Mesh { samples.point(@sizes) }

fn Case.passes(self) -> List<Pass> {
  List.filled_by(pass_count, pass => {
    var reads = List<Text>()
    for index, readers in @readers {
      if (readers >> pass) & 1 == 1 { reads.push("a{index}") }
    }

    Pass { name: "p{pass}", reads }
  })
}

// Returns the fewest bytes that it meets while moving attributes at random. It starts with all of
// them in one buffer, and takes a move for the worse less often as it goes on.
fn Case.anneal(self, edit rng: random.Rng) -> Int {
  var homes = List.filled(attribute_count, 0)
  var bytes = @fetched_bytes(homes) else panic("one buffer holds everything")
  var fewest = bytes
  for moves_left in reverse 1..=annealing_moves {
    temperature = 12.0 * F64(moves_left) / F64(annealing_moves)
    index = rng.below(attribute_count)
    previous = replace(edit homes[index], rng.below(annealing_buffers))
    if @fetched_bytes(homes) is some(moved)
        and rng.float() < (F64(bytes - moved) / temperature).exp() {
      bytes = moved
      fewest = min(fewest, bytes)
    } else {
      homes[index] = previous
    }
  }

  fewest
}

// Returns none if a pass would bind too many buffers.
fn Case.fetched_bytes(self, homes: [Int]) -> Int? {
  var strides = [0; annealing_buffers], binders = [u32(0); annealing_buffers]
  for index, home in homes {
    strides[home] += @sizes[index]
    binders[home] |= @readers[index]
  }

  var bytes = 0
  for pass in 0..pass_count {
    var bindings = 0
    for buffer, stride in strides {
      is_bound = Int((binders[buffer] >> pass) & 1)
      bindings += is_bound
      bytes += is_bound * stride
    }

    if bindings > four_bindings.max_bindings { return none }
  }

  bytes
}
