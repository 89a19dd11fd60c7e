// Returns the most steps that one round of a search can take from a draft, if it rules nothing out.
fn most_steps(unplaced: Int, buffer_count: Int, detours: Int) -> Int {
  if unplaced == 0 { return 0 }

  // Every item is priced in every buffer and a new one. Any move but the first is a detour.
  moves = List.filled_by(buffer_count + 1, buffer => max(buffer_count, buffer + 1))
  as_detours =
    moves.map(count => if detours == 0 { 0 } else { most_steps(unplaced - 1, count, detours - 1) })
  var most = 0
  for first in [0, buffer_count] {
    others = as_detours.sum() - as_detours[first]
    most = max(most, most_steps(unplaced - 1, moves[first], detours) + others)
  }

  unplaced * moves.size + most
}

test "up to nine attributes and six passes have the steps to try every division" {
  // The first item has only one move, so a round that's allowed eight detours is the last.
  needed = [0, 1, 2, 4, 8].sum(detours => most_steps(9, 0, detours))
  expect needed == 69_806
  for attribute_count in 0..=9 {
    for pass_count in 0..=6 { expect ration(attribute_count, pass_count) >= needed }
  }
}

test "the ration is divided by the attributes and the passes" {
  expect ration(9, 6) == 74_074 and ration(41, 6) == 16_260 and ration(16, 100) == 2500
}

test "a limit that's given goes for every search, and otherwise all but plan's own are rationed" {
  (max_steps, others): (Size?, Size) = each((none, 666_666), (7, 7))
  device = Limits { max_bindings: 8, max_stride: 64, stride_alignment: 1, offset_alignment: 1 }
  allowance = Allowance.new(max_steps, [[0, 5], [5, 9]], device)
  expect allowance.for_search(2, device) == max_steps
  expect allowance.for_search(1, device) == others
  expect allowance.for_search(2, Limits { ..device, max_buffers: 2 }) == others
}
