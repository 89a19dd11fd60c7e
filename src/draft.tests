import ./inputs { Limits }
import ./layout { Footprint }
import ./puzzle { Item }

const roomy = Limits { max_bindings: 8, max_stride: 64, stride_alignment: 8, offset_alignment: 4 }

const position = 0
const color = 1

// Pass 0 fetches 100 vertices and reads both items. Pass 1 fetches 10 and reads only the position.
fn with_color_placed(limits: Limits) -> Draft {
  // Nothing proves a test's calls, so these stand for what `Puzzle.new` and `place` require: the
  // alignments suit the items, and the color has room.
  require limits.stride_alignment == 8 and limits.offset_alignment == 4
  require limits.max_stride >= 8 and limits.max_bindings > 0 and limits.max_buffers != 0

  items = [
    Item { footprint: Footprint { size: 12, alignment: 4 }, readers: [0, 1] },
    Item { footprint: Footprint { size: 4, alignment: 4 }, readers: [0] },
  ]

  var draft = Draft.new(Puzzle.new(items, [100, 10], limits) else panic("the costs are small"))
  draft.place(color, 0)
  draft
}

test "joining a buffer makes an item's readers fetch what's already there" {
  draft = with_color_placed(roomy)
  expect draft.price(position, 0) == Price { own_bytes: 1320, dragged_bytes: 40, bindings: 1 }
  expect draft.price(position, 1) == Price { own_bytes: 1320, dragged_bytes: 0, bindings: 2 }
}

test "a place that would break a limit has no price" {
  expect with_color_placed(Limits { ..roomy, max_stride: 16 }).price(position, 0) is not none
  expect with_color_placed(Limits { ..roomy, max_stride: 15 }).price(position, each(0, 1)) is none
  expect with_color_placed(Limits { ..roomy, max_bindings: 1 }).price(position, 1) is none
  expect with_color_placed(Limits { ..roomy, max_buffers: 1 }).price(position, 1) is none
}

test "a finished draft's cost includes its padding, and undoing restores the cost" {
  var draft = with_color_placed(roomy)
  before = draft.least_cost()
  expect before == Cost { bytes: 100 * 16 + 10 * 16, bindings: 1 }

  draft.place(position, 1)
  expect draft.least_cost() == Cost { bytes: 100 * (8 + 16) + 10 * 16, bindings: 3 }
  expect draft.unpadded_bytes() == 100 * (4 + 12) + 10 * 12

  draft.undo()
  expect draft.least_cost() == before and draft.buffer_count == 1
}
