import random
import ./inputs { Limits }
import ./layout { Footprint }
import ./puzzle { Item }

const roomy = Limits {
  max_bindings: 16,
  max_stride: 2048,
  stride_alignment: 4,
  offset_alignment: 4,
}

const plenty = 10_000_000

fn item(size: Size, readers: [Size]) -> Item {
  Item { footprint: Footprint { size, alignment: 4 }, readers }
}

fn divided(items: [Item], weights: [u64], limits: Limits, max_steps: Size) -> Division
    fails Problem {
  divide(Puzzle.new(items, weights, limits) else fail :too_many_bytes, max_steps)
}

// Pass 0 reads everything, pass 1 the first two items, and pass 2 only the first.
fn nested_items() -> List<Item> { [item(12, [0, 1, 2]), item(8, [0, 1]), item(12, [0])] }

test "with room to spare, items share a buffer just when they have the same readers" {
  items = [item(12, [0, 1]), item(8, [0]), item(4, [0, 1]), item(4, []), item(16, [0])]
  expect divided(items, [1, 1], roomy, plenty)
    == Division { groups: [[0, 2], [1, 4]], is_optimal: true }
}

test "when buffers are scarce, the pass that fetches the most vertices gets its way" {
  limits = each(Limits { ..roomy, max_bindings: 2 }, Limits { ..roomy, max_buffers: 2 })
  expect divided(nested_items(), [1, 1, 9], limits, plenty).groups == [[0], [1, 2]]
  expect divided(nested_items(), [1, 9, 1], limits, plenty).groups == [[0, 1], [2]]
}

test "an item rides for free in another's padding" {
  items = [item(12, [0, 1]), item(4, [0]), item(16, [0])]
  limits = Limits { ..roomy, stride_alignment: 16 }
  expect divided(items, [1, 1], limits, plenty).groups == [[0, 1], [2]]
}

test "a tight fit is found where taking the largest first would miss it" {
  items = [12, 12, 8, 8, 8, 8].map(size => item(size, [0]))
  limits = Limits { ..roomy, max_bindings: 2, max_stride: 28 }
  expect divided(items, [1], limits, plenty).groups == [[0, 2, 3], [1, 4, 5]]
  expect divided(items, [1], Limits { ..limits, max_stride: 27 }, plenty) fails :no_layout_fits
}

test "among divisions that fetch as few bytes, the one with the fewest bindings wins" {
  // Two buffers are needed, and the last item adds no binding only if it joins the second.
  items = [item(24, [0]), item(16, [0, 1]), item(4, [0, 1])]
  limits = Limits { ..roomy, max_stride: 36 }
  expect divided(items, [each(0, 1), 0], limits, plenty).groups == [[0], [1, 2]]

  // The first item has room for only one of the others, and should take the one with its reader.
  apart = [item(16, [2]), item(8, [2]), item(8, [0, 1])]
  expect divided(
    apart,
    [0, 0, 0],
    Limits { ..roomy, max_stride: 24, max_buffers: 2 },
    plenty,
  ).groups == [[0, 1], [2]]
}

test "a search that's cut short says so" {
  expect divided(nested_items(), [1, 1, 1], roomy, 2)
    == Division { groups: [[0, 1, 2]], is_optimal: false }
}

test "too many bytes for the buffers are refused without a search" {
  items = List.filled_by(30, index => item(4 + 4 * index, [0]))  // These total 1860 bytes.
  narrow = Limits { ..roomy, max_stride: 467 }
  limits = each(Limits { ..narrow, max_bindings: 4 }, Limits { ..narrow, max_buffers: 4 })
  expect divided(items, [1], limits, 0) fails :no_layout_fits
  expect divided(items, [1], Limits { ..limits, max_stride: 468 }, 100_000).groups.size == 4
}

test "costs that are too large to count are refused" {
  weight = each(u64.max_value(), u64(1) << 60)
  expect divided(nested_items(), [1, 1, weight], roomy, plenty) fails :too_many_bytes
}

data Case { items: List<Item>, weights: List<u64>, limits: Limits }

fn random_case(edit rng: random.Rng) -> Case {
  passes: List<Size> = List.filled_by(1 + rng.below(4), pass => pass)
  items = List.filled_by(rng.below(8), _ => {
    alignment = [1, 4, 4, 8][rng.below(4)]
    footprint = Footprint { size: alignment * (1 + rng.below(3)), alignment }
    Item { footprint, readers: passes.filter(_ => rng.below(3) > 0) }
  })

  limits = Limits {
    max_bindings: u32(1 + rng.below(4)),
    max_stride: u32(20 + rng.below(30)),
    stride_alignment: u32(1 << rng.below(5)),
    offset_alignment: 1,
    max_buffers: if rng.below(3) == 0 { u32(rng.below(5)) } else { none },
  }

  Case { items, weights: passes.map(_ => u64(rng.below(6))), limits }
}

// Returns the bytes and bindings of a division, or none if it breaks a limit.
fn Case.plain_cost(self, groups: [List<Size>]) -> (Int, Int)? {
  if @limits.max_buffers is some(most) and groups.size > most { return none }
  var bytes = 0, bindings = List.filled(@weights.size, 0)
  for group in groups {
    var stride = group.sum(index => @items[index].footprint.size).round_up(@limits.stride_alignment)
    for index in group { stride = stride.round_up(@items[index].footprint.alignment) }
    if stride > @limits.max_stride { return none }
    for pass, weight in @weights {
      if not group.any(index => @items[index].readers.has(pass)) { continue }
      bytes += stride * Int(weight)
      bindings[pass] += 1
    }
  }

  if bindings.any(count => count > @limits.max_bindings) { none } else { (bytes, bindings.sum()) }
}

// The plain version tries every way to add the items from `next` on to the groups.
fn Case.plain_best(self, edit groups: List<List<Size>>, next: Size) -> (Int, Int)? {
  if next == @items.size { return @plain_cost(groups) }
  if @items[next].readers.is_empty() { return @plain_best(edit groups, next + 1) }

  var costs = List<(Int, Int)>()
  for at in 0..=groups.size {
    if at == groups.size { groups.push([]) }
    groups[at].push(next)
    if @plain_best(edit groups, next + 1) is some(cost) { costs.push(cost) }
    groups[at].pop()
  }

  groups.pop()
  costs.min()
}

fn Case.expect_plain_verdicts(self) {
  var groups = List<List<Size>>(), earlier: (Int, Int)? = none
  best = @plain_best(edit groups, 0)
  for max_steps in [10, 30, 60, 100, 200, plenty] {
    division = divided(@items, @weights, @limits, max_steps) catch e {
      expect if e is :no_layout_fits {
        best is none
      } else {
        e is :out_of_steps(_) and max_steps < plenty and earlier is none
      }

      continue
    }

    placed = division.groups.flatten()
    for index, each in @items {
      expect placed.count(other => other == index) == Int(not each.readers.is_empty())
    }

    cost = @plain_cost(division.groups) else panic("the division breaks a limit")
    expect division.is_optimal or max_steps < plenty
    if division.is_optimal { expect cost == best }

    // More steps never give a worse division.
    expect cost <= (earlier else cost)
    earlier = cost
  }
}

test "its verdicts agree with trying every division, whatever its budget" (seed: u32) {
  var rng = random.new(seed)
  random_case(edit rng).expect_plain_verdicts()
}

// Bytes seldom tie unless most passes are weightless, and even then few cases depend on the tie.
test "its verdicts agree with trying every division when many fetch the same bytes" {
  var rng = random.new(1)
  heaviest = each(0, 1)
  for _ in 0..2000 {
    problem = random_case(edit rng)
    weights = problem.weights.map(_ => u64(rng.below(heaviest + 1)))
    Case { ..problem, weights }.expect_plain_verdicts()
  }
}
