// Chooses which attributes share a buffer.
//
// This is at least as hard as bin packing, so it's a branch and bound search with a budget. It
// places one item at a time, and drops a draft as soon as it can't beat the best division found so
// far.

import ./draft { Draft }
import ./inputs { Limits }
import ./problem { Problem }
import ./puzzle { Cost, Item, Puzzle, homeless }

pub data Division {
  groups: List<List<Size>>,  // The indexes of each buffer's items.
  is_optimal: Bool,  // False if the steps ran out before every other division was ruled out.
}

// Items that are interchangeable. They're placed in ascending order of buffer, so that divisions
// that only swap them aren't tried again.
type Kind { item: Item, members: List<Size>, placed_count: Size = 0 }

// A buffer for the next item, with a cost that no division that follows from it can beat.
type Move { buffer: Size, bound: Cost }

// One level of the search, which tries each of its moves in turn for one item.
type Choice { kind: Size, moves: List<Move>, tried: Size = 0 }

type Found { cost: Cost, homes: List<Int>, buffer_count: Size }

type Search { draft: Draft, kinds: List<Kind>, steps_left: Int, best: Found? = none }

// Divides the items that some pass reads. A pass's weight is how many vertices it fetches, and a
// step is pricing one item in one buffer.
pub fn divide(items: [Item], weights: [u64], limits: Limits, max_steps: Size) -> Division
    fails Problem {
  proved require limits.is_well_formed()
  proved require every item in items { item.is_well_formed(weights.size, limits) }

  draft = Draft.new(Puzzle.new(items, weights, limits) else fail :too_many_bytes)

  // The search would only find this out by trying every way to fill the buffers.
  if draft.is_overfull() { fail :no_layout_fits }
  var search = Search { draft, kinds: kinds_of(items), steps_left: max_steps }

  // A plain depth-first search would spend its whole budget revising the last few items. So the
  // early rounds may only leave the most promising move a few times, but can do so at any level.
  var max_detours = 0, is_complete = false
  while not is_complete and search.steps_left >= 0 {
    is_complete = search.explore(max_detours)
    max_detours = max(1, max_detours * 2)
  }

  best = search.best else fail if is_complete { :no_layout_fits } else { :out_of_steps(max_steps) }
  Division { groups: best.groups(), is_optimal: is_complete }
}

// Returns the kinds with the largest first, since those are the hardest to fit in later.
fn kinds_of(items: [Item]) -> List<Kind> {
  var kinds = List<Kind>()
  for index, item in items {
    if item.readers.is_empty() { continue }
    if edit kinds.first_where(kind => kind.item == item) is some(kind) {
      kind.members.push(index)
    } else {
      kinds.push(Kind { item, members: [index] })
    }
  }

  kinds.sorted_by(kind => (-kind.item.footprint.size, -kind.item.readers.size))
}

fn Kind.unplaced_count(self) -> Int { @members.size - @placed_count }

fn Kind.next_member(self) -> Size { @members[@placed_count] }

fn Kind.first_allowed_buffer(self, homes: [Int]) -> Size {
  if @placed_count == 0 { 0 } else { homes[@members[@placed_count - 1]] }
}

// Runs one round of the search, and returns whether it left nothing untried.
fn Search.explore(edit self, max_detours: Int) -> Bool {
  var path = List<Choice>(), detours = 0, is_complete = true
  @advance(edit path)
  while edit path.last() is some(choice) {
    if @steps_left < 0 { return false }
    if choice.tried > 0 { @undo(choice.kind) }
    if choice.tried > 1 { detours -= 1 }

    has_move = choice.tried < choice.moves.size and @improves(choice.moves[choice.tried].bound)
    is_cut_off = has_move and choice.tried > 0 and detours == max_detours
    if is_cut_off { is_complete = false }
    if is_cut_off or not has_move {
      path.pop()
      continue
    }

    @place(choice.kind, choice.moves[choice.tried].buffer)
    choice.tried += 1
    if choice.tried > 1 { detours += 1 }
    @advance(edit path)
  }

  is_complete
}

// Records the draft if it's finished, or else adds a level for another item if that could pay.
fn Search.advance(edit self, edit path: List<Choice>) {
  cost = @draft.least_cost()
  if not @improves(cost) { return }
  if @kinds.all(kind => kind.unplaced_count() == 0) {
    @best = Found { cost, homes: @draft.homes, buffer_count: @draft.buffer_count }
  } else if @next_choice(cost) is some(choice) {
    path.push(choice)
  }
}

fn Search.improves(self, cost: Cost) -> Bool {
  best = @best else return true
  cost < best.cost
}

// Picks the kind to place next, and lists its moves with the most promising first. Returns none if
// some item no longer fits anywhere.
fn Search.next_choice(edit self, least: Cost) -> Choice? {
  var bytes = @draft.unpadded_bytes(), hardest: Outlook? = none
  for index in 0..@kinds.size {
    count = @kinds[index].unplaced_count()
    if count == 0 { continue }
    outlook = try @outlook(index)
    bytes += count * outlook.own_bytes
    if not (hardest is some(other) and other.waste >= outlook.waste) { hardest = outlook }
  }

  chosen = hardest else panic("an unfinished draft has an unplaced item")
  kind = @kinds[chosen.kind]
  var moves = List<Move>()
  for buffer in kind.first_allowed_buffer(@draft.homes)..=@draft.buffer_count {
    price = @draft.price(kind.next_member(), buffer) else continue

    // The other items' dragged bytes are left out, since two of them may drag in the same ones.
    total = bytes - chosen.own_bytes + price.own_bytes + price.dragged_bytes
    moves.push(Move {
      buffer,
      bound: Cost { bytes: total, bindings: least.bindings + price.bindings },
    })
  }

  moves.sort_by(move => move.bound)
  Choice { kind: chosen.kind, moves }
}

// The least that one more item of a kind can cost, in any buffer.
type Outlook {
  kind: Size,
  own_bytes: Int,
  waste: Cost,  // What it adds beyond the bytes that its readers need.
}

fn Search.outlook(edit self, index: Size) -> Outlook? {
  kind = @kinds[index]
  needed = @draft.needed_bytes(kind.next_member())
  var least: Outlook? = none
  for buffer in kind.first_allowed_buffer(@draft.homes)..=@draft.buffer_count {
    @steps_left -= 1
    price = @draft.price(kind.next_member(), buffer) else continue
    waste = Cost { bytes: price.own_bytes + price.dragged_bytes - needed, bindings: price.bindings }
    if edit least is some(outlook) {
      outlook.own_bytes = min(outlook.own_bytes, price.own_bytes)
      outlook.waste = min(outlook.waste, waste)
    } else {
      least = Outlook { kind: index, own_bytes: price.own_bytes, waste }
    }
  }

  least
}

fn Search.place(edit self, index: Size, buffer: Size) {
  @draft.place(@kinds[index].next_member(), buffer)
  @kinds[index].placed_count += 1
}

fn Search.undo(edit self, index: Size) {
  @draft.undo()
  @kinds[index].placed_count -= 1
}

// Returns the groups in an order that doesn't depend on how the search came to them.
fn Found.groups(self) -> List<List<Size>> {
  var groups = List.filled(@buffer_count, List<Size>())
  for member, home in @homes {
    if home != homeless { groups[home].push(member) }
  }

  groups.sorted()
}
