// Chooses which attributes share a buffer.
//
// This is at least as hard as bin packing, so it's a branch and bound search with a budget. It
// places one item at a time, and drops a draft as soon as it can't beat the best division found so
// far.

import ./draft { Draft, Placement }
import ./first_fit
import ./groups
import ./kinds { Kind, is_next }
import ./layout { rounded }
import ./problem { Problem }
import ./proofs/sums
import ./proofs/symmetry { is_below_moves, is_floor, is_move }
import ./proofs/totals
import ./puzzle { Cost, Puzzle, home_of, homeless, uses_buffers }
import ./proofs/rivals { Rival, are_ruled_out, is_as_good, is_in_order }

part proofs/floors
part proofs/search

pub data Division {
  groups: List<List<Size>>,  // The indexes of each buffer's items.
  is_optimal: Bool,  // False if the steps ran out before every other division was ruled out.
}

// A buffer for the next item, with a cost that no division that follows from it can beat.
type Move { buffer: Size, bound: Cost }

// One level of the search, which tries each of its moves in turn for one item.
type Choice {
  kind: Size,
  moves: List<Move>,
  tried: Size = 0,
  member: ProofOnly<Size>,
  start: ProofOnly<List<Int>>,  // The draft's homes before any of the moves.
}

type Found { cost: Cost, homes: List<Int>, buffer_count: Size }

type Search { draft: Draft, kinds: List<Kind>, steps_left: Int, best: Found? = none }
  claim kinds.track(@kinds, @draft.puzzle, @draft.homes)
  claim -1 <= @steps_left
  claim if @best is some(found) { found.solves(@draft.puzzle) }

// Divides the items that some pass reads. A step is pricing one item in one buffer.
pub fn divide(puzzle: Puzzle, max_steps: Size) -> Division fails Problem {
  claim if succeeds { groups.keep_to_limits(result.groups, puzzle) }
  claim if succeeds and result.is_optimal { groups.are_unbeaten(result.groups, puzzle) }
  claim if fails :no_layout_fits {
    every rival: Rival { not rival.is_legal(puzzle) }
  }

  claim if fails :out_of_steps(max_steps) {
    not (first_fit.has_room(puzzle) or first_fit.fits_one_buffer(puzzle))
  }

  claim succeeds or fails :no_layout_fits or fails :out_of_steps(max_steps)
  claim never panics
  claim terminates

  draft = Draft.new(copy puzzle)

  // The search would only find this out by trying every way to fill the buffers.
  if draft.is_overfull() { fail :no_layout_fits }
  var search = Search { draft, kinds: kinds.of(puzzle), steps_left: max_steps }
  if first_fit.place_all(puzzle) is some(plain) {
    search.best = Found {
      cost: plain.least_cost(),
      homes: plain.homes,
      buffer_count: plain.buffer_count,
    }
  }

  // A plain depth-first search would spend its whole budget revising the last few items. So the
  // early rounds may only leave the most promising move a few times, but can do so at any level.
  var max_detours = 0, is_complete = false
  while not is_complete and search.steps_left >= 0 {
    invariant if search.steps_left >= 0 { search.draft.history.size == 0 }
    invariant if is_complete { is_unbeaten(search.record(), puzzle) }
    invariant search.best is not none
      or not (first_fit.has_room(puzzle) or first_fit.fits_one_buffer(puzzle))
    decreases (Int(not is_complete), search.steps_left + 1)

    is_complete = search.explore(max_detours)
    max_detours = min(max(1, max_detours * 2), puzzle.items.size)
  }

  best = search.best else fail if is_complete { :no_layout_fits } else { :out_of_steps(max_steps) }
  division = Division {
    groups: groups.of(best.homes, best.buffer_count, proof_only(puzzle)),
    is_optimal: is_complete,
  }

  prove if is_complete { groups.are_unbeaten(division.groups, puzzle) } by {
    groups_keep_the_record(division.groups, best, puzzle)
  }

  division
}

// Runs one round of the search, and returns whether it left nothing untried.
fn Search.explore(edit self, max_detours: Int) -> Bool {
  proved require @draft.history.size == 0 and @steps_left >= 0
  claim @draft.puzzle == old @draft.puzzle
  claim if @steps_left >= 0 { @draft.history.size == 0 }
  claim result or @steps_left < old @steps_left
  claim if result { is_unbeaten(@record(), @draft.puzzle) }
  claim if old @best is not none { @best is not none }
  claim never panics
  claim terminates

  spec puzzle = @draft.puzzle
  var path = List<Choice>(), detours = 0, is_complete = true
  if @advance() is some(first) { path.push(first) }
  while not path.is_empty() {
    invariant is_path(path, puzzle, @draft.homes, @draft.history)
    invariant every each in path { each.is_for(@kinds, puzzle) }
    invariant if is_complete { are_settled(path, @record(), puzzle) }
    invariant if is_complete and not (path.last() is some(last) and last.tried == 0) {
      are_ruled_out(@draft.homes, @record(), puzzle)
    }

    invariant detours == path.count(each => each.tried > 1)
    invariant (is_complete and path.size == 0) or @steps_left < old @steps_left
    decreases (@steps_left + 1, path.size, moves_left(path))

    if @steps_left < 0 { return false }
    var choice = path.remove(path.size - 1)
    if choice.tried > 0 { @undo(choice.kind, choice.start) }
    if choice.tried > 1 { detours -= 1 }
    prove @draft.homes == choice.start and leads_to(path, puzzle, @draft.homes, @draft.history)
    prove if is_complete { choice.has_ruled_out(choice.tried, @record(), puzzle) }

    has_move = choice.tried < choice.moves.size and @improves(choice.moves[choice.tried].bound)
    is_cut_off = has_move and choice.tried > 0 and detours == max_detours
    if is_cut_off { is_complete = false }
    if is_cut_off or not has_move {
      prove if is_complete { are_ruled_out(@draft.homes, @record(), puzzle) } by {
        choice_is_used_up(choice, @draft.buffer_count, @record(), puzzle)
      }

      continue
    }

    @place(choice.kind, choice.moves[choice.tried].buffer, choice.member)
    choice.tried += 1
    if choice.tried > 1 { detours += 1 }
    path.push(choice)
    prove leads_to(path, puzzle, @draft.homes, @draft.history)
    spec earlier = @record()
    next = @advance()
    prove if is_complete { are_settled(path, @record(), puzzle) } by {
      settled_for_good(path, @record(), earlier, puzzle)
    }

    if take next is some(level) { path.push(level) }
  }

  prove if is_complete { is_unbeaten(@record(), puzzle) } by {
    every_rival_loses(@draft.homes, @record(), puzzle)
  }

  is_complete
}

// Records the draft if it's finished, or else returns a level for another item if that could pay.
fn Search.advance(edit self) -> Choice? {
  proved require @steps_left >= 0
  claim identical(@draft, old @draft) and @kinds == old @kinds and @steps_left <= old @steps_left
  claim if result is some(choice) {
    choice.is_new(@draft) and choice.is_for(@kinds, @draft.puzzle) and @steps_left < old @steps_left
  }

  claim result is not none or are_ruled_out(@draft.homes, @record(), @draft.puzzle)
  claim is_as_good(@record(), (old self).record())
  claim never panics
  claim terminates

  cost = @draft.least_cost()
  if not @improves(cost) { return none }
  if @kinds.all(kind => kind.unplaced_count() == 0) {
    proof kinds.all_are_placed(@kinds, @draft.puzzle, @draft.homes)
    @best = Found { cost, homes: @draft.homes, buffer_count: @draft.buffer_count }
    return none
  }

  var steps_left = @steps_left
  choice = next_choice(@draft, @kinds, cost, edit steps_left)
  @steps_left = steps_left
  choice
}

fn Search.improves(self, cost: Cost) -> Bool {
  best = @best else return true
  cost < best.cost
}

// Picks the kind to place next, and lists its moves with the most promising first. Returns none if
// some item no longer fits anywhere.
fn next_choice(draft: Draft, all: [Kind], least: Cost, edit steps_left: Int) -> Choice? {
  proved require kinds.track(all, draft.puzzle, draft.homes) and steps_left >= 0
  proved require any kind in all { kind.unplaced_count() > 0 }
  proved require least.bindings == draft.puzzle.total_bindings(draft.homes)
  claim -1 <= steps_left < old steps_left
  claim if result is some(choice) { choice.is_new(draft) and choice.is_for(all, draft.puzzle) }
  claim result is not none or are_ruled_out(draft.homes, none, draft.puzzle)
  claim never panics
  claim terminates

  spec puzzle = draft.puzzle
  spec homes = draft.homes
  proof something_is_unplaced(draft, all)
  spec var floors = homes.map(_ => 0)
  var bytes = draft.unpadded_bytes(), hardest: Outlook? = none
  for index, kind in all {
    invariant are_floors(floors, all[..index], puzzle, homes)
    invariant bytes == puzzle.unpadded_bytes(homes) + floors.sum()
    invariant -1 <= steps_left <= old steps_left
    invariant if hardest is some(other) {
      steps_left < old steps_left
        and other.kind < index
        and all[other.kind].unplaced_count() > 0
        and floors[all[other.kind].next_member()] == other.own_bytes
    } else {
      every done in 0..index { all[done].unplaced_count() == 0 }
    }

    count = kind.unplaced_count()
    if count == 0 { continue }

    tries = draft.buffer_count + 1 - kind.first_allowed_buffer(draft.homes)
    steps_left = max(steps_left - tries, -1)
    outlook = outlook_for(draft, kind, index) else {
      proof symmetry.moves_cover_everything(
        kind.next_member(),
        draft.buffer_count,
        none,
        puzzle,
        homes,
      )
      return none
    }

    proof floors_gain_a_kind(
      floors, all, index, outlook.own_bytes, draft.buffer_count, puzzle, homes,
    )
    spec floors = with_floor(floors, kind, outlook.own_bytes)
    bytes += count * outlook.own_bytes
    if not (hardest is some(other) and other.waste >= outlook.waste) { hardest = outlook }
  }

  chosen = hardest else panic("an unfinished draft has an unplaced item")
  kind = all[chosen.kind]
  proof kinds.next_is_next(kind, puzzle, homes)
  moves =
    moves_for(draft, kind, Cost { ..least, bytes: bytes - chosen.own_bytes }, proof_only(floors))
  Choice {
    kind: chosen.kind,
    moves,
    member: proof_only(kind.next_member()),
    start: proof_only(homes),
  }
}

// Lists the moves for a kind's next item. The least that the other items can cost is `others`.
fn moves_for(draft: Draft, kind: Kind, others: Cost, floors: ProofOnly<List<Int>>) -> List<Move> {
  spec puzzle = draft.puzzle
  spec homes = draft.homes
  proved require kind.tracks(puzzle, homes) and kind.unplaced_count() > 0
  proved require stay_under(floors, puzzle, homes) and are_sound(floors, puzzle, homes)
  proved require others.bytes
    == puzzle.unpadded_bytes(homes) + floors.sum() - floors[kind.next_member()]
  proved require others.bindings == puzzle.total_bindings(homes)
  claim every move in result { move.is_allowed(puzzle, homes, kind.next_member()) }
  claim cover_moves(result, homes.size, kind.next_member(), puzzle, homes) and are_in_order(result)
  claim never panics
  claim terminates

  proof moves_are_in_range(kind, draft.buffer_count, puzzle, homes)
  var moves = List<Move>()
  for buffer in kind.first_allowed_buffer(draft.homes)..draft.buffer_count + 1 {
    invariant cover_moves(moves, buffer, kind.next_member(), puzzle, homes)

    price = draft.price(kind.next_member(), buffer) else continue
    proof bound_fits(floors, puzzle, homes, kind.next_member(), buffer)

    // The other items' dragged bytes are left out, since two of them may drag in the same ones.
    bytes = others.bytes + price.own_bytes + price.dragged_bytes
    bound = Cost { bytes, bindings: others.bindings + price.bindings }
    proof bound_holds(bound, floors, kind.next_member(), buffer, puzzle, homes)
    moves.push(Move { buffer, bound })
  }

  moves.sort_by(move => move.bound)
  moves
}

// The least that one more item of a kind can cost, in any buffer.
type Outlook {
  kind: Size,
  own_bytes: Int,
  waste: Cost,  // What it adds beyond the bytes that its readers need.
}

fn outlook_for(draft: Draft, kind: Kind, index: Size) -> Outlook? {
  spec puzzle = draft.puzzle
  proved require kind.tracks(puzzle, draft.homes) and kind.unplaced_count() > 0
  claim if result is some(least) {
    least.kind == index and is_share(least.own_bytes, puzzle, kind.next_member())
  }

  claim is_least(result, draft.homes.size, kind.next_member(), puzzle, draft.homes)
  claim never panics
  claim terminates

  needed = draft.needed_bytes(kind.next_member())
  var least: Outlook? = none
  for buffer in kind.first_allowed_buffer(draft.homes)..draft.buffer_count + 1 {
    invariant is_least(least, buffer, kind.next_member(), puzzle, draft.homes)

    price = draft.price(kind.next_member(), buffer) else continue
    proof price_is_a_share(puzzle, draft.homes, kind.next_member(), buffer)
    waste = Cost { bytes: price.own_bytes + price.dragged_bytes - needed, bindings: price.bindings }
    if edit least is some(outlook) {
      outlook.own_bytes = min(outlook.own_bytes, price.own_bytes)
      outlook.waste = min(outlook.waste, waste)
    } else {
      least = Outlook { kind: index, own_bytes: price.own_bytes, waste }
    }
  }

  least
}

// Places a kind's next item, which is `member`.
fn Search.place(edit self, index: Size, buffer: Size, member: ProofOnly<Size>) {
  spec puzzle = old @draft.puzzle
  proved require index < @kinds.size and is_next(member, puzzle, @draft.homes)
  proved require @kinds[index].item == puzzle.items[member]
  proved require buffer <= @draft.buffer_count
    and puzzle.allows(@draft.homes.with_item_at(member, buffer))
  claim @draft.homes == (old @draft.homes).with_item_at(member, buffer)
  claim @draft.history.size == old @draft.history.size + 1
    and @draft.history[old @draft.history.size].item == member
  claim @draft.history[..old @draft.history.size] == old @draft.history
  claim @has_the_rest_of(old self)
  claim never panics
  claim terminates

  proof kinds.placing_is_tracked(@kinds, index, member, buffer, puzzle, @draft.homes)
  @draft.place(@kinds[index].next_member(), buffer)
  @kinds[index].placed_count += 1
}

// Takes out the item that was placed last, which leaves the homes at `start`.
fn Search.undo(edit self, index: Size, start: ProofOnly<List<Int>>) {
  spec puzzle = old @draft.puzzle
  proved require index < @kinds.size and @draft.history.size > 0
  spec member = (old @draft.history)[old @draft.history.size - 1].item
  proved require is_next(member, puzzle, start) and @kinds[index].item == puzzle.items[member]
  proved require @draft.homes[member] != homeless
    and start == @draft.homes.with_item_at(member, homeless)
  claim @draft.homes == start
    and @draft.history == (old @draft.history)[..old @draft.history.size - 1]
  claim @has_the_rest_of(old self)
  claim never panics
  claim terminates

  proof kinds.undoing_is_tracked(@kinds, index, member, puzzle, @draft.homes)
  @draft.undo()
  @kinds[index].placed_count -= 1
}
