// Compares `plan_compact` with a slow model that's written from its rules, and only calls `plan`.

import random
import vertexstreams { CompactPlan, Limits, Mesh, Pass, PassPlan, Plan, plan, plan_compact }
import ./drawn

data Case { mesh: Mesh, passes: List<Pass>, limits: Limits, line_size: Int, max_steps: Size }

fn random_case(edit rng: random.Rng) -> Case {
  mesh = drawn.mesh_with_repeats([1, 2, 4], max_components: 3, max_values: 4, edit rng)
  Case {
    mesh,
    passes: drawn.passes(rng.below(13), mesh, edit rng),
    limits: Limits {
      max_bindings: u32(1 + rng.below(4)),
      max_stride: u32(12 + rng.below(30)),
      stride_alignment: u32(1 << rng.below(4)),
      offset_alignment: u32(1 << rng.below(3)),
      max_buffers: if rng.below(2) == 0 { u32(rng.below(7)) } else { none },
    },
    line_size: 1 << rng.below(7),
    max_steps: if rng.below(4) == 0 { Size(rng.below(60)) } else { 1_000_000 },
  }
}

fn Case.plan_within(self, budget: Int) -> CompactPlan {
  plan_compact(@mesh, @passes, @limits, budget, @line_size, @max_steps)
}

fn traffic_of(pass: PassPlan, line_size: Int) -> Int {
  var lines = Set<(Int, Int)>()
  for binding in pass.bindings {
    for index in Set.of(pass.triangles) {
      for byte in index * binding.stride..(index + 1) * binding.stride {
        lines.add((binding.buffer, byte / line_size))
      }
    }
  }

  lines.size * line_size
}

// The fields are in the order that they decide the choice.
data Cost { traffic: Int = 0, size: Int = 0, sets: Int = 0, buffers: Int = 0 }

Cost is Ordered

fn Cost.plus(self, other: Cost) -> Cost {
  Cost {
    traffic: @traffic + other.traffic,
    size: @size + other.size,
    sets: @sets + other.sets,
    buffers: @buffers + other.buffers,
  }
}

fn Case.cost_of(self, members: [Size], planned: Plan) -> Cost {
  var traffic = 0
  for at, pass in members {
    traffic += @passes[pass].draws * traffic_of(planned.passes[at], @line_size)
  }

  size = planned.buffers.sum(buffer => Int(buffer.bytes.size))
  Cost { traffic, size, sets: 1, buffers: planned.buffers.size }
}

// Returns what `plan` gives a set with each limit on buffers, and whether every search finished.
fn Case.plans_for(self, members: [Size]) -> (List<Plan>, Bool) {
  var choices: List<u32?> = [@limits.max_buffers]
  for lower in 0..Int(@limits.max_buffers else 8) { choices.push(u32(lower)) }

  var plans = List<Plan>(), is_complete = true
  for max_buffers in choices {
    limits = Limits { ..@limits, max_buffers }
    planned = plan(@mesh, members.map(pass => @passes[pass]), limits, @max_steps) catch reason {
      if reason is not :no_layout_fits { is_complete = false }
      continue
    }

    if not planned.is_optimal { is_complete = false }
    plans.push_unique(planned)
  }

  (plans, is_complete)
}

// What a family's passes read, as a flag for each of the mesh's attributes.
type Family = List<Bool>

fn Case.family_of(self, pass: Pass) -> Family {
  @mesh.attributes.map(attribute => pass.reads.has(attribute.name))
}

fn Case.outranks(self, a: Family, b: Family) -> Bool {
  draws = [a, b].map(family => @passes.filter(pass => @family_of(pass) == family).sum(p => p.draws))
  if draws[0] != draws[1] { return draws[0] > draws[1] }

  var extra_bytes = 0
  for at, attribute in @mesh.attributes {
    extra_bytes += (Int(a[at]) - Int(b[at])) * attribute.size
  }

  if extra_bytes != 0 { return extra_bytes < 0 }

  for at, is_read in a {
    if is_read != b[at] { return is_read }
  }

  false
}

// Returns the first of the passes that have to share this one's set.
fn Case.leader_of(self, pass: Size) -> Size {
  if @passes.size <= 6 { return pass }
  families = @passes.map(each => @family_of(each))
  distinct = Set.of(families)
  left_over =
    distinct.keys().filter(family => distinct.count(other => @outranks(other, family)) >= 5)
  families.find_where(
    family => family == families[pass] or (left_over.has(family) and left_over.has(families[pass]))
  ) else panic("a pass is in its own family")
}

fn Case.divisions(self) -> List<List<List<Size>>> {
  var all: List<List<List<Size>>> = [[]]
  for pass in 0..@passes.size {
    leader = @leader_of(pass)
    all = all
      .flat_map(sets => List.filled_by(sets.size + 1, at => {
        var longer = copy sets
        if at == sets.size { longer.push([pass]) } else { longer[at].push(pass) }
        longer
      }))
      .filter(sets => sets.any(set => set.has(pass) and set.has(leader)))
  }

  all
}

// Returns the cost of every result that fits the device, and whether the search was complete.
fn Case.results(self) -> (List<Cost>, Bool) {
  var results = Set<Cost>(), is_complete = @passes.size <= 6, known = Map<List<Size>, List<Cost>>()
  for sets in @divisions() {
    var sums = Set.of([Cost {}])
    for members in sets {
      if not known.has(members) {
        (plans, has_finished) = @plans_for(members)
        if not has_finished { is_complete = false }
        known[members] = plans.map(planned => @cost_of(members, planned))
      }

      sums = Set.of(sums.keys().flat_map(sum => known[members].map(cost => sum.plus(cost))))
    }

    results.add_all(sums)
  }

  (
    results.keys().filter(cost => not (@limits.max_buffers is some(most) and cost.buffers > most)),
    is_complete,
  )
}

// Checks a result's parts against `plan` and its figures against its parts, and returns its cost.
fn Case.check(self, planned: CompactPlan) -> Cost {
  expect @divisions().has(planned.sets.map(set => set.members))
  expect planned.passes.size == @passes.size

  var total = Cost {}
  for number, set in planned.sets {
    same = @plans_for(set.members).0.filter(
      each => each.buffers == set.buffers
        and each.passes == set.passes
        and each.sources == set.sources
    )
    expect not same.is_empty()
    total = total.plus(@cost_of(set.members, same[0]))

    for index, pass in set.members {
      place = planned.passes[pass]
      expect place.set == number and place.index == index
      expect place.traffic == traffic_of(set.passes[index], @line_size)
    }
  }

  expect planned.size == total.size and planned.total_traffic == total.traffic
  total
}

test "the result is the best of all that the rules allow, at any budget" (seed: u32) {
  var rng = random.new(seed)
  case = random_case(edit rng)
  (results, is_complete) = case.results()
  smallest = results.map(cost => cost.size).min() else {
    if is_complete {
      expect case.plan_within(1 << 40) fails :no_layout_fits
    } else {
      expect case.plan_within(1 << 40) fails :no_layout_found
    }

    return
  }

  expect case.plan_within(smallest - 1) fails :over_budget(smallest)

  some_size = results[rng.below(results.size)].size
  var most_traffic = Int.max_value()
  for budget in [smallest, max(smallest, some_size - 1), some_size, Int.max_value()] {
    planned = case.plan_within(budget)
    expect case.check(planned) == results.filter(cost => cost.size <= budget).min()
    expect planned.is_complete == is_complete
    expect planned.size <= budget and planned.total_traffic <= most_traffic
    most_traffic = planned.total_traffic
  }
}

// Returns a result's cost, or the words of the refusal.
fn Case.outcome(self, budget: Int) -> Text {
  planned = @plan_within(budget) catch reason { return reason.text() }
  "{planned.total_traffic} of traffic, {planned.size} stored, in {planned.sets.size} sets"
}

test "the order of the passes changes neither what a result costs nor a refusal" (seed: u32) {
  var rng = random.new(seed)
  case = random_case(edit rng)
  var shuffled = copy case
  rng.shuffle(edit shuffled.passes)
  for budget in [rng.below(1000), Int.max_value()] {
    expect shuffled.outcome(budget) == case.outcome(budget)
  }
}
