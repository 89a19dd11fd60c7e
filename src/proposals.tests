import ./assemble { Outline }
import ./layout { Layout }

const device = Limits { max_bindings: 8, max_stride: 64, stride_alignment: 1, offset_alignment: 1 }

// A cost is the total traffic, the size and the number of buffers.
type Cost = (Int, Int, Int)

fn candidates_costing(costs: [Cost]) -> List<Frozen<Candidate>> {
  costs.map(((total_traffic, size, buffer_count)) => {
    buffers = List.filled(buffer_count, Layout { stride: 1, fields: [] })
    outline = Outline { layouts: buffers, bindings: [], is_optimal: true }
    Frozen.of(Candidate { members: [], outline, size, traffics: [], total_traffic })
  })
}

fn combined(sets: [List<Cost>], limits: Limits = device) -> List<Proposal> {
  var proposals: List<Proposal> = [Proposal {}]
  for costs in sets {
    proposals = extend(proposals, candidates_costing(costs), limits)
  }

  proposals
}

fn cost_of(proposal: Proposal) -> Cost {
  (proposal.total_traffic, proposal.size, proposal.buffer_count)
}

test "the sets' buffers are counted together against the device's limit" {
  sets: List<List<Cost>> = [[(10, 8, 2), (30, 8, 1)], [(1, 4, 2), (2, 4, 1)]]
  expect combined(sets).map(cost_of) == [(11, 12, 4), (12, 12, 3), (32, 12, 2)]
  expect combined(sets, Limits { ..device, max_buffers: 3 }).map(cost_of)
    == [(12, 12, 3), (32, 12, 2)]
  expect combined(sets, Limits { ..device, max_buffers: 1 }).is_empty()
}

test "a proposal is kept if it's better in any one way" {
  expect combined([[(6, 6, 3), (5, 5, 2), (4, 9, 9), (9, 4, 9), (9, 9, 1), (5, 5, 2)]]).map(cost_of)
    == [(5, 5, 2), (4, 9, 9), (9, 4, 9), (9, 9, 1)]
}

test "sums that an Int can't count are refused" {
  cost: Cost = each((1 << 62, 1, 1), (1, 1 << 62, 1))
  expect combined([[cost], [cost]]) fails :too_many_bytes
}

test "the choice goes by traffic, then size, then sets, then buffers" {
  (better, worse) = each(
    (combined([[(1, 9, 4)], [(1, 9, 4)]]), combined([[(3, 1, 1)]])),
    (combined([[(1, 1, 4)], [(1, 1, 4)]]), combined([[(2, 3, 1)]])),
    (combined([[(2, 2, 8)]]), combined([[(1, 1, 1)], [(1, 1, 1)]])),
    (combined([[(2, 2, 1)]]), combined([[(2, 2, 2)]])),
  )

  expect choose(each(better + worse, worse + better), 18, true) == better[0]
}

test "a budget rules out what's larger, and a refusal gives the smallest size" {
  proposals = combined([[(1, 9, 1), (5, 4, 1), (3, 6, 1)]])
  (budget, total) = each((9, 1), (8, 3), (4, 5))
  expect choose(proposals, budget, true).total_traffic == total
  expect choose(proposals, 3, each(true, false)) fails :over_budget(4)
}

test "only a complete search may say that no layout fits" {
  expect choose([], 9, true) fails :no_layout_fits
  expect choose([], 9, false) fails :no_layout_found
}
