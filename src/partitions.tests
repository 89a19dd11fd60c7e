fn drawn(draws: [u32]) -> List<Pass> {
  draws.map(count => Pass { name: "p", reads: [], draws: count })
}

test "three passes can be divided in five ways" {
  expect all(drawn([1, 1, 1])).map(partition => partition.sets)
    == [[[0, 1, 2]], [[0, 1], [2]], [[0, 2], [1]], [[0], [1, 2]], [[0], [1], [2]]]
}

test "up to six passes are divided in every way, and more in as many ways as six" {
  count = each(0..9)
  passes = drawn(List.filled(count, u32(1)))
  found = all(passes)
  expect found.size == [1, 1, 2, 5, 15, 52, 203, 203, 203][count]
  expect Set.of(found.map(partition => partition.sets)).size == found.size
  expect are_complete(passes) == (count <= 6)
}

test "the five passes with the most draws move freely, and the earlier pass wins a tie" {
  found = all(drawn([1, 2, 9, 2, 0, 2, 2, 2]))
  expect found.any(partition => partition.sets == [[0, 4, 7], [1], [2], [3], [5], [6]])
  expect found.all(partition => partition.sets[0].has(4) and partition.sets[0].has(7))
}

test "each pass is in one set, and the passes and sets keep their order" (draws: List<u32>) {
  for partition in all(drawn(draws)) {
    expect partition.sets.flatten().sorted() == List.filled_by(draws.size, pass => pass)
    expect partition.sets.all(set => not set.is_empty() and set.is_sorted())
    expect partition.sets.is_sorted()
  }
}
