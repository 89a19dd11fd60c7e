// Tests the partitions together with the units that they're made from.

import ./inputs { Attribute, Pass }

const attributes: List<Attribute> = [4, 4, 4, 4, 4, 4, 8, 4, 4].map(size => {
  Attribute { name: "a", size: u32(size), alignment: 4, bytes: [] }
})

// Each pass is given as its draws and the attributes that it reads.
fn units_of(passes: [(u32, List<Size>)]) -> Units {
  drawn = passes.map(((draws, _)) => Pass { name: "p", reads: [], draws })
  units.of(drawn, passes.map(pass => pass.1), attributes)
}

fn partitions_of(passes: [(u32, List<Size>)]) -> List<List<List<Size>>> {
  all(units_of(passes)).map(partition => partition.sets)
}

// Returns the partition with the most sets.
fn finest(passes: [(u32, List<Size>)]) -> List<List<Size>> {
  partitions_of(passes).max_by(sets => sets.size) else panic("there's always a partition")
}

test "three passes can be divided in five ways, even if they read the same" {
  expect partitions_of([(1, []), (1, []), (1, [])])
    == [[[0, 1, 2]], [[0, 1], [2]], [[0, 2], [1]], [[0], [1, 2]], [[0], [1], [2]]]
}

test "up to six passes are divided in every way, and more in as many ways as six" {
  count = each(0..9)
  passes: List<(u32, List<Size>)> = List.filled_by(count, pass => (u32(1), List.filled(1, pass)))
  found = partitions_of(passes)
  expect found.size == [1, 1, 2, 5, 15, 52, 203, 203, 203][count]
  expect Set.of(found).size == found.size
  expect units_of(passes).are_single_passes == (count <= 6)
}

test "of more than six passes, those that read the same move together" {
  expect partitions_of([(9, [0]), (1, [1]), (1, [0]), (1, [0]), (1, [1]), (1, [0]), (1, [0])])
    == [[[0, 1, 2, 3, 4, 5, 6]], [[0, 2, 3, 5, 6], [1, 4]]]
}

test "the five families with the most draws in all move freely" {
  passes: List<(u32, List<Size>)> = [
    (3, [0]),
    (2, [1]),
    (9, [2]),
    (5, [3]),
    (0, [4]),
    (5, [5]),
    (2, [1]),
    (5, [7]),
  ]
  expect finest(passes) == [[0, 4], [1, 6], [2], [3], [5], [7]]
  expect partitions_of(passes).all(sets => sets[0].has(4))
}

test "a tie goes to fewer bytes, and then to the first attribute that only one family reads" {
  (loser, winner): (List<Size>, List<Size>) =
    each(([6], [7]), ([0, 1], [8]), ([6], [5, 8]), ([7, 8], [6]), ([0, 2, 3], [0, 1, 8]))
  most = u32.max_value()
  others: List<(u32, List<Size>)> = [(0, []), (most, [0]), (most, [1]), (most, [2]), (most, [3])]
  expect finest(others + [(1, loser), (1, winner)])[0] == [0, 5]
  expect finest(others + [(1, winner), (1, loser)])[0] == [0, 6]
}

test "each pass is in one set, and the passes and sets keep their order" (drawn: List<(u32, u8)>) {
  passes = drawn.map(((draws, read)) => (draws, List.filled(1, Size(read % attributes.size))))
  for sets in partitions_of(passes) {
    expect sets.flatten().sorted() == List.filled_by(passes.size, pass => pass)
    expect sets.all(set => not set.is_empty() and set.is_sorted())
    expect sets.is_sorted()
  }
}
