// Two lines take in the same founders, in opposite orders.
test "a cross of unrelated parents isn't traced back" {
  n = 50
  var origins = List<Origin>.filled(n + 2, :founder), a: Plant = n, b: Plant = n + 1
  for founder in 0..n {
    origins.append([:cross(a, founder), :cross(n - 1 - founder, b)])
    (a, b) = (origins.size - 2, origins.size - 1)
  }

  tree = Pedigree(origins)
  rows = rows_for(tree, tree.order.map(plant => Pair.with_itself(plant)))
  expect rows.sum(row => row.partners.size) == origins.size
}

test "only the pairs that an answer depends on are planned" {
  tree = Pedigree([:founder, :selfing(0), :selfing(1), :selfing(2), :founder])
  rows = rows_for(tree, [Pair.of(tree, 1, 2), Pair.of(tree, 2, 1)])
  expect rows.map(row => row.partners) == [[0], [1], [1], [], []]
}

test "a doubled haploid's own inbreeding isn't traced back" {
  tree = Pedigree([:founder, :selfing(0), :doubled(1)])
  expect rows_for(tree, [Pair.with_itself(2)]).map(row => row.partners) == [[], [], [2]]
}

test "a row can be dropped after the last row that reads it" {
  tree = Pedigree([:founder, :selfing(0), :selfing(1), :clone(1), :cross(2, 3)])
  rows = rows_for(tree, [Pair.with_itself(4)])
  expect rows.map(row => row.last_to_read) == [[], [0], [1], [2], [3]]
}
