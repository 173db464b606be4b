expect Pedigree([:selfing(0)]) fails Loop { plants: [0] }
expect Pedigree([:clone(1), :clone(0)]) fails Loop { plants: [0, 1] }

test "a loop leaves out the plants that only lead into it or out of it" {
  expect Pedigree([:selfing(1), :cross(4, 2), :clone(3), :selfing(1), :founder]) fails Loop {
    plants: [1, 2, 3],
  }
}

test "is_loop rejects an empty, a broken and an open chain" {
  origins: List<Origin> = [:selfing(1), :selfing(2), :selfing(0)]
  expect is_loop(origins, [0, 1, 2])
  expect not is_loop(origins, []) and not is_loop(origins, [0, 2]) and not is_loop(origins, [0, 1])
}

// Follows every line of ancestry for as many steps as there are plants. Only a loop goes that far.
fn has_endless_ancestry(origins: [Origin]) -> Bool {
  var reached = Set.of(List.filled_by(origins.size, plant => plant))
  for _ in 0..origins.size {
    var parents = Set<Int>()
    for plant in reached {
      for source in 0..origins.size {
        if origins[plant].comes_from(source) { parents.add(source) }
      }
    }

    reached = parents
  }

  not reached.is_empty()
}

test "of all the pedigrees of four plants, exactly those with a loop are rejected" {
  var choices: List<Origin> = [:founder]
  for first in 0..4 {
    choices.push(if first % 2 == 0 { :selfing(first) } else { :clone(first) })
    for second in 0..first { choices.push(:cross(first, second)) }
  }

  n = choices.size
  for code in 0..n.pow(4) {
    origins = List.filled_by(4, plant => choices[code / n.pow(plant) % n])
    if has_endless_ancestry(origins) {
      expect Pedigree(origins) fails Loop { .. }
    } else {
      expect Pedigree(origins).origins == origins
    }
  }
}
