// Finds the pairs of plants that some answers depend on, so that each is worked out just once and
// no others are. A mistake here can make relatedness.stet panic, but can't change an answer.
import ./pedigree { Origin, Pedigree, Plant }

// Two plants, by their order in the pedigree. They may be the same one.
pub data Pair { later: Plant, earlier: Plant }

pub fn Pair.of(tree: Pedigree, a: Plant, b: Plant) -> Pair {
  if tree.rank[a] < tree.rank[b] {
    Pair { later: b, earlier: a }
  } else {
    Pair { later: a, earlier: b }
  }
}

// The pairs in which one plant is the later. Its partners are the earlier ones, sorted by number.
pub data Row {
  partners: List<Plant> = [],
  wanted: List<Plant> = [],        // The partners that were asked for, and so are kept to the end
  last_to_read: List<Plant> = [],  // The plants whose rows no later row reads
}

// Returns a Row for each plant.
pub fn rows_for(tree: Pedigree, wanted: [Pair]) -> List<Row> {
  var rows = List.filled(tree.origins.size, Row {})
  var has_reader = List.filled(tree.origins.size, false)
  for pair in wanted { rows[pair.later].wanted.push(pair.earlier) }

  // A pair only depends on earlier rows, so going backward finds each row complete, and meets each
  // row's last reader first.
  for plant in reverse tree.order {
    sort_without_repeats(edit rows[plant].wanted)
    var partners = rows[plant].partners + rows[plant].wanted
    sort_without_repeats(edit partners)
    for partner in partners {
      for_each_input(tree, Pair { later: plant, earlier: partner }, input => {
        rows[input.later].partners.push(input.earlier)
        if not has_reader[input.later] {
          has_reader[input.later] = true
          rows[plant].last_to_read.push(input.later)
        }
      })
    }

    rows[plant].partners = partners
  }

  rows
}

fn sort_without_repeats(edit plants: List<Plant>) {
  plants.sort()
  plants.dedup()
  plants.shrink_to_fit()
}

// Visits the pairs that this one is worked out from.
fn for_each_input(tree: Pedigree, pair: Pair, visit: fn(Pair)) {
  is_one_plant = pair.later == pair.earlier
  match tree.origins[pair.later] {
    :founder => {}
    :cross(first, second) if is_one_plant => visit_if_related(tree, first, second, visit)
    :cross(first, second) => {
      visit_if_related(tree, first, pair.earlier, visit)
      visit_if_related(tree, second, pair.earlier, visit)
    }
    :selfing(source) | :clone(source) => {
      visit_if_related(tree, source, if is_one_plant { source } else { pair.earlier }, visit)
    }
  }
}

fn visit_if_related(tree: Pedigree, a: Plant, b: Plant, visit: fn(Pair)) {
  if tree.may_be_related(a, b) { visit(Pair.of(tree, a, b)) }
}

// Two lines take in the same founders, in opposite orders.
test "a cross of unrelated parents isn't traced back" {
  n = 50
  var origins = List<Origin>.filled(n + 2, :founder), a: Plant = n, b: Plant = n + 1
  for founder in 0..n {
    origins.append([:cross(a, founder), :cross(n - 1 - founder, b)])
    (a, b) = (origins.size - 2, origins.size - 1)
  }

  tree = Pedigree(origins)
  rows = rows_for(tree, tree.order.map(plant => Pair.of(tree, plant, plant)))
  expect rows.sum(row => row.partners.size) == origins.size
}

test "only the pairs that an answer depends on are planned" {
  tree = Pedigree([:founder, :selfing(0), :selfing(1), :selfing(2), :founder])
  rows = rows_for(tree, [Pair.of(tree, 1, 2), Pair.of(tree, 2, 1)])
  expect rows.map(row => row.partners) == [[0], [1], [1], [], []]
}

test "a row can be dropped after the last row that reads it" {
  tree = Pedigree([:founder, :selfing(0), :selfing(1), :clone(1), :cross(2, 3)])
  rows = rows_for(tree, [Pair.of(tree, 4, 4)])
  expect rows.map(row => row.last_to_read) == [[], [0], [1], [2], [3]]
}
