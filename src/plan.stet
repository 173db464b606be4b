// Finds the pairs of plants that some answers depend on, so that each is worked out just once and
// no others are. A mistake here can make relatedness.stet panic, but can't change an answer.
import ./pedigree { Pedigree, Plant }

// Two plants, by their order in the pedigree. They may be the same one.
pub data Pair { later: Plant, earlier: Plant }

pub fn Pair.of(tree: Pedigree, a: Plant, b: Plant) -> Pair {
  if tree.rank[a] < tree.rank[b] {
    Pair { later: b, earlier: a }
  } else {
    Pair { later: a, earlier: b }
  }
}

// The pairs in which one plant is the later. `partners` has the earlier ones, sorted by number.
pub data Row { partners: List<Plant> = [] }

// Returns a Row for each plant.
pub fn rows_for(tree: Pedigree, wanted: [Pair]) -> List<Row> {
  var rows = List.filled(tree.origins.size, Row {})
  for pair in wanted { rows[pair.later].partners.push(pair.earlier) }

  // A pair only depends on earlier rows, so going backward finds each row complete.
  for plant in reverse tree.order {
    var partners = replace(edit rows[plant].partners, [])
    partners.sort()
    partners.dedup()
    partners.shrink_to_fit()
    for partner in partners {
      for_each_input(tree, Pair { later: plant, earlier: partner }, input => {
        rows[input.later].partners.push(input.earlier)
      })
    }

    rows[plant].partners = partners
  }

  rows
}

// Visits the pairs that this one is worked out from.
fn for_each_input(tree: Pedigree, pair: Pair, visit: fn(Pair)) {
  is_one_plant = pair.later == pair.earlier
  match tree.origins[pair.later] {
    :founder => {}
    :cross(first, second) if is_one_plant => visit(Pair.of(tree, first, second))
    :cross(first, second) => {
      visit(Pair.of(tree, first, pair.earlier))
      visit(Pair.of(tree, second, pair.earlier))
    }
    :selfing(source) | :clone(source) => {
      visit(Pair.of(tree, source, if is_one_plant { source } else { pair.earlier }))
    }
  }
}

test "only the pairs that an answer depends on are planned" {
  tree = Pedigree([:founder, :selfing(0), :selfing(1), :selfing(2), :founder])
  rows = rows_for(tree, [Pair.of(tree, 1, 2), Pair.of(tree, 2, 1)])
  expect rows.map(row => row.partners) == [[0], [1], [1], [], []]
}
