// Works out one plant's kinship with all the others, by Colleau's method. Asking the Table for each
// pair would take a step for every two generations of a deep line, and this takes a few for each.
//
// Any other plant's kinship with ours is the mean of its parents' kinship with ours. An ancestor
// has more, since our plant's genes may have come through it. The extra is its share of our plant's
// genes, times the variance of the draws that made it.
part of relatedness

// Returns `plant`'s kinship with each plant in the tree, by that plant's number.
pub fn kinship_with_all(tree: Pedigree, plant: Plant) -> List<Fraction> {
  require plant < tree.origins.size

  var kinships = extras(tree, plant)
  for other in tree.order {
    kinships[other] = kinships[other].plus(parents_mean(tree.origins[other], kinships))
  }

  kinships
}

fn parents_mean(origin: Origin, values: [Fraction]) -> Fraction {
  match origin {
    :founder | :pure => Fraction.whole(0)
    :cross(first, second) => mean(values[first], values[second])
    :selfing(source) | :doubled(source) | :clone(source) => values[source]
  }
}

// Returns how much more kinship with `plant` each plant has than its parents' mean.
fn extras(tree: Pedigree, plant: Plant) -> List<Fraction> {
  var values = shares(tree, plant)
  ancestors = tree.order.filter(other => not values[other].is_zero())
  parents = ancestors.flat_map(ancestor => tree.origins[ancestor].sources())
  known = Table.filled(tree, parents.map(parent => Pair.of(tree, parent, parent)))
  for ancestor in ancestors {
    values[ancestor] = values[ancestor].times(known.variance(tree, ancestor))
  }

  values
}

// Returns, for each plant, the chance that a gene copy drawn from `plant` came by way of it.
fn shares(tree: Pedigree, plant: Plant) -> List<Fraction> {
  var values = List.filled(tree.origins.size, Fraction.whole(0))
  values[plant] = Fraction.whole(1)
  for child in reverse tree.order {
    if values[child].is_zero() { continue }
    match tree.origins[child] {
      :founder | :pure => {}
      :cross(first, second) => {
        half = values[child].half()
        values[first] = values[first].plus(half)
        values[second] = values[second].plus(half)
      }
      :selfing(source) | :doubled(source) | :clone(source) =>
        values[source] = values[source].plus(values[child])
    }
  }

  values
}

// The Mendelian sampling variance: how much more kinship a plant has with itself than it has, on
// average, with its parents.
fn Table.variance(self, tree: Pedigree, plant: Plant) -> Fraction {
  match tree.origins[plant] {
    :founder => Fraction.whole(1).half()
    :pure => Fraction.whole(1)
    :cross(first, second) => mean(@diversity(tree, first), @diversity(tree, second)).half()
    :selfing(parent) => @diversity(tree, parent).half()
    :doubled(parent) => @diversity(tree, parent)
    :clone(_) => Fraction.whole(0)
  }
}

// The chance that two draws from a plant don't descend from the same copy.
fn Table.diversity(self, tree: Pedigree, plant: Plant) -> Fraction {
  @kinship(tree, plant, plant).complement()
}
