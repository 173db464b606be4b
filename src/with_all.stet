// Works out one plant's kinship with all the others, by Colleau's method. Asking the Table for each
// pair would take a step for every two generations of a deep line, and this takes a few for each.
//
// Any other plant's kinship with ours is the mean of its parents' kinship with ours. An ancestor
// has more, since our plant's genes may have come through it. The extra is its share of our plant's
// genes, times the variance of the draws that made it. colleau.stet has the proof.
part of relatedness

// Returns `plant`'s kinship with each plant in the tree, by that plant's number.
pub fn kinship_with_all(tree: Pedigree, plant: Plant) -> List<Fraction> {
  require plant < tree.origins.size
  claim result.size == tree.origins.size
  claim every other, value in result { value.value().equals(genetics.kinship(tree, plant, other)) }
  claim never panics except ["deep recursion"]  // Nat.mul recurses on the halves of long numbers.
  claim terminates

  var values = extras(tree, plant)
  for place, next in tree.order {
    invariant values.size == tree.origins.size
    invariant every value in values { value.exponent <= max_extra_exponent(tree) + place }
    invariant every other, value in values {
      value.value().equals(
        if tree.rank[other] < place {
          genetics.kinship(tree, other, plant)
        } else {
          colleau.extra(tree, plant, other)
        }
      )
    }

    inherited = parents_mean(tree, plant, next, values)
    value = inherited.plus(values[next])
    proof colleau.adds_up_to_kinship(
      tree,
      plant,
      next,
      value.value(),
      inherited.value(),
      values[next].value(),
    )
    values[next] = value
  }

  // The loop has each pair the other way around.
  prove every other in 0..values.size {
    genetics.kinship(tree, plant, other) == genetics.kinship(tree, other, plant)
  } by {
    genetics.kinship_is_symmetric(tree, plant, other)
  }

  values
}

// Returns the mean of the kinships that the parents of `child` have with `plant`.
fn parents_mean(tree: Pedigree, plant: Plant, child: Plant, kinships: [Fraction]) -> Fraction {
  proved require plant < kinships.size, child < kinships.size, kinships.size == tree.origins.size
  proved require every other, value in kinships {
    tree.rank[other] >= tree.rank[child]
      or value.value().equals(genetics.kinship(tree, other, plant))
  }

  proved require every value in kinships { value.exponent <= max_sum_exponent(tree) }

  claim result.value().equals(genetics.traced(tree, child, plant))
  claim any value in kinships { result.exponent <= value.exponent + 1 }

  match tree.origins[child] {
    :founder | :pure => Fraction.whole(0)
    :cross(first, second) => {
      value = mean(kinships[first], kinships[second])
      proof ratio.mean_of_equals(
        value.value(),
        kinships[first].value(),
        kinships[second].value(),
        genetics.kinship(tree, first, plant),
        genetics.kinship(tree, second, plant),
      )
      value
    }
    :selfing(source) | :doubled(source) | :clone(source) => kinships[source]
  }
}

// Returns how much more kinship with `plant` each plant has than its parents' mean.
fn extras(tree: Pedigree, plant: Plant) -> List<Fraction> {
  require plant < tree.origins.size
  claim result.size == tree.origins.size
  claim every other, value in result {
    value.value().equals(colleau.extra(tree, plant, other))
      and value.exponent <= max_extra_exponent(tree)
  }

  var values = shares(tree, plant)
  spec given = values
  var wanted = List<Pair>()
  for other, share in values {
    invariant every done in 0..other {
      values[done].is_zero()
        or every parent in tree.origins[done].sources() { wanted.has(Pair.with_itself(parent)) }
    }

    if share.is_zero() { continue }
    wanted.append(tree.origins[other].sources().map(parent => Pair.with_itself(parent)))
  }

  known = Table.filled(tree, wanted)
  for next in 0..values.size {
    // The shares are turned into extras, one at a time.
    invariant every other in next..values.size { identical(values[other], given[other]) }
    invariant every other in 0..next {
      values[other].value().equals(colleau.extra(tree, plant, other))
        and values[other].exponent <= max_extra_exponent(tree)
    }

    if values[next].is_zero() { continue }
    variance = known.variance(tree, next)
    value = values[next].times(variance)
    proof ratio.times_of_equals(
      value.value(),
      values[next].value(),
      variance.value(),
      colleau.share_from(tree, 0, plant, next),
      colleau.variance(tree, next),
    )
    values[next] = value
  }

  values
}

// Returns, for each plant, the chance that a gene copy drawn from `plant` came by way of it.
fn shares(tree: Pedigree, plant: Plant) -> List<Fraction> {
  require plant < tree.origins.size
  claim are_shares(tree, 0, plant, result)

  var values = List.filled(tree.origins.size, Fraction.whole(0))
  values[plant] = Fraction.whole(1)
  for place, child in reverse tree.order {
    invariant are_shares(tree, place, plant, values)

    spec before = values
    hand_on(tree, child, edit values)
    prove every other in 0..values.size {
      values[other].value().equals(colleau.share_from(tree, place, plant, other))
    } by {
      colleau.adds_up_to_share(
        tree,
        child,
        plant,
        other,
        values[other].value(),
        before[other].value(),
        before[child].value(),
      )
    }
  }

  values
}

spec fn are_shares(tree: Pedigree, place: Int, plant: Plant, values: [Fraction]) -> Bool {
  require plant < tree.origins.size

  values.size == tree.origins.size and every other, value in values {
    value.value().equals(colleau.share_from(tree, place, plant, other))
      and value.exponent <= max_share_exponent(tree) - place
  }
}

// Divides the share of `child` among its parents, and adds it to theirs.
fn hand_on(tree: Pedigree, child: Plant, edit values: List<Fraction>) {
  proved require child < values.size, values.size == tree.origins.size
  proved require values[child].exponent <= max_share_exponent(tree)
  claim values.size == old values.size
  claim every other, was in old values {
    values[other].value().equals(
      was.value().plus((old values)[child].value().times(colleau.portion(tree, child, other)))
    )
  }

  claim every other, was in old values {
    values[other].exponent <= max(was.exponent, (old values)[child].exponent + 1)
  }

  if values[child].is_zero() { return }
  match tree.origins[child] {
    :founder | :pure => {}
    :cross(first, second) if first != second => {
      half = values[child].half()
      spec was = values
      values[first] = values[first].plus(half)
      values[second] = values[second].plus(half)
      prove every other in 0..values.size {
        values[other].value().equals(
          was[other].value().plus(was[child].value().times(colleau.portion(tree, child, other)))
        )
      } by {
        handed = was[child].value().times(colleau.portion(tree, child, other))
        if other == first or other == second {
          ratio.plus_of_equals(
            values[other].value(),
            was[other].value(),
            half.value(),
            was[other].value(),
            handed,
          )
        } else {
          ratio.plus_nothing(was[other].value(), handed)
        }
      }
    }
    :cross(source, _) | :selfing(source) | :doubled(source) | :clone(source) =>
      values[source] = values[source].plus(values[child])
  }
}

// The Mendelian sampling variance: how much more kinship a plant has with itself than it has, on
// average, with its parents.
fn Table.variance(self, tree: Pedigree, plant: Plant) -> Fraction {
  proved require @is_right(tree), plant < tree.origins.size
  proved require every parent in tree.origins[plant].sources() { @has(Pair.with_itself(parent)) }

  claim result.value().equals(colleau.variance(tree, plant))
  claim result.exponent <= max_variance_exponent(tree)

  match tree.origins[plant] {
    :founder => Fraction.whole(1).half()
    :pure => Fraction.whole(1)
    :cross(first, second) => {
      (by_first, by_second) = (@diversity(tree, first), @diversity(tree, second))
      value = mean(by_first, by_second)
      proof ratio.mean_of_equals(
        value.value(),
        by_first.value(),
        by_second.value(),
        genetics.kinship(tree, first, first).complement(),
        genetics.kinship(tree, second, second).complement(),
      )
      value.half()
    }
    :selfing(parent) => @diversity(tree, parent).half()
    :doubled(parent) => @diversity(tree, parent)
    :clone(_) => Fraction.whole(0)
  }
}

// The chance that two draws from a plant don't descend from the same copy.
fn Table.diversity(self, tree: Pedigree, plant: Plant) -> Fraction {
  proved require @is_right(tree), plant < tree.origins.size, @has(Pair.with_itself(plant))
  claim result.value().equals(genetics.kinship(tree, plant, plant).complement())
  claim result.exponent <= max_diversity_exponent(tree)

  @kinship(tree, plant, plant).complement()
}

// ## How often a number can have been halved
// These bounds are loose, and are only here to prove that no exponent overflows.

// A share is halved at most once by each plant that hands it on.
spec fn max_share_exponent(tree: Pedigree) -> Int { tree.origins.size }

// Table.kinship allows a halving for each rank of its two plants, and one more.
spec fn max_diversity_exponent(tree: Pedigree) -> Int { 2 * tree.origins.size + 1 }

// A cross's variance is half of the mean of two diversities.
spec fn max_variance_exponent(tree: Pedigree) -> Int { max_diversity_exponent(tree) + 2 }

// An extra is a share times a variance.
spec fn max_extra_exponent(tree: Pedigree) -> Int {
  max_share_exponent(tree) + max_variance_exponent(tree)
}

// As the extras are added up into kinships, each plant takes at most one more mean.
spec fn max_sum_exponent(tree: Pedigree) -> Int { max_extra_exponent(tree) + tree.origins.size }
