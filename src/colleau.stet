// Why the method in with_all.stet agrees with the recurrence. None of this is built.
import ./genetics { kinship, traced }
import ./pedigree { Pedigree, Plant }
import ./ratio { Ratio, mean, whole }

// The chance that a gene copy drawn from `plant` reaches `other`, if it's traced back through all
// the plants from `place` on in the order, and no further.
pub spec fn share_from(tree: Pedigree, place: Int, plant: Plant, other: Plant) -> Ratio {
  decreases tree.rank[plant]
  require plant < tree.origins.size, other < tree.origins.size
  claim result.is_chance()

  if plant == other { return whole(1) }
  if tree.rank[plant] < max(place, tree.rank[other]) { return whole(0) }
  match tree.origins[plant] {
    :founder | :pure => whole(0)
    :cross(first, second) =>
      mean(share_from(tree, place, first, other), share_from(tree, place, second, other))
    :selfing(source) | :doubled(source) | :clone(source) => share_from(tree, place, source, other)
  }
}

// Tracing through one more plant hands its share on to its parents.
proof fn share_is_handed_on(tree: Pedigree, child: Plant, plant: Plant, other: Plant) {
  decreases tree.rank[plant]
  require child < tree.origins.size, plant < tree.origins.size, other < tree.origins.size

  spec place = tree.rank[child]
  claim share_from(tree, place, plant, other).equals(
    share_from(tree, place + 1, plant, other)
      .plus(share_from(tree, place + 1, plant, child).times(portion(tree, child, other)))
  )

  if plant != other and tree.rank[plant] > max(place, tree.rank[other]) {
    match tree.origins[plant] {
      :founder | :pure => {}
      :cross(first, second) => {
        share_is_handed_on(tree, child, first, other)
        share_is_handed_on(tree, child, second, other)
        ratio.mean_is_linear(
          share_from(tree, place, first, other),
          share_from(tree, place, second, other),
          share_from(tree, place + 1, first, other),
          share_from(tree, place + 1, first, child),
          share_from(tree, place + 1, second, other),
          share_from(tree, place + 1, second, child),
          portion(tree, child, other),
        )
      }
      :selfing(source) | :doubled(source) | :clone(source) =>
        share_is_handed_on(tree, child, source, other)
    }
  }
}

// The same, for the code's fractions, which are reduced.
pub proof fn adds_up_to_share(
  tree: Pedigree,
  child: Plant,
  plant: Plant,
  other: Plant,
  sum: Ratio,
  had: Ratio,
  handed: Ratio,
) {
  require child < tree.origins.size, plant < tree.origins.size, other < tree.origins.size
  require had.equals(share_from(tree, tree.rank[child] + 1, plant, other))
  require handed.equals(share_from(tree, tree.rank[child] + 1, plant, child))
  require sum.equals(had.plus(handed.times(portion(tree, child, other))))
  claim sum.equals(share_from(tree, tree.rank[child], plant, other))

  (place, part) = (tree.rank[child], portion(tree, child, other))
  (own, childs) =
    (share_from(tree, place + 1, plant, other), share_from(tree, place + 1, plant, child))
  ratio.times_of_equals(handed.times(part), handed, part, childs, part)
  ratio.plus_of_equals(sum, had, handed.times(part), own, childs.times(part))
  share_is_handed_on(tree, child, plant, other)
}

// How much of `child` came straight from `other`: none, half or all.
pub spec fn portion(tree: Pedigree, child: Plant, other: Plant) -> Ratio {
  require child < tree.origins.size

  match tree.origins[child] {
    :founder | :pure => whole(0)
    :cross(first, second) =>
      mean(whole(if first == other { 1 } else { 0 }), whole(if second == other { 1 } else { 0 }))
    :selfing(source) | :doubled(source) | :clone(source) =>
      whole(if source == other { 1 } else { 0 })
  }
}

// How much more kinship a plant has with itself than it has, on average, with its parents.
pub spec fn variance(tree: Pedigree, plant: Plant) -> Ratio {
  require plant < tree.origins.size
  claim result.bottom > 0

  match tree.origins[plant] {
    :founder => whole(1).half()
    :pure => whole(1)
    :cross(first, second) => mean(
      kinship(tree, first, first).complement(),
      kinship(tree, second, second).complement(),
    ).half()
    :selfing(parent) => kinship(tree, parent, parent).complement().half()
    :doubled(parent) => kinship(tree, parent, parent).complement()
    :clone(_) => whole(0)
  }
}

proof fn variance_is_own_extra(tree: Pedigree, plant: Plant) {
  require plant < tree.origins.size
  claim kinship(tree, plant, plant).equals(traced(tree, plant, plant).plus(variance(tree, plant)))

  match tree.origins[plant] {
    :founder | :pure => {}
    :cross(first, second) => {
      genetics.kinship_is_symmetric(tree, first, second)
      prove kinship(tree, first, plant)
        == mean(kinship(tree, first, first), kinship(tree, first, second))
      prove kinship(tree, second, plant)
        == mean(kinship(tree, first, second), kinship(tree, second, second))
      prove kinship(tree, plant, plant) == mean(whole(1), kinship(tree, first, second))
    }
    :selfing(source) | :doubled(source) | :clone(source) => {
      prove kinship(tree, source, plant) == kinship(tree, source, source)
    }
  }
}

pub spec fn extra(tree: Pedigree, plant: Plant, other: Plant) -> Ratio {
  require plant < tree.origins.size, other < tree.origins.size

  share_from(tree, 0, plant, other).times(variance(tree, other))
}

// The kinship of two plants is the mean for the parents of `other`, plus the extra.
proof fn kinship_is_traced_plus_extra(tree: Pedigree, plant: Plant, other: Plant) {
  decreases tree.rank[plant]
  require plant < tree.origins.size, other < tree.origins.size
  claim kinship(tree, other, plant)
    .equals(traced(tree, other, plant).plus(extra(tree, plant, other)))

  if plant == other {
    variance_is_own_extra(tree, plant)
  } else if tree.rank[plant] < tree.rank[other] {
    prove kinship(tree, other, plant) == traced(tree, other, plant)
  } else {
    match tree.origins[plant] {
      :founder | :pure => { prove traced(tree, other, plant).top == 0 }
      :cross(first, second) => {
        kinship_is_traced_plus_extra(tree, first, other)
        kinship_is_traced_plus_extra(tree, second, other)
        genetics.kinship_is_symmetric(tree, other, first)
        genetics.kinship_is_symmetric(tree, other, second)
        ratio.mean_is_linear(
          kinship(tree, other, first),
          kinship(tree, other, second),
          traced(tree, other, first),
          share_from(tree, 0, first, other),
          traced(tree, other, second),
          share_from(tree, 0, second, other),
          variance(tree, other),
        )
        genetics.traced_through_cross(tree, other, plant, first, second)
        ratio.plus_of_equals(
          kinship(tree, other, plant),
          mean(traced(tree, other, first), traced(tree, other, second)),
          extra(tree, plant, other),
          traced(tree, other, plant),
          extra(tree, plant, other),
        )
      }
      :selfing(source) | :doubled(source) | :clone(source) => {
        kinship_is_traced_plus_extra(tree, source, other)
        genetics.kinship_is_symmetric(tree, other, source)
        prove traced(tree, other, plant) == traced(tree, other, source)
      }
    }
  }
}

// The same, for the code's fractions, which are reduced.
pub proof fn adds_up_to_kinship(
  tree: Pedigree,
  plant: Plant,
  other: Plant,
  sum: Ratio,
  inherited: Ratio,
  added: Ratio,
) {
  require plant < tree.origins.size, other < tree.origins.size
  require inherited.equals(traced(tree, other, plant)), added.equals(extra(tree, plant, other))
  require sum.equals(inherited.plus(added))
  claim sum.equals(kinship(tree, other, plant))

  ratio.plus_of_equals(sum, inherited, added, traced(tree, other, plant), extra(tree, plant, other))
  kinship_is_traced_plus_extra(tree, plant, other)
}
