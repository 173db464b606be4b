// What kinship and inbreeding are, by the textbook recurrence, and what follows for clones and
// selfing. None of this is built. The code in relatedness.stet is proved to agree with it.
import ./pedigree { Pedigree, Plant }
import ./ratio { Ratio, mean, whole }

// The chance that a gene copy drawn from `a` and one drawn from `b` descend from the same copy.
pub spec fn kinship(tree: Pedigree, a: Plant, b: Plant) -> Ratio {
  decreases (tree.rank[a] + tree.rank[b], if tree.rank[a] < tree.rank[b] { 2 } else { 1 })
  require a < tree.origins.size, b < tree.origins.size
  claim result.is_chance()

  // Half of the time both draws are the same copy, and otherwise they're the plant's two copies.
  if a == b { return mean(whole(1), inbreeding(tree, a)) }
  if tree.rank[a] < tree.rank[b] { return kinship(tree, b, a) }

  // `a` is the later of the two, so it isn't an ancestor of `b`, and its copy can be traced back.
  match tree.origins[a] {
    :founder | :pure => whole(0)
    :cross(first, second) => mean(kinship(tree, first, b), kinship(tree, second, b))
    :selfing(source) | :doubled(source) | :clone(source) => kinship(tree, source, b)
  }
}

// The chance that a plant's own two copies descend from the same copy. For a seedling, that's the
// kinship of its parents.
pub spec fn inbreeding(tree: Pedigree, plant: Plant) -> Ratio {
  decreases (2 * tree.rank[plant], 0)
  require plant < tree.origins.size
  claim result.is_chance()

  match tree.origins[plant] {
    :founder => whole(0)
    :pure | :doubled(_) => whole(1)
    :cross(first, second) => kinship(tree, first, second)
    :selfing(parent) => kinship(tree, parent, parent)
    :clone(source) => inbreeding(tree, source)
  }
}

pub proof fn kinship_is_symmetric(tree: Pedigree, a: Plant, b: Plant) {
  require a < tree.origins.size, b < tree.origins.size
  claim kinship(tree, a, b) == kinship(tree, b, a)
}

// What the recurrence would give if it traced `a` back, whatever the ranks.
pub spec fn traced(tree: Pedigree, a: Plant, b: Plant) -> Ratio {
  require a < tree.origins.size, b < tree.origins.size
  claim result.is_chance()

  match tree.origins[a] {
    :founder | :pure => whole(0)
    :cross(first, second) => mean(kinship(tree, first, b), kinship(tree, second, b))
    :selfing(source) | :doubled(source) | :clone(source) => kinship(tree, source, b)
  }
}

pub proof fn traced_through_cross(tree: Pedigree, a: Plant, b: Plant, first: Plant, second: Plant) {
  require a < tree.origins.size, b < tree.origins.size, tree.rank[a] < tree.rank[b]
  require tree.origins[b] == :cross(first, second)
  claim mean(traced(tree, a, first), traced(tree, a, second)).equals(traced(tree, a, b))

  match tree.origins[a] {
    :founder | :pure => {}
    :cross(mother, father) => {
      kinship_is_symmetric(tree, mother, first)
      kinship_is_symmetric(tree, mother, second)
      kinship_is_symmetric(tree, father, first)
      kinship_is_symmetric(tree, father, second)
      ratio.means_commute(
        kinship(tree, mother, first),
        kinship(tree, father, first),
        kinship(tree, mother, second),
        kinship(tree, father, second),
      )
      prove mean(traced(tree, a, first), traced(tree, a, second)) == traced(tree, a, b)
    }
    :selfing(_) | :doubled(_) | :clone(_) => {}
  }
}

// Plants whose spans don't overlap have no kinship.
pub proof fn apart_means_unrelated(tree: Pedigree, a: Plant, b: Plant) {
  decreases (tree.rank[a] + tree.rank[b], if tree.rank[a] < tree.rank[b] { 1 } else { 0 })
  require a < tree.origins.size, b < tree.origins.size
  require not tree.may_be_related(a, b)
  claim kinship(tree, a, b).top == 0

  if tree.rank[a] < tree.rank[b] {
    apart_means_unrelated(tree, b, a)
  } else {
    match tree.origins[a] {
      :founder | :pure => {}
      :cross(first, second) => {
        apart_means_unrelated(tree, first, b)
        apart_means_unrelated(tree, second, b)
      }
      :selfing(source) | :doubled(source) | :clone(source) => apart_means_unrelated(tree, source, b)
    }
  }
}

// A clone has its source's kinship with every plant, even with the source or with itself.
pub proof fn clone_is_its_source(tree: Pedigree, cutting: Plant, source: Plant, other: Plant) {
  decreases tree.rank[other]
  require cutting < tree.origins.size, other < tree.origins.size
  require tree.origins[cutting] == :clone(source)
  claim kinship(tree, cutting, other) == kinship(tree, source, other)

  kinship_is_symmetric(tree, cutting, other)
  kinship_is_symmetric(tree, source, other)
  if tree.rank[other] > tree.rank[cutting] {
    match tree.origins[other] {
      :founder | :pure => {}
      :cross(first, second) => {
        clone_is_its_source(tree, cutting, source, first)
        clone_is_its_source(tree, cutting, source, second)
        kinship_is_symmetric(tree, cutting, first)
        kinship_is_symmetric(tree, source, first)
        kinship_is_symmetric(tree, cutting, second)
        kinship_is_symmetric(tree, source, second)  // Each parent's pairs are turned around.
      }
      :selfing(parent) | :doubled(parent) | :clone(parent) =>
        clone_is_its_source(tree, cutting, source, parent)
    }
  }
}

// A cross of two clones of a plant is just as inbred as a selfing of that plant.
pub proof fn crossing_clones_is_selfing(
  tree: Pedigree,
  source: Plant,
  clones: (Plant, Plant),
  crossed: Plant,
  selfed: Plant,
) {
  require crossed < tree.origins.size, tree.origins[crossed] == :cross(clones.0, clones.1)
  require tree.origins[clones.0] == :clone(source), tree.origins[clones.1] == :clone(source)
  require selfed < tree.origins.size, tree.origins[selfed] == :selfing(source)
  claim inbreeding(tree, crossed) == inbreeding(tree, selfed)

  // The first clone can be replaced by the source,
  clone_is_its_source(tree, clones.0, source, clones.1)

  // and then so can the second.
  clone_is_its_source(tree, clones.1, source, source)
}

// Two doubled haploids of one parent aren't clones. They're only as related as two draws from it.
pub proof fn doubled_haploids_are_separate_draws(
  tree: Pedigree,
  parent: Plant,
  a: Plant,
  b: Plant,
) {
  require a < tree.origins.size, b < tree.origins.size, a != b
  require tree.origins[a] == :doubled(parent), tree.origins[b] == :doubled(parent)
  claim kinship(tree, a, b) == kinship(tree, parent, parent)
}
