// The recurrence in genetics.stet traces back whichever plant has the later rank, and ranks depend
// on the order of the file's rows. This proves that the answers don't. None of this is built.
import ./genetics { inbreeding, kinship, kinship_is_symmetric, traced, traced_through_cross }
import ./pedigree { Origin, Pedigree, Plant }
import ./ratio

// Whether each `plant` of `tree` is also in `other`, as `number[plant]`, with the same origin. The
// two may have any ranks, and `other` may have more plants.
pub spec fn is_renumbering(tree: Pedigree, other: Pedigree, number: [Plant]) -> Bool {
  number.size == tree.origins.size
    and (every plant in 0..number.size {
      number[plant] < other.origins.size
        and other.origins[number[plant]] == renumbered(tree, number, plant)
    })
    and every a in 0..number.size {
      every b in 0..a { number[a] != number[b] }
    }
}

pub spec fn renumbered(tree: Pedigree, number: [Plant], plant: Plant) -> Origin {
  require number.size == tree.origins.size, plant < number.size

  match tree.origins[plant] {
    :founder => :founder
    :pure => :pure
    :cross(first, second) => :cross(number[first], number[second])
    :selfing(parent) => :selfing(number[parent])
    :doubled(parent) => :doubled(number[parent])
    :clone(source) => :clone(number[source])
  }
}

pub proof fn keeps_kinship(tree: Pedigree, other: Pedigree, number: [Plant], a: Plant, b: Plant) {
  decreases (tree.rank[a] + tree.rank[b], if tree.rank[a] < tree.rank[b] { 2 } else { 1 })
  require is_renumbering(tree, other, number), a < number.size, b < number.size
  claim kinship(other, number[a], number[b]).equals(kinship(tree, a, b))

  found = kinship(other, number[a], number[b])
  if a == b {
    keeps_inbreeding(tree, other, number, a)
  } else if tree.rank[a] < tree.rank[b] {
    keeps_kinship(tree, other, number, b, a)
  } else {
    later_is_no_ancestor(tree, other, number, a, b)
    either_can_be_traced(other, number[a], number[b])
    match tree.origins[a] {
      :founder | :pure => {}
      :cross(first, second) => {
        keeps_kinship(tree, other, number, first, b)
        keeps_kinship(tree, other, number, second, b)
        ratio.mean_of_equals(
          found,
          kinship(other, number[first], number[b]),
          kinship(other, number[second], number[b]),
          kinship(tree, first, b),
          kinship(tree, second, b),
        )
      }
      :selfing(source) | :doubled(source) | :clone(source) => {
        keeps_kinship(tree, other, number, source, b)

        // In both trees, the plant's kinship is its source's.
        ratio.equals_is_transitive(
          found,
          kinship(other, number[source], number[b]),
          kinship(tree, source, b),
        )
      }
    }
  }
}

pub proof fn keeps_inbreeding(tree: Pedigree, other: Pedigree, number: [Plant], plant: Plant) {
  decreases (2 * tree.rank[plant], 0)
  require is_renumbering(tree, other, number), plant < number.size
  claim inbreeding(other, number[plant]).equals(inbreeding(tree, plant))

  match tree.origins[plant] {
    :founder | :pure | :doubled(_) => {}
    :cross(first, second) => keeps_kinship(tree, other, number, first, second)
    :selfing(parent) => keeps_kinship(tree, other, number, parent, parent)
    :clone(source) => keeps_inbreeding(tree, other, number, source)
  }
}

// Whether `plant` is `ancestor`, or comes from it.
spec fn descends(tree: Pedigree, plant: Plant, ancestor: Plant) -> Bool {
  decreases tree.rank[plant]
  require plant < tree.origins.size

  plant == ancestor or match tree.origins[plant] {
    :founder | :pure => false
    :cross(first, second) => descends(tree, first, ancestor) or descends(tree, second, ancestor)
    :selfing(source) | :doubled(source) | :clone(source) => descends(tree, source, ancestor)
  }
}

proof fn later_is_no_ancestor(
  tree: Pedigree,
  other: Pedigree,
  number: [Plant],
  a: Plant,
  b: Plant,
) {
  decreases tree.rank[b]
  require is_renumbering(tree, other, number), a < number.size, b < number.size
  require tree.rank[b] < tree.rank[a]
  claim not descends(other, number[b], number[a])

  match tree.origins[b] {
    :founder | :pure => {}
    :cross(first, second) => {
      later_is_no_ancestor(tree, other, number, a, first)
      later_is_no_ancestor(tree, other, number, a, second)
    }
    :selfing(source) | :doubled(source) | :clone(source) =>
      later_is_no_ancestor(tree, other, number, a, source)
  }
}

// Tracing back `a` and then `b` meets the same pairs of parents as tracing `b` and then `a`.
proof fn either_can_be_traced(tree: Pedigree, a: Plant, b: Plant) {
  decreases tree.rank[b]
  require a < tree.origins.size, b < tree.origins.size, not descends(tree, b, a)
  claim kinship(tree, a, b).equals(traced(tree, a, b))

  if tree.rank[a] < tree.rank[b] {
    match tree.origins[b] {
      :founder | :pure => {}
      :cross(first, second) => {
        either_can_be_traced(tree, a, first)
        either_can_be_traced(tree, a, second)
        ratio.mean_of_equals(
          kinship(tree, a, b),
          kinship(tree, a, first),
          kinship(tree, a, second),
          traced(tree, a, first),
          traced(tree, a, second),
        )
        traced_through_cross(tree, a, b, first, second)
      }
      :selfing(source) | :doubled(source) | :clone(source) => {
        either_can_be_traced(tree, a, source)
        if tree.origins[a] is :selfing(parent) | :doubled(parent) | :clone(parent) {
          kinship_is_symmetric(tree, parent, source)  // Both orders meet the same two sources.
        }
      }
    }
  }
}
