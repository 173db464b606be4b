// Works out kinship and inbreeding in one pass from ancestors to descendants, with no recursion.
import ./fraction { Fraction, mean }
import ./genetics
import ./pedigree { Pedigree, Plant }
import ./plan { Pair }
import ./ratio

pub fn kinship(tree: Pedigree, a: Plant, b: Plant) -> Fraction {
  require a < tree.origins.size, b < tree.origins.size
  claim result.value().equals(genetics.kinship(tree, a, b))

  Table.filled(tree, [Pair.of(tree, a, b)]).kinship(tree, a, b)
}

// Returns the inbreeding of each of these plants. They share the work on their common ancestors.
pub fn inbreeding(tree: Pedigree, plants: [Plant]) -> List<Fraction> {
  require plants.all(plant => plant < tree.origins.size)
  claim result.size == plants.size
  claim every at, plant in plants { result[at].value().equals(genetics.inbreeding(tree, plant)) }

  known = Table.filled(tree, plants.map(plant => Pair.of(tree, plant, plant)))
  plants.map(plant => known.get(tree, Pair { later: plant, earlier: plant }))
}

type Table { rows: List<Row> }

// One plant's kinship with each of its partners, which are earlier plants, sorted by number. Where
// it's its own partner, the value is its inbreeding. Two lists are searched faster than one of
// pairs.
type Row { partners: List<Plant> = [], values: List<Fraction> = [] }
  where partners.size == values.size

spec fn is_right(tree: Pedigree, plant: Plant, partner: Plant, value: Fraction) -> Bool {
  plant < tree.origins.size
    and partner < tree.origins.size
    and value.value().equals(
      if plant == partner {
        genetics.inbreeding(tree, plant)
      } else {
        genetics.kinship(tree, plant, partner)
      }
    )
}

spec fn Table.is_right(self, tree: Pedigree) -> Bool {
  every plant, row in @rows {
    every at, partner in row.partners { is_right(tree, plant, partner, row.values[at]) }
  }
}

// Returns a table that has the wanted pairs.
fn Table.filled(tree: Pedigree, wanted: [Pair]) -> Table {
  claim result.is_right(tree)

  var planned = plan.rows_for(tree, wanted)
  var known = Table { rows: List.filled(tree.origins.size, Row {}) }
  for plant in tree.order {
    invariant known.is_right(tree)

    partners = replace(edit planned[plant].partners, [])
    values = partners.map(partner => known.work_out(tree, plant, partner))
    known.rows[plant] = Row { partners, values }

    // Numbers grow with each generation, so keeping every row would take quadratic memory.
    for done in planned[plant].last_to_read {
      invariant known.is_right(tree)

      kept = planned[done].wanted
      kept_values = kept.map(partner => known.get(tree, Pair { later: done, earlier: partner }))
      known.rows[done] = Row { partners: kept, values: kept_values }
    }
  }

  known
}

// Returns the value for one pair, from the rows of earlier plants.
fn Table.work_out(self, tree: Pedigree, plant: Plant, partner: Plant) -> Fraction {
  proved require @is_right(tree)
  require plant < tree.origins.size, partner < tree.origins.size
  require tree.rank[partner] <= tree.rank[plant]
  claim is_right(tree, plant, partner, result)

  if plant == partner {
    return match tree.origins[plant] {
      :founder => Fraction.whole(0)
      :cross(first, second) => @kinship(tree, first, second)
      :selfing(parent) => @kinship(tree, parent, parent)
      :clone(source) => @get(tree, Pair { later: source, earlier: source })
    }
  }

  match tree.origins[plant] {
    :founder => Fraction.whole(0)
    :cross(first, second) => {
      by_first = @kinship(tree, first, partner)
      by_second = @kinship(tree, second, partner)
      value = mean(by_first, by_second)
      proof ratio.mean_of_equals(
        value.value(),
        by_first.value(),
        by_second.value(),
        genetics.kinship(tree, first, partner),
        genetics.kinship(tree, second, partner),
      )
      value
    }
    :selfing(source) | :clone(source) => @kinship(tree, source, partner)
  }
}

fn Table.kinship(self, tree: Pedigree, a: Plant, b: Plant) -> Fraction {
  proved require @is_right(tree)
  require a < tree.origins.size, b < tree.origins.size
  claim result.value().equals(genetics.kinship(tree, a, b))

  if not tree.may_be_related(a, b) {
    proof genetics.apart_means_unrelated(tree, a, b)
    return Fraction.whole(0)
  }

  stored = @get(tree, Pair.of(tree, a, b))
  if a != b { return stored }
  value = mean(Fraction.whole(1), stored)
  proof ratio.mean_of_equals(
    value.value(),
    ratio.whole(1),
    stored.value(),
    ratio.whole(1),
    genetics.inbreeding(tree, a),
  )
  value
}

fn Table.get(self, tree: Pedigree, pair: Pair) -> Fraction {
  proved require @is_right(tree)
  claim is_right(tree, pair.later, pair.earlier, result)

  row = @rows[pair.later]
  at = row.partners.partition_point(partner => partner < pair.earlier)
  if row.partners.get(at) != pair.earlier { panic("the plan has every pair that's read") }
  row.values[at]
}
