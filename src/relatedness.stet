// Works out kinship and inbreeding in one pass from ancestors to descendants, with no recursion.
part with_all

import ./colleau
import ./fraction { Fraction, mean }
import ./genetics
import ./pedigree { Origin, Pedigree, Plant }
import ./plan { Pair }
import ./ratio

pub fn kinship(tree: Pedigree, a: Plant, b: Plant) -> Fraction {
  require a < tree.origins.size, b < tree.origins.size
  claim result.value().equals(genetics.kinship(tree, a, b))
  claim never panics
  claim terminates

  Table.filled(tree, [Pair.of(tree, a, b)]).kinship(tree, a, b)
}

// Returns the inbreeding of each of these plants. They share the work on their common ancestors.
pub fn inbreeding(tree: Pedigree, plants: [Plant]) -> List<Fraction> {
  require plants.all(plant => plant < tree.origins.size)
  claim result.size == plants.size
  claim every at, plant in plants { result[at].value().equals(genetics.inbreeding(tree, plant)) }
  claim never panics
  claim terminates

  known = Table.filled(tree, plants.map(plant => Pair.with_itself(plant)))
  plants.map(plant => known.get(tree, Pair.with_itself(plant)))
}

type Table { rows: List<TableRow> }

// One plant's kinship with each of its partners, which are earlier plants, sorted by number. Where
// it's its own partner, the value is its inbreeding. Two lists are searched faster than one of
// pairs.
type TableRow { partners: List<Plant> = [], values: List<Fraction> = [] }
  where partners.size == values.size
  claim plan.is_rising(@partners)

// The limit on the exponent shows that it can't overflow.
spec fn is_right(tree: Pedigree, plant: Plant, partner: Plant, value: Fraction) -> Bool {
  plant < tree.origins.size
    and partner < tree.origins.size
    and value.exponent
      <= tree.rank[plant] + tree.rank[partner] + if plant == partner { 0 } else { 1 }
    and value.value().equals(
      if plant == partner {
        genetics.inbreeding(tree, plant)
      } else {
        genetics.kinship(tree, plant, partner)
      }
    )
}

spec fn Table.is_right(self, tree: Pedigree) -> Bool {
  every plant, row in @rows {
    every at, partner in row.partners { is_right(tree, plant, partner, row.values[at]) }
  }
}

spec fn Table.has(self, pair: Pair) -> Bool {
  pair.later < @rows.size and @rows[pair.later].partners.has(pair.earlier)
}

// Whether each row before `place` is as planned, or has been cut down to what's wanted since its
// last reader.
spec fn Table.follows(self, tree: Pedigree, planned: [plan.RowPlan], place: Int) -> Bool {
  require planned.size == tree.origins.size

  @rows.size == planned.size and every plant in 0..planned.size {
    tree.rank[plant] >= place
      or @rows[plant].partners == planned[plant].partners
      or (planned[plant].read_until < place and @rows[plant].partners == planned[plant].wanted)
  }
}

// Returns a table that has the wanted pairs.
fn Table.filled(tree: Pedigree, wanted: [Pair]) -> Table {
  proved require every pair in wanted { pair.is_in(tree) }
  claim result.is_right(tree)
  claim every pair in wanted { result.has(pair) }

  var planned = plan.rows_for(tree, wanted)
  spec whole_plan = planned  // The loop moves each row's partners out of `planned`.
  var known = Table { rows: List.filled(tree.origins.size, TableRow {}) }
  for place, plant in tree.order {
    invariant known.is_right(tree)
    invariant known.follows(tree, whole_plan, place)
    invariant planned.size == whole_plan.size
    invariant every other in 0..planned.size {
      planned[other].wanted == whole_plan[other].wanted
        and planned[other].last_to_read == whole_plan[other].last_to_read
        and (tree.rank[other] < place or planned[other].partners == whole_plan[other].partners)
    }

    partners = replace(edit planned[plant].partners, [])
    values = partners.map(partner => known.work_out(tree, plant, partner))
    known.rows[plant] = TableRow { partners, values }

    // Numbers grow with each generation, so keeping every row would take quadratic memory.
    for done in planned[plant].last_to_read {
      invariant known.is_right(tree)
      invariant known.follows(tree, whole_plan, place + 1)

      kept = planned[done].wanted
      kept_values = kept.map(partner => known.get(tree, Pair { later: done, earlier: partner }))
      known.rows[done] = TableRow { partners: kept, values: kept_values }
    }
  }

  known
}

spec fn Table.has_inputs(self, tree: Pedigree, plant: Plant, partner: Plant) -> Bool {
  require plant < tree.origins.size, partner < tree.origins.size

  match tree.origins[plant] {
    :founder | :pure => true
    :cross(first, second) if plant == partner => @knows(tree, first, second)
    :cross(first, second) => @knows(tree, first, partner) and @knows(tree, second, partner)
    :doubled(parent) => plant == partner or @knows(tree, parent, partner)
    :selfing(source) | :clone(source) =>
      @knows(tree, source, if plant == partner { source } else { partner })
  }
}

spec fn Table.knows(self, tree: Pedigree, a: Plant, b: Plant) -> Bool {
  require a < tree.origins.size, b < tree.origins.size

  not tree.may_be_related(a, b) or @has(Pair.of(tree, a, b))
}

// Returns the value for one pair, from the rows of earlier plants.
fn Table.work_out(self, tree: Pedigree, plant: Plant, partner: Plant) -> Fraction {
  proved require @is_right(tree)
  require plant < tree.origins.size, partner < tree.origins.size
  proved require @has_inputs(tree, plant, partner)
  require tree.rank[partner] <= tree.rank[plant]
  claim is_right(tree, plant, partner, result)

  if plant == partner {
    return match tree.origins[plant] {
      :founder => Fraction.whole(0)
      :pure | :doubled(_) => Fraction.whole(1)
      :cross(first, second) => @kinship(tree, first, second)
      :selfing(parent) => @kinship(tree, parent, parent)
      :clone(source) => @get(tree, Pair.with_itself(source))
    }
  }

  match tree.origins[plant] {
    :founder | :pure => Fraction.whole(0)
    :cross(first, second) => {
      by_first = @kinship(tree, first, partner)
      by_second = @kinship(tree, second, partner)
      value = mean(by_first, by_second)
      proof ratio.mean_of_equals(
        value.value(),
        by_first.value(),
        by_second.value(),
        genetics.kinship(tree, first, partner),
        genetics.kinship(tree, second, partner),
      )
      value
    }
    :selfing(source) | :doubled(source) | :clone(source) => @kinship(tree, source, partner)
  }
}

fn Table.kinship(self, tree: Pedigree, a: Plant, b: Plant) -> Fraction {
  proved require @is_right(tree)
  require a < tree.origins.size, b < tree.origins.size
  proved require @knows(tree, a, b)
  claim result.value().equals(genetics.kinship(tree, a, b))
  claim result.exponent <= tree.rank[a] + tree.rank[b] + 1

  if not tree.may_be_related(a, b) {
    proof genetics.apart_means_unrelated(tree, a, b)
    return Fraction.whole(0)
  }

  stored = @get(tree, Pair.of(tree, a, b))
  if a != b { return stored }
  value = mean(Fraction.whole(1), stored)
  proof ratio.mean_of_equals(
    value.value(),
    ratio.whole(1),
    stored.value(),
    ratio.whole(1),
    genetics.inbreeding(tree, a),
  )
  value
}

fn Table.get(self, tree: Pedigree, pair: Pair) -> Fraction {
  proved require @is_right(tree), @has(pair)
  claim never panics
  claim is_right(tree, pair.later, pair.earlier, result)

  row = @rows[pair.later]
  at = row.partners.partition_point(partner => partner < pair.earlier)
  row.values[at]
}
