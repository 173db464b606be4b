// Finds the pairs of plants that some answers depend on, so that each is worked out just once and
// no others are. It's proved to have every pair that relatedness.stet reads, for long enough.
import ./pedigree { Origin, Pedigree, Plant }

// Two plants, by their order in the pedigree. They may be the same one.
pub data Pair { later: Plant, earlier: Plant }

pub fn Pair.of(tree: Pedigree, a: Plant, b: Plant) -> Pair {
  if tree.rank[a] < tree.rank[b] {
    Pair { later: b, earlier: a }
  } else {
    Pair { later: a, earlier: b }
  }
}

// The table holds a plant's inbreeding under this pair.
pub fn Pair.with_itself(plant: Plant) -> Pair { Pair { later: plant, earlier: plant } }

// What to work out and keep in one plant's row of the table. The row has the pairs in which that
// plant is the later, and its partners are the earlier ones, sorted by number.
pub data RowPlan {
  partners: List<Plant> = [],
  wanted: List<Plant> = [],  // The partners that were asked for, and so are kept to the end
  last_to_read: List<Plant> = [],  // The plants whose rows no later row reads
  read_until: Size = 0,  // The rank of the last plant that reads this row, or 0 if none does
}

// Every partner is an earlier plant, and no row is dropped before its last reader is done.
pub spec fn is_orderly(tree: Pedigree, rows: [RowPlan]) -> Bool {
  rows.size == tree.origins.size and every plant in 0..rows.size {
    are_up_to(tree, rows[plant].partners, plant)
      and are_up_to(tree, rows[plant].wanted, plant)
      and every done in rows[plant].last_to_read {
        done < rows.size
          and tree.rank[done] < tree.rank[plant]
          and rows[done].read_until == tree.rank[plant]
      }
  }
}

pub spec fn are_up_to(tree: Pedigree, partners: [Plant], plant: Int) -> Bool {
  require 0 <= plant < tree.origins.size

  every partner in partners {
    partner < tree.origins.size and tree.rank[partner] <= tree.rank[plant]
  }
}

// A row can be searched, has what's wanted of it, and can be worked out from the earlier rows.
pub spec fn is_complete(tree: Pedigree, rows: [RowPlan], plant: Plant) -> Bool {
  require plant < rows.size, rows.size == tree.origins.size

  row = rows[plant]
  is_rising(row.partners)
    and is_rising(row.wanted)
    and (every partner in row.wanted { row.partners.has(partner) })
    and every partner in row.partners {
      partner < rows.size and has_inputs(tree, rows, plant, partner)
    }
}

pub spec fn is_rising(plants: [Plant]) -> Bool {
  every later in 0..plants.size {
    every earlier in 0..later { plants[earlier] < plants[later] }
  }
}

pub spec fn has_inputs(tree: Pedigree, rows: [RowPlan], plant: Plant, partner: Plant) -> Bool {
  require plant < rows.size, partner < rows.size, rows.size == tree.origins.size

  match tree.origins[plant] {
    :founder | :pure => true
    :cross(first, second) if plant == partner => can_read(tree, rows, plant, first, second)
    :cross(first, second) =>
      can_read(tree, rows, plant, first, partner) and can_read(tree, rows, plant, second, partner)
    :doubled(parent) => plant == partner or can_read(tree, rows, plant, parent, partner)
    :selfing(source) | :clone(source) =>
      can_read(tree, rows, plant, source, if plant == partner { source } else { partner })
  }
}

// Whether the kinship of `a` and `b` is at hand when the row of `reader` is worked out.
pub spec fn can_read(tree: Pedigree, rows: [RowPlan], reader: Plant, a: Plant, b: Plant) -> Bool {
  require reader < rows.size, a < rows.size, b < rows.size, rows.size == tree.origins.size

  pair = Pair.of(tree, a, b)
  not tree.may_be_related(a, b)
    or (rows[pair.later].partners.has(pair.earlier)
      and tree.rank[pair.later] < tree.rank[reader] <= rows[pair.later].read_until)
}

pub spec fn Pair.is_in(self, tree: Pedigree) -> Bool {
  @later < tree.origins.size
    and @earlier < tree.origins.size
    and tree.rank[@earlier] <= tree.rank[@later]
}

// Returns a RowPlan for each plant.
pub fn rows_for(tree: Pedigree, wanted: [Pair]) -> List<RowPlan> {
  proved require every pair in wanted { pair.is_in(tree) }
  claim is_orderly(tree, result)
  claim every plant in 0..result.size { is_complete(tree, result, plant) }
  claim every pair in wanted { result[pair.later].wanted.has(pair.earlier) }

  var rows = List.filled(tree.origins.size, RowPlan {})
  for at, pair in wanted {
    invariant is_orderly(tree, rows)
    invariant every row in rows { row.read_until == 0 }
    invariant every done in wanted[..at] { rows[done.later].wanted.has(done.earlier) }

    rows[pair.later].wanted.push(pair.earlier)
  }

  // A pair only depends on earlier rows, so going backward finds each row complete, and meets each
  // row's last reader first.
  for place, plant in reverse tree.order {
    invariant is_orderly(tree, rows)
    invariant is_planned_from(tree, rows, place)
    invariant every pair in wanted { rows[pair.later].wanted.has(pair.earlier) }

    settle(edit rows[plant])
    add_inputs(tree, edit rows, plant)
  }

  rows
}

spec fn is_planned_from(tree: Pedigree, rows: [RowPlan], place: Int) -> Bool {
  require rows.size == tree.origins.size

  is_read_from(rows, place)
    and every plant in 0..rows.size { tree.rank[plant] < place or is_complete(tree, rows, plant) }
}

spec fn is_read_from(rows: [RowPlan], place: Int) -> Bool {
  every row in rows { row.read_until == 0 or row.read_until >= place }
}

// Adds the wanted partners to the others, and sorts both lists.
fn settle(edit row: RowPlan) {
  claim is_rising(row.partners) and is_rising(row.wanted)
  claim every plant: Plant { row.wanted.has(plant) == (old row.wanted).has(plant) }
  claim every plant: Plant {
    row.partners.has(plant) == ((old row.partners).has(plant) or row.wanted.has(plant))
  }

  claim row.last_to_read == old row.last_to_read and row.read_until == old row.read_until

  sort_without_repeats(edit row.wanted)
  row.partners.extend(row.wanted)
  sort_without_repeats(edit row.partners)
}

fn sort_without_repeats(edit plants: List<Plant>) {
  claim is_rising(plants)
  claim every plant: Plant { plants.has(plant) == (old plants).has(plant) }

  plants.sort()
  plants.dedup()
  plants.shrink_to_fit()
}

// Whether the only change is that the earlier rows have more for `reader`.
spec fn only_adds(tree: Pedigree, was: [RowPlan], now: [RowPlan], reader: Plant) -> Bool {
  require reader < was.size, was.size == tree.origins.size

  now.size == was.size and every plant in 0..was.size {
    now[plant].wanted == was[plant].wanted
      and now[plant].read_until >= was[plant].read_until
      and (every partner in was[plant].partners { now[plant].partners.has(partner) })
      and (tree.rank[plant] < tree.rank[reader] or now[plant].partners == was[plant].partners)
  }
}

// Adds the pairs that this plant's row is worked out from.
fn add_inputs(tree: Pedigree, edit rows: List<RowPlan>, plant: Plant) {
  proved require is_orderly(tree, rows), plant < rows.size, is_read_from(rows, tree.rank[plant])
  claim is_orderly(tree, rows), is_read_from(rows, tree.rank[plant])
  claim only_adds(tree, old rows, rows, plant)
  claim every partner in rows[plant].partners { has_inputs(tree, rows, plant, partner) }

  partners = copy rows[plant].partners
  for at, partner in partners {
    invariant is_orderly(tree, rows), is_read_from(rows, tree.rank[plant])
    invariant only_adds(tree, old rows, rows, plant)
    invariant every done in partners[..at] { has_inputs(tree, rows, plant, done) }

    match tree.origins[plant] {
      :founder | :pure => {}
      :cross(first, second) if plant == partner => add_input(tree, edit rows, plant, first, second)
      :cross(first, second) => {
        add_input(tree, edit rows, plant, first, partner)
        add_input(tree, edit rows, plant, second, partner)
      }
      :doubled(parent) => if plant != partner { add_input(tree, edit rows, plant, parent, partner) }
      :selfing(source) | :clone(source) => {
        add_input(tree, edit rows, plant, source, if plant == partner { source } else { partner })
      }
    }
  }
}

fn add_input(tree: Pedigree, edit rows: List<RowPlan>, reader: Plant, a: Plant, b: Plant) {
  proved require is_orderly(tree, rows), reader < rows.size, is_read_from(rows, tree.rank[reader])
  proved require a < rows.size, b < rows.size
  proved require tree.rank[a] < tree.rank[reader], tree.rank[b] < tree.rank[reader]
  claim is_orderly(tree, rows), is_read_from(rows, tree.rank[reader])
  claim only_adds(tree, old rows, rows, reader)
  claim can_read(tree, rows, reader, a, b)

  if not tree.may_be_related(a, b) { return }
  input = Pair.of(tree, a, b)
  rows[input.later].partners.push(input.earlier)
  if rows[input.later].read_until == 0 {
    rows[input.later].read_until = tree.rank[reader]
    rows[reader].last_to_read.push(input.later)
  }
}
