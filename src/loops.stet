// Proves that the rows have a loop just if their tree does, though a row with a count is several
// plants in the tree. None of this is built.
part of records

// A loop among the rows would be one in the tree, which can't have any.
proof fn faithful_has_no_loop(listed: Records, rows: [Row], steps: [Plant]) {
  require listed.is_faithful_to(rows)
  claim not is_loop_of_rows(rows, steps)

  if is_loop_of_rows(rows, steps) {
    ranks_fall(listed, rows, steps, steps.size - 1)
    named_parent_is_earlier(
      listed,
      rows,
      steps[steps.size - 1],
      rows[steps[steps.size - 1]].count - 1,
      steps[0],
    )
  }
}

proof fn ranks_fall(listed: Records, rows: [Row], steps: [Plant], at: Int) {
  decreases at
  require listed.is_faithful_to(rows), is_loop_of_rows(rows, steps), 0 <= at < steps.size
  claim listed.tree.rank[steps[at]] <= listed.tree.rank[steps[0]]

  if at > 0 {
    ranks_fall(listed, rows, steps, at - 1)
    named_parent_is_earlier(listed, rows, steps[at - 1], rows[steps[at - 1]].count - 1, steps[at])
  }
}

proof fn named_parent_is_earlier(
  listed: Records,
  rows: [Row],
  child: Plant,
  step: Int,
  parent: Plant,
) {
  decreases step
  require listed.is_faithful_to(rows), child < rows.size, parent < rows.size
  require rows[child].parents.has(rows[parent].name), 0 <= step < rows[child].count
  claim listed.tree.rank[parent] < listed.tree.rank[generation(rows, child, step)]

  prove has_row(rows, child, listed.tree.origins)
  prove says(rows, child, step, listed.tree.origins[generation(rows, child, step)])

  if step > 0 {
    named_parent_is_earlier(listed, rows, child, step - 1, parent)
  }
}

// The row that a plant belongs to, whether or not it's named.
spec fn row_of(rows: [Row], plant: Int) -> Int {
  require 0 <= plant < next_unnamed(rows, rows.size)
  claim 0 <= result < rows.size

  if plant < rows.size { plant } else { row_of_unnamed(rows, plant, rows.size) }
}

// A plant's source is a parent that its row names, or else an earlier one of that row's own plants.
proof fn source_is_in_row(rows: [Row], origins: [Origin], plant: Plant, source: Plant) {
  require are_origins(rows, origins), plant < origins.size, origins[plant].comes_from(source)
  claim source < origins.size
  claim if source < rows.size {
    rows[row_of(rows, plant)].parents.has(rows[source].name)
  } else {
    row_of(rows, source) == row_of(rows, plant) and (plant < rows.size or source < plant)
  }

  at = row_of(rows, plant)
  step = if plant < rows.size { rows[at].count - 1 } else { plant - count_start(rows, at) }
  prove says(rows, at, step, origins[plant])
  if source >= rows.size { belongs_to_one_row(rows, at, source) }
}

proof fn belongs_to_one_row(rows: [Row], at: Int, plant: Int) {
  require 0 <= at < rows.size, next_unnamed(rows, at) <= plant < next_unnamed(rows, at + 1)
  claim plant < next_unnamed(rows, rows.size) and row_of(rows, plant) == at

  found = row_of(rows, plant)

  // An earlier row's numbers are all lower, and a later row's are all higher.
  if found < at { unnamed_are_in_order(rows, found + 1, at) }
  if found > at { unnamed_are_in_order(rows, at + 1, found) }
}

// Each of these rows names the next as a parent.
spec fn is_line_of_rows(rows: [Row], steps: [Plant]) -> Bool {
  (every step in steps { step < rows.size })
    and every at in 1..steps.size { rows[steps[at - 1]].parents.has(rows[steps[at]].name) }
}

// The listed plants in a loop of the tree, as far as `last`, lead from the row of its first plant
// to the row of that one.
proof fn follow_loop(rows: [Row], origins: [Origin], plants: [Plant], last: Int) {
  decreases last
  require are_origins(rows, origins), pedigree.is_loop(origins, plants), 0 <= last < plants.size

  spec steps = plants[..last + 1].filter(plant => plant < rows.size)
  claim is_line_of_rows(rows, steps)
  claim if steps.size == 0 {
    rows.size <= plants[last] <= plants[0] and row_of(rows, plants[last]) == row_of(rows, plants[0])
  } else {
    steps[steps.size - 1] == row_of(rows, plants[last])
      and if plants[0] < rows.size {
        steps[0] == plants[0]
      } else {
        rows[row_of(rows, plants[0])].parents.has(rows[steps[0]].name)
      }
  }

  if last > 0 {
    follow_loop(rows, origins, plants, last - 1)
    source_is_in_row(rows, origins, plants[last - 1], plants[last])
    earlier = plants[..last].filter(plant => plant < rows.size)
    prove steps == if plants[last] < rows.size { earlier + [plants[last]] } else { earlier }
  }
}

proof fn loop_is_in_rows(rows: [Row], origins: [Origin], plants: [Plant]) {
  require are_origins(rows, origins), pedigree.is_loop(origins, plants)
  claim is_loop_of_rows(rows, plants.filter(plant => plant < rows.size))

  follow_loop(rows, origins, plants, plants.size - 1)
  source_is_in_row(rows, origins, plants[plants.size - 1], plants[0])
}
