// What a file's rows mean, for the claims in records.stet and messages.stet. None of this is built.
part of records

// The plants are the rows, in order, and the tree has what each row says and nothing else.
spec fn Records.is_faithful_to(self, rows: [Row]) -> Bool {
  is_numbering(rows, @plants)
    and @spellings == rows.map(row => row.spelling)
    and are_origins(rows, @tree.origins)
}

spec fn is_numbering(rows: [Row], plants: Map<Name, Plant>) -> Bool {
  plants.size == rows.size
    and (every at, row in rows {
      plants.entry_list()[at].key == row.name and plants.get(row.name) == at
    })
    and every name, plant in plants { plant < rows.size and rows[plant].name == name }
}

spec fn are_origins(rows: [Row], origins: [Origin]) -> Bool {
  origins.size == next_unnamed(rows, rows.size)
    and every at in 0..rows.size { has_row(rows, at, origins) }
}

// Whether each `?` in row `at` is a founder, and each of its generations has the origin that it
// says.
spec fn has_row(rows: [Row], at: Int, origins: [Origin]) -> Bool {
  require 0 <= at < rows.size

  next_unnamed(rows, at + 1) <= origins.size
    and (every plant in next_unnamed(rows, at)..count_start(rows, at) {
      origins[plant] is :founder
    })
    and every step in 0..rows[at].count {
      says(rows, at, step, origins[generation(rows, at, step)])
    }
}

// The unnamed plants are numbered after the listed ones, a row at a time. This is the number of the
// first one from row `at` on.
spec fn next_unnamed(rows: [Row], at: Int) -> Int {
  require 0 <= at <= rows.size
  claim result >= rows.size

  rows.size + rows[..at].sum(row => unknown_count(row) + row.count - 1)
}

spec fn unknown_count(row: Row) -> Int { row.parents.count(name => name == unknown_parent) }

// A row's unknown parents come first, and the generations within its count start here.
spec fn count_start(rows: [Row], at: Int) -> Int {
  require 0 <= at < rows.size
  claim result + rows[at].count - 1 == next_unnamed(rows, at + 1)

  next_unnamed(rows, at) + unknown_count(rows[at])
}

// The plant in one of a row's generations, counted from 0. The last is the row's own plant.
spec fn generation(rows: [Row], at: Int, step: Int) -> Int {
  require 0 <= at < rows.size, 0 <= step < rows[at].count

  if step == rows[at].count - 1 { at } else { count_start(rows, at) + step }
}

spec fn says(rows: [Row], at: Int, step: Int, origin: Origin) -> Bool {
  require 0 <= at < rows.size, 0 <= step < rows[at].count

  match origin {
    :founder => rows[at].kind is :founder
    :pure => rows[at].kind is :pure
    :cross(first, second) => rows[at].kind is :cross | :backcross
      and precedes(rows, at, step, first)
      and is_parent(rows, at, 1, second)
    :selfing(parent) => rows[at].kind is :selfing and precedes(rows, at, step, parent)
    :doubled(parent) => rows[at].kind is :doubled and is_parent(rows, at, 0, parent)
    :clone(source) => rows[at].kind is :clone and is_parent(rows, at, 0, source)
  }
}

// A row's first generation comes from its first parent, and each of the others from the one before.
spec fn precedes(rows: [Row], at: Int, step: Int, plant: Plant) -> Bool {
  require 0 <= at < rows.size, 0 <= step < rows[at].count, rows[at].parents.size > 0

  if step == 0 { is_parent(rows, at, 0, plant) } else { plant == generation(rows, at, step - 1) }
}

// Whether `plant` is the one that row `at` means by its parent in `column`.
spec fn is_parent(rows: [Row], at: Int, column: Int, plant: Plant) -> Bool {
  require 0 <= at < rows.size, 0 <= column < rows[at].parents.size

  parents = rows[at].parents
  if parents[column] == unknown_parent {
    plant == next_unnamed(rows, at) + parents[..column].count(name => name == unknown_parent)
  } else {
    plant < rows.size and rows[plant].name == parents[column]
  }
}

spec fn has_repeat(rows: [Row]) -> Bool {
  any later in 0..rows.size {
    any earlier in 0..later { rows[earlier].name == rows[later].name }
  }
}

spec fn is_unlisted(rows: [Row], name: Name) -> Bool {
  name != unknown_parent and every row in rows { row.name != name }
}

spec fn has_unlisted(rows: [Row]) -> Bool {
  any row in rows {
    any name in row.parents { is_unlisted(rows, name) }
  }
}

// Each of these rows names the next as a parent, and the last names the first.
spec fn is_loop_of_rows(rows: [Row], steps: [Plant]) -> Bool {
  steps.size > 0
    and (every step in steps { step < rows.size })
    and every at, step in steps { rows[step].parents.has(rows[step_after(steps, at)].name) }
}

spec fn step_after(steps: [Plant], at: Int) -> Plant {
  require 0 <= at < steps.size

  steps[if at + 1 < steps.size { at + 1 } else { 0 }]
}

spec fn has_mistake(rows: [Row]) -> Bool {
  has_repeat(rows) or has_unlisted(rows) or any steps: List<Plant> { is_loop_of_rows(rows, steps) }
}

// Whether the message is about a mistake that the rows really have, and gives its lines.
spec fn is_true_of(rows: [Row], mistake: Mistake) -> Bool {
  reports_repeat(rows, mistake) or reports_unlisted(rows, mistake) or any steps: List<Plant> {
    is_loop_of_rows(rows, steps) and shows_loop(rows, steps, mistake)
  }
}

spec fn reports_repeat(rows: [Row], mistake: Mistake) -> Bool {
  any later, row in rows {
    any earlier in 0..later {
      rows[earlier].name == row.name
        and mistake.line == row.line
        and mistake.message == "\"{row.name}\" is already listed on line {rows[earlier].line}"
    }
  }
}

spec fn reports_unlisted(rows: [Row], mistake: Mistake) -> Bool {
  any row in rows {
    any name in row.parents {
      is_unlisted(rows, name)
        and mistake.line == row.line
        and mistake.message.starts_with("\"{name}\" isn't listed")
    }
  }
}

spec fn shows_loop(rows: [Row], steps: [Plant], mistake: Mistake) -> Bool {
  require steps.size > 0, every step in steps { step < rows.size }

  mistake.line == rows[steps[0]].line and mistake.message == loop_text(rows, steps, steps.size)
}

// The message's heading, and its lines for the first `count` steps.
spec fn loop_text(rows: [Row], steps: [Plant], count: Int) -> [u8] {
  require steps.size > 0, 0 <= count <= steps.size, every step in steps { step < rows.size }

  if count == 0 {
    return "\"{rows[steps[0]].name}\" is its own ancestor:".bytes
  }

  child = rows[steps[count - 1]]
  parent = rows[step_after(steps, count - 1)]
  loop_text(rows, steps, count - 1)
    + "\n  line {child.line}: \"{child.name}\" comes from \"{parent.name}\"".bytes
}

// Each `?` is a founder with no row, and no other parent anywhere in the file is the same plant.
pub proof fn unknown_is_its_own_founder(
  rows: [Row],
  origins: [Origin],
  unknown: (Size, Size),
  other: (Size, Size),
  plant: Plant,
) {
  require are_origins(rows, origins)
  require unknown.0 < rows.size, unknown.1 < rows[unknown.0].parents.size
  require other.0 < rows.size, other.1 < rows[other.0].parents.size, other != unknown
  require rows[unknown.0].parents[unknown.1] == unknown_parent
  require is_parent(rows, unknown.0, unknown.1, plant)
  claim rows.size <= plant < origins.size and origins[plant] is :founder
  claim not is_parent(rows, other.0, other.1, plant)
}

// The generations within a count are unnamed, and belong to their row alone.
pub proof fn generation_is_its_rows_own(
  rows: [Row],
  at: Size,
  step: Size,
  other: (Size, Size),
  plant: Plant,
) {
  require at < rows.size, step < rows[at].count - 1, plant == generation(rows, at, step)
  require other.0 < rows.size
  claim plant >= rows.size
  claim if other.1 < rows[other.0].parents.size { not is_parent(rows, other.0, other.1, plant) }
  claim if other.1 < rows[other.0].count and other != (at, step) {
    generation(rows, other.0, other.1) != plant
  }
}

// The row, of the first `count`, that this unnamed plant belongs to.
spec fn row_of_unnamed(rows: [Row], plant: Int, count: Int) -> Int {
  require 0 <= count <= rows.size, rows.size <= plant < next_unnamed(rows, count)
  claim 0 <= result < count and next_unnamed(rows, result) <= plant < next_unnamed(rows, result + 1)

  if plant >= next_unnamed(rows, count - 1) {
    count - 1
  } else {
    row_of_unnamed(rows, plant, count - 1)
  }
}

proof fn unnamed_are_in_order(rows: [Row], earlier: Int, later: Int) {
  require 0 <= earlier <= later <= rows.size
  claim next_unnamed(rows, earlier) <= next_unnamed(rows, later)
}
