// What a file's rows mean, for the claims in records.stet. None of this is built.
part of records

// Whether these cells are one of the kinds of row in README.md, with a name that's allowed.
spec fn is_well_formed(cells: [Text]) -> Bool {
  if cells.size < 2 or Name(cells[0]) == unknown_parent { return false }
  origin = cells[1].lower_ascii()
  (every cell in cells {
    every c in cell.chars { not c.is_unsafe_to_print() }
  })
    and (every at, cell in cells {
      at == 1 or at == 4 or (at == 3 and origin == "selfing") or not Name(cell).is_empty()
    })
    and match cells.size {
      2 => origin == "founder" or origin == "pure"
      3 => origin == "selfing" or origin == "doubled" or origin == "clone"
      4 => origin == "cross" or origin == "backcross"
      5 => (origin == "backcross" or (origin == "selfing" and cells[3] == ""))
        and is_count(cells[4])
      else => false
    }
}

spec fn is_count(cell: [u8]) -> Bool {
  (every c in cell { '0' <= c <= '9' }) and 1 <= value_of_digits(cell, 10) <= 100
}

// The plants are the rows, in order, and the tree has what each row says and nothing else.
spec fn Records.is_faithful_to(self, rows: [Row]) -> Bool {
  is_numbering(rows, @plants)
    and @spellings == rows.map(row => row.spelling)
    and are_origins(rows, @tree.origins)
}

spec fn is_numbering(rows: [Row], plants: Map<Name, Plant>) -> Bool {
  plants.size == rows.size
    and (every at, row in rows {
      plants.entry_list()[at].key == row.name and plants.get(row.name) == at
    })
    and every name, plant in plants { plant < rows.size and rows[plant].name == name }
}

spec fn are_origins(rows: [Row], origins: [Origin]) -> Bool {
  origins.size == next_unknown(rows, rows.size)
    and (every at in 0..rows.size { says(rows, at, origins[at]) })
    and every plant in rows.size..origins.size { origins[plant] is :founder }
}

// The unnamed founders are numbered after the rows, in the order that their `?` are written. This
// is the number of the first one from row `at` on.
spec fn next_unknown(rows: [Row], at: Int) -> Int {
  require 0 <= at <= rows.size
  claim result >= rows.size

  rows.size + rows[..at].sum(row => row.parents.count(name => name == unknown_parent))
}

spec fn says(rows: [Row], at: Int, origin: Origin) -> Bool {
  require 0 <= at < rows.size

  match origin {
    :founder => rows[at].kind is :founder
    :pure => rows[at].kind is :pure
    :cross(first, second) => rows[at].kind is :cross | :backcross
      and is_parent(rows, at, 0, first)
      and is_parent(rows, at, 1, second)
    :selfing(parent) => rows[at].kind is :selfing and is_parent(rows, at, 0, parent)
    :doubled(parent) => rows[at].kind is :doubled and is_parent(rows, at, 0, parent)
    :clone(source) => rows[at].kind is :clone and is_parent(rows, at, 0, source)
  }
}

// Whether `plant` is the one that row `at` means by its parent in `column`.
spec fn is_parent(rows: [Row], at: Int, column: Int, plant: Plant) -> Bool {
  require 0 <= at < rows.size, 0 <= column < rows[at].parents.size

  parents = rows[at].parents
  if parents[column] == unknown_parent {
    plant == next_unknown(rows, at) + parents[..column].count(name => name == unknown_parent)
  } else {
    plant < rows.size and rows[plant].name == parents[column]
  }
}

spec fn has_repeat(rows: [Row]) -> Bool {
  any later in 0..rows.size {
    any earlier in 0..later { rows[earlier].name == rows[later].name }
  }
}

spec fn is_unlisted(rows: [Row], name: Name) -> Bool {
  name != unknown_parent and every row in rows { row.name != name }
}

spec fn has_unlisted(rows: [Row]) -> Bool {
  any row in rows {
    any name in row.parents { is_unlisted(rows, name) }
  }
}

// Each of these rows names the next as a parent, and the last names the first.
spec fn is_loop_of_rows(rows: [Row], steps: [Plant]) -> Bool {
  steps.size > 0
    and (every step in steps { step < rows.size })
    and every at, step in steps { rows[step].parents.has(rows[step_after(steps, at)].name) }
}

spec fn step_after(steps: [Plant], at: Int) -> Plant {
  require 0 <= at < steps.size

  steps[if at + 1 < steps.size { at + 1 } else { 0 }]
}

spec fn has_mistake(rows: [Row]) -> Bool {
  has_repeat(rows) or has_unlisted(rows) or any steps: List<Plant> { is_loop_of_rows(rows, steps) }
}

// Whether the message is about a mistake that the rows really have, and gives its lines.
spec fn is_true_of(rows: [Row], mistake: Mistake) -> Bool {
  reports_repeat(rows, mistake) or reports_unlisted(rows, mistake) or any steps: List<Plant> {
    is_loop_of_rows(rows, steps) and shows_loop(rows, steps, mistake)
  }
}

spec fn reports_repeat(rows: [Row], mistake: Mistake) -> Bool {
  any later, row in rows {
    any earlier in 0..later {
      rows[earlier].name == row.name
        and mistake.line == row.line
        and mistake.message == "\"{row.name}\" is already listed on line {rows[earlier].line}"
    }
  }
}

spec fn reports_unlisted(rows: [Row], mistake: Mistake) -> Bool {
  any row in rows {
    any name in row.parents {
      is_unlisted(rows, name)
        and mistake.line == row.line
        and mistake.message.starts_with("\"{name}\" isn't listed")
    }
  }
}

spec fn shows_loop(rows: [Row], steps: [Plant], mistake: Mistake) -> Bool {
  require steps.size > 0, every step in steps { step < rows.size }

  mistake.line == rows[steps[0]].line and mistake.message == loop_text(rows, steps, steps.size)
}

// The message's heading, and its lines for the first `count` steps.
spec fn loop_text(rows: [Row], steps: [Plant], count: Int) -> [u8] {
  require steps.size > 0, 0 <= count <= steps.size, every step in steps { step < rows.size }

  if count == 0 {
    return "\"{rows[steps[0]].name}\" is its own ancestor:".bytes
  }

  child = rows[steps[count - 1]]
  parent = rows[step_after(steps, count - 1)]
  loop_text(rows, steps, count - 1)
    + "\n  line {child.line}: \"{child.name}\" comes from \"{parent.name}\"".bytes
}

// Each `?` is a founder with no row, and no other parent anywhere in the file is the same plant.
pub proof fn unknown_is_its_own_founder(
  rows: [Row],
  origins: [Origin],
  unknown: (Size, Size),
  other: (Size, Size),
  plant: Plant,
) {
  require are_origins(rows, origins)
  require unknown.0 < rows.size, unknown.1 < rows[unknown.0].parents.size
  require other.0 < rows.size, other.1 < rows[other.0].parents.size, other != unknown
  require rows[unknown.0].parents[unknown.1] == unknown_parent
  require is_parent(rows, unknown.0, unknown.1, plant)
  claim rows.size <= plant < origins.size and origins[plant] is :founder
  claim not is_parent(rows, other.0, other.1, plant)
}

// A loop among the rows would be one in the tree, which can't have any.
proof fn faithful_has_no_loop(listed: Records, rows: [Row], steps: [Plant]) {
  require listed.is_faithful_to(rows), steps.size <= Size.max_items()
  claim not is_loop_of_rows(rows, steps)

  if is_loop_of_rows(rows, steps) {
    origins = listed.tree.origins
    prove every at in 1..steps.size { origins[steps[at - 1]].comes_from(steps[at]) }

    named_parent_is_source(listed, rows, steps[steps.size - 1], steps[0])
    pedigree.has_no_loop(listed.tree, steps)
  }
}

proof fn named_parent_is_source(listed: Records, rows: [Row], child: Plant, parent: Plant) {
  require listed.is_faithful_to(rows), child < rows.size, parent < rows.size
  require rows[child].parents.has(rows[parent].name)
  claim listed.tree.origins[child].comes_from(parent)
}
