// Proves that a count gives the same answers as its generations would, in rows of their own. None
// of this is built.
part of records

import ./genetics { inbreeding, kinship }
import ./renumbering

// Whether each plant of `rows`, named or not, has a row of its own in `written`, at its `place`.
// A `?` has to have one too, since a recurrent one couldn't otherwise be used again.
spec fn is_written_out(rows: [Row], written: [Row], place: [Plant]) -> Bool {
  place.size == next_unnamed(rows, rows.size)
    and (every plant in 0..place.size {
      place[plant] < written.size and written[place[plant]].count == 1
    })
    and (every a in 0..place.size {
      every b in 0..a { place[a] != place[b] }
    })
    and every at in 0..rows.size { is_row_written_out(rows, written, place, at) }
}

spec fn is_row_written_out(rows: [Row], written: [Row], place: [Plant], at: Int) -> Bool {
  require 0 <= at < rows.size, every row in place { row < written.size }

  next_unnamed(rows, at + 1) <= place.size
    and (every plant in next_unnamed(rows, at)..count_start(rows, at) {
      written[place[plant]].kind is :founder
    })
    and every step in 0..rows[at].count {
      is_generation_written_out(rows, written, place, at, step)
    }
}

// The generation's row is of the same kind, though a backcross is a plain cross. It names the
// generation before it, and the row's second parent if there is one.
spec fn is_generation_written_out(
  rows: [Row],
  written: [Row],
  place: [Plant],
  at: Int,
  step: Int,
) -> Bool {
  require 0 <= at < rows.size, 0 <= step < rows[at].count
  require next_unnamed(rows, at + 1) <= place.size, every row in place { row < written.size }

  row = written[place[generation(rows, at, step)]]
  row.kind == (if rows[at].kind is :backcross { :cross } else { rows[at].kind })
    and every plant in 0..place.size {
      name = written[place[plant]].name
      (if row.parents.size > 0 and precedes(rows, at, step, plant) { row.parents[0] == name })
        and (if row.parents.size > 1 and is_parent(rows, at, 1, plant) { row.parents[1] == name })
    }
}

// A file with counts gives the same answers as one that writes out every generation.
pub proof fn counts_are_their_generations(
  rows: [Row],
  listed: Records,
  written: [Row],
  relisted: Records,
  place: [Plant],
  a: Plant,
  b: Plant,
) {
  require listed.is_faithful_to(rows), relisted.is_faithful_to(written)
  require is_written_out(rows, written, place), a < rows.size, b < rows.size
  claim kinship(relisted.tree, place[a], place[b]).equals(kinship(listed.tree, a, b))
  claim inbreeding(relisted.tree, place[a]).equals(inbreeding(listed.tree, a))

  prove every plant in 0..place.size {
    relisted.tree.origins[place[plant]] == renumbering.renumbered(listed.tree, place, plant)
  } by {
    at = row_of(rows, plant)
    if plant < rows.size {
      origin_is_written_out(rows, listed, written, relisted, place, at, rows[at].count - 1)
    } else if plant >= count_start(rows, at) {
      origin_is_written_out(
        rows,
        listed,
        written,
        relisted,
        place,
        at,
        plant - count_start(rows, at),
      )
    } else {
      prove says(
        written,
        place[plant],
        0,
        relisted.tree.origins[generation(written, place[plant], 0)],
      )
    }
  }

  renumbering.keeps_kinship(listed.tree, relisted.tree, place, a, b)
  renumbering.keeps_inbreeding(listed.tree, relisted.tree, place, a)
}

proof fn origin_is_written_out(
  rows: [Row],
  listed: Records,
  written: [Row],
  relisted: Records,
  place: [Plant],
  at: Int,
  step: Int,
) {
  require listed.is_faithful_to(rows), relisted.is_faithful_to(written)
  require is_written_out(rows, written, place), 0 <= at < rows.size, 0 <= step < rows[at].count

  spec plant = generation(rows, at, step)
  claim plant < place.size
    and relisted.tree.origins[place[plant]] == renumbering.renumbered(listed.tree, place, plant)

  prove has_row(rows, at, listed.tree.origins) and is_row_written_out(rows, written, place, at)
  prove says(rows, at, step, listed.tree.origins[plant])
  prove is_generation_written_out(rows, written, place, at, step)
  prove has_row(written, place[plant], relisted.tree.origins)
  prove says(written, place[plant], 0, relisted.tree.origins[generation(written, place[plant], 0)])
}
