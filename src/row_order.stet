// Proves that the order of a file's rows doesn't change an answer. None of this is built.
part of records

import ./genetics { inbreeding, kinship }
import ./renumbering

// Whether each of `rows` is also in `moved`, at its `place`, on whatever line.
spec fn are_moved(rows: [Row], moved: [Row], place: [Plant]) -> Bool {
  place.size == rows.size and every at, row in rows {
    place[at] < moved.size
      and moved[place[at]].name == row.name
      and moved[place[at]].kind == row.kind
      and moved[place[at]].parents == row.parents
      and moved[place[at]].count == row.count
  }
}

// Two files that have the same rows give the same answers, even if the second has more rows too.
pub proof fn row_order_is_ignored(
  rows: [Row],
  listed: Records,
  moved: [Row],
  relisted: Records,
  place: [Plant],
  a: Plant,
  b: Plant,
) {
  require listed.is_faithful_to(rows), relisted.is_faithful_to(moved), are_moved(rows, moved, place)
  require a < rows.size, b < rows.size
  claim kinship(relisted.tree, place[a], place[b]).equals(kinship(listed.tree, a, b))
  claim inbreeding(relisted.tree, place[a]).equals(inbreeding(listed.tree, a))

  size = listed.tree.origins.size
  number: [Plant] =
    range_list(0, size).map(plant => Plant.of(new_number(rows, moved, place, plant)) else 0)
  prove every plant in 0..size { number[plant] == new_number(rows, moved, place, plant) }
  prove every first in 0..size {
    every second in 0..first { number[first] != number[second] }
  } by {
    numbers_differ(rows, listed, moved, place, first, second)
  }

  prove every plant in 0..size {
    relisted.tree.origins[number[plant]] == renumbering.renumbered(listed.tree, number, plant)
  } by {
    at = row_of(rows, plant)
    prove has_row(rows, at, listed.tree.origins)
      and has_row(moved, place[at], relisted.tree.origins)
    if plant < rows.size {
      origin_is_kept(rows, listed, moved, relisted, place, number, at, rows[at].count - 1)
    } else if plant >= count_start(rows, at) {
      origin_is_kept(
        rows,
        listed,
        moved,
        relisted,
        place,
        number,
        at,
        plant - count_start(rows, at),
      )
    }
  }

  renumbering.keeps_kinship(listed.tree, relisted.tree, number, a, b)
  renumbering.keeps_inbreeding(listed.tree, relisted.tree, number, a)
}

// A plant's number in the second file. An unnamed plant moves with its row.
spec fn new_number(rows: [Row], moved: [Row], place: [Plant], plant: Int) -> Int {
  require are_moved(rows, moved, place), 0 <= plant < next_unnamed(rows, rows.size)
  claim 0 <= result < next_unnamed(moved, moved.size)
    and (result < moved.size) == (plant < rows.size)

  if plant < rows.size { return place[plant] }
  at = row_of_unnamed(rows, plant, rows.size)
  next_unnamed(moved, place[at]) + plant - next_unnamed(rows, at)
}

proof fn numbers_differ(
  rows: [Row],
  listed: Records,
  moved: [Row],
  place: [Plant],
  a: Int,
  b: Int,
) {
  require listed.is_faithful_to(rows), are_moved(rows, moved, place)
  require 0 <= b < a < next_unnamed(rows, rows.size)
  claim new_number(rows, moved, place, a) != new_number(rows, moved, place, b)
}

proof fn parent_is_kept(
  rows: [Row],
  moved: [Row],
  relisted: Records,
  place: [Plant],
  at: Int,
  column: Int,
  was: Plant,
  now: Plant,
) {
  require relisted.is_faithful_to(moved), are_moved(rows, moved, place)
  require 0 <= at < rows.size, 0 <= column < rows[at].parents.size
  require is_parent(rows, at, column, was), is_parent(moved, place[at], column, now)
  claim was < next_unnamed(rows, rows.size) and new_number(rows, moved, place, was) == now

  if rows[at].parents[column] == unknown_parent { belongs_to_one_row(rows, at, was) }
}

proof fn origin_is_kept(
  rows: [Row],
  listed: Records,
  moved: [Row],
  relisted: Records,
  place: [Plant],
  number: [Plant],
  at: Int,
  step: Int,
) {
  require listed.is_faithful_to(rows), relisted.is_faithful_to(moved), are_moved(rows, moved, place)
  require 0 <= at < rows.size, number.size == listed.tree.origins.size
  require every plant in 0..number.size { number[plant] == new_number(rows, moved, place, plant) }
  require 0 <= step < rows[at].count

  spec plant = generation(rows, at, step)
  claim plant < number.size
    and relisted.tree.origins[number[plant]] == renumbering.renumbered(listed.tree, number, plant)

  if step > 0 { generation_is_kept(rows, moved, place, at, step - 1) }
  prove says(rows, at, step, listed.tree.origins[plant])
  prove says(moved, place[at], step, relisted.tree.origins[number[plant]])
  match (listed.tree.origins[plant], relisted.tree.origins[number[plant]]) {
    (:cross(first, second), :cross(new_first, new_second)) => {
      if step == 0 {
        parent_is_kept(rows, moved, relisted, place, at, 0, first, new_first)
      }

      parent_is_kept(rows, moved, relisted, place, at, 1, second, new_second)
    }
    (:selfing(was), :selfing(now))
      | (:doubled(was), :doubled(now))
      | (:clone(was), :clone(now)) => if step == 0 {
        parent_is_kept(rows, moved, relisted, place, at, 0, was, now)
      }
    else => {}
  }
}

proof fn generation_is_kept(rows: [Row], moved: [Row], place: [Plant], at: Int, step: Int) {
  require are_moved(rows, moved, place), 0 <= at < rows.size, 0 <= step < rows[at].count
  claim generation(rows, at, step) < next_unnamed(rows, rows.size)
    and new_number(rows, moved, place, generation(rows, at, step))
      == generation(moved, place[at], step)

  if step < rows[at].count - 1 { belongs_to_one_row(rows, at, generation(rows, at, step)) }
}
