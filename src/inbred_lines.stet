// Proves what breeders rely on in their inbred lines. None of this is built.
part of records

import ./genetics { inbreeding, kinship }
import ./ratio { whole }

// Whether the first of these rows is a pure line or a doubled haploid, and each of the others is a
// selfing, with any count, or a clone of the one before.
spec fn is_pure_descent(rows: [Row], line: [Plant]) -> Bool {
  line.size > 0
    and (every plant in line { plant < rows.size })
    and rows[line[0]].kind is :pure | :doubled
    and every at in 1..line.size {
      rows[line[at]].kind is :selfing | :clone
        and rows[line[at]].parents[0] == rows[line[at - 1]].name
    }
}

// A pure line or a doubled haploid has an inbreeding of 1, and a kinship of 1 with itself. So does
// every plant that comes from it by selfing and cloning alone.
pub proof fn pure_lines_stay_pure(rows: [Row], listed: Records, line: [Plant], at: Size) {
  decreases at
  require listed.is_faithful_to(rows), is_pure_descent(rows, line), at < line.size
  claim inbreeding(listed.tree, line[at]).equals(whole(1))
  claim kinship(listed.tree, line[at], line[at]).equals(whole(1))

  plant = line[at]
  if at > 0 {
    pure_lines_stay_pure(rows, listed, line, at - 1)
    generation_stays_pure(rows, listed, line[at - 1], plant, rows[plant].count - 1)
  }
}

proof fn generation_stays_pure(
  rows: [Row],
  listed: Records,
  parent: Plant,
  child: Plant,
  step: Int,
) {
  decreases step
  require listed.is_faithful_to(rows), parent < rows.size, child < rows.size
  require rows[child].kind is :selfing | :clone, rows[child].parents[0] == rows[parent].name
  require inbreeding(listed.tree, parent).equals(whole(1)), 0 <= step < rows[child].count
  claim inbreeding(listed.tree, generation(rows, child, step)).equals(whole(1))

  prove has_row(rows, child, listed.tree.origins)
  prove says(rows, child, step, listed.tree.origins[generation(rows, child, step)])

  if step > 0 { generation_stays_pure(rows, listed, parent, child, step - 1) }
}
