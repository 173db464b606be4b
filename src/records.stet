// Builds the tree that a pedigree file describes, and numbers its plants. cells.stet splits the
// text, and row.stet checks each row by itself. The mistakes that are found here lie between rows.
part messages, meaning, loops, row_order, inbred_lines, written_out

import ./cells
import ./mistake { Mistake }
import ./name { Name }
import ./pedigree { Origin, Pedigree, Plant }
import ./row { Kind, Row, read_row, unknown_parent }
import ./selection { Selection }

// `plants` has the listed plants in the file's order, and `spellings` has their names as their rows
// write them. The tree also has unnamed plants: a founder for each unknown parent, and the
// generations within each count.
pub type Records {
  pub readonly plants: Map<Name, Plant>,
  pub readonly spellings: List<Text>,
  pub readonly tree: Pedigree,
}
  claim every _, plant in @plants { plant < @spellings.size <= @tree.origins.size }

// `focus` changes no answer. It names the plants whose ancestors will be traced.
pub fn parse(text: Str, focus: Selection<Name> = :every_plant) -> Records {
  claim if read_rows(text) returns rows {
    fails == has_mistake(rows) and if succeeds { result.is_faithful_to(rows) }
  }

  claim if read_rows(text) returns rows {
    if fails Mistake(mistake) { is_true_of(rows, mistake) }
  }

  claim if read_rows(text) fails _ { fails }

  assemble(read_rows(text), focus)
}

pub fn Records.names_of(self, selected: Selection<Name>) -> List<Name> {
  match selected {
    :every_plant => @plants.keys()
    :only(names) => names
  }
}

fn assemble(rows: [Row], focus: Selection<Name>) -> Records {
  claim if succeeds { result.is_faithful_to(rows) }
  claim fails == has_mistake(rows)
  claim if fails Mistake(mistake) { is_true_of(rows, mistake) }

  plants = number_plants(rows)
  origins = find_origins(rows, plants)
  spec given = origins
  tree = Pedigree(origins, numbers_of(focus, plants)) catch found {
    proof loop_is_in_rows(rows, given, found.plants)
    fail loop_mistake(rows, listed_only(rows, found.plants))
  }

  listed = Records { plants, spellings: rows.map(row => row.spelling), tree }
  prove every steps: List<Plant> { not is_loop_of_rows(rows, steps) } by {
    faithful_has_no_loop(listed, rows, steps)
  }

  listed
}

fn read_rows(text: Str) -> List<Row> {
  var rows = List<Row>()
  cells.each_row(text, (line, row_cells) => rows.push(read_row(line, row_cells)))
  rows
}

// A plant's number is its row's position.
fn number_plants(rows: [Row]) -> Map<Name, Plant> {
  claim if succeeds { is_numbering(rows, result) }
  claim fails == has_repeat(rows)
  claim if fails Mistake(mistake) { reports_repeat(rows, mistake) }

  var plants = Map<Name, Plant>()
  for at, row in rows {
    invariant is_numbering(rows[..at], plants)

    if plants.get(row.name) is some(first) { fail repeat_mistake(row, rows[first]) }
    plants[row.name] = at
  }

  plants
}

// A name that isn't listed is left out. It's reported once the file itself has been accepted.
fn numbers_of(selected: Selection<Name>, plants: Map<Name, Plant>) -> Selection<Plant> {
  match selected {
    :every_plant => :every_plant
    :only(names) => :only(names.filter_map(name => plants.get(name)))
  }
}

// Returns each row's origin, and after those the origins of the unnamed plants.
fn find_origins(rows: [Row], plants: Map<Name, Plant>) -> List<Origin> {
  proved require is_numbering(rows, plants)
  claim if succeeds { are_origins(rows, result) }
  claim fails == has_unlisted(rows)
  claim if fails Mistake(mistake) { reports_unlisted(rows, mistake) }

  var origins = List<Origin>.filled(rows.size, :founder)
  for at, row in rows {
    // The rows above this one have their origins, and so do their unnamed plants.
    invariant origins.size == next_unnamed(rows, at)
    invariant every done in 0..at { has_row(rows, done, origins) }

    spec before = origins
    var parents = List<Plant>()
    for column, name in row.parents {
      invariant origins.size
        == next_unnamed(rows, at) + row.parents[..column].count(each => each == unknown_parent)
      invariant parents.size == column
      invariant every plant in before.size..origins.size { origins[plant] is :founder }

      if name == unknown_parent {
        parents.push(origins.size)
        origins.push(:founder)
      } else {
        parents.push(plants.get(name) else fail unlisted_mistake(row, name))
      }
    }

    // Each generation takes the first parent's place in the next. A recurrent parent stays.
    for step in 0..row.count - 1 {
      invariant origins.size == count_start(rows, at) + step
      invariant parents.size < 1 or precedes(rows, at, step, parents[0])
      invariant parents.size < 2 or is_parent(rows, at, 1, parents[1])
      invariant every done in 0..step {
        says(rows, at, done, origins[count_start(rows, at) + done])
      }

      origins.push(origin_of(row.kind, parents))
      parents[0] = origins.size - 1
    }

    origins[at] = origin_of(row.kind, parents)
  }

  origins
}

fn origin_of(kind: Kind, parents: [Plant]) -> Origin {
  match kind {
    :founder => :founder
    :pure => :pure
    :cross | :backcross => :cross(parents[0], parents[1])
    :selfing => :selfing(parents[0])
    :doubled => :doubled(parents[0])
    :clone => :clone(parents[0])
  }
}
