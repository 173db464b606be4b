// Reads a pedigree file, which is CSV with a row for each plant: its name, its origin and its
// parents. This is the only module that knows plants by name.
part meaning, row_order

import csv
import unicode
import ./name { Name }
import ./pedigree { Origin, Pedigree, Plant }

const unknown_parent = Name("?")

// `plants` has the listed plants in the file's order, and `spellings` has their names as their rows
// write them. The tree also has an unnamed founder for each unknown parent.
pub type Records {
  pub readonly plants: Map<Name, Plant>,
  pub readonly spellings: List<Text>,
  pub readonly tree: Pedigree,
}
  claim every _, plant in @plants { plant < @spellings.size <= @tree.origins.size }

pub data Mistake { line: Int, message: Text }

table Kind  | noun: Str         | parent_count: Size | takes: Str {
  founder   | "founder"         | 0                  | "no parents"
  pure      | "pure line"       | 0                  | "no parents"
  cross     | "cross"           | 2                  | "two parents"
  backcross | "backcross"       | 2                  | "two parents"
  selfing   | "selfing"         | 1                  | "one parent"
  doubled   | "doubled haploid" | 1                  | "one parent"
  clone     | "clone"           | 1                  | "one source"
}

type Row { line: Int, spelling: Text, name: Name, kind: Kind, parents: List<Name> }
  where parents.size == kind.parent_count, name != unknown_parent

pub fn parse(text: Str) -> Records {
  claim if read_rows(text) returns rows {
    fails == has_mistake(rows) and if succeeds { result.is_faithful_to(rows) }
  }

  claim if read_rows(text) returns rows {
    if fails Mistake(mistake) { is_true_of(rows, mistake) }
  }

  claim if read_rows(text) fails _ { fails }

  assemble(read_rows(text))
}

fn assemble(rows: [Row]) -> Records {
  claim if succeeds { result.is_faithful_to(rows) }
  claim fails == has_mistake(rows)
  claim if fails Mistake(mistake) { is_true_of(rows, mistake) }

  plants = number_plants(rows)
  origins = find_origins(rows, plants)
  tree = Pedigree(origins) catch found { fail loop_mistake(rows, found.plants) }
  listed = Records { plants, spellings: rows.map(row => row.spelling), tree }
  prove every steps: List<Plant> { not is_loop_of_rows(rows, steps) } by {
    faithful_has_no_loop(listed, rows, steps)
  }

  listed
}

fn read_rows(text: Str) -> List<Row> {
  strict = csv.repair(text, ',', csv.Leniency { trim_around_quotes: true })
  var reader = csv.reader(strict, ','), rows = List<Row>(), is_first = true
  while reader.next() catch e { fail Mistake { line: e.line, message: "{e.kind.message()}" } } {
    var cells: List<Text> = reader.row.map(cell => unicode.trim_where(cell, is_padding))

    // A spreadsheet pads short rows, and writes a blank one as commas.
    while cells.last() == "" { _ = cells.pop() }
    if cells.is_empty() { continue }
    if not (is_first and is_header(cells)) { rows.push(read_row(reader.line, cells)) }
    is_first = false
  }

  rows
}

// A line break is kept, to be refused, since it may mean that a stray quote has joined two rows.
fn is_padding(c: Char) -> Bool { c.is_space() and c != '\n' and c != '\r' }

fn is_header(cells: [Text]) -> Bool {
  cells.get(1) is some(title) and unicode.trim(title).equals_no_case_ascii("origin")
}

fn read_row(line: Int, cells: [Text]) -> Row {
  claim succeeds == is_well_formed(cells)
  claim if fails Mistake(mistake) { mistake.line == line }
  claim if succeeds {
    result.line == line
      and result.spelling == cells[0]
      and result.name == Name(cells[0])
      and result.kind.name == cells[1].lower_ascii()
      and result.parents == cells[2..].map(cell => Name(cell))
  }

  if cells.any(cell => cell.chars.any(c => c.is_unsafe_to_print())) {
    fail Mistake { line, message: "a cell has a tab, a line break or another control character" }
  }

  [spelling, origin, ..] = cells
    else fail Mistake { line, message: "expected a plant's name, a comma and its origin" }
  name = Name(spelling)
  if name.is_empty() or name == unknown_parent {
    fail Mistake { line, message: "a plant needs a name, which can't be {unknown_parent}" }
  }

  kind = Kind.from_name(origin.lower_ascii()) else fail Mistake {
    line,
    message: "\"{origin}\" isn't an origin: write founder, pure, cross, backcross, selfing, doubled or clone",
  }

  parents = cells[2..].map(cell => Name(cell))
  if parents.size > kind.parent_count {
    fail Mistake { line, message: "a {kind.noun} has {kind.takes}" }
  }

  if parents.size < kind.parent_count or parents.any(parent => parent.is_empty()) {
    fail Mistake {
      line,
      message: "a {kind.noun} needs {kind.takes} (write {unknown_parent} if one is unknown)",
    }
  }

  Row { line, spelling, name, kind, parents }
}

// A plant's number is its row's position.
fn number_plants(rows: [Row]) -> Map<Name, Plant> {
  claim if succeeds { is_numbering(rows, result) }
  claim fails == has_repeat(rows)
  claim if fails Mistake(mistake) { reports_repeat(rows, mistake) }

  var plants = Map<Name, Plant>()
  for at, row in rows {
    invariant is_numbering(rows[..at], plants)

    if plants.get(row.name) is some(first) {
      fail Mistake {
        line: row.line,
        message: "\"{row.name}\" is already listed on line {rows[first].line}",
      }
    }

    plants[row.name] = at
  }

  plants
}

// Returns each row's origin, and after those a founder for each unknown parent.
fn find_origins(rows: [Row], plants: Map<Name, Plant>) -> List<Origin> {
  proved require is_numbering(rows, plants)
  claim if succeeds { are_origins(rows, result) }
  claim fails == has_unlisted(rows)
  claim if fails Mistake(mistake) { reports_unlisted(rows, mistake) }

  var origins = List<Origin>.filled(rows.size, :founder)
  for at, row in rows {
    // The rows above this one have their origins, and each `?` in them has its founder.
    invariant every done in 0..at { says(rows, done, origins[done]) }
    invariant origins.size == next_unknown(rows, at)
    invariant every plant in rows.size..origins.size { origins[plant] is :founder }
    invariant not any done in rows[..at] {
      any name in done.parents { is_unlisted(rows, name) }
    }

    var parents = List<Plant>()
    for column, name in row.parents {
      invariant origins.size
        == next_unknown(rows, at) + row.parents[..column].count(each => each == unknown_parent)
      invariant parents.size == column
      invariant every done in 0..column { is_parent(rows, at, done, parents[done]) }

      if name == unknown_parent {
        parents.push(origins.size)
        origins.push(:founder)
      } else {
        parents.push(plants.get(name) else fail unlisted(row, name))
      }
    }

    origins[at] = match row.kind {
      :founder => :founder
      :pure => :pure
      :cross | :backcross => :cross(parents[0], parents[1])
      :selfing => :selfing(parents[0])
      :doubled => :doubled(parents[0])
      :clone => :clone(parents[0])
    }
  }

  origins
}

fn unlisted(row: Row, name: Name) -> Mistake {
  Mistake {
    line: row.line,
    message: "\"{name}\" isn't listed (give it a row, or write {unknown_parent} if it's unknown)",
  }
}

// An unnamed founder has no parents, so every plant in a loop has a row.
fn loop_mistake(rows: [Row], plants: [Plant]) -> Mistake {
  proved require is_loop_of_rows(rows, plants)
  claim shows_loop(rows, plants, result)

  first = rows[plants[0]]
  var message = "\"{first.name}\" is its own ancestor:"
  for at, plant in plants {
    invariant message == loop_text(rows, plants, at)

    row = rows[plant]
    source = rows[plants[(at + 1) % plants.size]]
    message.add("\n  line {row.line}: \"{row.name}\" comes from \"{source.name}\"")
  }

  Mistake { line: first.line, message }
}
