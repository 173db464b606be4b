// Checks the cells of one plant's row: its name, its origin, its parents and perhaps a count of
// generations. It's proved to accept just the rows that README.md describes.
import ./mistake { Mistake }
import ./name { Name }

pub const unknown_parent = Name("?")
const max_count = 100

// The columns, counted from 0. A backcross has its recurrent parent second.
const name_column = 0
pub const origin_column = 1
pub const first_parent_column = 2
const second_parent_column = 3
const count_column = 4

pub table Kind | noun: Str         | parent_count: Size | takes: Str    | has_count: Bool {
  founder      | "founder"         | 0                  | "no parents"  | false
  pure         | "pure line"       | 0                  | "no parents"  | false
  cross        | "cross"           | 2                  | "two parents" | false
  backcross    | "backcross"       | 2                  | "two parents" | true
  selfing      | "selfing"         | 1                  | "one parent"  | true
  doubled      | "doubled haploid" | 1                  | "one parent"  | false
  clone        | "clone"           | 1                  | "one source"  | false
}

// How many generations a row stands for. Only the last of them has the row's name.
pub type Count = Int where 1 <= it <= max_count

pub data Row {
  line: Int,
  spelling: Text,
  name: Name,
  kind: Kind,
  parents: List<Name>,
  count: Count,
} where parents.size == kind.parent_count, name != unknown_parent, count == 1 or kind.has_count

pub fn read_row(line: Int, cells: [Text]) -> Row {
  claim succeeds == is_well_formed(cells)
  claim if fails Mistake(mistake) { mistake.line == line }
  claim if succeeds {
    result.line == line
      and result.spelling == cells[0]
      and result.name == Name(cells[0])
      and result.kind.name == cells[1].lower_ascii()
      and result.parents == cells[2..2 + result.kind.parent_count].map(cell => Name(cell))
      and result.count == if cells.size == 5 { value_of_digits(cells[4], 10) } else { 1 }
  }

  check_characters(line, cells)
  origin = cells.get(origin_column)
    else fail Mistake { line, message: "expected a plant's name, a comma and its origin" }
  spelling = cells[name_column]
  name = Name(spelling)
  if name.is_empty() or name == unknown_parent {
    fail Mistake { line, message: "a plant needs a name, which can't be {unknown_parent}" }
  }

  kind = Kind.from_name(origin.lower_ascii()) else fail Mistake {
    line,
    message: "\"{origin}\" isn't an origin: write founder, pure, cross, backcross, selfing, doubled or clone",
  }

  count = read_count(line, kind, cells)
  parents = parent_cells(kind, cells).map(cell => Name(cell))
  if parents.size > kind.parent_count {
    // Plants may be named by numbers, so a count is never looked for in a parent's cell.
    hint = if kind.has_count {
      " (a count goes in the fifth cell: NAME,selfing,PARENT,,COUNT)"
    } else {
      ""
    }

    fail Mistake { line, message: "a {kind.noun} has {kind.takes}{hint}" }
  }

  if parents.size < kind.parent_count or parents.any(parent => parent.is_empty()) {
    fail Mistake {
      line,
      message: "a {kind.noun} needs {kind.takes} (write {unknown_parent} if one is unknown)",
    }
  }

  Row { line, spelling, name, kind, parents, count }
}

fn check_characters(line: Int, cells: [Text]) {
  claim succeeds == every column, cell in cells { has_allowed_characters(column, cell) }
  claim if fails Mistake(mistake) { mistake.line == line }

  for column, cell in cells {
    if refused_character(column, cell) is some(c) {
      code = Int(c).hex(4).upper_ascii()
      fail Mistake {
        line,
        message: "a cell has a tab, a line break or another control character (U+{code})",
      }
    }
  }
}

fn refused_character(column: Int, cell: Str) -> Char? {
  claim (result is none) == has_allowed_characters(column, cell)

  is_name = column != origin_column and column != count_column
  cell.char_list()
    .first_where(c => c.is_unsafe_to_print() and not (is_name and is_direction_mark(c)))
}

// A Name leaves these out, as it does other invisible characters.
fn is_direction_mark(c: Char) -> Bool { c is '\u{200e}' | '\u{200f}' | '\u{61c}' }

fn read_count(line: Int, kind: Kind, cells: [Text]) -> Count {
  cell = cells.get(count_column) else return 1
  if not kind.has_count {
    fail Mistake { line, message: "a {kind.noun} has {kind.takes}, and no count" }
  }

  if cells.size > count_column + 1 {
    fail Mistake { line, message: "a {kind.noun} ends with its count, in the fifth cell" }
  }

  if cell.parse_digits(10) is some(number) and Count.of(number) is some(count) { return count }
  fail Mistake {
    line,
    message: "\"{cell}\" isn't a count: write a whole number from 1 to {max_count}",
  }
}

// Leaves out the count, and the empty cell that keeps a selfing's count in its column.
fn parent_cells(kind: Kind, cells: [Text]) -> [Text] {
  if cells.size <= count_column { return cells[first_parent_column..] }
  has_gap = kind is :selfing and cells[second_parent_column].is_empty()
  cells[first_parent_column..if has_gap { second_parent_column } else { count_column }]
}

// ## What a row may be
// The claims above judge the code by these, so they spell out their own columns and limits.

// Whether these cells are one of the kinds of row in README.md, with a name that's allowed.
spec fn is_well_formed(cells: [Text]) -> Bool {
  if cells.size < 2 or Name(cells[0]) == unknown_parent { return false }
  origin = cells[1].lower_ascii()
  (every at, cell in cells { has_allowed_characters(at, cell) })
    and (every at, cell in cells {
      at == 1 or at == 4 or (at == 3 and origin == "selfing") or not Name(cell).is_empty()
    })
    and match cells.size {
      2 => origin == "founder" or origin == "pure"
      3 => origin == "selfing" or origin == "doubled" or origin == "clone"
      4 => origin == "cross" or origin == "backcross"
      5 => (origin == "backcross" or (origin == "selfing" and cells[3] == ""))
        and is_count(cells[4])
      else => false
    }
}

spec fn has_allowed_characters(at: Int, cell: Str) -> Bool {
  every c in cell.chars {
    not c.is_unsafe_to_print() or (at != 1 and at != 4 and c is '\u{200e}' | '\u{200f}' | '\u{61c}')
  }
}

spec fn is_count(cell: [u8]) -> Bool {
  (every c in cell { '0' <= c <= '9' }) and 1 <= value_of_digits(cell, 10) <= 100
}
