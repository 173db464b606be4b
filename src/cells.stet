// Splits a pedigree file, which is CSV, into the cells of its plants' rows. This is only tested.
import csv
import unicode
import ./header
import ./mistake { Mistake }

// Passes each plant's row to `handle`, with its line, and skips blank rows and any header. The
// cells are trimmed, and the last isn't empty.
pub fn each_row(text: Str, handle: fn(Int, [Text]) fails Mistake) {
  strict = csv.repair(text, ',', csv.Leniency { trim_around_quotes: true })
  var reader = csv.reader(strict, ','), is_first = true
  while reader.next() catch e { fail Mistake { line: e.line, message: "{e.kind.message()}" } } {
    var cells: List<Text> = reader.row.map(cell => unicode.trim_where(cell, is_padding))

    // A spreadsheet pads short rows, and writes a blank one as commas.
    while cells.last() == "" { _ = cells.pop() }
    if cells.is_empty() { continue }
    if is_first and header.is_header(cells) {
      header.check(reader.line, reader.row)
    } else {
      handle(reader.line, cells)
    }

    is_first = false
  }
}

fn is_padding(c: Char) -> Bool { c.is_space() and not is_in_csv_line_end(c) }

// One of these at a cell's edge may mean that a stray quote has joined two rows, so it's kept, to
// be refused. Other line breaks, such as U+2028, never end a row, so they're trimmed like any
// space.
fn is_in_csv_line_end(c: Char) -> Bool { c is '\n' | '\r' }
