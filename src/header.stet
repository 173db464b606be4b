// Recognizes a header, and refuses one that would hide a plant or mislead its author. README.md
// says which mistakes can still get through. This is only tested.
import unicode
import ./mistake { Mistake }
import ./row { Kind, first_parent_column, origin_column }

pub fn is_header(cells: [Text]) -> Bool {
  cells.get(origin_column) is some(title) and plain(title) == "origin"
}

// The titles are untrimmed, since a line break at the edge of one counts.
pub fn check(line: Int, titles: [Text]) {
  if has_swallowed_row(titles) {
    fail Mistake {
      line,
      message: "a row ran into the header (look for a missing line end or a stray quote)",
    }
  }

  if titles.get(first_parent_column) is some(title) and plain(title).starts_with("recurrent") {
    fail Mistake {
      line,
      message: "the recurrent parent goes in the fourth cell: NAME,backcross,PLANT,RECURRENT,COUNT",
    }
  }
}

// The first title may be a kind of plant, since a breeder may well head the names with "clone".
fn has_swallowed_row(titles: [Text]) -> Bool {
  titles[origin_column..].any(is_kind_of_plant)
    or titles.any(title => title.has(',') and title.chars.any(is_any_line_break))
}

fn is_kind_of_plant(title: Str) -> Bool { Kind.from_name(plain(title)) is not none }

// This covers more than the LF and CR that cells.stet looks for. If a file's lines end in one of
// the others, they aren't split, and so all of its rows land in the header.
fn is_any_line_break(c: Char) -> Bool { c is '\n'..='\r' | '\u{85}' | '\u{2028}' | '\u{2029}' }

fn plain(title: Str) -> Text { unicode.trim(title).lower_ascii() }
