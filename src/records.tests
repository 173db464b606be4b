import random
import ./row { control_mistake }

// Also used by the tests of the modules that `parse` calls.
pub fn mistake_in(text: Str) -> Text {
  _ = parse(text) catch mistake { return "{mistake.line}: {mistake.message}" }
  "accepted"
}

test "each kind of plant is read, and may come before its parents" {
  records = parse("D,clone,C\nA,founder\nB,selfing,A\nC,cross,A,B\nE,doubled,F\nF,pure")
  expect records.spellings == ["D", "A", "B", "C", "E", "F"]
  expect records.tree.origins
    == [:clone(3), :founder, :selfing(1), :cross(1, 2), :doubled(5), :pure]
}

test "one backcross is a cross, whether or not its parents are related" {
  expect parse("A,pure\nB,pure\nC,backcross,A,B").tree.origins == [:pure, :pure, :cross(0, 1)]
}

test "a spreadsheet's export is read" {
  records = parse(
    "\u{feff}Plant,Origin,Mother,Father\r\n\"Cox, red\",Founder,,\r\n,,,\r\n\r\n"
      + " Süße 7 , cross ,\"Cox, red\",\"Cox, red\"\r\n"
  )

  expect records.spellings == ["Cox, red", "Süße 7"]
  expect records.tree.origins == [:founder, :cross(0, 0)]
}

test "spaces around a quoted cell are ignored" {
  records = parse(" \"Cox, red\" , founder\nB, cross, \"Cox, red\", ?")
  expect records.spellings == ["Cox, red", "B"]
  expect records.tree.origins == [:founder, :cross(0, 2), :founder]
}

test "a no-break space beside a name doesn't make it another plant" {
  expect mistake_in("Gala,founder\nGala\u{a0},founder") == `2: "Gala" is already listed on line 1`
}

test "each unknown parent is a different founder" {
  records = parse("A,cross,?,?\nB,selfing,?")
  expect records.spellings == ["A", "B"]
  expect records.tree.origins == [:cross(2, 3), :selfing(4), :founder, :founder, :founder]
}

expect parse("").plants.is_empty()
expect parse("a,founder\nA,founder").plants.size == 2

test "a count is written out as unnamed plants, which belong to its row alone" {
  records = parse("A,founder\nB,selfing,A,,3\nC,selfing,A,,2")
  expect records.spellings == ["A", "B", "C"]
  expect records.tree.origins
    == [:founder, :selfing(4), :selfing(5), :selfing(0), :selfing(3), :selfing(0)]
}

test "an unknown recurrent parent is one founder for all of its row's crosses" {
  expect parse("A,backcross,?,?,3").tree.origins
    == [:cross(4, 2), :founder, :founder, :cross(1, 2), :cross(3, 2)]
}

test "two stray quotes don't make one plant out of two rows" {
  expect mistake_in(each("\",selfing,?,\n\",clone,?,", "\"Gala,founder\n\",selfing,?"))
    == control_mistake(1, "000A")
}

test "a plant's row never runs on to a second line, wherever the break is" {
  var cells: List<Text> = [" B ", " cross ", " A ", " ? ", " "]
  edit broken = cells[each(0..cells.size)]
  (end, code) = each(("\n", "000A"), ("\r\n", "000D"), ("\r", "000D"))
  broken.insert(each(0..=broken.size), end)
  row = cells.map(cell => "\"{cell}\"").join(",")
  expect mistake_in("A,founder\n{row}\nC,founder") == control_mistake(2, code)
}

test "a line break that can't end a row is a space at a cell's edge, and is refused within it" {
  code = each(0xb, 0xc, 0x85, 0x2028, 0x2029)
  c = Char.of(u32(code)) else panic("it's a character")
  expect parse("{c}A{c},founder{c}").spellings == ["A"]
  expect mistake_in("A{c}B,founder") == control_mistake(1, code.hex(4).upper_ascii())
}

test "a malformed row is reported before a broken quote below it" {
  expect mistake_in("A,founder,B\n\"B,founder") == "1: a founder has no parents"
}

test "only the first row that isn't blank can be a header" {
  expect mistake_in("\n,,\nplant,origin\nA,founder") == "accepted"
  expect mistake_in("\"plant\nname\",\"origin\n\"\nA,founder") == "accepted"
  expect mistake_in("plant,origin\nGala,origin\nA,founder")
    == `2: "origin" isn't an origin: write founder, pure, cross, backcross, selfing, doubled or clone`
}

// No row names another, so nothing else would give away a lost one.
const lone_rows: List<Text> = [
  "A,founder",
  "B, Pure ,,",
  "C,CROSS,?,?",
  "D,backcross,?,?,3",
  "E,selfing,?,,2",
  "F,\u{a0}doubled,?",
  "G,clone,?",
]

const line_ends: List<Text> = [
  "\n",
  "\r\n",
  "\r",
  "\u{b}",
  "\u{c}",
  "\u{85}",
  "\u{2028}",
  "\u{2029}",
]

test "a file that's accepted has every plant, whatever befell its line ends or quotes" (seed: u64) {
  var rng = random.new(seed), rows = copy lone_rows
  rng.shuffle(edit rows)
  rows.truncate(1 + rng.below(rows.size))
  var lines: List<Text> = ["plant,origin" + ["", ",", ",parent 1,parent 2"][rng.below(3)]]
  lines.extend(rows)
  var ends = List.filled(lines.size, line_ends[rng.below(line_ends.size)])
  if rng.chance(0.5) { ends[rows.size] = "" }
  match rng.below(4) {
    0 => ends[0] = ""
    1 => ends[0] = line_ends[rng.below(line_ends.size)]
    2 => for at in [0, 1 + rng.below(rows.size)] {
      var cells: List<Text> = lines[at].split(',').map(cell => cell)
      edit cell = cells[rng.below(cells.size)]
      cell.insert(if at == 0 { 0 } else { cell.size }, "\"")
      lines[at] = cells.join(",")
    }
    else => {}
  }

  text = List.filled_by(lines.size, at => lines[at] + ends[at]).join("")
  records = parse(text) catch _ { return }
  expect records.plants.size == rows.size
}

test "a title that only looks a little like a row is accepted" {
  title =
    each("cross type", "notes (cross, selfing)", "Selfing\ngenerations", "pure\u{2028}line", "")
  expect parse("clone,origin,\"{title}\",\"{title}\"\nA,founder").spellings == ["A"]
}

test "a comma and a line break in any title are refused, even at its edge" {
  end = line_ends[each(0..line_ends.size)]
  title = each("\"{end}a,b\"", "\"a{end},b\"", "\"a,b{end}\"")
  expect mistake_in(each("{title},origin", "plant,origin,{title}"))
    == "1: a row ran into the header (look for a missing line end or a stray quote)"
}

test "a backcross goes back to the parent that's titled recurrent, or the header is refused" {
  title = each("recurrent", " RECURRENT parent", "\u{a0}Recurrent_2", "\"\nRecurrent\nparent\"")
  other = each("donor", "Non-recurrent parent", "")
  expect parse(
    "plant,origin,{other},{title}\nElite,pure\nDonor,pure\nX,backcross,Donor,Elite,2"
  ).tree.origins == [:pure, :pure, :cross(3, 0), :cross(1, 0)]
  expect mistake_in(
    "\nplant,origin,{title},{other}\nElite,pure\nDonor,pure\nX,backcross,Elite,Donor,2"
  ) == "2: the recurrent parent goes in the fourth cell: NAME,backcross,PLANT,RECURRENT,COUNT"
}

test "a misspelled parent or a repeated name is reported" {
  expect mistake_in("Gala,founder\nB,selfing,gala")
    == `2: "gala" isn't listed (give it a row, or write ? if it's unknown)`
  expect mistake_in("plant,origin\nA,founder\nA,founder") == `3: "A" is already listed on line 2`
}

test "a loop is shown a step at a time" {
  expect mistake_in("A,clone,A")
    == "1: \"A\" is its own ancestor:\n  line 1: \"A\" comes from \"A\""
  expect mistake_in("X,selfing,A\nA,cross,?,B\nC,selfing,A\nB,clone,C") == """
    2: "A" is its own ancestor:
      line 2: "A" comes from "B"
      line 4: "B" comes from "C"
      line 3: "C" comes from "A"
    """
}

test "a row with a count is one step of a loop" {
  expect mistake_in(each("A,selfing,A,,100", "A,backcross,A,?,3", "A,backcross,?,A,3"))
    == "1: \"A\" is its own ancestor:\n  line 1: \"A\" comes from \"A\""
  expect mistake_in("A,pure\nB,backcross,A,D,3\nC,selfing,B,,5\nD,doubled,C") == """
    2: "B" is its own ancestor:
      line 2: "B" comes from "D"
      line 4: "D" comes from "C"
      line 3: "C" comes from "B"
    """
}

table Word | text: Str {
  a        | "A"
  b        | "B"
  unknown  | "?"
  blank    | ""
  quote    | "\""
  number   | "2"
}

test "any rows are either all read or reported" (rows: List<(Word, Kind, Word, Word, Word?)>) {
  lines =
    rows.map(row => "{row.0.text},{row.1.name},{row.2.text},{row.3.text},{row.4?.text else ""}")
  records = parse(lines.join("\n")) catch mistake {
    expect 1 <= mistake.line <= rows.size
    return
  }

  expect records.spellings == rows.map(row => "{row.0.text}")
}
