import random
import ./records { mistake_in, parse }

test "only the first row that isn't blank can be a header" {
  expect mistake_in("\n,,\nplant,origin\nA,founder") == "accepted"
  expect mistake_in("\"plant\nname\",\"origin\n\"\nA,founder") == "accepted"
  expect mistake_in("plant,origin\nGala,origin\nA,founder")
    == `2: "origin" isn't an origin: write founder, pure, cross, backcross, selfing, doubled or clone`
}

// No row names another, so nothing else would give away a lost one.
const lone_rows: List<Text> = [
  "A,founder",
  "B, Pure ,,",
  "C,CROSS,?,?",
  "D,backcross,?,?,3",
  "E,selfing,?,,2",
  "F,\u{a0}doubled,?",
  "G,clone,?",
]

const line_ends: List<Text> = [
  "\n",
  "\r\n",
  "\r",
  "\u{b}",
  "\u{c}",
  "\u{85}",
  "\u{2028}",
  "\u{2029}",
]

test "a file that's accepted has every plant, whatever befell its line ends or quotes" (seed: u64) {
  var rng = random.new(seed), rows = copy lone_rows
  rng.shuffle(edit rows)
  rows.truncate(1 + rng.below(rows.size))
  var lines: List<Text> = ["plant,origin" + ["", ",", ",parent 1,parent 2"][rng.below(3)]]
  lines.extend(rows)
  var ends = List.filled(lines.size, line_ends[rng.below(line_ends.size)])
  if rng.chance(0.5) { ends[rows.size] = "" }
  match rng.below(4) {
    0 => ends[0] = ""
    1 => ends[0] = line_ends[rng.below(line_ends.size)]
    2 => for at in [0, 1 + rng.below(rows.size)] {
      var cells: List<Text> = lines[at].split(',').map(cell => cell)
      edit cell = cells[rng.below(cells.size)]
      cell.insert(if at == 0 { 0 } else { cell.size }, "\"")
      lines[at] = cells.join(",")
    }
    else => {}
  }

  text = List.filled_by(lines.size, at => lines[at] + ends[at]).join("")
  records = parse(text) catch _ { return }
  expect records.plants.size == rows.size
}

test "a title that only looks a little like a row is accepted" {
  title =
    each("cross type", "notes (cross, selfing)", "Selfing\ngenerations", "pure\u{2028}line", "")
  expect parse("clone,origin,\"{title}\",\"{title}\"\nA,founder").spellings == ["A"]
}

test "a comma and a line break in any title are refused, even at its edge" {
  end = line_ends[each(0..line_ends.size)]
  title = each("\"{end}a,b\"", "\"a{end},b\"", "\"a,b{end}\"")
  expect mistake_in(each("{title},origin", "plant,origin,{title}"))
    == "1: a row ran into the header (look for a missing line end or a stray quote)"
}

test "a backcross goes back to the parent that's titled recurrent, or the header is refused" {
  title = each("recurrent", " RECURRENT parent", "\u{a0}Recurrent_2", "\"\nRecurrent\nparent\"")
  other = each("donor", "Non-recurrent parent", "")
  expect parse(
    "plant,origin,{other},{title}\nElite,pure\nDonor,pure\nX,backcross,Donor,Elite,2"
  ).tree.origins == [:pure, :pure, :cross(3, 0), :cross(1, 0)]
  expect mistake_in(
    "\nplant,origin,{title},{other}\nElite,pure\nDonor,pure\nX,backcross,Elite,Donor,2"
  ) == "2: the recurrent parent goes in the fourth cell: NAME,backcross,PLANT,RECURRENT,COUNT"
}
