import ./records { mistake_in, parse }
import ./row { control_mistake }

test "a spreadsheet's export is read" {
  records = parse(
    "\u{feff}Plant,Origin,Mother,Father\r\n\"Cox, red\",Founder,,\r\n,,,\r\n\r\n"
      + " Süße 7 , cross ,\"Cox, red\",\"Cox, red\"\r\n"
  )

  expect records.spellings == ["Cox, red", "Süße 7"]
  expect records.tree.origins == [:founder, :cross(0, 0)]
}

test "spaces around a quoted cell are ignored" {
  records = parse(" \"Cox, red\" , founder\nB, cross, \"Cox, red\", ?")
  expect records.spellings == ["Cox, red", "B"]
  expect records.tree.origins == [:founder, :cross(0, 2), :founder]
}

test "a no-break space beside a name doesn't make it another plant" {
  expect mistake_in("Gala,founder\nGala\u{a0},founder") == `2: "Gala" is already listed on line 1`
}

test "two stray quotes don't make one plant out of two rows" {
  expect mistake_in(each("\",selfing,?,\n\",clone,?,", "\"Gala,founder\n\",selfing,?"))
    == control_mistake(1, "000A")
}

test "a plant's row never runs on to a second line, wherever the break is" {
  var cells: List<Text> = [" B ", " cross ", " A ", " ? ", " "]
  edit broken = cells[each(0..cells.size)]
  (end, code) = each(("\n", "000A"), ("\r\n", "000D"), ("\r", "000D"))
  broken.insert(each(0..=broken.size), end)
  row = cells.map(cell => "\"{cell}\"").join(",")
  expect mistake_in("A,founder\n{row}\nC,founder") == control_mistake(2, code)
}

test "a line break that can't end a row is a space at a cell's edge, and is refused within it" {
  code = each(0xb, 0xc, 0x85, 0x2028, 0x2029)
  c = Char.of(u32(code)) else panic("it's a character")
  expect parse("{c}A{c},founder{c}").spellings == ["A"]
  expect mistake_in("A{c}B,founder") == control_mistake(1, code.hex(4).upper_ascii())
}

test "a malformed row is reported before a broken quote below it" {
  expect mistake_in("A,founder,B\n\"B,founder") == "1: a founder has no parents"
}
