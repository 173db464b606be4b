import unicode
import ./records { mistake_in, parse }

test "a malformed row is reported with its line" {
  expect mistake_in("\n\nA founder") == "3: expected a plant's name, a comma and its origin"
  expect mistake_in(",founder") == "1: a plant needs a name, which can't be ?"
  expect mistake_in("?,founder") == "1: a plant needs a name, which can't be ?"
  expect mistake_in(each("\u{200b},founder", "?\u{200b},founder"))
    == "1: a plant needs a name, which can't be ?"
  expect mistake_in("A,founder\nB,origin")
    == `2: "origin" isn't an origin: write founder, pure, cross, backcross, selfing, doubled or clone`
  expect mistake_in("A,founder,B") == "1: a founder has no parents"
  expect mistake_in("A,selfing,?,?")
    == "1: a selfing has one parent (a count goes in the fifth cell: NAME,selfing,PARENT,,COUNT)"
  expect mistake_in("A,pure,?") == "1: a pure line has no parents"
  expect mistake_in("A,doubled,?,?") == "1: a doubled haploid has one parent"
  expect mistake_in("A,doubled")
    == "1: a doubled haploid needs one parent (write ? if one is unknown)"
  expect mistake_in("A,clone") == "1: a clone needs one source (write ? if one is unknown)"
  expect mistake_in(each("A,cross,?", "A,cross,,?", "A,cross,?,", "A,cross,?,\u{200b}"))
    == "1: a cross needs two parents (write ? if one is unknown)"
  expect mistake_in("A,backcross,?")
    == "1: a backcross needs two parents (write ? if one is unknown)"
  expect mistake_in("A\tB,founder") == control_mistake(1, "0009")
  expect mistake_in("\"A\nB\",founder") == control_mistake(1, "000A")
  expect mistake_in("A,clone,\u{1b}[2J") == control_mistake(1, "001B")
  expect mistake_in("A,founder\n\"B,founder") == "2: a quote isn't closed"
}

test "a count is from 1 to 100, and is 1 if it's empty or left out" {
  row = each("B,selfing,A,", "B,Backcross,A,A")
  expect parse("A,pure\n{row}{each("", ",", ", ,,", ",1", ",01")}").tree.origins.size == 2
  expect parse(
    "A,pure\n{row},{each("100", " 100 ,", `"100"`, "0".repeat(30) + "100")}"
  ).tree.origins.size == 101
}

test "any other count is reported" {
  count = each(
    "0",
    "101",
    "-1",
    "+1",
    "1.0",
    "1e1",
    "1_0",
    "1 0",
    "0x1",
    "?",
    "A",
    "\u{663}",
    "\u{ff13}",
    "3\u{200b}",
    "\u{200b}",
    "18446744073709551617",
  )
  expect mistake_in("A,pure\n{each("B,selfing,A,", "B,backcross,A,A")},{count}")
    == "2: \"{count}\" isn't a count: write a whole number from 1 to 100"
}

test "only a selfing or a backcross has a count" {
  count = each("1", "2", "x")
  expect mistake_in("A,founder,,,{count}") == "1: a founder has no parents, and no count"
  expect mistake_in("A,pure,,,{count}") == "1: a pure line has no parents, and no count"
  expect mistake_in("A,cross,?,?,{count}") == "1: a cross has two parents, and no count"
  expect mistake_in("A,doubled,?,,{count}") == "1: a doubled haploid has one parent, and no count"
  expect mistake_in("A,clone,?,,{count}") == "1: a clone has one source, and no count"
}

test "a count doesn't hide another mistake in its row" {
  expect mistake_in(each("A,selfing,?,?,2", "A,selfing,,?,2", "A,selfing,?,\u{200b},2"))
    == "1: a selfing has one parent (a count goes in the fifth cell: NAME,selfing,PARENT,,COUNT)"
  expect mistake_in("A,selfing,,,2") == "1: a selfing needs one parent (write ? if one is unknown)"
  expect mistake_in(each("A,backcross,?,,2", "A,backcross,,?,2", "A,backcross,,,2"))
    == "1: a backcross needs two parents (write ? if one is unknown)"
  expect mistake_in(each("A,selfing,?,,2,x", "A,selfing,?,,,2"))
    == "1: a selfing ends with its count, in the fifth cell"
}

pub fn control_mistake(line: Int, code: Str) -> Text {
  "{line}: a cell has a tab, a line break or another control character (U+{code})"
}

test "every invisible character in a name is ignored, unless it reorders the text after it" {
  for code in 0..=0xffff {
    c = Char.of(u32(code)) else continue
    if not unicode.is_default_ignorable(c) { continue }
    reorders = 0x202a <= code <= 0x202e or 0x2066 <= code <= 0x2069
    expect mistake_in("Ga{c}la,founder\nB,cross,{c}Gala,Gala{c}")
      == if reorders { control_mistake(1, code.hex(4).upper_ascii()) } else { "accepted" }
  }
}

test "a direction mark is still refused in an origin or a count" {
  (mark, code) = each(("\u{200e}", "200E"), ("\u{200f}", "200F"), ("\u{61c}", "061C"))
  expect mistake_in(each("A,founder{mark}", "A,selfing,?,,{mark}3")) == control_mistake(1, code)
}
