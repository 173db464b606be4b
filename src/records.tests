// Also used by the tests of the modules that `parse` calls.
pub fn mistake_in(text: Str) -> Text {
  _ = parse(text) catch mistake { return "{mistake.line}: {mistake.message}" }
  "accepted"
}

test "each kind of plant is read, and may come before its parents" {
  records = parse("D,clone,C\nA,founder\nB,selfing,A\nC,cross,A,B\nE,doubled,F\nF,pure")
  expect records.spellings == ["D", "A", "B", "C", "E", "F"]
  expect records.tree.origins
    == [:clone(3), :founder, :selfing(1), :cross(1, 2), :doubled(5), :pure]
}

test "one backcross is a cross, whether or not its parents are related" {
  expect parse("A,pure\nB,pure\nC,backcross,A,B").tree.origins == [:pure, :pure, :cross(0, 1)]
}

test "each unknown parent is a different founder" {
  records = parse("A,cross,?,?\nB,selfing,?")
  expect records.spellings == ["A", "B"]
  expect records.tree.origins == [:cross(2, 3), :selfing(4), :founder, :founder, :founder]
}

expect parse("").plants.is_empty()
expect parse("a,founder\nA,founder").plants.size == 2

test "a count is written out as unnamed plants, which belong to its row alone" {
  records = parse("A,founder\nB,selfing,A,,3\nC,selfing,A,,2")
  expect records.spellings == ["A", "B", "C"]
  expect records.tree.origins
    == [:founder, :selfing(4), :selfing(5), :selfing(0), :selfing(3), :selfing(0)]
}

test "an unknown recurrent parent is one founder for all of its row's crosses" {
  expect parse("A,backcross,?,?,3").tree.origins
    == [:cross(4, 2), :founder, :founder, :cross(1, 2), :cross(3, 2)]
}

test "a misspelled parent or a repeated name is reported" {
  expect mistake_in("Gala,founder\nB,selfing,gala")
    == `2: "gala" isn't listed (give it a row, or write ? if it's unknown)`
  expect mistake_in("plant,origin\nA,founder\nA,founder") == `3: "A" is already listed on line 2`
}

test "a loop is shown a step at a time" {
  expect mistake_in("A,clone,A")
    == "1: \"A\" is its own ancestor:\n  line 1: \"A\" comes from \"A\""
  expect mistake_in("X,selfing,A\nA,cross,?,B\nC,selfing,A\nB,clone,C") == """
    2: "A" is its own ancestor:
      line 2: "A" comes from "B"
      line 4: "B" comes from "C"
      line 3: "C" comes from "A"
    """
}

test "a row with a count is one step of a loop" {
  expect mistake_in(each("A,selfing,A,,100", "A,backcross,A,?,3", "A,backcross,?,A,3"))
    == "1: \"A\" is its own ancestor:\n  line 1: \"A\" comes from \"A\""
  expect mistake_in("A,pure\nB,backcross,A,D,3\nC,selfing,B,,5\nD,doubled,C") == """
    2: "B" is its own ancestor:
      line 2: "B" comes from "D"
      line 4: "D" comes from "C"
      line 3: "C" comes from "B"
    """
}

table Word | text: Str {
  a        | "A"
  b        | "B"
  unknown  | "?"
  blank    | ""
  quote    | "\""
  number   | "2"
}

test "any rows are either all read or reported" (rows: List<(Word, Kind, Word, Word, Word?)>) {
  lines =
    rows.map(row => "{row.0.text},{row.1.name},{row.2.text},{row.3.text},{row.4?.text else ""}")
  records = parse(lines.join("\n")) catch mistake {
    expect 1 <= mistake.line <= rows.size
    return
  }

  expect records.spellings == rows.map(row => "{row.0.text}")
}
