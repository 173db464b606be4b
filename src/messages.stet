// Words the mistakes that lie between rows: a repeated name, an unlisted parent and a loop.
part of records

fn repeat_mistake(row: Row, first: Row) -> Mistake {
  Mistake { line: row.line, message: "\"{row.name}\" is already listed on line {first.line}" }
}

fn unlisted_mistake(row: Row, name: Name) -> Mistake {
  Mistake {
    line: row.line,
    message: "\"{name}\" isn't listed (give it a row, or write {unknown_parent} if it's unknown)",
  }
}

// Leaves out the generations within a count, so that each row is one step of the loop.
fn listed_only(rows: [Row], plants: [Plant]) -> List<Plant> {
  plants.filter(plant => plant < rows.size)
}

fn loop_mistake(rows: [Row], plants: [Plant]) -> Mistake {
  proved require is_loop_of_rows(rows, plants)
  claim shows_loop(rows, plants, result)

  first = rows[plants[0]]
  var message = "\"{first.name}\" is its own ancestor:"
  for at, plant in plants {
    invariant message == loop_text(rows, plants, at)

    row = rows[plant]
    source = rows[plants[(at + 1) % plants.size]]
    message.add("\n  line {row.line}: \"{row.name}\" comes from \"{source.name}\"")
  }

  Mistake { line: first.line, message }
}
