// Runs the real main on drawn pedigrees that are written as files, with and without mistakes.
import random
import server/scenarios { CommandResult, run_command }
import ./main { printed, refused, with_tool }
import ./models { Event, certain, chance }
import ./pedigree { Origin }
import ./sheets { Entry, drawn_entries, has_loop, written_out }

// Checks every plant's inbreeding and a few kinships, for the pedigree in a shuffled file.
fn expect_answers(
  edit rng: random.Rng,
  origins: [Origin],
  inbreeding: fn(Int) -> Text,
  kinship: fn(Int, Int) -> Text,
) {
  listed = sheets.entries_for(edit rng, origins)
  input = sheets.write(edit rng, listed.map(((_, entry)) => entry)).text
  lines = listed.map(((plant, entry)) => "{entry.name}\t{inbreeding(plant)}\n")
  expect run_command("inbreeding -", input) == printed(lines.join(""))

  for _ in 0..3 {
    first = rng.below(listed.size)
    second = rng.below(listed.size)
    names = "'{listed[first].1.name}' '{listed[second].1.name}'"
    expect run_command("inbreeding - -- {names}", input) == printed(lines[first] + lines[second])
    expect run_command("kinship - -- {names}", input)
      == printed("{kinship(listed[first].0, listed[second].0)}\n")
  }
}

test "a small file's answers match a count of its inheritances" (events: List<Event>, seed: u64)
    with scenarios {
  origins = models.grow(events)
  outcomes = models.every_inheritance(origins)
  with_tool(() => {
    var rng = random.new(seed)
    expect_answers(
      edit rng,
      origins,
      plant => models.counted_inbreeding(outcomes, plant),
      (a, b) => models.counted_kinship(outcomes, a, b),
    )
  })
}

test "a larger file's answers match the full table" (seed: u64) with scenarios {
  with_tool(() => {
    var rng = random.new(seed)
    origins = models.tangled(edit rng, 30)
    shared = models.full_table(origins)
    expect_answers(
      edit rng,
      origins,
      plant => chance(2 * shared[plant][plant] - certain, certain),
      (a, b) => chance(shared[a][b], certain),
    )
  })
}

test "a file's mates are the lowest in the plant's row of the full table" (seed: u64)
    with scenarios {
  with_tool(() => {
    var rng = random.new(seed)
    origins = models.tangled(edit rng, 30)
    listed = sheets.entries_for(edit rng, origins)
    input = sheets.write(edit rng, listed.map(((_, entry)) => entry)).text
    (plant, own) = listed[rng.below(listed.size)]
    shared = models.full_table(origins)[plant]
    ranked = listed.map(((other, entry)) => (shared[other], entry.name)).sorted()

    // These may repeat, in another spelling, and may have the plant itself.
    drawn = List.filled_by(1 + rng.below(12), _ => listed[rng.below(listed.size)].1.name)
    for named in [drawn, []] {
      top = 1 + rng.below(listed.size)
      lines = ranked
        .filter(((_, name)) => name != own.name and (named.is_empty() or named.has(name)))
        .map(((kinship, name)) => "{name}\t{chance(kinship, certain)}\n")
      asked = named.map(name => "'{sheets.lookalike(edit rng, name)}'").join(" ")
      expect run_command("mates - --top {top} -- '{own.name}' {asked}", input)
        == printed(lines.first_items(top).join(""))
    }
  })
}

test "counts of up to 100 give the numbers that their generations would, written out" (seed: u64)
    with scenarios {
  with_tool(() => {
    var rng = random.new(seed)
    var entries = drawn_entries(edit rng)
    for edit entry in entries {
      if entry.origin is "selfing" | "backcross" and rng.chance(0.3) {
        entry.count = 1 + rng.below(100)
      }
    }

    short = sheets.write(edit rng, entries).text
    long = sheets.write(edit rng, written_out(entries)).text
    names = entries.map(entry => "'{entry.name}'")
    expected = run_command("inbreeding - -- {names.join(" ")}", input: long)
    expect expected.exit_code == 0 and run_command("inbreeding -", input: short) == expected

    kinship = "kinship - -- {names[rng.below(names.size)]} {names[rng.below(names.size)]}"
    expect run_command(kinship, input: short) == run_command(kinship, input: long)

    ranking = "mates - -- {names[rng.below(names.size)]}"
    expect run_command(ranking, input: short)
      == run_command("{ranking} {names.join(" ")}", input: long)
  })
}

// Each command has to refuse, whichever plant it's asked about.
fn expect_mistake(sheet: sheets.Sheet, asked: Str, line: Int, message: Str) {
  expected = refused(1, "standard input:{line}: {message}")
  expect run_command("inbreeding -", input: sheet.text) == expected
  expect run_command("kinship - -- '{asked}' '{asked}'", input: sheet.text) == expected
  expect run_command("mates - -- '{asked}'", input: sheet.text) == expected
}

test "a plant that's listed twice is reported, wherever its rows are" (seed: u64) with scenarios {
  with_tool(() => {
    var rng = random.new(seed)
    var entries = drawn_entries(edit rng)
    name = copy entries[rng.below(entries.size)].name
    repeat = Entry { ..entries[rng.below(entries.size)], name }
    entries.insert(rng.below(entries.size + 1), repeat)
    first = entries.find_where(entry => entry.name == name) else panic("it's listed")
    second = entries.find_last_where(entry => entry.name == name) else panic("it's listed")

    sheet = sheets.write(edit rng, entries)
    message = "\"{name}\" is already listed on line {sheet.lines[first]}"
    expect_mistake(sheet, entries[0].name, sheet.lines[second], message)
  })
}

// The two files may have a repeat or a loop, and their entries are on the same lines.
test "spellings that look the same get the same numbers, or the same message" (seed: u64)
    with scenarios {
  with_tool(() => {
    var rng = random.new(seed)
    var entries = drawn_entries(edit rng)
    names = entries.map(entry => entry.name)
    (first, second) = (names[rng.below(names.size)], names[rng.below(names.size)])
    match rng.below(4) {
      0 => entries.push(Entry { name: first, origin: "founder", parents: [] })
      1 => entries[0] = Entry { name: names[0], origin: "selfing", parents: [first] }
      else => {}
    }

    var respelled = copy entries
    sheets.respell(edit rng, edit respelled)
    var layout = random.new(seed), same_layout = random.new(seed)
    plain = sheets.write(edit layout, entries).text
    odd = sheets.write(edit same_layout, respelled).text
    asked = "'{sheets.lookalike(edit rng, first)}' '{sheets.lookalike(edit rng, second)}'"
    expect run_command("kinship - -- {asked}", input: odd)
      == run_command("kinship - -- '{first}' '{second}'", input: plain)

    // Each answer is printed beside the spelling in its plant's own row.
    all = run_command("inbreeding -", input: plain)
    lines = all.stdout.lines()
    stdout = List.filled_by(lines.size, at => {
      "{respelled[at].name}{lines[at].trim_prefix(names[at])}\n"
    })

    expect run_command("inbreeding -", input: odd)
      == CommandResult { ..all, stdout: stdout.join("") }
  })
}

test "a misspelled parent is reported, wherever it is" (seed: u64) with scenarios {
  with_tool(() => {
    var rng = random.new(seed)
    var entries = drawn_entries(edit rng)
    at = rng.below(entries.size)
    if entries[at].parents.is_empty() { return }
    slot = rng.below(entries[at].parents.size)
    typo = "{entries[at].parents[slot]}?"
    entries[at].parents[slot] = typo

    sheet = sheets.write(edit rng, entries)
    message = "\"{typo}\" isn't listed (give it a row, or write ? if it's unknown)"
    expect_mistake(sheet, entries[0].name, sheet.lines[at], message)
  })
}

// Follows the message's line numbers through the file, and works out from them what it has to say.
fn expect_real_loop(entries: [Entry], sheet: sheets.Sheet, result: CommandResult) {
  steps = result.stderr.lines()[1..].map(step => {
    line = step.trim_prefix("  line ").cut(':').0.to_int() else panic("no line in {step}")
    sheet.lines.find(line) else panic("no plant is on line {line}")
  })

  expect Set.of(steps).size == steps.size
  first = steps[0]
  var message =
    "standard input:{sheet.lines[first]}: \"{entries[first].name}\" is its own ancestor:"
  for at, step in steps {
    parent = entries[steps.get(at + 1) else first].name
    expect entries[step].parents.has(parent)
    message.add("\n  line {sheet.lines[step]}: \"{entries[step].name}\" comes from \"{parent}\"")
  }

  expect result == refused(1, message)
}

test "a file with swapped parents is rejected just if it has a loop, and that loop is shown" (
  seed: u64,
) with scenarios {
  with_tool(() => {
    var rng = random.new(seed)
    var entries = drawn_entries(edit rng)
    names = entries.map(entry => entry.name)
    for edit entry in entries {
      for edit parent in entry.parents {
        if rng.chance(0.15) { parent = names[rng.below(names.size)] }
      }
    }

    sheet = sheets.write(edit rng, entries)
    result = run_command("inbreeding -", input: sheet.text)
    if has_loop(entries) {
      expect_real_loop(entries, sheet, result)
      expect run_command("kinship - -- '{names[0]}' '{names[0]}'", input: sheet.text) == result
      expect run_command("mates - -- '{names[0]}'", input: sheet.text) == result
    } else {
      expect result.exit_code == 0 and result.stdout.lines().size == entries.size
    }
  })
}
