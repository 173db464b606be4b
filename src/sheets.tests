// Writes drawn pedigrees out as files, in all the ways that README.md and NOTES.md allow, and
// has slow models of what a file's entries mean.
import random
import ./models
import ./pedigree { Origin }

pub data Entry { name: Text, origin: Text, parents: List<Text>, count: Int = 1 }

// A file's text, and the line that each of its entries is on.
pub data Sheet { text: Text, lines: List<Int> }

// Names that differ only in case, that need quotes, or that look like something else.
const stems: List<Text> = ["p", "P", "Cox, red ", "the \"big\" ", "Süße ", "?", "-", "origin"]

pub fn name_of(plant: Int) -> Text { "{stems[plant % stems.size]}{plant / stems.size}" }

// A soft hyphen, a zero-width space and joiner, a word joiner, a variation selector, a
// byte-order mark and the three direction marks
const invisibles: List<Text> = [
  "\u{ad}",
  "\u{200b}",
  "\u{200d}",
  "\u{2060}",
  "\u{fe0f}",
  "\u{feff}",
  "\u{200e}",
  "\u{200f}",
  "\u{61c}",
]

const spaces: List<Text> = ["  ", "\u{a0}", "\u{202f}", "\u{3000}", " \u{200b} "]
const umlauts: List<Text> = ["u\u{308}", "u\u{200b}\u{308}"]

// Returns a spelling that a reader would take for `name`. It may be the same one.
pub fn lookalike(edit rng: random.Rng, name: Str) -> Text {
  var spelling = if rng.chance(0.1) { "\u{200b}" } else { "" }
  for c in name.chars {
    match c {
      ' ' if rng.chance(0.5) => spelling.add(spaces[rng.below(spaces.size)])
      'ü' if rng.chance(0.5) => spelling.add(umlauts[rng.below(umlauts.size)])
      else => spelling.push_char(c)
    }

    if rng.chance(0.1) { spelling.add(invisibles[rng.below(invisibles.size)]) }
  }

  spelling
}

// Spells each name and each parent afresh.
pub fn respell(edit rng: random.Rng, edit entries: List<Entry>) {
  for edit entry in entries {
    entry.name = lookalike(edit rng, entry.name)
    for edit parent in entry.parents { parent = lookalike(edit rng, parent) }
  }
}

fn describe(origin: Origin) -> (Text, List<Int>) {
  match origin {
    :founder => ("founder", [])
    :pure => ("pure", [])
    :cross(a, b) => ("cross", [a, b])
    :selfing(a) => ("selfing", [a])
    :doubled(a) => ("doubled", [a])
    :clone(a) => ("clone", [a])
  }
}

// A row whose parents are still numbers.
data Step { word: Text, sources: List<Int>, count: Int = 1 }

// Returns a step for each plant. If a plant's only offspring repeats its selfing or its cross, it
// may become a generation in that offspring's count, and then it has none.
fn steps_for(edit rng: random.Rng, origins: [Origin]) -> List<Step?> {
  uses = origins.flat_map(origin => describe(origin).1)
  var steps = List<Step?>()
  for origin in origins {
    (word, sources) = describe(origin)
    var step = Step { word, sources }
    if word == "cross" and rng.chance(0.3) { step.word = "backcross" }
    if (word == "cross" or word == "selfing")
        and describe(origins[sources[0]]).0 == word
        and uses.count(used => used == sources[0]) == 1
        and steps[sources[0]] is some(earlier)
        and earlier.sources[1..] == sources[1..]
        and rng.chance(0.8) {
      step = Step {
        word: if word == "cross" { "backcross" } else { word },
        sources: earlier.sources,
        count: earlier.count + 1,
      }

      steps[sources[0]] = none
    }

    steps.push(step)
  }

  steps
}

// Returns each listed plant with its entry, in a random order. A founder that's named just once as
// a parent may become a `?`. Another may be written as coming from unknown plants, which leaves it
// unrelated and not inbred only if no two `?` are the same plant.
pub fn entries_for(edit rng: random.Rng, origins: [Origin]) -> List<(Int, Entry)> {
  steps = steps_for(edit rng, origins)
  uses = steps.filter_map(step => step).flat_map(step => step.sources)
  var is_unknown = List<Bool>()
  for plant, origin in origins {
    is_unknown.push(
      origin is :founder and uses.count(used => used == plant) == 1 and rng.chance(0.7)
    )
  }

  var listed = List<(Int, Entry)>()
  for plant, origin in origins {
    if is_unknown[plant] { continue }
    step = steps[plant] else continue
    name = name_of(plant)
    parents: List<Text> =
      step.sources.map(source => if is_unknown[source] { "?" } else { name_of(source) })
    listed.push(
      (
        plant,
        match (origin, rng.below(3)) {
          (:founder, 0) => Entry { name, origin: "cross", parents: ["?", "?"] }
          (:founder, 1) => Entry { name, origin: "clone", parents: ["?"] }
          else => Entry { name, origin: step.word, parents, count: step.count }
        },
      )
    )
  }

  rng.shuffle(edit listed)
  listed
}

pub fn drawn_entries(edit rng: random.Rng) -> List<Entry> {
  size = Size(1 + rng.below(20))
  origins = models.tangled(edit rng, size)
  entries_for(edit rng, origins).map(((_, entry)) => entry)
}

test "drawn files have counts of both kinds, and unknown recurrent parents" {
  var rng = random.new(1), counted = List<Entry>()
  for _ in 0..500 {
    counted.append(drawn_entries(edit rng).filter(entry => entry.count > 2))
  }

  expect counted.any(entry => entry.origin == "selfing")
  expect counted.any(entry => entry.origin == "backcross" and entry.parents[1] != "?")
  expect counted.any(entry => entry.origin == "backcross" and entry.parents[1] == "?")
}

fn cell(edit rng: random.Rng, text: Str) -> Text {
  is_quoted = text.has(',') or text.has('"') or rng.chance(0.2)
  written: Text = if is_quoted { "\"{text.replace("\"", "\"\"")}\"" } else { text }
  "{" ".repeat(rng.below(2))}{written}{" ".repeat(rng.below(2))}"
}

pub fn write(edit rng: random.Rng, entries: [Entry]) -> Sheet {
  var rows = List<Text>(), lines = List<Int>()
  if rng.chance(0.5) { rows.push("Plant,Origin,Mother,Father") }
  for entry in entries {
    while rng.chance(0.2) { rows.push(",".repeat(rng.below(4))) }
    origin = if rng.chance(0.2) { entry.origin.upper_ascii() } else { entry.origin }
    var cells: List<Text> = [cell(edit rng, entry.name), cell(edit rng, origin)]
    for parent in entry.parents { cells.push(cell(edit rng, parent)) }
    if entry.count > 1 or (entry.origin is "selfing" | "backcross" and rng.chance(0.3)) {
      cells.grow_to(4, "")
      cells.push(cell(edit rng, "{entry.count}"))
    }

    rows.push(cells.join(",") + ",".repeat(rng.below(3)))
    lines.push(rows.size)
  }

  if rng.chance(0.5) { rows.push("") }
  Sheet { text: rows.join(if rng.chance(0.5) { "\r\n" } else { "\n" }), lines }
}

// ## Slow models

// Gives each generation within a count a row of its own, and an unknown recurrent parent one too.
pub fn written_out(entries: [Entry]) -> List<Entry> {
  var written = List<Entry>()
  for entry in entries {
    var parents = copy entry.parents
    if entry.origin == "backcross" and parents[1] == "?" {
      parents[1] = "{entry.name} recurrent"
      written.push(Entry { name: parents[1], origin: "founder", parents: [] })
    }

    origin: Text = if entry.origin == "backcross" { "cross" } else { entry.origin }
    for generation in 1..entry.count {
      name = "{entry.name} generation {generation}"
      written.push(Entry { name, origin, parents })
      parents[0] = name
    }

    written.push(Entry { name: entry.name, origin, parents })
  }

  written
}

// Strikes out the plants that have no parent left, again and again. Only a loop outlasts that.
pub fn has_loop(entries: [Entry]) -> Bool {
  var left = copy entries
  for _ in entries {
    names = left.map(entry => entry.name)
    left.retain(entry => entry.parents.any(parent => names.has(parent)))
  }

  not left.is_empty()
}
