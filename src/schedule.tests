// A Pedigree's order is the schedule's, and a good one leaves the plan few pairs to work out.
import random
import ./models
import ./pedigree { Origin, Pedigree }
import ./plan { Pair, rows_for }

expect Pedigree([]).order == []
expect Pedigree([:cross(1, 2), :selfing(2), :founder]).order == [2, 1, 0]

test "a founder comes no earlier than its offspring need" {
  expect Pedigree([:founder, :founder, :selfing(1), :selfing(2), :cross(0, 3)]).order
    == [1, 2, 3, 0, 4]
}

// ## Deep, narrow pedigrees

// How a line gets its next generation
type Method = intercross | overlap | backcross | outcross | restart

type Line { plants: List<Plant>, method: Method = :intercross, pace: Int = 1, recurrent: Plant = 0 }

fn add(edit origins: List<Origin>, origin: Origin) -> Plant {
  origins.push(origin)
  origins.size - 1
}

fn Line.advance(edit self, edit rng: random.Rng, edit origins: List<Origin>, step: Int) {
  if @method is :restart and step == 0 {
    @plants = @plants.map(_ => add(edit origins, :cross(0, 1)))
  }

  if @method is :intercross | :restart {
    parents = copy @plants
    @plants =
      parents.map(parent => add(edit origins, :cross(parent, parents[rng.below(parents.size)])))
    return
  }

  mate = match @method {
    :backcross => @recurrent
    :outcross => add(edit origins, :founder)
    else => @plants[@plants.size - 1]
  }

  @plants.push(add(edit origins, :cross(@plants[0], mate)))
  _ = @plants.remove(0)
}

// A few lines of a few plants each, listed as they were bred. In each era, every line has its own
// method and pace, or rests, and some are crossed into others or only test-crossed with them.
fn narrow(edit rng: random.Rng, size: Size) -> List<Origin> {
  var origins: List<Origin> = [:founder, :founder], old_plants: List<Plant> = [0]
  var lines = List.filled_by(2 + rng.below(3), _ => Line {
    plants: List.filled_by(1 + rng.below(3), _ => add(edit origins, :cross(0, 1))),
  })

  eras = 1 + rng.below(3)
  for era in 1..=eras {
    for edit line in lines {
      line.method = Method.all[rng.below(Method.all.size)]
      line.pace = [0, 1, 1, 1, 2, 5, 20][rng.below(7)]
      line.recurrent = old_plants[rng.below(old_plants.size)]
    }

    lines[0].pace = max(lines[0].pace, 1)
    rng.shuffle(edit lines)
    links = List.filled_by(
      rng.below(4),
      _ => (rng.below(lines.size), rng.below(lines.size), rng.chance(0.5)),
    )
    while origins.size < size * era / eras {
      for edit line in lines {
        for step in 0..line.pace { line.advance(edit rng, edit origins, step) }
      }

      for (to, from, is_kept) in links {
        seedling = add(edit origins, :cross(lines[to].plants[0], lines[from].plants[0]))
        if is_kept { lines[to].plants[0] = seedling }
      }
    }

    old_plants.push(lines[0].plants[0])
  }

  // Some old plants are brought back at the very end.
  for plant in old_plants {
    if rng.chance(0.3) {
      origins.push(:cross(plant, lines[rng.below(lines.size)].plants[0]))
    }
  }

  origins
}

// The most plants that are ever waiting for offspring at once, if they're bred as they're listed.
fn most_in_use(origins: [Origin]) -> Int {
  var in_use = Set<Plant>(), most = 0
  for plant, origin in reverse origins {
    _ = in_use.swap_remove(plant)
    in_use.extend(origin.sources())
    most = max(most, in_use.size)
  }

  most
}

// Plans for the inbreeding of the first `asked` plants, once they've all been shuffled.
fn pairs_planned(edit rng: random.Rng, origins: [Origin], asked: Size) -> Int {
  (moved, number) = models.shuffled(edit rng, origins)
  tree = Pedigree(moved, :only(number[..asked]))
  rows = rows_for(tree, number[..asked].map(plant => Pair.with_itself(plant)))
  rows.sum(row => row.partners.size)
}

test "the work on a narrow pedigree is in proportion to its size, however it's listed" (seed: u64) {
  var rng = random.new(seed)
  origins = narrow(edit rng, 2_000)
  limit = 2 * origins.size * (most_in_use(origins) + 1)
  expect pairs_planned(edit rng, origins, origins.size) <= limit
}

test "a narrow pedigree stays cheap to ask about, whatever else is bred from it" (seed: u64) {
  var rng = random.new(seed)
  var origins = narrow(edit rng, 2_000)
  asked = origins.size
  limit = 2 * asked * (most_in_use(origins) + 1)
  tester = if rng.chance(0.5) { some(asked - 1) } else { none }
  for plant in 0..asked { origins.push(:cross(plant, tester else rng.below(asked))) }
  expect pairs_planned(edit rng, origins, asked) <= limit
}
