import random
import ./pedigree { Origin }

fn kinship_text(origins: List<Origin>, a: Plant, b: Plant) -> Text {
  kinship(Pedigree(origins), a, b).text()
}

fn all_inbreeding(origins: List<Origin>) -> List<Text> {
  plants: List<Plant> = List.filled_by(origins.size, plant => Plant(plant))
  inbreeding(Pedigree(origins), plants).map(value => value.text())
}

test "the textbook's relatives" {
  family: List<Origin> = [
    :founder,
    :founder,
    :founder,
    :founder,
    :cross(0, 1),
    :cross(0, 1),
    :cross(0, 2),
    :cross(4, 2),
    :cross(5, 3),
  ]

  expect kinship_text(family, 0, 0) == "1/2"   // A founder and itself
  expect kinship_text(family, 0, 1) == "0"     // Two founders
  expect kinship_text(family, 0, 4) == "1/4"   // Parent and offspring
  expect kinship_text(family, 4, 5) == "1/4"   // Full siblings
  expect kinship_text(family, 4, 6) == "1/8"   // Half siblings
  expect kinship_text(family, 7, 8) == "1/16"  // First cousins
}

expect all_inbreeding([:founder, :selfing(0), :selfing(1), :selfing(2), :clone(3)])
  == ["0", "1/2", "3/4", "7/8", "7/8"]

expect all_inbreeding([:founder, :clone(0), :clone(1), :cross(1, 2), :cross(0, 0), :selfing(0)])
  == ["0", "0", "0", "1/2", "1/2", "1/2"]

test "repeated crossing of full siblings gives Wright's series" {
  var origins: List<Origin> = [:founder, :founder]
  for generation in 0..6 {
    for _ in 0..2 { origins.push(:cross(2 * generation, 2 * generation + 1)) }
  }

  expect all_inbreeding(origins).chunks(2).map(pair => pair[0])
    == ["0", "0", "1/4", "3/8", "1/2", "19/32", "43/64"]
}

// ## A model that takes the spec at its word
// It doesn't use the recurrence. It labels the founders' gene copies, passes them down in every
// possible way, and counts how often two copies have the same label.

type Pick = Int where 0 <= it < 8
type Event = found | cross(Pick, Pick) | self_pollinate(Pick) | cut(Pick)

// Each plant comes from earlier ones. The model's work grows fourfold with each seedling, so any
// after the fifth become clones.
fn grow(events: [Event]) -> List<Origin> {
  var origins: List<Origin> = [:founder], seedlings = 0
  for event in events.first_items(8) {
    n = origins.size
    if event is :cross(_, _) | :self_pollinate(_) { seedlings += 1 }
    origins.push(match event {
      :found => :founder
      :cross(a, b) if seedlings <= 5 => :cross(a % n, b % n)
      :self_pollinate(a) if seedlings <= 5 => :selfing(a % n)
      :cut(a) | :cross(a, _) | :self_pollinate(a) => :clone(a % n)
    })
  }

  origins
}

// Returns each plant's two gene copies. Each bit of `coins` says which copy one parent passes on.
fn drop_genes(origins: [Origin], coins: Int) -> List<[Int; 2]> {
  var genes = List<[Int; 2]>(), left = coins
  for plant, origin in origins {
    genes.push(match origin {
      :founder => [2 * plant, 2 * plant + 1]
      :cross(a, b) => [genes[a][left % 2], genes[b][left / 2 % 2]]
      :selfing(a) => [genes[a][left % 2], genes[a][left / 2 % 2]]
      :clone(a) => genes[a]
    })

    if origin is :cross(_, _) | :selfing(_) { left /= 4 }
  }

  genes
}

fn every_inheritance(origins: [Origin]) -> List<List<[Int; 2]>> {
  seedlings = origins.count(origin => origin is :cross(_, _) | :selfing(_))
  List.filled_by(1 << (2 * seedlings), coins => drop_genes(origins, coins))
}

fn chance(hits: Int, total: Int) -> Text {
  common = hits.gcd(total)
  if hits == 0 { "0" } else { "{hits / common}/{total / common}" }
}

// Renumbers the plants, so that `plant` becomes `number[plant]`.
fn renumbered(origins: [Origin], number: [Plant]) -> List<Origin> {
  var moved = List<Origin>.filled(origins.size, :founder)
  for plant, origin in origins {
    moved[number[plant]] = match origin {
      :founder => :founder
      :cross(a, b) => :cross(number[a], number[b])
      :selfing(a) => :selfing(number[a])
      :clone(a) => :clone(number[a])
    }
  }

  moved
}

test "every answer matches the model, in whatever order the plants are listed" (
  events: List<Event>,
  seed: u64,
) {
  origins = grow(events)
  outcomes = every_inheritance(origins)
  var number: List<Plant> = List.filled_by(origins.size, plant => Plant(plant))
  var rng = random.new(seed)
  rng.shuffle(edit number)
  tree = Pedigree(renumbered(origins, number))

  for a, value in inbreeding(tree, number) {
    expect value.text()
      == chance(outcomes.count(genes => genes[a][0] == genes[a][1]), outcomes.size)
    for b in 0..origins.size {
      hits = outcomes.sum(genes => genes[a].sum(gene => genes[b].count(other => other == gene)))
      expect kinship(tree, number[a], number[b]).text() == chance(hits, 4 * outcomes.size)
    }
  }
}

// ## Larger pedigrees
// The proofs don't show that the plan keeps every pair that's read, so this asks about a few plants
// of a tangled pedigree, and compares with a full table that drops nothing.

fn tangled(edit rng: random.Rng, size: Size) -> List<Origin> {
  var origins: List<Origin> = [:founder]
  reach = 1 + rng.below(size)
  for n in 1..size {
    a = n - 1 - rng.below(min(n, reach))
    b = n - 1 - rng.below(min(n, reach))
    origins.push(match rng.below(8) {
      0 => :founder
      1 => :clone(a)
      2 | 3 => :selfing(a)
      else => :cross(a, b)
    })
  }

  origins
}

// The full table's unit. A path through 30 plants halves it fewer than 60 times, so it stays exact.
const certain = 1 << 60

fn full_table(origins: [Origin]) -> List<List<Int>> {
  var shared = List.filled(origins.size, List.filled(origins.size, 0))
  for plant, origin in origins {
    for other in 0..plant {
      shared[plant][other] = match origin {
        :founder => 0
        :cross(a, b) => (shared[a][other] + shared[b][other]) / 2
        :selfing(a) | :clone(a) => shared[a][other]
      }

      shared[other][plant] = shared[plant][other]
    }

    shared[plant][plant] = match origin {
      :founder => certain / 2
      :cross(a, b) => (certain + shared[a][b]) / 2
      :selfing(a) => (certain + shared[a][a]) / 2
      :clone(a) => shared[a][a]
    }
  }

  shared
}

test "a few questions about a larger pedigree match the full table" (seed: u64, picks: List<u8>) {
  var rng = random.new(seed)
  origins = tangled(edit rng, 30)
  expected = full_table(origins)
  tree = Pedigree(origins)
  plants: List<Plant> = picks.first_items(6).map(pick => Plant(pick) % origins.size)
  for at, value in inbreeding(tree, plants) {
    a = plants[at]
    b = rng.below(origins.size)
    expect value.text() == chance(2 * expected[a][a] - certain, certain)
    expect kinship(tree, a, b).text() == chance(expected[a][b], certain)
  }
}
