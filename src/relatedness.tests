import random
import ./pedigree { Origin }

fn kinship_text(origins: List<Origin>, a: Plant, b: Plant) -> Text {
  kinship(Pedigree(origins), a, b).text()
}

fn all_inbreeding(origins: List<Origin>) -> List<Text> {
  plants: List<Plant> = List.filled_by(origins.size, plant => Plant(plant))
  inbreeding(Pedigree(origins), plants).map(value => value.text())
}

test "the textbook's relatives" {
  family: List<Origin> = [
    :founder,
    :founder,
    :founder,
    :founder,
    :cross(0, 1),
    :cross(0, 1),
    :cross(0, 2),
    :cross(4, 2),
    :cross(5, 3),
  ]

  expect kinship_text(family, 0, 0) == "1/2"   // A founder and itself
  expect kinship_text(family, 0, 1) == "0"     // Two founders
  expect kinship_text(family, 0, 4) == "1/4"   // Parent and offspring
  expect kinship_text(family, 4, 5) == "1/4"   // Full siblings
  expect kinship_text(family, 4, 6) == "1/8"   // Half siblings
  expect kinship_text(family, 7, 8) == "1/16"  // First cousins
}

expect all_inbreeding([:founder, :selfing(0), :selfing(1), :selfing(2), :clone(3)])
  == ["0", "1/2", "3/4", "7/8", "7/8"]

expect all_inbreeding([:founder, :clone(0), :clone(1), :cross(1, 2), :cross(0, 0), :selfing(0)])
  == ["0", "0", "0", "1/2", "1/2", "1/2"]

test "repeated crossing of full siblings gives Wright's series" {
  var origins: List<Origin> = [:founder, :founder]
  for generation in 0..6 {
    for _ in 0..2 { origins.push(:cross(2 * generation, 2 * generation + 1)) }
  }

  expect all_inbreeding(origins).chunks(2).map(pair => pair[0])
    == ["0", "0", "1/4", "3/8", "1/2", "19/32", "43/64"]
}

// ## A model that takes the spec at its word
// It doesn't use the recurrence. It labels the founders' gene copies, passes them down in every
// possible way, and counts how often two copies have the same label.

type Pick = Int where 0 <= it < 8
type Event = found | cross(Pick, Pick) | self_pollinate(Pick) | cut(Pick)

// Each plant comes from earlier ones. The model's work grows fourfold with each seedling, so any
// after the fifth become clones.
fn grow(events: [Event]) -> List<Origin> {
  var origins: List<Origin> = [:founder], seedlings = 0
  for event in events.first_items(8) {
    n = origins.size
    if event is :cross(_, _) | :self_pollinate(_) { seedlings += 1 }
    origins.push(match event {
      :found => :founder
      :cross(a, b) if seedlings <= 5 => :cross(a % n, b % n)
      :self_pollinate(a) if seedlings <= 5 => :selfing(a % n)
      :cut(a) | :cross(a, _) | :self_pollinate(a) => :clone(a % n)
    })
  }

  origins
}

// Returns each plant's two gene copies. Each bit of `coins` says which copy one parent passes on.
fn drop_genes(origins: [Origin], coins: Int) -> List<[Int; 2]> {
  var genes = List<[Int; 2]>(), left = coins
  for plant, origin in origins {
    genes.push(match origin {
      :founder => [2 * plant, 2 * plant + 1]
      :cross(a, b) => [genes[a][left % 2], genes[b][left / 2 % 2]]
      :selfing(a) => [genes[a][left % 2], genes[a][left / 2 % 2]]
      :clone(a) => genes[a]
    })

    if origin is :cross(_, _) | :selfing(_) { left /= 4 }
  }

  genes
}

fn every_inheritance(origins: [Origin]) -> List<List<[Int; 2]>> {
  seedlings = origins.count(origin => origin is :cross(_, _) | :selfing(_))
  List.filled_by(1 << (2 * seedlings), coins => drop_genes(origins, coins))
}

fn chance(hits: Int, total: Int) -> Text {
  common = hits.gcd(total)
  if hits == 0 { "0" } else { "{hits / common}/{total / common}" }
}

// Renumbers the plants, so that `plant` becomes `number[plant]`.
fn renumbered(origins: [Origin], number: [Plant]) -> List<Origin> {
  var moved = List<Origin>.filled(origins.size, :founder)
  for plant, origin in origins {
    moved[number[plant]] = match origin {
      :founder => :founder
      :cross(a, b) => :cross(number[a], number[b])
      :selfing(a) => :selfing(number[a])
      :clone(a) => :clone(number[a])
    }
  }

  moved
}

test "every answer matches the model, in whatever order the plants are listed" (
  events: List<Event>,
  seed: u64,
) {
  origins = grow(events)
  outcomes = every_inheritance(origins)
  var number: List<Plant> = List.filled_by(origins.size, plant => Plant(plant))
  var rng = random.new(seed)
  rng.shuffle(edit number)
  tree = Pedigree(renumbered(origins, number))

  for a, value in inbreeding(tree, number) {
    expect value.text()
      == chance(outcomes.count(genes => genes[a][0] == genes[a][1]), outcomes.size)
    for b in 0..origins.size {
      hits = outcomes.sum(genes => genes[a].sum(gene => genes[b].count(other => other == gene)))
      expect kinship(tree, number[a], number[b]).text() == chance(hits, 4 * outcomes.size)
    }
  }
}
