// Drawn pedigrees, and slow models of their answers, which several files of tests share.
import random
import ./pedigree { Origin, Plant }

// ## A model that takes the spec at its word
// It doesn't use the recurrence. It labels the founders' gene copies, passes them down in every
// possible way, and counts how often two copies have the same label.

pub type Pick = Int where 0 <= it < 8

pub type Event =
  | found
  | found_pure
  | cross(Pick, Pick)
  | self_pollinate(Pick)
  | double(Pick)
  | cut(Pick)
  | carry_on

// Each plant comes from earlier ones. The model's work grows fourfold with each seedling or
// doubled haploid, so any after the fifth become clones.
pub fn grow(events: [Event]) -> List<Origin> {
  var origins: List<Origin> = [:founder], seedlings = 0
  for event in events.first_items(8) {
    n = origins.size
    if event is :cross(_, _) | :self_pollinate(_) | :double(_) | :carry_on { seedlings += 1 }
    origins.push(match event {
      :found => :founder
      :found_pure => :pure
      :cross(a, b) if seedlings <= 5 => :cross(a % n, b % n)
      :self_pollinate(a) if seedlings <= 5 => :selfing(a % n)
      :double(a) if seedlings <= 5 => :doubled(a % n)
      :carry_on if seedlings <= 5 => next_generation(origins)
      :carry_on => :clone(n - 1)
      :cut(a) | :cross(a, _) | :self_pollinate(a) | :double(a) => :clone(a % n)
    })
  }

  origins
}

// Backcrosses the newest plant if it's a cross, and otherwise selfs it, as a row with a count
// would.
fn next_generation(origins: [Origin]) -> Origin {
  newest = origins.size - 1
  if origins[newest] is :cross(_, recurrent) { :cross(newest, recurrent) } else { :selfing(newest) }
}

// Returns each plant's two gene copies. Each bit of `coins` says which copy one parent passes on.
fn drop_genes(origins: [Origin], coins: Int) -> List<[Int; 2]> {
  var genes = List<[Int; 2]>(), left = coins
  for plant, origin in origins {
    genes.push(match origin {
      :founder => [2 * plant, 2 * plant + 1]
      :pure => [2 * plant, 2 * plant]
      :cross(a, b) => [genes[a][left % 2], genes[b][left / 2 % 2]]
      :selfing(a) => [genes[a][left % 2], genes[a][left / 2 % 2]]
      :doubled(a) => [genes[a][left % 2], genes[a][left % 2]]
      :clone(a) => genes[a]
    })

    if origin is :cross(_, _) | :selfing(_) | :doubled(_) { left /= 4 }
  }

  genes
}

pub fn every_inheritance(origins: [Origin]) -> List<List<[Int; 2]>> {
  seedlings = origins.count(origin => origin is :cross(_, _) | :selfing(_) | :doubled(_))
  List.filled_by(1 << (2 * seedlings), coins => drop_genes(origins, coins))
}

pub fn chance(hits: Int, total: Int) -> Text {
  common = hits.gcd(total)
  if common == total { "{hits / total}" } else { "{hits / common}/{total / common}" }
}

pub fn counted_inbreeding(outcomes: [List<[Int; 2]>], plant: Int) -> Text {
  chance(outcomes.count(genes => genes[plant][0] == genes[plant][1]), outcomes.size)
}

pub fn counted_kinship(outcomes: [List<[Int; 2]>], a: Int, b: Int) -> Text {
  hits = outcomes.sum(genes => genes[a].sum(gene => genes[b].count(other => other == gene)))
  chance(hits, 4 * outcomes.size)
}

// Lists the plants in a random order, and also returns each one's new number.
pub fn shuffled(edit rng: random.Rng, origins: [Origin]) -> (List<Origin>, List<Plant>) {
  var number: List<Plant> = List.filled_by(origins.size, plant => Plant(plant))
  rng.shuffle(edit number)
  var moved = List<Origin>.filled(origins.size, :founder)
  for plant, origin in origins {
    moved[number[plant]] = match origin {
      :founder => :founder
      :pure => :pure
      :cross(a, b) => :cross(number[a], number[b])
      :selfing(a) => :selfing(number[a])
      :doubled(a) => :doubled(number[a])
      :clone(a) => :clone(number[a])
    }
  }

  (moved, number)
}

// ## Larger pedigrees

pub fn tangled(edit rng: random.Rng, size: Size) -> List<Origin> {
  var origins: List<Origin> = [:founder]
  reach = 1 + rng.below(size)
  while origins.size < size {
    n = origins.size
    a = n - 1 - rng.below(min(n, reach))
    b = n - 1 - rng.below(min(n, reach))
    origins.push(match rng.below(11) {
      0 => :founder
      1 => :clone(a)
      2 | 3 => :selfing(a)
      4 => :pure
      5 => :doubled(a)
      6 => :cross(a, n - 1)
      else => :cross(a, b)
    })

    // Some lines are carried on, and some of those are backcrossed to a founder of their own.
    if rng.chance(0.2) {
      if origins[n] is :founder { origins.push(:cross(a, n)) }
      for _ in 0..=rng.below(3) { origins.push(next_generation(origins)) }
    }
  }

  origins.truncate(size)
  origins
}

// The full table's unit. A path through 30 plants halves it fewer than 60 times, so it stays exact.
pub const certain = 1 << 60

pub fn full_table(origins: [Origin]) -> List<List<Int>> {
  var shared = List.filled(origins.size, List.filled(origins.size, 0))
  for plant, origin in origins {
    for other in 0..plant {
      shared[plant][other] = match origin {
        :founder | :pure => 0
        :cross(a, b) => (shared[a][other] + shared[b][other]) / 2
        :selfing(a) | :doubled(a) | :clone(a) => shared[a][other]
      }

      shared[other][plant] = shared[plant][other]
    }

    shared[plant][plant] = match origin {
      :founder => certain / 2
      :pure | :doubled(_) => certain
      :cross(a, b) => (certain + shared[a][b]) / 2
      :selfing(a) => (certain + shared[a][a]) / 2
      :clone(a) => shared[a][a]
    }
  }

  shared
}
