import random
import ./models { Event, certain, chance, every_inheritance, full_table, grow, tangled }

fn kinship_text(origins: List<Origin>, a: Plant, b: Plant) -> Text {
  kinship(Pedigree(origins), a, b).text()
}

fn all_inbreeding(origins: List<Origin>) -> List<Text> {
  plants: List<Plant> = List.filled_by(origins.size, plant => Plant(plant))
  inbreeding(Pedigree(origins), plants).map(value => value.text())
}

test "the textbook's relatives" {
  family: List<Origin> = [
    :founder,
    :founder,
    :founder,
    :founder,
    :cross(0, 1),
    :cross(0, 1),
    :cross(0, 2),
    :cross(4, 2),
    :cross(5, 3),
  ]

  expect kinship_text(family, 0, 0) == "1/2"   // A founder and itself
  expect kinship_text(family, 0, 1) == "0"     // Two founders
  expect kinship_text(family, 0, 4) == "1/4"   // Parent and offspring
  expect kinship_text(family, 4, 5) == "1/4"   // Full siblings
  expect kinship_text(family, 4, 6) == "1/8"   // Half siblings
  expect kinship_text(family, 7, 8) == "1/16"  // First cousins
}

expect all_inbreeding([:founder, :selfing(0), :selfing(1), :selfing(2), :clone(3)])
  == ["0", "1/2", "3/4", "7/8", "7/8"]

expect all_inbreeding([:founder, :clone(0), :clone(1), :cross(1, 2), :cross(0, 0), :selfing(0)])
  == ["0", "0", "0", "1/2", "1/2", "1/2"]

test "a pure line or a doubled haploid is fully inbred, and so are its selfings and clones" {
  line: List<Origin> = [:founder, each(:pure, :doubled(0)), :selfing(1), :clone(2), :selfing(3)]
  expect all_inbreeding(line) == ["0", "1", "1", "1", "1"]
  expect kinship_text(line, each(1, 4), 1) == "1"
}

test "repeated crossing of full siblings gives Wright's series" {
  var origins: List<Origin> = [:founder, :founder]
  for generation in 0..6 {
    for _ in 0..2 { origins.push(:cross(2 * generation, 2 * generation + 1)) }
  }

  expect all_inbreeding(origins).chunks(2).map(pair => pair[0])
    == ["0", "0", "1/4", "3/8", "1/2", "19/32", "43/64"]
}

// The proofs would allow a table that kept everything, and so ran out of memory on a deep pedigree.
test "only the wanted numbers are left in the table" {
  tree = Pedigree([:founder, :selfing(0), :selfing(1), :clone(2), :cross(2, 3)])
  known = Table.filled(tree, [Pair.with_itself(1), Pair.with_itself(4)])
  expect known.rows.map(row => row.partners) == [[], [1], [], [], [4]]
}

test "every answer matches the model, in whatever order the plants are listed" (
  events: List<Event>,
  seed: u64,
) {
  origins = grow(events)
  outcomes = every_inheritance(origins)
  var rng = random.new(seed)
  (moved, number) = models.shuffled(edit rng, origins)
  tree = Pedigree(moved)

  for a, value in inbreeding(tree, number) {
    expect value.text() == models.counted_inbreeding(outcomes, a)
    with_all = kinship_with_all(tree, number[a])
    for b in 0..origins.size {
      counted = models.counted_kinship(outcomes, a, b)
      expect kinship(tree, number[a], number[b]).text() == counted
      expect with_all[number[b]].text() == counted
    }
  }
}

// This asks about a few plants of a tangled pedigree, and compares with a full table that skips and
// drops nothing.
test "a few questions about a larger pedigree match the full table" (seed: u64, picks: List<u8>) {
  var rng = random.new(seed)
  origins = tangled(edit rng, 30)
  expected = full_table(origins)
  plants: List<Plant> = picks.first_items(6).map(pick => Plant(pick) % origins.size)
  tree = Pedigree(origins, focus: :only(plants))
  for at, value in inbreeding(tree, plants) {
    a = plants[at]
    b = rng.below(origins.size)
    expect value.text() == chance(2 * expected[a][a] - certain, certain)
    expect kinship(tree, a, b).text() == chance(expected[a][b], certain)
  }
}

test "a plant's kinship with all the others is its row of the full table" (seed: u64) {
  var rng = random.new(seed)
  origins = tangled(edit rng, 30)
  plant = rng.below(origins.size)
  expect kinship_with_all(Pedigree(origins), plant).map(value => value.text())
    == full_table(origins)[plant].map(shared => chance(shared, certain))
}
