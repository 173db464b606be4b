// Chooses the order that plants are worked on in. Any order with sources first gives the same
// answers, but each plant may be paired with all that are in use: placed, with offspring still to
// place. Counting generations wouldn't keep those few, since lines can go at any pace.
//
// So the plants in use take turns, and each spends its turn on what its offspring are waiting for.
// If one line gets ahead of another, it leaves more plants waiting, and their turns bring the other
// one up. Nothing is placed until it's called for, so a new founder comes late, and isn't paired
// with the old line that it's brought into.
import graph { Graph }
import ./ancestry { Ancestry }
import ./pedigree { Plant }

// Lists the plants with each after its sources. No pairs are worked out for those that aren't
// `needed`, so they come last, and have no say in the order. A needed plant's sources are needed.
pub fn narrow_order(ancestry: Ancestry, needed: [Bool]) -> List<Plant> {
  var schedule = Schedule(ancestry, needed)
  for plant in ancestry.deepest_first {
    while needed[plant] and not schedule.is_placed[plant] {
      schedule.step_toward(plant)
      schedule.take_turns()
    }
  }

  var order = take schedule.order
  for plant in reverse ancestry.deepest_first {
    if not needed[plant] { order.push(plant) }
  }

  order
}

type Schedule {
  sources: read Graph,
  offspring: Graph,
  lines: List<List<Plant>>,  // In each, a plant comes from the next. Placed ones are removed.
  line_of: List<Size>,
  is_placed: List<Bool>,
  offspring_left: List<Size>,
  offspring_passed: List<Size>,  // This many of a plant's offspring, from the deepest, are placed.
  in_use: Int = 0,
  turns: Heap<Turn> = Heap(),
  round: Int = 0,
  order: List<Plant> = [],
}

// In each round, turns go in the order that they were booked.
type Turn { round: Int, booked_at: Int, plant: Plant }

Turn is Ordered

fn Schedule.new(ancestry: Ancestry, needed: [Bool]) -> Schedule {
  size = ancestry.deepest_first.size
  var lines = List<List<Plant>>(), line_of = List<Size>.filled(size, 0)
  var has_line = List.filled(size, false)
  for last in ancestry.deepest_first {
    if has_line[last] or not needed[last] { continue }
    var line = List<Plant>(), plant: Plant = last
    loop {
      line.push(plant)
      line_of[plant] = lines.size
      has_line[plant] = true
      plant =
        ancestry.sources.successors(plant).first_where(source => not has_line[source]) else break
    }

    lines.push(line)
  }

  offspring = needed_offspring(ancestry, needed)
  Schedule {
    sources: ancestry.sources,
    offspring,
    lines,
    line_of,
    is_placed: List.filled(size, false),
    offspring_left: List.filled_by(size, plant => offspring.successors(plant).size),
    offspring_passed: List.filled(size, 0),
  }
}

// Lists each plant's deepest offspring first. Of two that are as deep, the one with more
// generations below it goes first, since it's likely to be needed sooner.
fn needed_offspring(ancestry: Ancestry, needed: [Bool]) -> Graph {
  offspring = ancestry.sources.filter_edges((child, _) => needed[child]).reversed()
  var below = List.filled(ancestry.depth.size, 0)
  for plant in ancestry.deepest_first {
    for child in offspring.successors(plant) { below[plant] = max(below[plant], below[child] + 1) }
  }

  offspring.with_sorted_edges(
    (a, b) => (ancestry.depth[a], below[a]) > (ancestry.depth[b], below[b])
  )
}

// Goes on until no plant is in use.
fn Schedule.take_turns(edit self) {
  while @turns.pop((a, b) => a < b) is some(turn) {
    @round = turn.round
    goal = @deepest_offspring_left(turn.plant) else continue

    // The goal may be far off, so the turn also ends once it has put more plants in use.
    was_in_use = @in_use
    while not @is_placed[goal] and @in_use <= was_in_use { @step_toward(goal) }

    // A plant with many offspring sits out longer, or it would start all of their lines at once.
    @book(turn.plant, @offspring_left[turn.plant])
  }
}

fn Schedule.book(edit self, plant: Plant, rounds_ahead: Int) {
  if @offspring_left[plant] == 0 { return }
  @turns.push(Turn { round: @round + rounds_ahead, booked_at: @order.size, plant }, (a, b) => a < b)
}

// Places the goal or one of its ancestors, and then any plants that leave no more in use.
fn Schedule.step_toward(edit self, goal: Plant) {
  start = @order.size
  var due: List<Size> = [@first_ready(goal)]
  while due.pop() is some(plant) {
    if @is_placed[plant] { continue }
    @place(plant)
    for source in @sources.successors(plant) {
      if @deepest_offspring_left(source) is some(sibling) and @is_free(sibling) {
        due.push(sibling)
      }
    }

    for child in @offspring.successors(plant) {
      if @is_free(child) { due.push(child) }
    }
  }

  for at in start..@order.size { @book(@order[at], 1) }
}

fn Schedule.place(edit self, plant: Plant) {
  @order.push(plant)
  @is_placed[plant] = true
  _ = @lines[@line_of[plant]].pop()
  if @offspring_left[plant] > 0 { @in_use += 1 }
  for source in @sources.successors(plant) {
    @offspring_left[source] -= 1
    if @offspring_left[source] == 0 { @in_use -= 1 }
  }
}

// Returns the goal or an ancestor, which isn't placed though its sources are. This goes back a line
// at a time, since going a generation at a time would make a far goal slow.
fn Schedule.first_ready(self, goal: Plant) -> Plant {
  var wanted = goal
  loop {
    oldest =
      @lines[@line_of[wanted]].last() else panic("a plant stays in its line until it's placed")
    wanted = @unplaced_source(oldest) else return oldest
  }
}

// Whether the plant can be placed now, without adding to the number in use.
fn Schedule.is_free(self, plant: Plant) -> Bool {
  @unplaced_source(plant) is none
    and (@offspring_left[plant] == 0
      or @sources.successors(plant).any(source => @offspring_left[source] == 1))
}

fn Schedule.unplaced_source(self, plant: Plant) -> Plant? {
  try @sources.successors(plant).first_where(source => not @is_placed[source])
}

fn Schedule.deepest_offspring_left(edit self, plant: Plant) -> Plant? {
  loop {
    child = try @offspring.successors(plant).get(@offspring_passed[plant])
    if not @is_placed[child] { return child }
    @offspring_passed[plant] += 1
  }
}
