// Chooses the order that plants are worked on in. Any order with sources first gives the same
// answers, but each plant may be paired with all that are in use: placed, with offspring still to
// place. Counting generations wouldn't keep those few, since lines can go at any pace.
//
// So the plants in use take turns, and each spends its turn on what its offspring are waiting for.
// If one line gets ahead of another, it leaves more plants waiting, and their turns bring the other
// one up. Nothing is placed until it's called for, so a new founder comes late, and isn't paired
// with the old line that it's brought into.
import graph { Graph }
import ./ancestry { Ancestry }
import ./pedigree { Plant }

// Lists the plants with each after its sources. No pairs are worked out for those that aren't
// `needed`, so they come last, and have no say in the order. A needed plant's sources are needed.
pub fn narrow_order(ancestry: Ancestry, needed: [Bool]) -> List<Plant> {
  var schedule = Schedule(ancestry, needed)
  for plant in ancestry.deepest_first {
    while needed[plant] and not schedule.is_placed[plant] {
      schedule.step_toward(plant)
      schedule.take_turns()
    }
  }

  var order = take schedule.order
  for plant in reverse ancestry.deepest_first {
    if not needed[plant] { order.push(plant) }
  }

  order
}

type Schedule {
  sources: read Graph,
  offspring: Graph,  // Each plant's needed offspring, with the deepest first
  chains: Chains,
  is_placed: List<Bool>,
  waiting: List<Size>,       // How many of each plant's offspring aren't placed yet
  search_start: List<Size>,  // Where `deepest_waiting` goes on from, in each plant's offspring
  in_use: Int = 0,           // How many placed plants have offspring waiting
  turns: Heap<Turn> = Heap(),
  round: Int = 0,
  order: List<Plant> = [],
}

// In each round, turns go in the order that they were booked.
type Turn { round: Int, booked_at: Int, plant: Plant }

Turn is Ordered

fn Schedule.new(ancestry: Ancestry, needed: [Bool]) -> Schedule {
  size = ancestry.deepest_first.size
  offspring = needed_offspring(ancestry, needed)
  Schedule {
    sources: ancestry.sources,
    offspring,
    chains: Chains(ancestry, needed),
    is_placed: List.filled(size, false),
    waiting: List.filled_by(size, plant => offspring.successors(plant).size),
    search_start: List.filled(size, 0),
  }
}

// Lists each plant's deepest offspring first. Of two that are as deep, the one with more
// generations below it goes first, since it's likely to be needed sooner.
fn needed_offspring(ancestry: Ancestry, needed: [Bool]) -> Graph {
  offspring = ancestry.sources.filter_edges((child, _) => needed[child]).reversed()
  var below = List.filled(ancestry.depth.size, 0)
  for plant in ancestry.deepest_first {
    for child in offspring.successors(plant) { below[plant] = max(below[plant], below[child] + 1) }
  }

  offspring.with_sorted_edges(
    (a, b) => (ancestry.depth[a], below[a]) > (ancestry.depth[b], below[b])
  )
}

// Gives the plants in use their turns, until none is left in use.
fn Schedule.take_turns(edit self) {
  while @turns.pop((a, b) => a < b) is some(turn) {
    @round = turn.round
    goal = @deepest_waiting(turn.plant) else continue

    // The goal may be far off, so the turn also ends once it has put more plants in use.
    was_in_use = @in_use
    while not @is_placed[goal] and @in_use <= was_in_use { @step_toward(goal) }

    // A plant with many offspring sits out longer, or it would start all of their lines at once.
    @book(turn.plant, @waiting[turn.plant])
  }
}

// Books the plant's next turn, unless it has no offspring waiting.
fn Schedule.book(edit self, plant: Plant, rounds_ahead: Int) {
  if @waiting[plant] == 0 { return }
  @turns.push(Turn { round: @round + rounds_ahead, booked_at: @order.size, plant }, (a, b) => a < b)
}

// Places the goal or one of its ancestors, and then any plants that leave no more in use.
fn Schedule.step_toward(edit self, goal: Plant) {
  start = @order.size
  var due: List<Size> = [@first_ready(goal)]
  while due.pop() is some(plant) {
    if @is_placed[plant] { continue }
    @place(plant)
    for source in @sources.successors(plant) {
      if @deepest_waiting(source) is some(sibling) and @is_free(sibling) { due.push(sibling) }
    }

    for child in @offspring.successors(plant) {
      if @is_free(child) { due.push(child) }
    }
  }

  for at in start..@order.size { @book(@order[at], 1) }
}

fn Schedule.place(edit self, plant: Plant) {
  @order.push(plant)
  @is_placed[plant] = true
  @chains.remove(plant)
  if @waiting[plant] > 0 { @in_use += 1 }
  for source in @sources.successors(plant) {
    @waiting[source] -= 1
    if @waiting[source] == 0 { @in_use -= 1 }
  }
}

// Returns the goal or an ancestor, which isn't placed though its sources are.
fn Schedule.first_ready(self, goal: Plant) -> Plant {
  var wanted = goal
  loop {
    oldest = @chains.oldest_in_chain_of(wanted)
    wanted = @unplaced_source(oldest) else return oldest
  }
}

// Whether the plant can be placed now, without adding to the number in use.
fn Schedule.is_free(self, plant: Plant) -> Bool {
  @unplaced_source(plant) is none
    and (@waiting[plant] == 0 or @sources.successors(plant).any(source => @waiting[source] == 1))
}

fn Schedule.unplaced_source(self, plant: Plant) -> Plant? {
  try @sources.successors(plant).first_where(source => not @is_placed[source])
}

// Returns the plant's deepest offspring that isn't placed. It skips each placed one only once.
fn Schedule.deepest_waiting(edit self, plant: Plant) -> Plant? {
  loop {
    child = try @offspring.successors(plant).get(@search_start[plant])
    if not @is_placed[child] { return child }
    @search_start[plant] += 1
  }
}

// The needed plants that aren't placed yet, split into chains in which each plant comes from the
// next. With these, `first_ready` goes back a whole chain at a time. Going a generation at a time
// would make a far goal slow.
type Chains { members: List<List<Plant>>, chain_of: List<Size> }

// Each chain starts at the deepest plant that has none yet, and goes back as far as it can.
fn Chains.new(ancestry: Ancestry, needed: [Bool]) -> Chains {
  size = ancestry.deepest_first.size
  var members = List<List<Plant>>(), chain_of = List<Size>.filled(size, 0)
  var has_chain = List.filled(size, false)
  for youngest in ancestry.deepest_first {
    if has_chain[youngest] or not needed[youngest] { continue }
    var chain = List<Plant>(), plant: Plant = youngest
    loop {
      chain.push(plant)
      chain_of[plant] = members.size
      has_chain[plant] = true
      plant =
        ancestry.sources.successors(plant).first_where(source => not has_chain[source]) else break
    }

    members.push(chain)
  }

  Chains { members, chain_of }
}

fn Chains.oldest_in_chain_of(self, plant: Plant) -> Plant {
  @members[@chain_of[plant]].last() else panic("a plant stays in its chain until it's placed")
}

// Sources are placed first, so a plant that's being placed is the oldest in its chain.
fn Chains.remove(edit self, plant: Plant) { _ = @members[@chain_of[plant]].pop() }
