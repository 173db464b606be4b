// Who came from whom. A Pedigree can't hold a plant that's its own ancestor.
import ./ancestry { Ancestry }
import ./schedule
import ./selection { Selection }
import ./spans { Span }

// A plant's position in its pedigree's list of origins.
pub type Plant = Size

pub type Origin =
  | founder
  | pure  // A founder whose two gene copies are the same copy
  | cross(Plant, Plant)
  | selfing(Plant)
  | doubled(Plant)  // Both of its copies are one that's drawn from this parent.
  | clone(Plant)

// The plants that this one came from directly. A clone's source counts as one.
pub fn Origin.sources(self) -> List<Plant> {
  match self {
    :founder | :pure => []
    :cross(first, second) => [first, second]
    :selfing(source) | :doubled(source) | :clone(source) => [source]
  }
}

pub fn Origin.comes_from(self, plant: Int) -> Bool {
  match self {
    :founder | :pure => false
    :cross(first, second) => plant == first or plant == second
    :selfing(source) | :doubled(source) | :clone(source) => plant == source
  }
}

// `order` lists the plants with each after its sources, and `rank` gives each one's place in it.
// `spans` says which founders each may descend from (see spans.stet).
pub type Pedigree {
  pub readonly origins: List<Origin>,
  pub readonly order: List<Plant>,
  pub readonly rank: List<Size>,
  pub readonly spans: List<Span>,
}
  where order.size == origins.size,
    rank.size == origins.size,
    spans.size == origins.size,
    every plant in 0..rank.size { rank[plant] < order.size and order[rank[plant]] == plant },
    every place, plant in order { plant < rank.size and rank[plant] == place },
    every plant in 0..rank.size { follows_sources(rank, plant, origins[plant]) },
    every plant in 0..rank.size { holds_sources(spans, plant, origins[plant]) }

// If this is false, the two have no founder in common.
pub fn Pedigree.may_be_related(self, a: Plant, b: Plant) -> Bool { @spans[a].overlaps(@spans[b]) }

fn holds_sources(spans: [Span], plant: Plant, origin: Origin) -> Bool {
  span = spans[plant]
  span.low <= span.high and match origin {
    :founder | :pure => true
    :cross(first, second) => span.holds(spans[first]) and span.holds(spans[second])
    :selfing(source) | :doubled(source) | :clone(source) => span.holds(spans[source])
  }
}

fn follows_sources(rank: [Size], plant: Plant, origin: Origin) -> Bool {
  match origin {
    :founder | :pure => true
    :cross(first, second) => is_before(rank, first, plant) and is_before(rank, second, plant)
    :selfing(source) | :doubled(source) | :clone(source) => is_before(rank, source, plant)
  }
}

fn is_before(rank: [Size], a: Plant, b: Plant) -> Bool {
  a < rank.size and b < rank.size and rank[a] < rank[b]
}

// Each of these plants comes from the next, and the last comes from the first.
pub data Loop { plants: List<Plant> }

pub fn is_loop(origins: [Origin], plants: [Plant]) -> Bool {
  plants.size > 0
    and (plants.all(plant => plant < origins.size))
    and (every at in 1..plants.size { origins[plants[at - 1]].comes_from(plants[at]) })
    and origins[plants[plants.size - 1]].comes_from(plants[0])
}

// Fails with a Loop if a plant is its own ancestor. The origins may be in any order. Any plant can
// be asked about, but the order is chosen to be quick for those in `focus`.
pub fn Pedigree.new(
  take origins: List<Origin>,
  focus: Selection<Plant> = :every_plant,
) -> Pedigree {
  require origins.all(origin => origin.sources().all(source => source < origins.size))
  require if focus is :only(plants) { plants.all(plant => plant < origins.size) }
  claim if succeeds { result.origins == old origins }
  claim if succeeds {
    every plants: List<Plant> { not is_loop(old origins, plants) }
  } by {
    has_no_loop(result, plants)
  }

  claim if fails Loop(found) { is_loop(old origins, found.plants) }

  lineage = Ancestry(origins) catch cycle {
    plants: List<Plant> = cycle.nodes.map(node => Plant(node))
    if not is_loop(origins, plants) { panic("a cycle in the graph is a loop of ancestry") }
    fail Loop { plants }
  }

  needed = match focus {
    :every_plant => List.filled(origins.size, true)
    // allow(slow-guard): it is one pass over the focus, once for each pedigree.
    :only(plants) => lineage.sources.reached(plants.map(plant => Int(plant)))
  }

  order = schedule.narrow_order(lineage, needed)
  var rank = List<Size>.filled(order.size, 0)
  for place, plant in order { rank[plant] = place }
  Pedigree { origins, order, rank, spans: spans.find(origins, lineage) }
}

// No plant in a Pedigree is its own ancestor, since ranks can't fall all the way around a loop. So
// `Pedigree.new` refuses every loop, wherever its origins came from. `faithful_has_no_loop`, in
// loops.stet, is about a file's rows instead, in which one step may stand for many generations.
pub proof fn has_no_loop(pedigree: Pedigree, plants: [Plant]) {
  claim not is_loop(pedigree.origins, plants)
}
