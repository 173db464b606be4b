// A pedigree as a graph, for the passes that order its plants and label its founders.
import graph { Graph }
import ./pedigree { Origin }

// A plant's depth is the number of generations in its longest line of ancestors.
pub type Ancestry {
  pub readonly depth: List<Int>,
  pub readonly deepest_first: List<Int>,  // Every plant
  pub readonly sources: Graph,            // Each plant's, with the deepest first
}

// Fails with a graph.Cycle if a plant is its own ancestor.
pub fn Ancestry.new(origins: [Origin]) -> Ancestry {
  sources = Graph.of(origins, (edges, origin) => {
    var distinct = origin.sources()
    distinct.dedup()
    for source in distinct { edges.add(source) }
  })

  var plants = sources.reverse_toposort().map(node => Int(node))
  var depth = List.filled(origins.size, 0)
  for plant in plants {
    for source in sources.successors(plant) { depth[plant] = max(depth[plant], depth[source] + 1) }
  }

  plants.sort_by_int(plant => -depth[plant])
  sorted = sources.with_sorted_edges((a, b) => depth[a] > depth[b])
  Ancestry { depth, deepest_first: plants, sources: sorted }
}
