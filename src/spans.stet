// A quick way to tell that two plants are unrelated, so that their lines needn't be traced. Each
// founder gets a label, and each plant a span that holds the labels of all its founders. Plants
// whose spans don't overlap have no founder in common. If they do overlap, that tells us nothing.
import graph
import ./pedigree { Origin, Plant }

pub data Span { low: Size, high: Size }

pub fn Span.holds(self, other: Span) -> Bool { @low <= other.low and other.high <= @high }

pub fn Span.overlaps(self, other: Span) -> Bool { @low <= other.high and other.low <= @high }

// Returns each plant's span. `ancestry` has an edge from each plant to each of its sources.
pub fn find(origins: [Origin], ancestry: graph.Graph, sources_first: [Plant]) -> List<Span> {
  var spans = List.filled(origins.size, Span { low: 0, high: 0 })
  for label, node in longest_lines_first(origins, ancestry, sources_first) {
    plant = Plant(node)
    spans[plant] = match origins[plant] {
      :founder | :pure => Span { low: label, high: label }
      :cross(first, second) => Span {
        low: min(spans[first].low, spans[second].low),
        high: max(spans[first].high, spans[second].high),
      }
      :selfing(source) | :doubled(source) | :clone(source) => spans[source]
    }
  }

  spans
}

// Lists the plants with each after its sources. Any such order is correct, but this one keeps spans
// narrow, since it meets a line's founders together, and in the order that the line took them in.
fn longest_lines_first(
  origins: [Origin],
  ancestry: graph.Graph,
  sources_first: [Plant],
) -> List<u32> {
  var depth = List.filled(origins.size, 0)
  for plant in sources_first {
    for source in origins[plant].sources() { depth[plant] = max(depth[plant], depth[source] + 1) }
  }

  deepest_first: List<Int> =
    sources_first.sorted_by(plant => -depth[plant]).map(plant => Int(plant))

  // allow(slow-guard): it is one pass over the plants, once for each pedigree.
  ancestry.with_sorted_edges((a, b) => depth[a] > depth[b]).postorder(deepest_first)
}
