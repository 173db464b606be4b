// A quick way to tell that two plants are unrelated, so that their lines needn't be traced. Each
// founder gets a label, and each plant a span that holds the labels of all its founders. Plants
// whose spans don't overlap have no founder in common. If they do overlap, that tells us nothing.
import ./ancestry { Ancestry }
import ./pedigree { Origin, Plant }

pub data Span { low: Size, high: Size }

pub fn Span.holds(self, other: Span) -> Bool { @low <= other.low and other.high <= @high }

pub fn Span.overlaps(self, other: Span) -> Bool { @low <= other.high and other.low <= @high }

// Returns each plant's span.
pub fn find(origins: [Origin], ancestry: Ancestry) -> List<Span> {
  var spans = List.filled(origins.size, Span { low: 0, high: 0 })

  // Any order with sources first is correct, but this one keeps spans narrow, since it meets a
  // line's founders together, and in the order that the line took them in.
  // allow(slow-guard): it is one pass over the plants, once for each pedigree.
  for label, node in ancestry.sources.postorder(ancestry.deepest_first) {
    plant = Plant(node)
    spans[plant] = match origins[plant] {
      :founder | :pure => Span { low: label, high: label }
      :cross(first, second) => Span {
        low: min(spans[first].low, spans[second].low),
        high: max(spans[first].high, spans[second].high),
      }
      :selfing(source) | :doubled(source) | :clone(source) => spans[source]
    }
  }

  spans
}
