// The colors under the bead, from its start to its end, and the batches that would pipe them. A
// stretch is a run of one color. It's kept as a Batch, though it may be too short to load.
import ./bag { Batch, Flavor, Length, total }
import ./segment { ticks_per_mm }

const shortest_batch = 5 * ticks_per_mm

// Lays one color over the stretches. The bead passes into it at the first of the `edges`, out of it
// at the second, and so on.
pub fn covered(under: [Batch], edges: [Int], flavor: Flavor) -> List<Batch> {
  claim total(result) == total(under)

  var stretches = List<Batch>(), at = 0, passed = 0
  for stretch in under {
    end = at + stretch.length
    while at < end {
      while passed < edges.size and edges[passed] <= at { passed += 1 }
      next = if passed < edges.size { min(edges[passed], end) } else { end }
      lengthen(edit stretches, if passed % 2 == 1 { flavor } else { stretch.flavor }, next - at)
      at = next
    }
  }

  stretches
}

// A stretch that's too short takes the color of the last long one before it, or else of the first
// long one, or else of the first one.
pub fn batches(stretches: [Batch]) -> List<Batch> {
  claim total(result) == total(stretches)

  first = stretches.first() else return []
  var flavor = stretches.first_where(is_long)?.flavor else first.flavor
  var loadable = List<Batch>()
  for stretch in stretches {
    if is_long(stretch) { flavor = stretch.flavor }
    lengthen(edit loadable, flavor, stretch.length)
  }

  loadable
}

fn is_long(stretch: Batch) -> Bool { stretch.length >= shortest_batch }

// Adds to the end, where neighbors of one color become one.
fn lengthen(edit runs: List<Batch>, flavor: Flavor, length: Length) {
  if runs.size > 0 and runs[runs.size - 1].flavor == flavor {
    runs[runs.size - 1].length += length
  } else {
    runs.push(Batch { flavor, length })
  }
}
