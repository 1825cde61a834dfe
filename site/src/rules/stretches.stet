// The colors under the bead, from its start to its end, and the batches that would pipe them. A
// stretch is a run of one color. It's kept as a Batch, though it may be too short to load.
import ./bag { Batch, Flavor, Length, total }
import ./segment { ticks_per_mm }

const shortest_batch = 5 * ticks_per_mm

// Lays one color over the stretches. The bead passes into it at the first of the `edges`, out of it
// at the second, and so on.
pub fn covered(under: [Batch], edges: [Int], flavor: Flavor) -> List<Batch> {
  claim total(result) == total(under) and changes_color_at_each_cut(result)
  claim every tick in 0..total(under) {
    flavor_at(result, tick) == flavor_over(under, edges, flavor, tick)
  }

  var stretches = List<Batch>(), at = 0, passed = 0
  for i, stretch in under {
    invariant at == total(stretches) == total(under[..i])
    invariant every tick in 0..at {
      flavor_at(stretches, tick) == flavor_over(under, edges, flavor, tick)
    }

    proof has_its_own_flavor(under, i)
    end = at + stretch.length
    while at < end {
      invariant at == total(stretches) and total(under[..i]) <= at <= end
      invariant 0 <= passed <= edges.size and every k in 0..passed { edges[k] <= at }

      while passed < edges.size and edges[passed] <= at { passed += 1 }
      next = if passed < edges.size { min(edges[passed], end) } else { end }
      lengthen(edit stretches, if passed % 2 == 1 { flavor } else { stretch.flavor }, next - at)
      at = next
    }
  }

  stretches
}

// A stretch that's too short takes the color of the last long one before it, or else of the first
// long one, or else of the first one.
pub fn batches(stretches: [Batch]) -> List<Batch> {
  claim total(result) == total(stretches) and changes_color_at_each_cut(result)
  claim every i in 0..stretches.size {
    is_colored(result, total(stretches[..i]), total(stretches[..i + 1]), ruled_flavor(stretches, i))
  }

  // No batch is too short to load, unless it's the whole bead.
  claim result.size == 1 or every batch in result { batch.length >= 500 }

  first = stretches.first() else return []
  var flavor = stretches.first_where(is_long)?.flavor else first.flavor
  var loadable = List<Batch>()
  for i, stretch in stretches {
    invariant total(loadable) == total(stretches[..i]) and changes_color_at_each_cut(loadable)
    invariant flavor == ruled_flavor(stretches, i - 1)
    invariant if i > 0 {
      loadable.size > 0 and loadable[loadable.size - 1].flavor == flavor
    }

    invariant every done in 0..i {
      is_colored(
        loadable,
        total(stretches[..done]),
        total(stretches[..done + 1]),
        ruled_flavor(stretches, done),
      )
    }

    invariant every k in 0..loadable.size {
      loadable[k].length >= 500
        or (loadable.size == 1 and every done in 0..i { stretches[done].length < 500 })
    }

    if is_long(stretch) { flavor = stretch.flavor }
    lengthen(edit loadable, flavor, stretch.length)
  }

  loadable
}

fn is_long(stretch: Batch) -> Bool { stretch.length >= shortest_batch }

// Adds to the end, where neighbors of one color become one.
fn lengthen(edit runs: List<Batch>, flavor: Flavor, length: Length) {
  claim total(runs) == total(old runs) + length
  claim every tick in 0..total(runs) {
    flavor_at(runs, tick)
      == if tick < total(old runs) { flavor_at(old runs, tick) } else { some(flavor) }
  }

  if runs.size > 0 and runs[runs.size - 1].flavor == flavor {
    runs[runs.size - 1].length += length
  } else {
    runs.push(Batch { flavor, length })
  }
}

// ## The rules, tick by tick

spec fn flavor_at(runs: [Batch], tick: Int) -> Flavor? {
  last = try runs.last()
  earlier = runs[..runs.size - 1]
  if tick >= total(earlier) { last.flavor } else { flavor_at(earlier, tick) }
}

proof fn has_its_own_flavor(runs: [Batch], index: Int) {
  require 0 <= index < runs.size
  claim is_colored(runs, total(runs[..index]), total(runs[..index + 1]), runs[index].flavor)

  if index < runs.size - 1 { has_its_own_flavor(runs[..runs.size - 1], index) }
}

spec fn flavor_over(under: [Batch], edges: [Int], flavor: Flavor, tick: Int) -> Flavor? {
  if edges_passed(edges, tick) % 2 == 1 { flavor } else { flavor_at(under, tick) }
}

spec fn edges_passed(edges: [Int], tick: Int) -> Int {
  edges.find_where(edge => edge > tick) else edges.size
}

spec fn is_colored(runs: [Batch], from: Int, to: Int, flavor: Flavor) -> Bool {
  every tick in from..to { flavor_at(runs, tick) == some(flavor) }
}

spec fn changes_color_at_each_cut(runs: [Batch]) -> Bool {
  every i in 1..runs.size { runs[i].flavor != runs[i - 1].flavor }
}

// A stretch of 5 mm keeps its own color. A shorter one looks back for one that long, and then
// ahead.
spec fn ruled_flavor(stretches: [Batch], index: Int) -> Flavor {
  require index < stretches.size, stretches.size > 0

  if index < 0 {
    return (stretches.first_where(it => it.length >= 500) else stretches[0]).flavor
  }

  if stretches[index].length >= 500 {
    stretches[index].flavor
  } else {
    ruled_flavor(stretches, index - 1)
  }
}
