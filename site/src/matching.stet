// The batches that would pipe a painting along a bead.
import ./paint { Coat }
import ./plan/bead { Bead }
import ./rules/bag { Batch, total }
import ./rules/stretches

// `layers` has the bead's stretches as they were after each coat. So a dab or an Undo takes no
// longer on a large painting, and doesn't hold up the piping.
pub type Matching { layers: List<List<Batch>> = [], pub readonly batches: List<Batch> = [] }
  claim @batches.is_empty() == @layers.is_empty()
  claim every layer in @layers { total(layer) == total(@batches) }

pub fn Matching.new() -> Matching { Matching {} }

// This goes by the number of coats, so call it whenever one is added or removed, and whenever a
// bead comes or goes.
pub fn Matching.catch_up(edit self, painting: [Frozen<Coat>], line: Bead?) {
  proved require @batches.is_empty() or total(@batches) == (line?.length else 0)
  claim @batches.is_empty() == (painting.is_empty() or line is none)
  claim @batches.is_empty() or total(@batches) == (line?.length else 0)

  ready = line else {
    self = Matching()
    return
  }

  if @layers.size == painting.size { return }
  @layers.truncate(painting.size)
  bare: List<Batch> = [Batch { flavor: :vanilla, length: ready.length }]
  for coat in painting[@layers.size..] {
    invariant every layer in @layers { total(layer) == ready.length }

    under = @layers.last() else bare
    @layers.push(stretches.covered(under, coat.edges_along(ready), coat.flavor))
  }

  @batches = if @layers.last() is some(top) { stretches.batches(top) } else { [] }
}
