// The batches that would pipe a painting along a bead.
import ./paint { Coat }
import ./plan/bead { Bead }
import ./rules/bag { Batch }
import ./rules/stretches

// `layers` has the bead's stretches as they were after each coat. So a dab or an Undo takes no
// longer on a large painting, and doesn't hold up the piping.
pub type Matching { layers: List<List<Batch>> = [], pub readonly batches: List<Batch> = [] }

pub fn Matching.new() -> Matching { Matching {} }

// This goes by the number of coats, so call it whenever one is added or removed, and whenever a
// bead comes or goes.
pub fn Matching.catch_up(edit self, painting: [Frozen<Coat>], line: Bead?) {
  ready = line else {
    self = Matching()
    return
  }

  if @layers.size == painting.size { return }
  @layers.truncate(painting.size)
  bare: List<Batch> = [Batch { flavor: :vanilla, length: ready.length }]
  for coat in painting[@layers.size..] {
    under = @layers.last() else bare
    @layers.push(stretches.covered(under, coat.edges_along(ready), coat.flavor))
  }

  @batches = if @layers.last() is some(top) { stretches.batches(top) } else { [] }
}
