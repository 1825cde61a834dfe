// The coats of paint on the slate, and the batches that would pipe them along the bead. Only the
// methods here change the coats, and each keeps the rest in step.
import ./paint { Coat }
import ./plan/bead { Bead }
import ./rules/bag { Batch, total }
import ./rules/stretches

// Later `coats` cover earlier ones, and the `number` changes whenever they do. While there's a
// bead, `layers` has its stretches as they were after each coat. So a dab or an Undo takes no
// longer on a large painting, and doesn't hold up the piping.
pub type Painting {
  pub readonly coats: List<Coat> = [],
  pub readonly number: Int = 0,
  pub readonly batches: List<Batch> = [],
  layers: List<List<Batch>> = [],
}
  claim @batches.is_empty() == @layers.is_empty()
  claim @layers.is_empty() or @layers.size == @coats.size
  claim every layer in @layers { total(layer) == total(@batches) }
  // The scene keeps its copy of the paint until the number changes.
  claim every method {
    @number > old @number or @number == old @number and identical(@coats, old @coats)
  }

pub fn Painting.new() -> Painting { Painting {} }

// There are batches just when there's paint and a bead, and they're as long as the bead.
pub spec fn Painting.agrees_with(self, line: Bead?) -> Bool {
  @batches.is_empty() == (@coats.is_empty() or line is none)
    and (@batches.is_empty() or total(@batches) == (line?.length else 0))
}

pub fn Painting.add(edit self, take coat: Coat, line: Bead?) {
  proved require @agrees_with(line)
  claim @agrees_with(line)

  if line is some(ready) {
    @layers.push(next_layer(@layers, coat, ready))
    @batches = batches_of(@layers)
  }

  @coats.push(coat)
  @number += 1
}

pub fn Painting.remove_last(edit self) {
  _ = @coats.pop() else panic("there's no coat to remove")
  @layers.truncate(@coats.size)
  @batches = batches_of(@layers)
  @number += 1
}

// Returns the coats that were there.
pub fn Painting.clear(edit self) -> List<Coat> {
  replace(edit self, Painting { number: @number + 1 }).coats
}

// Works the batches out afresh, for a bead that has just come or gone.
pub fn Painting.match_to(edit self, line: Bead?) {
  claim @agrees_with(line)

  var layers = List<List<Batch>>()
  if line is some(ready) {
    for coat in @coats {
      invariant every layer in layers { total(layer) == ready.length }

      layers.push(next_layer(layers, coat, ready))
    }
  }

  @batches = batches_of(layers)
  @layers = layers
}

fn next_layer(layers: [List<Batch>], coat: Coat, line: Bead) -> List<Batch> {
  bare: List<Batch> = [Batch { flavor: :vanilla, length: line.length }]
  stretches.covered(layers.last() else bare, coat.edges_along(line), coat.flavor)
}

fn batches_of(layers: [List<Batch>]) -> List<Batch> {
  if layers.last() is some(top) { stretches.batches(top) } else { [] }
}
