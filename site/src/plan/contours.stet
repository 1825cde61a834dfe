// The contour lines of a field, and distances from them.
import shading { Vec2 }
import ../rules/shape { columns, rows }
import ./field { Field, cell_count, center_of, is_on_border, neighbor_offsets }

// The loops along which the field passes `level`, found by marching squares. Each has the higher
// ground on its right. The field has to be below the level all round the border.
pub fn loops_at(heights: Field, level: F32) -> List<List<Vec2>> {
  var links = Map<Int, Int>()
  for row in 0..rows - 1 {
    for cell in row * columns..(row + 1) * columns - 1 {
      if is_crossed(heights, level, cell) { link_square(heights, level, cell, edit links) }
    }
  }

  var loops = List<List<Vec2>>()
  for first in links.keys() {
    var places = List<Vec2>(), edge = first
    while links.swap_remove(edge) is some(next) {
      places.push(crossing(heights, level, edge))
      edge = next
    }

    if not places.is_empty() { loops.push(places) }
  }

  loops
}

// A square has four cells at its corners, and is named by the one at its top left.
fn is_crossed(heights: Field, level: F32, cell: Int) -> Bool {
  is_high = heights.values[cell] > level
  is_high != (heights.values[cell + 1] > level)
    or is_high != (heights.values[cell + columns] > level)
    or is_high != (heights.values[cell + columns + 1] > level)
}

// Edge 2n leads to the right from cell n, and edge 2n + 1 leads down. Going clockwise, each edge
// that falls below the level is linked to the next that rises, so diagonal high cells stay joined.
fn link_square(heights: Field, level: F32, cell: Int, edit links: Map<Int, Int>) {
  is_high = [cell, cell + 1, cell + columns + 1, cell + columns].map(
    corner => heights.values[corner] > level
  )
  edges = [2 * cell, 2 * (cell + 1) + 1, 2 * (cell + columns), 2 * cell + 1]
  for falling in 0..4 {
    if not is_high[falling] or is_high[(falling + 1) % 4] { continue }
    var rising = falling + 1
    while not is_high[(rising + 1) % 4] { rising += 1 }
    links[edges[falling]] = edges[rising % 4]
  }
}

fn crossing(heights: Field, level: F32, edge: Int) -> Vec2 {
  from = edge / 2
  to = from + (if edge % 2 == 0 { 1 } else { columns })
  share = (level - heights.values[from]) / (heights.values[to] - heights.values[from])
  center_of(from).mix(center_of(to), share)
}

// How far each cell is from the contour at `level`, up to `limit`. It's negative on lower ground.
pub fn distances(heights: Field, level: F32, limit: F32) -> Field {
  var signed = distances_from(loops_at(heights, level).flat_map(places => places), limit)
  for cell, height in heights.values {
    if height <= level { signed.values[cell] = -signed.values[cell] }
  }

  signed
}

// How far each cell is from the nearest of these points, up to `limit`.
pub fn distances_from(take points: List<Vec2>, limit: F32) -> Field {
  var search = Search {
    points,
    nearest: List.filled(cell_count, 0),
    squared: List.filled(cell_count, limit * limit),
  }

  for i in 0..search.points.size { search.offer_around(field.cell_at(search.points[i]), i) }
  while search.improved.pop_front() is some(cell) {
    search.offer_around(cell, search.nearest[cell])
  }

  Field { values: search.squared.map(squared => squared.sqrt()) }
}

// Each cell keeps the nearest of the points that it has been offered, and its squared distance from
// it. Whenever that improves, it offers the point to its neighbors in turn.
type Search {
  points: List<Vec2>,
  nearest: List<Int>,
  squared: List<F32>,
  improved: Deque<Int> = Deque(),
}

fn Search.offer_around(edit self, cell: Int, point: Int) {
  if is_on_border(cell) { return }
  @offer(cell, point)
  for offset in neighbor_offsets { @offer(cell + offset, point) }
}

fn Search.offer(edit self, cell: Int, point: Int) {
  squared = (@points[point] - center_of(cell)).length_squared()
  if squared >= @squared[cell] { return }
  (@nearest[cell], @squared[cell]) = (point, squared)
  @improved.push_back(cell)
}
