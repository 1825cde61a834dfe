// The cookie is made of strokes, each of which adds dough or cuts some away.
import shading { Vec2, mix }
import ../rules/shape { columns, rows }
import ./curve
import ./field { Field, center_of }

// Only cells this near an edge need their distance from it, which places the edge between them.
const edge_width: F32 = 2

// No dough goes in this many cells at the border, so every outline closes on the board.
pub const margin = 4

pub type Effect = add | cut

// A rope along `places`, which tapers from one radius to the other. If it's filled, its ends are
// joined and it takes in all that it encloses.
pub data Stroke {
  places: List<Vec2>,
  first_radius: F32,
  last_radius: F32,
  is_filled: Bool = false,
  effect: Effect = :add,
}

pub fn rope(places: [Vec2], first_radius: F32, last_radius: F32) -> Stroke {
  Stroke { places, first_radius, last_radius }
}

pub fn disk(center: Vec2, radius: F32) -> Stroke { rope([center], radius, radius) }

pub fn patch(outline: [Vec2], radius: F32) -> Stroke {
  Stroke { ..rope(outline, radius, radius), is_filled: true }
}

pub fn Stroke.cutting(self) -> Stroke { Stroke { ..self, effect: :cut } }

// A field that's positive wherever the strokes leave dough. Near an edge, it's no steeper than the
// distance from that edge. It can miss a crack that runs between the cells' centers.
pub fn rolled_out(strokes: [Stroke]) -> Field {
  var dough = Field.filled(-edge_width)
  for stroke in strokes {
    for link in stroke.links() {
      link.visit_cells(cell => stroke.press(edit dough, cell, link.depth_at(center_of(cell))))
    }

    stroke.visit_enclosed(cell => stroke.press(edit dough, cell, edge_width))
  }

  dough
}

// One straight length of a rope.
pub data Link { from: Vec2, to: Vec2, from_radius: F32, to_radius: F32 }

pub fn Stroke.links(self) -> List<Link> {
  count = if @is_filled { @places.size } else { max(@places.size - 1, 1) }
  List.filled_by(count, i => {
    next = (i + 1) % @places.size
    Link {
      from: @places[i],
      to: @places[next],
      from_radius: @radius_at(i),
      to_radius: @radius_at(next),
    }
  })
}

fn Stroke.radius_at(self, index: Int) -> F32 {
  mix(@first_radius, @last_radius, F32(index) / F32(max(@places.size - 1, 1)))
}

// Visits each cell that's in the link or near its edge, and some that are farther off.
pub fn Link.visit_cells(self, visit: fn(Int)) {
  reach = max(@from_radius, @to_radius) + edge_width
  (low, high) = (@from.min(@to) - reach, @from.max(@to) + reach)
  for row in row_at(low.y)..row_at(high.y) {
    for column in column_at(low.x)..column_at(high.x) { visit(row * columns + column) }
  }
}

// This is negative outside the link.
pub fn Link.depth_at(self, place: Vec2) -> F32 {
  share = deepest_share(place - @from, @to - @from, @to_radius - @from_radius)
  mix(@from_radius, @to_radius, share) - (place - @from.mix(@to, share)).length()
}

// A tapered link is a row of disks. This says how far along it the one is that holds `offset`
// most deeply, which is a little toward the wide end from the nearest.
fn deepest_share(offset: Vec2, span: Vec2, widening: F32) -> F32 {
  side_squared = span.length_squared() - widening * widening

  // In a short link, the disk at one end holds all the others.
  if side_squared < 1e-6 {
    return if widening > 0 { 1 } else { 0 }
  }

  lean = span.cross(offset).abs() * widening / side_squared.sqrt()
  ((offset.dot(span) + lean) / span.length_squared()).clamp(0, 1)
}

// Visits each cell that a filled stroke winds round, so an outline that overlaps itself leaves no
// accidental holes.
pub fn Stroke.visit_enclosed(self, visit: fn(Int)) {
  if not @is_filled { return }
  for row in margin..rows - margin {
    curve.visit_enclosed_spans(@places, F32(row) + 0.5, (left, right) => {
      for column in column_at(left)..column_at(right) { visit(row * columns + column) }
    })
  }
}

// Whether a filled stroke winds round this very place.
pub fn Stroke.encloses(self, place: Vec2) -> Bool {
  if not @is_filled { return false }
  var winding = 0
  curve.visit_crossings(@places, place.y, (x, turn) => if x < place.x { winding += turn })
  winding != 0
}

fn Stroke.press(self, edit dough: Field, cell: Int, depth: F32) {
  dough.values[cell] = match @effect {
    :add => max(dough.values[cell], depth)
    :cut => min(dough.values[cell], -depth)
  }
}

fn column_at(x: F32) -> Int { x.round().to_int_clamped(margin, columns - margin) }
fn row_at(y: F32) -> Int { y.round().to_int_clamped(margin, rows - margin) }
