// The cookie is made of strokes, each of which adds dough or cuts some away.
import shading { Vec2, mix }
import ../rules/shape { columns, rows }
import ./curve
import ./field { Field, center_of }

// Only cells this near an edge need their distance from it, which places the edge between them.
const edge_width: F32 = 2

// No dough goes in this many cells at the border, so every outline closes on the board.
const margin = 4

pub type Effect = add | cut

// A rope along `places`, which tapers from one radius to the other. If it's filled, its ends are
// joined and it takes in all that it encloses.
pub data Stroke {
  places: List<Vec2>,
  first_radius: F32,
  last_radius: F32,
  is_filled: Bool = false,
  effect: Effect = :add,
}

pub fn rope(places: [Vec2], first_radius: F32, last_radius: F32) -> Stroke {
  Stroke { places, first_radius, last_radius }
}

pub fn disk(center: Vec2, radius: F32) -> Stroke { rope([center], radius, radius) }

pub fn patch(outline: [Vec2], radius: F32) -> Stroke {
  Stroke { ..rope(outline, radius, radius), is_filled: true }
}

pub fn Stroke.cutting(self) -> Stroke { Stroke { ..self, effect: :cut } }

// A field that's positive wherever the strokes leave dough.
pub fn rolled_out(strokes: [Stroke]) -> Field {
  var dough = Field.filled(-edge_width)
  for stroke in strokes {
    for i in 0..stroke.places.size { stroke.press_segment(edit dough, max(i - 1, 0), i) }
    if stroke.is_filled {
      stroke.press_segment(edit dough, stroke.places.size - 1, 0)
      for row in margin..rows - margin { stroke.fill_row(edit dough, row) }
    }
  }

  dough
}

fn Stroke.radius_at(self, index: Int) -> F32 {
  mix(@first_radius, @last_radius, F32(index) / F32(max(@places.size - 1, 1)))
}

fn Stroke.press_segment(self, edit dough: Field, first: Int, second: Int) {
  (from, to) = (@places[first], @places[second])
  (from_radius, to_radius) = (@radius_at(first), @radius_at(second))
  reach = max(from_radius, to_radius) + edge_width
  (low, high) = (from.min(to) - reach, from.max(to) + reach)
  for row in row_at(low.y)..row_at(high.y) {
    for column in column_at(low.x)..column_at(high.x) {
      cell = row * columns + column
      share = deepest_share(center_of(cell) - from, to - from, to_radius - from_radius)
      distance = (center_of(cell) - from.mix(to, share)).length()
      @press(edit dough, cell, mix(from_radius, to_radius, share) - distance)
    }
  }
}

// A tapered segment is a row of disks. This says how far along it the one is that holds `offset`
// most deeply, which is a little toward the wide end from the nearest.
fn deepest_share(offset: Vec2, span: Vec2, widening: F32) -> F32 {
  side_length = max(span.length_squared() - widening * widening, 1e-6).sqrt()
  lean = span.cross(offset).abs() * widening / side_length
  ((offset.dot(span) + lean) / max(span.length_squared(), 1e-6)).clamp(0, 1)
}

// Fills wherever the outline winds round, so one that overlaps itself leaves no accidental holes.
fn Stroke.fill_row(self, edit dough: Field, row: Int) {
  y = F32(row) + 0.5
  var crossings = List<(Int, Int)>()
  for i, from in @places {
    to = curve.around(@places, i + 1)
    if (from.y <= y) == (to.y <= y) { continue }
    x = mix(from.x, to.x, (y - from.y) / (to.y - from.y))
    crossings.push((column_at(x), if to.y > from.y { 1 } else { -1 }))
  }

  var winding = 0, left = 0
  for (right, turn) in crossings.sorted() {
    if winding != 0 {
      for column in left..right { @press(edit dough, row * columns + column, edge_width) }
    }

    (winding, left) = (winding + turn, right)
  }
}

fn Stroke.press(self, edit dough: Field, cell: Int, depth: F32) {
  dough.values[cell] = match @effect {
    :add => max(dough.values[cell], depth)
    :cut => min(dough.values[cell], -depth)
  }
}

fn column_at(x: F32) -> Int { x.round().to_int_clamped(margin, columns - margin) }
fn row_at(y: F32) -> Int { y.round().to_int_clamped(margin, rows - margin) }
