// Lines that are given as lists of places. A loop's last place is joined to its first.
import shading { Vec2, mix }

pub fn length(line: [Vec2]) -> F32 {
  var total: F32 = 0
  for i in 1..line.size { total += (line[i] - line[i - 1]).length() }
  total
}

pub fn loop_length(places: [Vec2]) -> F32 {
  length(places) + (places[0] - places[places.size - 1]).length()
}

// A loop's place at any index, counting round it as often as needed.
pub fn around(places: [Vec2], index: Int) -> Vec2 { places[index.floor_mod(places.size)] }

// The same loop from the same first place, in equal steps that are about `step` long.
pub fn respaced(places: [Vec2], step: F32) -> List<Vec2> {
  total = loop_length(places)
  count = max((total / step).round().to_int_clamped(), 3)
  even_step = total / F32(count)
  var spaced = List<Vec2>(), ahead: F32 = 0
  for i, from in places {
    to = around(places, i + 1)
    span = (to - from).length()
    while ahead < span and spaced.size < count {
      spaced.push(from.mix(to, ahead / span))
      ahead += even_step
    }

    ahead -= span
  }

  spaced
}

pub fn distance_to_segment(place: Vec2, from: Vec2, to: Vec2) -> F32 {
  share = (place - from).dot(to - from) / max((to - from).length_squared(), 1e-9)
  (place - from.mix(to, share.clamp(0, 1))).length()
}

pub fn nearest_index(places: [Vec2], spot: Vec2) -> Int? {
  List.filled_by(places.size, i => i).min_by(i => (places[i] - spot).length_squared())
}

// ## What a loop winds round

// Visits each place where the loop crosses a level line, with 1 if it's going down, or else -1.
pub fn visit_crossings(places: [Vec2], y: F32, visit: fn(F32, Int)) {
  // This runs for every row on each frame of a drag, so it does without `around` and its division.
  for i, to in places {
    from = places[(if i == 0 { places.size } else { i }) - 1]
    if (from.y <= y) == (to.y <= y) { continue }
    visit(mix(from.x, to.x, (y - from.y) / (to.y - from.y)), if to.y > from.y { 1 } else { -1 })
  }
}

// Visits the two ends of each span of a level line that the loop winds round, from left to right.
pub fn visit_enclosed_spans(places: [Vec2], y: F32, visit: fn(F32, F32)) {
  var crossings = List<(F32, Int)>(), winding = 0, left: F32 = 0
  visit_crossings(places, y, (x, turn) => crossings.push((x, turn)))
  for (right, turn) in crossings.sorted() {
    if winding != 0 { visit(left, right) }
    (winding, left) = (winding + turn, right)
  }
}

// About how many square millimeters the loop winds round, on the slate or off it.
pub fn enclosed_area(places: [Vec2]) -> F32 {
  heights = places.map(place => place.y.round().to_int_clamped())
  var area: F32 = 0
  for row in (heights.min() else 0)..(heights.max() else 0) {
    visit_enclosed_spans(places, F32(row) + 0.5, (left, right) => area += right - left)
  }

  area
}
