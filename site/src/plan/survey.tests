// A slow, plain model of a cookie, for judging the planner. It's worked out from the strokes alone,
// at spots half a millimeter apart, and calls none of the planner's code.
import shading { Vec2, vec2 }
import ../rules/shape { Shape }
import ./bead { Knot }
import ./dough { Stroke }
import ./reach { Reach }

const across = 600
const down = 460
const spot_count = across * down

// Distances are measured up to this many spots, which is farther than any rule looks.
const horizon = 32

fn place_of(spot: Int) -> Vec2 { vec2(F32(spot % across), F32(spot / across)) / 2 }

fn spot_at(place: Vec2) -> Int {
  half_mm(place.y, down - 1) * across + half_mm(place.x, across - 1)
}

fn half_mm(mm: F32, most: Int) -> Int { (mm * 2).round().to_int_clamped(0, most) }

// Every place is within this far of a spot.
const blur = 0.36

// `bare_gap` is how far each spot is from a bare one. A crack can run between the spots, so
// `doubt_gap` is how far each is from a spot that may have anything bare within `blur` of it.
pub type Survey { bare_gap: List<F32>, doubt_gap: List<F32> }

pub fn Survey.new(strokes: [Stroke]) -> Survey {
  Survey {
    bare_gap: gaps_from(bare_spots(strokes, 0)),
    doubt_gap: gaps_from(bare_spots(strokes, blur)),
  }
}

// The spots that are bare if each stroke of dough is thinner by `slack`, and each cut is wider.
fn bare_spots(strokes: [Stroke], slack: F32) -> List<Bool> {
  var is_bare = List.filled(spot_count, true)
  for stroke in strokes {
    is_cut = stroke.effect == :cut
    swelling = if is_cut { slack } else { -slack }
    visit_spots(stroke, swelling, spot => is_bare[spot] = is_cut or not is_on_slate(spot))
  }

  is_bare
}

// Dough stops short of the board's border.
fn is_on_slate(spot: Int) -> Bool {
  3.5 < place_of(spot).x < 296.5 and 3.5 < place_of(spot).y < 226.5
}

fn visit_spots(stroke: Stroke, swelling: F32, visit: fn(Int)) {
  count = stroke.places.size
  radii = List.filled_by(count, i => {
    swelling
      + stroke.first_radius
      + (stroke.last_radius - stroke.first_radius) * F32(i) / F32(max(count - 1, 1))
  })

  for i in 0..count {
    next = if stroke.is_filled { (i + 1) % count } else { min(i + 1, count - 1) }
    (from, to) = (stroke.places[i], stroke.places[next])
    visit_box([from, to], max(radii[i], radii[next]), spot => {
      if is_swept(place_of(spot) - from, to - from, radii[i], radii[next]) { visit(spot) }
    })
  }

  if stroke.is_filled {
    visit_box(stroke.places, 0, spot => if winding(stroke.places, place_of(spot)) != 0 {
      visit(spot)
    })
  }
}

// Whether a stroke of even thickness would add dough at this place.
pub fn holds(stroke: Stroke, place: Vec2) -> Bool {
  (count, radius) = (stroke.places.size, stroke.first_radius)
  for i, from in stroke.places {
    to = stroke.places[if stroke.is_filled { (i + 1) % count } else { min(i + 1, count - 1) }]
    if is_swept(place - from, to - from, radius, radius) { return true }
  }

  stroke.is_filled and winding(stroke.places, place) != 0
}

fn visit_box(places: [Vec2], border: F32, visit: fn(Int)) {
  var low = places[0], high = places[0]
  for place in places { (low, high) = (low.min(place), high.max(place)) }
  for row in half_mm(low.y - border, down - 1)..=half_mm(high.y + border, down - 1) {
    for column in half_mm(low.x - border, across - 1)..=half_mm(high.x + border, across - 1) {
      visit(row * across + column)
    }
  }
}

// Whether a disk ever holds `offset`, as it moves along `span` and changes its radius. The squared
// distance less the squared radius is a parabola, so it's least at an end or at the vertex.
fn is_swept(offset: Vec2, span: Vec2, first: F32, last: F32) -> Bool {
  growth = last - first
  curvature = span.length_squared() - growth * growth
  vertex = if curvature > 0 { (offset.dot(span) + first * growth) / curvature } else { 0 }
  [0, vertex.clamp(0, 1), 1].any(share => (offset - span * share).length() < first + growth * share)
}

fn winding(outline: [Vec2], place: Vec2) -> Int {
  var turns = 0
  for i in 0..outline.size {
    (from, to) = (outline[i] - place, outline[(i + 1) % outline.size] - place)
    if from.y <= 0 < to.y and from.cross(to) > 0 { turns += 1 }
    if to.y <= 0 < from.y and from.cross(to) < 0 { turns -= 1 }
  }

  turns
}

// How many millimeters each spot is from the nearest of these. It looks up and down first, and then
// to each side.
fn gaps_from(spots: [Bool]) -> List<F32> {
  var rises = spots.map(is_one => if is_one { 0 } else { horizon })
  for spot in across..spot_count { rises[spot] = min(rises[spot], rises[spot - across] + 1) }
  for spot in reverse 0..spot_count - across {
    rises[spot] = min(rises[spot], rises[spot + across] + 1)
  }

  List.filled_by(spot_count, spot => {
    var least = rises[spot] * rises[spot], run = 1
    while run * run < least {
      if spot % across >= run {
        least = min(least, run * run + rises[spot - run] * rises[spot - run])
      }

      if spot % across + run < across {
        least = min(least, run * run + rises[spot + run] * rises[spot + run])
      }

      run += 1
    }

    F32(least).sqrt() / 2
  })
}

// Wherever a coin's center can slide to, from the seeds that it fits at. It never fits at the
// border.
fn slide(fits: fn(Int) -> Bool, is_seed: fn(Int) -> Bool) -> List<Bool> {
  var is_reached = List.filled(spot_count, false), pending = List<Int>()
  for spot in 0..spot_count {
    if fits(spot) and is_seed(spot) { pending.push(spot) }
  }

  while pending.pop() is some(spot) {
    if is_reached[spot] or not fits(spot) { continue }
    is_reached[spot] = true
    pending.extend([spot - 1, spot + 1, spot - across, spot + across])
  }

  is_reached
}

// ## Judging a bead

// The planner finds the tip of a notch to within this, so the bead's edge may overhang it as far.
const overhang = 0.1

// Neither grid is exact. So the bead has to go wherever a coin can whose radius is this much more
// than the rule's, and mustn't go where even one that's this much less can't.
const larger_by = 1
const smaller_by = 0.5

pub fn Survey.fault(self, knots: [Knot], reached: Reach, width: F32, start: Vec2) -> Text? {
  is_roomy = @doubt_gap.map(gap => gap + blur > width + larger_by)
  must_reach = slide(spot => is_roomy[spot], spot => spot == spot_at(start))

  // A start that the coin doesn't fit at stands for the nearest place where it does.
  var nearest: F32 = 1000
  for spot in 0..spot_count {
    if is_roomy[spot] { nearest = min(nearest, (place_of(spot) - start).length()) }
  }

  coin_gap = gaps_from(
    slide(
      spot => @bare_gap[spot] > width - smaller_by,
      spot => (place_of(spot) - start).length() < nearest + 1,
    )
  )
  var is_near_bead = List.filled(spot_count, false)
  for knot in knots {
    if coin_gap[spot_at(knot.place)] > width { return "it gets past a neck {at(knot.place)}" }
    if spots_near(knot.place, knot.radius - overhang).any(spot => @bare_gap[spot] == 0) {
      return "it lies on the slate {at(knot.place)}"
    }

    for spot in spots_near(knot.place, knot.radius + width) { is_near_bead[spot] = true }
  }

  for spot in 0..spot_count {
    place = place_of(spot)
    if reached.stranded[spot / across / 2 * (across / 2) + spot % across / 2] {
      if must_reach[spot] { return "dough that's within reach is marked {at(place)}" }
    } else if is_roomy[spot] and not is_near_bead[spot] {
      return "dough is left bare {at(place)}"
    } else if @bare_gap[spot] > 1 and coin_gap[spot] > 2 * width + larger_by {
      return "a lobe isn't marked {at(place)}"
    }
  }

  if reached.marks.is_empty() == reached.stranded.has(true) {
    return "the signs and the hatching disagree"
  }

  reached.marks
    .first_where(sign => @bare_gap[spot_at(sign)] == 0 or must_reach[spot_at(sign)])
    .map(sign => "there's a stray sign {at(sign)}")
}

// The check trusts these squares, so they have to be dough all over.
pub fn Survey.fault_in_squares(self, squares: Shape) -> Text? {
  for spot in 0..spot_count {
    is_taken = squares.has(spot % across / 2, spot / across / 2)
    if is_taken and @bare_gap[spot] == 0 { return "a square has slate in it {at(place_of(spot))}" }
    if not is_taken and @doubt_gap[spot] > 2 { return "a square is left out {at(place_of(spot))}" }
  }

  none
}

// The middle of the largest circle that fits in the dough, or of one that's large enough.
pub fn Survey.deepest_place(self) -> Vec2 {
  place_of(List.filled_by(spot_count, spot => spot).max_by(spot => @bare_gap[spot]) else 0)
}

fn spots_near(place: Vec2, distance: F32) -> List<Int> {
  var spots = List<Int>()
  visit_box([place], distance, spot => if (place_of(spot) - place).length() < distance {
    spots.push(spot)
  })

  spots
}

fn at(place: Vec2) -> Text { "at {place.x}, {place.y}" }
