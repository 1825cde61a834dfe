// A line that a person is drawing, and the stroke that it would make if they let go now.
import shading { Vec2 }
import ./plan/curve { around, distance_to_segment }
import ./plan/dough { Effect, Stroke, patch, rope }
import ./rules/bag { Flavor }

const shortest_step = 1.5
const longest_tap = 4

// However long a loop is, it ends within this far of its start, or else this near an earlier part.
const widest_opening = 50
const widest_overlap = 12

// On its way round again, a line may stray this far from its first lap, or less from a short one.
const widest_stray = 24

// With `paint`, the stroke is painted, and the dough is left as it is.
pub type Sketch { effect: Effect, pub readonly paint: Flavor?, places: List<Vec2> }

pub fn Sketch.new(effect: Effect, place: Vec2, paint: Flavor? = none) -> Sketch {
  Sketch { effect, paint, places: [place] }
}

pub fn Sketch.extend(edit self, place: Vec2) {
  if (place - @last_place()).length() >= shortest_step { @places.push(place) }
}

pub fn Sketch.last_place(self) -> Vec2 { @places[@places.size - 1] }

// A loop is an outline, and any other line is a rope. A tap is neither.
pub fn Sketch.stroke(self) -> Stroke? {
  if curve.length(@places) <= longest_tap { return none }
  radius = rope_radius(@effect)
  stroke = if @rest_of_lap() is some(rest) {
    patch(steadied(@places + rest), 2)
  } else if @is_loop() {
    patch(steadied(@places), 2)
  } else {
    rope(steadied(@places), radius, radius)
  }

  Stroke { ..stroke, effect: @effect }
}

fn Sketch.is_loop(self) -> Bool {
  opening = (@last_place() - @places[0]).length()
  opening < curve.length(@places) / 4 and (opening < widest_opening or @runs_over_itself())
}

fn Sketch.runs_over_itself(self) -> Bool {
  for i in 1..@places.size / 2 {
    distance = distance_to_segment(@last_place(), @places[i - 1], @places[i])
    if distance < widest_overlap { return true }
  }

  false
}

// If the line came back to its start and has run on along itself, this is the rest of the way
// round. A straight line back could cut across a bay of the outline.
fn Sketch.rest_of_lap(self) -> List<Vec2>? {
  // An outline may pass near its start once before it closes, as at a waist.
  for size in @lap_sizes(2) {
    (lap, onward) = (@places[..size], @places[size - 1..])
    gaps = List.filled_by(size, i => distance_to_segment(@last_place(), lap[i], around(lap, i + 1)))
    gap = gaps.min() else panic("an empty lap")
    leeway = leeway_for(curve.loop_length(lap))
    has_run_on = curve.length(@places) > curve.loop_length(lap) + leeway
    if has_run_on and gap < widest_overlap and runs_along(onward, lap, leeway) {
      return lap[(try gaps.find(gap)) + 1..]
    }
  }

  none
}

fn leeway_for(lap_length: F32) -> F32 { min(lap_length / 8, widest_stray) }

// How many places the line has each time that it passes its start, having gone round something.
fn Sketch.lap_sizes(self, most: Int) -> List<Int> {
  gaps = List.filled_by(
    @places.size - 1,
    i => distance_to_segment(@places[0], @places[i], @places[i + 1]),
  )

  var sizes = List<Int>()
  for i in 1..gaps.size {
    is_closest = gaps[i] <= gaps[i - 1] and (i == gaps.size - 1 or gaps[i] < gaps[i + 1])
    if not is_closest or gaps[i] >= widest_stray or sizes.size == most { continue }
    length = curve.loop_length(@places[..=i])
    if gaps[i] >= leeway_for(length) { continue }

    // A line that only went there and back is no broader than the hand's own error.
    breadth = patch(@places[..=i], 0).enclosed_area() / (length / 2)
    if breadth > max(gaps[i], leeway_for(length) / 4) { sizes.push(i + 1) }
  }

  sizes
}

// Whether all but a short way of the line has a part of the lap near it that runs the same way.
fn runs_along(line: [Vec2], lap: [Vec2], leeway: F32) -> Bool {
  var astray: F32 = 0, latest = 0
  for i in 1..line.size {
    step = line[i] - line[i - 1]
    if link_beside(lap, latest, line[i], step, leeway) is some(link) {
      latest = link
    } else {
      astray += step.length()
      if astray >= leeway { return false }
    }
  }

  true
}

// This is asked on every frame of a drag, so it looks first where the last one was found.
fn link_beside(lap: [Vec2], first: Int, place: Vec2, heading: Vec2, leeway: F32) -> Int? {
  for i in first..first + lap.size {
    (from, to) = (around(lap, i), around(lap, i + 1))
    if heading.dot(to - from) > 0 and distance_to_segment(place, from, to) < leeway { return i }
  }

  none
}

// A rope of dough has room for two passes of the broadest nozzle.
table rope_radius(effect: Effect) -> F32 {
  :add => 9
  :cut => 3.5
}

// Rounds off the corners that a hand's tremor leaves.
fn steadied(places: [Vec2]) -> List<Vec2> {
  var steady: List<Vec2> = [places[0]]
  for i in 1..places.size {
    steady.extend([places[i - 1].mix(places[i], 0.25), places[i - 1].mix(places[i], 0.75)])
  }

  steady + [places[places.size - 1]]
}
