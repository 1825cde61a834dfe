// A line that a person is drawing, and the stroke that it would make if they let go now.
import shading { Vec2 }
import ./loops
import ./plan/curve
import ./plan/dough { Effect, Stroke, patch, rope }
import ./rules/bag { Flavor }

const shortest_step = 1.5
const longest_tap = 4

// What a loop fills reaches this far beyond the line.
const outline_radius = 2

// With `paint`, the stroke is painted, and the dough is left as it is.
pub type Sketch { effect: Effect, pub readonly paint: Flavor?, places: List<Vec2> }

pub fn Sketch.new(effect: Effect, place: Vec2, paint: Flavor? = none) -> Sketch {
  Sketch { effect, paint, places: [place] }
}

pub fn Sketch.extend(edit self, place: Vec2) {
  if (place - @last_place()).length() >= shortest_step { @places.push(place) }
}

pub fn Sketch.last_place(self) -> Vec2 { @places[@places.size - 1] }

// A loop is filled, and any other line is a rope. A tap is neither.
pub fn Sketch.stroke(self) -> Stroke? {
  if curve.length(@places) <= longest_tap { return none }
  radius = rope_radius(@effect)
  stroke = if loops.outline_of(@places) is some(outline) {
    patch(steadied(outline), outline_radius)
  } else {
    rope(steadied(@places), radius, radius)
  }

  Stroke { ..stroke, effect: @effect }
}

// A rope of dough has room for two passes of the broadest nozzle.
table rope_radius(effect: Effect) -> F32 {
  :add => 9
  :cut => 3.5
}

// Rounds off the corners that a hand's tremor leaves.
fn steadied(places: [Vec2]) -> List<Vec2> {
  var steady: List<Vec2> = [places[0]]
  for i in 1..places.size {
    steady.extend([places[i - 1].mix(places[i], 0.25), places[i - 1].mix(places[i], 0.75)])
  }

  steady + [places[places.size - 1]]
}
