// A line that a person is drawing, and the stroke that it would make if they let go now.
import shading { Vec2 }
import ./plan/curve
import ./plan/dough { Effect, Stroke, patch, rope }

const shortest_step = 1.5
const longest_tap = 4

pub type Sketch { effect: Effect, places: List<Vec2> }

pub fn Sketch.new(effect: Effect, place: Vec2) -> Sketch { Sketch { effect, places: [place] } }

pub fn Sketch.extend(edit self, place: Vec2) {
  if (place - @last_place()).length() >= shortest_step { @places.push(place) }
}

pub fn Sketch.last_place(self) -> Vec2 { @places[@places.size - 1] }

// A line that comes back near its start is an outline, and any other is a rope. A tap is neither.
pub fn Sketch.stroke(self) -> Stroke? {
  length = curve.length(@places)
  if length <= longest_tap { return none }
  radius = rope_radius(@effect)
  is_outline = (@last_place() - @places[0]).length() < length / 4
  stroke = if is_outline {
    patch(steadied(@places), 2)
  } else {
    rope(steadied(@places), radius, radius)
  }

  Stroke { ..stroke, effect: @effect }
}

// A rope of dough has room for two passes of the broadest nozzle.
table rope_radius(effect: Effect) -> F32 {
  :add => 9
  :cut => 3.5
}

// Rounds off the corners that a hand's tremor leaves.
fn steadied(places: [Vec2]) -> List<Vec2> {
  var steady: List<Vec2> = [places[0]]
  for i in 1..places.size {
    steady.extend([places[i - 1].mix(places[i], 0.25), places[i - 1].mix(places[i], 0.75)])
  }

  steady + [places[places.size - 1]]
}
