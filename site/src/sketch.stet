// A line that a person is drawing, and the stroke that it would make if they let go now.
import shading { Vec2 }
import ./plan/curve
import ./plan/dough { Effect, Stroke, patch, rope }
import ./rules/bag { Flavor }

const shortest_step = 1.5
const longest_tap = 4

// However long a loop is, it ends within this far of its start, or else this near its first half.
const widest_opening = 50
const widest_overlap = 12

// With `paint`, the stroke is painted, and the dough is left as it is.
pub type Sketch { effect: Effect, pub readonly paint: Flavor?, places: List<Vec2> }

pub fn Sketch.new(effect: Effect, place: Vec2, paint: Flavor? = none) -> Sketch {
  Sketch { effect, paint, places: [place] }
}

pub fn Sketch.extend(edit self, place: Vec2) {
  if (place - @last_place()).length() >= shortest_step { @places.push(place) }
}

pub fn Sketch.last_place(self) -> Vec2 { @places[@places.size - 1] }

// A loop is an outline, and any other line is a rope. A tap is neither.
pub fn Sketch.stroke(self) -> Stroke? {
  if curve.length(@places) <= longest_tap { return none }
  radius = rope_radius(@effect)
  stroke = if @is_loop() {
    patch(steadied(@places), 2)
  } else {
    rope(steadied(@places), radius, radius)
  }

  Stroke { ..stroke, effect: @effect }
}

fn Sketch.is_loop(self) -> Bool {
  opening = (@last_place() - @places[0]).length()
  opening < curve.length(@places) / 4 and (opening < widest_opening or @runs_over_itself())
}

fn Sketch.runs_over_itself(self) -> Bool {
  for i in 1..@places.size / 2 {
    distance = curve.distance_to_segment(@last_place(), @places[i - 1], @places[i])
    if distance < widest_overlap { return true }
  }

  false
}

// A rope of dough has room for two passes of the broadest nozzle.
table rope_radius(effect: Effect) -> F32 {
  :add => 9
  :cut => 3.5
}

// Rounds off the corners that a hand's tremor leaves.
fn steadied(places: [Vec2]) -> List<Vec2> {
  var steady: List<Vec2> = [places[0]]
  for i in 1..places.size {
    steady.extend([places[i - 1].mix(places[i], 0.25), places[i - 1].mix(places[i], 0.75)])
  }

  steady + [places[places.size - 1]]
}
