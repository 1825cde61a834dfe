// Whether a drawn line is a loop, and how it's closed. There are two kinds, and each takes in lines
// that the other doesn't.
// - A line that has gone round and runs on along its first lap is closed along that lap. It may be
//   let go anywhere, even at the far end of a long oval, and a straight line back from there could
//   cut across a bay.
// - A line whose ends come together is closed by a straight line. It needn't have a lap: it may
//   stop short of its start, or have a lead-in that it never comes back to.
import shading { Vec2 }
import ./plan/curve { around, distance_to_segment }

// The line with whatever closes it, or none if it's not a loop.
pub fn outline_of(line: [Vec2]) -> List<Vec2>? {
  for lap in first_laps(line) {
    if lap.rest_after(line) is some(rest) { return line + rest }
  }

  if ends_come_together(line) { line } else { none }
}

// A line ends on itself if it's let go this near an earlier part.
const widest_overlap = 12

// ## A line whose ends come together

// The opening between its ends is less than this share of its length.
const opening_share = 0.25

// However long it is, the opening is also less than this, unless it ends on itself.
const widest_opening = 50

fn ends_come_together(line: [Vec2]) -> Bool {
  opening = (line[line.size - 1] - line[0]).length()
  opening < curve.length(line) * opening_share
    and (opening < widest_opening or ends_on_first_half(line))
}

fn ends_on_first_half(line: [Vec2]) -> Bool {
  for i in 1..line.size / 2 {
    distance = distance_to_segment(line[line.size - 1], line[i - 1], line[i])
    if distance < widest_overlap { return true }
  }

  false
}

// ## A line that runs on along its first lap

// An outline may pass near its start once before it closes, as at a waist.
const most_laps = 2

// On its way round again, a line may stray by this share of the lap's length, up to `widest_stray`.
const stray_share = 0.125
const widest_stray = 24

// A hand that tries to go back the way it came is off by up to this share of that leeway.
const wobble_share = 0.25

// The first part of a line, up to where it passes by its start, which it misses by `miss`.
type Lap { places: [Vec2], miss: F32, length: F32 }

fn Lap.new(places: [Vec2], miss: F32) -> Lap {
  Lap { places, miss, length: curve.loop_length(places) }
}

fn Lap.leeway(self) -> F32 { min(@length * stray_share, widest_stray) }
fn Lap.is_closed(self) -> Bool { @miss < @leeway() }

// A line that only went there and back is no broader than the hand's own error.
fn Lap.goes_round_something(self) -> Bool {
  breadth = curve.enclosed_area(@places) / (@length / 2)
  breadth > max(@miss, @leeway() * wobble_share)
}

fn first_laps(line: [Vec2]) -> List<Lap> {
  var laps = List<Lap>()
  for (last, miss) in passes_by_start(line) {
    lap = Lap(line[..=last], miss)
    if lap.is_closed() and lap.goes_round_something() { laps.push(lap) }
    if laps.size == most_laps { break }
  }

  laps
}

// Each step on which the line comes closest to its start again, and how near it comes.
fn passes_by_start(line: [Vec2]) -> List<(Int, F32)> {
  gaps = List.filled_by(line.size - 1, i => distance_to_segment(line[0], line[i], line[i + 1]))
  var passes = List<(Int, F32)>()
  for i in 1..gaps.size {
    is_closest = gaps[i] <= gaps[i - 1] and (i == gaps.size - 1 or gaps[i] < gaps[i + 1])
    if is_closest and gaps[i] < widest_stray { passes.push((i, gaps[i])) }
  }

  passes
}

// The rest of the way round, if the line has run on along this lap and ends on it.
fn Lap.rest_after(self, line: [Vec2]) -> List<Vec2>? {
  end = line[line.size - 1]
  gaps =
    List.filled_by(@places.size, i => distance_to_segment(end, @places[i], around(@places, i + 1)))
  gap = gaps.min() else panic("an empty lap")
  has_run_on = curve.length(line) > @length + @leeway()
  onward = line[@places.size - 1..]
  if has_run_on and gap < widest_overlap and runs_along(onward, @places, @leeway()) {
    @places[(try gaps.find(gap)) + 1..]
  } else {
    none
  }
}

// Whether all but a short way of the line has a part of the lap near it that runs the same way.
fn runs_along(line: [Vec2], lap: [Vec2], leeway: F32) -> Bool {
  var astray: F32 = 0, latest = 0
  for i in 1..line.size {
    step = line[i] - line[i - 1]
    if link_beside(lap, latest, line[i], step, leeway) is some(link) {
      latest = link
    } else {
      astray += step.length()
      if astray >= leeway { return false }
    }
  }

  true
}

// This is asked on every frame of a drag, so it looks first where the last one was found.
fn link_beside(lap: [Vec2], first: Int, place: Vec2, heading: Vec2, leeway: F32) -> Int? {
  for i in first..first + lap.size {
    (from, to) = (around(lap, i), around(lap, i + 1))
    if heading.dot(to - from) > 0 and distance_to_segment(place, from, to) < leeway { return i }
  }

  none
}
