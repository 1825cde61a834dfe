import math { tau }
import random
import shading { direction, vec2 }
import ./plan/survey

// What a drag through these places makes.
pub fn drawn(places: [Vec2], effect: Effect = :cut, paint: Flavor? = none) -> Stroke? {
  var sketch = Sketch(effect, places[0], paint: paint)
  for place in places { sketch.extend(place) }
  sketch.stroke()
}

test "a trembling tap makes no stroke" {
  expect drawn(List.filled_by(50, i => vec2(F32(i % 2), 0))) is none
}

test "a line is filled only if it comes back near its start" {
  corner = [vec2(0, 0), vec2(40, 0), vec2(40, 40)]
  expect drawn(corner)?.is_filled == false
  expect drawn(corner[..] + [vec2(0, 10)])?.is_filled == true
  expect drawn(corner)?.effect == :cut
}

test "a zigzag from one side of the slate to the other isn't filled" {
  zigzag = List.filled_by(9, i => vec2(20 + 32 * F32(i), if i % 2 == 0 { 40 } else { 190 }))
  expect drawn(zigzag)?.is_filled == false
}

// Goes round so many times, while its radius changes from one to the other.
fn winding(turns: F32, first_radius: F32, last_radius: F32) -> List<Vec2> {
  List.filled_by(201, i => {
    share = F32(i) / 200
    direction(turns * tau * share) * (first_radius + (last_radius - first_radius) * share)
  })
}

fn wave(bends: Int, width: F32, height: F32) -> List<Vec2> {
  List.filled_by(201, i => {
    share = F32(i) / 200
    vec2(width * share, height / 2 * (F32(bends) * tau / 2 * share).cos())
  })
}

test "a line whose ends are far apart is a rope, however long it is and whichever end is first" {
  (bends, size) = (each(2..=8), F32(each(60, 110, 220)))
  spiral = winding(size / 25, 0, size)
  line = each(wave(bends, size, 30), wave(bends, size, 200), spiral)
  expect drawn(line)?.is_filled == false and drawn(line.reversed())?.is_filled == false
}

test "a loop is filled, though it may stop short, drift or run on over itself" {
  radius = F32(each(5, 20, 50, 100))
  line = winding(F32(each(0.93, 1.0, 1.1, 1.3, 1.5, 2.5)), radius, radius * F32(each(1.0, 1.1)))
  expect drawn(line)?.is_filled == true and drawn(line.reversed())?.is_filled == true
}

// A long or round outline, which may be pinched, starry or bent like a banana. It begins anywhere.
fn any_outline(edit rng: random.Rng) -> List<Vec2> {
  long = F32(rng.between(20, 130))
  size = vec2(long, max(long * F32(rng.between(10, 100)) / 100, 10))
  (points, dent) = (F32(rng.between(2, 5)), F32(rng.below(3)) * 0.2)
  (sag, tilt) = (F32(rng.below(3)) * 0.4, direction(F32(rng.float()) * tau))
  (first, way) = (F32(rng.float()) * tau, F32(if rng.chance(0.5) { tau } else { -tau }))
  List.filled_by(100, i => {
    angle = first + way * F32(i) / 100
    place = direction(angle) * size * (1 - dent * (1 + (points * angle).cos()) / 2)
    (place + vec2(0, sag * place.x * place.x / long)).rotate(tilt)
  })
}

test "an outline that runs on along itself fills just that outline, wherever it's let go" {
  set_time_limit(120s)
  var rng = random.new(each(0..60))
  outline = any_outline(edit rng)
  (core, skin) = (patch(outline, 0), patch(outline, 6))
  spots = List.filled_by(400, i => vec2(F32(i % 20 - 10), F32(i / 20 - 10)) * 13)
  inner = spots.filter(spot => survey.holds(core, spot))
  outer = spots.filter(spot => not survey.holds(skin, spot))
  for steps in 100..=260 by 5 {
    stroke = drawn(List.filled_by(steps + 1, i => outline[i % 100])) else panic("that's a tap")
    expect stroke.is_filled
    expect inner.all(spot => survey.holds(stroke, spot))
    expect not outer.any(spot => survey.holds(stroke, spot))
  }
}

test "it's still a loop if the hand wanders, or hurries on one lap and dawdles on the other" {
  set_time_limit(120s)
  var rng = random.new(each(0..40))
  size = vec2(F32(rng.between(80, 130)), F32(rng.between(25, 60)))
  (first_step, later_step) = (F32(rng.between(1, 12)) / 200, F32(rng.between(1, 12)) / 200)
  (wander, ripples) = (F32(rng.below(9)), F32(rng.between(5, 25)))
  var places = List<Vec2>(), turns: F32 = 0
  while turns < 2.2 {
    stray = if turns < 1 { 0 } else { wander * (turns * ripples).sin() }
    places.push(direction(turns * tau) * (size + stray))
    if turns >= 1 { expect drawn(places)?.is_filled == true }
    turns += if turns < 0.6 { first_step } else { later_step }
  }
}

test "a figure of eight that runs on is a loop too" {
  steps = each(100, 115, 130, 150, 170)
  places = List.filled_by(steps + 1, i => {
    angle = F32(i) * tau / 100
    vec2(120 * angle.cos(), 20 * (2 * angle).sin())
  })

  expect drawn(places)?.is_filled == true
}

test "a line that goes there, back and there again is a rope, since it goes round nothing" {
  (bow, drift) = (F32(each(0, 60)), F32(each(0, 2, 5, 10)))
  places = List.filled_by(151, i => {
    along = F32(if 50 < i <= 100 { 100 - i } else { (i - 1) % 50 + 1 }) / 50
    vec2(200 * along, bow * along * (1 - along) + drift * F32(i) / 50)
  })

  expect drawn(places)?.is_filled == false
}

test "an outline that leaves itself again for a long tail is a rope" {
  ring = winding(F32(each(1.0, 1.25)), 40, 40)
  tail = List.filled_by(60, i => ring[200] * (1 + F32(i) / 20))
  expect drawn(ring + tail)?.is_filled == false
}

test "a horseshoe's inner side doesn't run on along its outer one, however near they are" {
  (outer, inner) = (winding(0.95, 60, 60), F32(each(40, 52)))
  outline = outer + winding(0.95, inner, inner).reversed() + [outer[0]]
  stroke = drawn(outline + outer[..each(0, 100, 201)]) else panic("that's a tap")
  expect stroke.is_filled and survey.holds(stroke, vec2(-56, 0))
  expect not survey.holds(stroke, vec2(0, 0))
}

test "a loop with a long lead-in has no lap, and is closed by a straight line" {
  line = [vec2(130, 0)] + winding(1, 60, 60)
  stroke = drawn(line) else panic("that's a tap")
  expect stroke == patch(steadied(line), 2).cutting()
}

test "a scribble that ends near its start is closed by a straight line" {
  scribble = [vec2(20, 45), vec2(115, 50), vec2(20, 62), vec2(115, 72), vec2(20, 85)]
  expect drawn(scribble) == patch(steadied(scribble), 2).cutting()
}
