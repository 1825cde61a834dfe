import math { tau }
import shading { direction, vec2 }

fn drawn(places: [Vec2]) -> Stroke? {
  var sketch = Sketch(:cut, places[0])
  for place in places { sketch.extend(place) }
  sketch.stroke()
}

test "a trembling tap makes no stroke" {
  expect drawn(List.filled_by(50, i => vec2(F32(i % 2), 0))) is none
}

test "a line is filled only if it comes back near its start" {
  corner = [vec2(0, 0), vec2(40, 0), vec2(40, 40)]
  expect drawn(corner)?.is_filled == false
  expect drawn(corner[..] + [vec2(0, 10)])?.is_filled == true
  expect drawn(corner)?.effect == :cut
}

test "a zigzag from one side of the slate to the other isn't filled" {
  zigzag = List.filled_by(9, i => vec2(20 + 32 * F32(i), if i % 2 == 0 { 40 } else { 190 }))
  expect drawn(zigzag)?.is_filled == false
}

// Goes round so many times, while its radius changes from one to the other.
fn winding(turns: F32, first_radius: F32, last_radius: F32) -> List<Vec2> {
  List.filled_by(201, i => {
    share = F32(i) / 200
    direction(turns * tau * share) * (first_radius + (last_radius - first_radius) * share)
  })
}

fn wave(bends: Int, width: F32, height: F32) -> List<Vec2> {
  List.filled_by(201, i => {
    share = F32(i) / 200
    vec2(width * share, height / 2 * (F32(bends) * tau / 2 * share).cos())
  })
}

test "a line whose ends are far apart is a rope, however long it is and whichever end is first" {
  (bends, size) = (each(2..=8), F32(each(60, 110, 220)))
  spiral = winding(size / 25, 0, size)
  line = each(wave(bends, size, 30), wave(bends, size, 200), spiral)
  expect drawn(line)?.is_filled == false and drawn(line.reversed())?.is_filled == false
}

test "a loop is filled, though it may stop short, drift or run on over itself" {
  radius = F32(each(5, 20, 50, 100))
  line = winding(F32(each(0.93, 1.0, 1.1, 1.3, 1.5, 2.5)), radius, radius * F32(each(1.0, 1.1)))
  expect drawn(line)?.is_filled == true and drawn(line.reversed())?.is_filled == true
}
