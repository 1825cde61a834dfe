import shading { vec2 }

fn drawn(places: [Vec2]) -> Stroke? {
  var sketch = Sketch(:cut, places[0])
  for place in places { sketch.extend(place) }
  sketch.stroke()
}

test "a trembling tap makes no stroke" {
  expect drawn(List.filled_by(50, i => vec2(F32(i % 2), 0))) is none
}

test "a line is filled only if it comes back near its start" {
  corner = [vec2(0, 0), vec2(40, 0), vec2(40, 40)]
  expect drawn(corner)?.is_filled == false
  expect drawn(corner[..] + [vec2(0, 10)])?.is_filled == true
  expect drawn(corner)?.effect == :cut
}

test "a zigzag from one side of the slate to the other isn't filled" {
  zigzag = List.filled_by(9, i => vec2(20 + 32 * F32(i), if i % 2 == 0 { 40 } else { 190 }))
  expect drawn(zigzag)?.is_filled == false
}
