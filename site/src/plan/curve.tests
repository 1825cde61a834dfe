import shading { vec2 }

test "a loop is respaced evenly, across the join as well" {
  square = [vec2(0, 0), vec2(0.5, 0), vec2(4, 0), vec2(4, 4), vec2(0, 4)]
  expect loop_length(square) == 16
  expect respaced(square, 2.1).map(place => (place.x.round(), place.y.round()))
    == [(0, 0), (2, 0), (4, 0), (4, 2), (4, 4), (2, 4), (0, 4), (0, 2)]
}

test "a loop's area counts what it winds round once, whichever way and however often" {
  square: List<Vec2> = [vec2(-10, -10), vec2(20, -10), vec2(20, 30), vec2(-10, 30)]
  expect enclosed_area(each(square, square.reversed(), square + square)) == 1200
  expect enclosed_area(square[..2]) == 0
}
