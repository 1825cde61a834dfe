import shading { vec2 }

test "a loop is respaced evenly, across the join as well" {
  square = [vec2(0, 0), vec2(0.5, 0), vec2(4, 0), vec2(4, 4), vec2(0, 4)]
  expect loop_length(square) == 16
  expect respaced(square, 2.1).map(place => (place.x.round(), place.y.round()))
    == [(0, 0), (2, 0), (4, 0), (4, 2), (4, 4), (2, 4), (0, 4), (0, 2)]
}
