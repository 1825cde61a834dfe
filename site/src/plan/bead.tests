pub fn route_through(places: [(Int, Int)]) -> Route {
  points = places.map(((x, y)) => Point { x, y })
  Route.checked(points, Field.filled(1).shape()) else panic("the line is refused")
}

pub fn bead_through(places: [(Int, Int)]) -> Bead {
  Bead(route_through(places), Field.filled(9), 4.5)
}

test "the nozzle is as far along the line as it has piped" {
  made = bead_through([(1000, 1000), (1300, 1400), (1300, 2400), (1100, 2400)])
  expect made.length == 1700
  expect made.knots.map(knot => knot.distance) == [0, 5, 15, 17]
  expect [0, 250, 500, 501, 1499, 1600, 1700].map(ticks => {
    point = to_point(made.place_at(ticks))
    (point.x, point.y)
  })
    == [
      (1000, 1000),
      (1150, 1200),
      (1300, 1400),
      (1300, 1401),
      (1300, 2399),
      (1200, 2400),
      (1100, 2400),
    ]
}

test "the longest bead is still measured to the tick" {
  // This goes to and fro 64 times, each in 240 steps of 1.17 mm, and moves down 3.5 mm at each
  // turn.
  lanes = List.filled_by(64, lane => {
    places = List.filled_by(241, i => (500 + 117 * i, 400 + 350 * lane))
    if lane % 2 == 0 { places } else { places.reversed() }
  })

  made = bead_through(lanes.flat_map(places => places))
  expect made.length == 64 * 240 * 117 + 63 * 350
  expect to_ticks(made.knots[63 * 241].distance) == 63 * (240 * 117 + 350)
}
