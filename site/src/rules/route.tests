import ./shape { columns, rows }

// The whole board, but for the one square in column 50 and row 40.
fn pierced() -> Shape {
  Shape { squares: List.filled_by(columns * rows, i => i != 40 * columns + 50) }
}

fn is_accepted(places: [(Int, Int)]) -> Bool {
  Route.checked(places.map(((x, y)) => Point { x, y }), pierced()) is not none
}

test "a line needs two points, and may not stall or retrace its last step" {
  expect not is_accepted([]) and not is_accepted([(5, 5)])
  expect is_accepted([(5, 5), (9, 5)])
  expect not is_accepted([(5, 5), (5, 5)]) and not is_accepted([(5, 5), (5, 5), (9, 5)])
  expect not is_accepted([(5, 5), (9, 5), (9, 5)])
  expect not is_accepted([(5, 5), (9, 5), (7, 5)])
}

test "a line may not cross itself, or end where it began" {
  expect is_accepted([(0, 0), (90, 0), (90, 90), (1, 1)])
  expect not is_accepted([(0, 0), (90, 0), (90, 90), (0, 0)])
  expect not is_accepted([(0, 9), (90, 9), (90, 90), (40, 0)])
}

test "a line may not jump a hole, or run off the board" {
  expect is_accepted([(4000, 3999), (6000, 3999)])
  expect not is_accepted([(4000, 4000), (6000, 4000)])
  expect is_accepted([(29_000, 50), (29_999, 50)])
  expect not is_accepted([(29_000, 50), (30_000, 50)])
}

test "a line may pass a hole's corner, but not clip it" {
  expect is_accepted([(4899, 4100), (5100, 3899)]) and is_accepted([(5001, 3900), (5201, 4100)])
  expect not is_accepted([(4900, 4100), (5100, 3900)])
  expect not is_accepted([(4999, 3900), (5199, 4100)])
}

test "a crossing is found however long ago the line passed that way" {
  crossed = each(0, 63, 64, 127, 128, 190)
  road = List.filled_by(200, i => (i * 10, 100)) + [(1990, 200), (crossed * 10 + 5, 200)]
  expect is_accepted(road + [(crossed * 10 + 5, 101)])
  expect not is_accepted(road + [(crossed * 10 + 5, 99)])
}

// Two steps between the points of a 3 by 3 grid can only meet at a place whose coordinates are
// whole numbers of these parts, so listing such places finds every meeting.
const parts = 840

fn places_visited(corners: [(Int, Int)]) -> List<(Int, Int)> {
  var places: List<(Int, Int)> = [(corners[0].0 * parts, corners[0].1 * parts)]
  for i in 1..corners.size {
    (from, to) = (corners[i - 1], corners[i])
    for share in 1..=parts {
      places.push(
        (from.0 * (parts - share) + to.0 * share, from.1 * (parts - share) + to.1 * share)
      )
    }
  }

  places
}

// The claims rule out a check that's too lax. This rules out one that's too strict as well.
test "a line of three short steps is accepted just if it visits no place twice" {
  set_time_limit(120s)
  board = pierced()
  for number in 0..9.pow(4) {
    corners = List.filled_by(4, i => (number / 9.pow(i) % 3, number / 9.pow(i) / 3 % 3))
    places = places_visited(corners)
    is_route = Route.checked(corners.map(((x, y)) => Point { x, y }), board) is not none
    expect is_route == (Set.of(places).size == places.size)
  }
}
