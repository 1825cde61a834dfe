fn line(x1: Coordinate, y1: Coordinate, x2: Coordinate, y2: Coordinate) -> Segment {
  Segment { from: Point { x: x1, y: y1 }, to: Point { x: x2, y: y2 } }
}

test "segments that cross, touch or overlap aren't apart" {
  expect not are_apart(line(0, 0, 4, 4), line(0, 4, 4, 0))
  expect not are_apart(line(0, 0, 4, 4), line(2, 2, 4, 0))
  expect not are_apart(line(0, 0, 4, 4), line(4, 4, 9, 4))
  expect not are_apart(line(0, 0, 4, 4), line(3, 3, 6, 6))
}

test "segments that only come close are apart" {
  expect are_apart(line(0, 0, 4, 4), line(1, 0, 5, 4))
  expect are_apart(line(0, 0, 4, 4), line(3, 2, 4, 0))
  expect are_apart(line(3, 2, 4, 0), line(0, 0, 4, 4))
  expect are_apart(line(0, 0, 4, 4), line(5, 5, 6, 6))
}

test "a line may go straight on or turn sharply, but not stop or go back" {
  expect line(0, 0, 4, 0).leads_on_to(Point { x: 6, y: 0 })
  expect line(0, 0, 4, 0).leads_on_to(Point { x: 0, y: 1 })
  expect not line(0, 0, 4, 0).leads_on_to(Point { x: 4, y: 0 })
  expect not line(0, 0, 4, 0).leads_on_to(Point { x: 3, y: 0 })
}
