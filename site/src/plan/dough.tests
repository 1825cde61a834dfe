import shading { vec2 }

const square = [vec2(50, 50), vec2(150, 50), vec2(150, 150), vec2(50, 150)]

test "a patch takes in what it encloses, and a rope doesn't" {
  expect rolled_out([patch(square, 2)]).at(vec2(100, 100)) > 0
  expect rolled_out([patch(square, 2)]).at(vec2(153, 100)) < 0
  expect rolled_out([rope(square, 2, 2)]).at(vec2(100, 100)) < 0
  expect rolled_out([rope(square, 2, 2)]).at(vec2(151, 100)) > 0
}

test "an outline that goes round twice is still filled" {
  expect rolled_out([patch(square[..] + square[..], 2)]).at(vec2(100, 100)) > 0
}

test "later strokes cut and cover earlier ones" {
  center = vec2(100, 100)
  dough = rolled_out([disk(center, 40), disk(center, 20).cutting(), disk(center, 10)])
  expect [5, 15, 30, 45].map(x => dough.at(center + vec2(F32(x), 0)) > 0)
    == [true, false, true, false]
}

test "dough stops short of the board's border" {
  shape = rolled_out([disk(vec2(0, 0), 900)]).shape()
  expect shape.has(4, 4) and shape.has(295, 225)
  expect not shape.has(3, 100) and not shape.has(100, 226)
}
