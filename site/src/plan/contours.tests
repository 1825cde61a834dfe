import shading { vec2 }
import ./curve
import ./dough { disk, rolled_out }

const center = vec2(120, 100)

fn doughnut() -> Field { rolled_out([disk(center, 50), disk(center, 20).cutting()]) }

test "a doughnut has two outlines, of the right lengths" {
  lengths = loops_at(doughnut(), 0).map(places => curve.loop_length(places).round())
  expect lengths == [314, 126]
}

test "distances match the true distance from the nearer outline" {
  for cell, depth in distances(doughnut(), 0, 230).values {
    radius = (center_of(cell) - center).length()
    exact = min(50 - radius, radius - 20)

    // Distances are to points of the outline, which are up to a square's diagonal apart.
    expect (depth - exact).abs() < (if exact.abs() > 2 { 0.15 } else { 0.4 })
  }
}

test "an empty board has no contours" { expect loops_at(rolled_out([]), 0).is_empty() }
