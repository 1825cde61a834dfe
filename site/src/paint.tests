import random
import shading { direction, vec2 }
import ./plan/bead { bead_through }
import ./plan/dough { patch, rope }
import ./plan/plan { anywhere, eased }
import ./plan/survey
import ./recipes { Recipe }

// These are along a straight bead from x = 10 to 290, at y = 100.
fn edges_of(stroke: Stroke) -> List<Int> {
  Coat { stroke, flavor: :sky }.edges_along(bead_through([(1000, 10_000), (29_000, 10_000)]))
}

test "a dab is 18 mm across, and may cover either end of the bead or miss it" {
  expect edges_of(dab(vec2(100.005, 100))) == [8101, 9901]
  expect edges_of(dab(vec2(10.005, 100))) == [0, 901]
  expect edges_of(dab(vec2(290.005, 100))) == [27_101]
  expect edges_of(dab(vec2(100, 109.01))).is_empty()
}

test "a bead that only grazes the paint is still cut at the right ticks" {
  // This dips 0.01 mm below the bead, and half of that chord is 0.424 mm.
  expect edges_of(dab(vec2(100, 108.99))) == [8958, 9043]

  // This edge meets the bead at x = 150, at a slope of 1 in 500.
  [into] = edges_of(rope([vec2(0, 109.3), vec2(300, 108.7)], 9, 9)) else panic("expected one edge")
  expect (into - 14_000).abs() <= 2
}

test "a loop paints what it encloses, even if it goes round twice or round the whole bead" {
  square = [vec2(50.005, 50), vec2(150.005, 50), vec2(150.005, 150), vec2(50.005, 150)]
  expect edges_of(patch(each(square[..], square[..] + square[..], square.reversed()), 2))
    == [3801, 14_201]
  expect edges_of(rope(square, 2, 2)) == [13_801, 14_201]
  expect edges_of(patch([vec2(0, 0), vec2(300, 0), vec2(300, 230), vec2(0, 230)], 2)) == [0]
}

// A dab, a rope or a loop, which may cross itself and run off the slate.
pub fn any_coat(edit rng: random.Rng, center: Vec2, spread: Int) -> Coat {
  places = List.filled_by(
    rng.between(2, 8),
    _ => center + direction(F32(rng.float()) * 7) * F32(rng.below(spread)),
  )
  stroke = match rng.below(3) {
    0 => dab(places[0])
    1 => rope(places, 9, 9)
    else => patch(places, 2)
  }

  Coat { stroke, flavor: Flavor.all[rng.below(4)] }
}

// Visits places that are at most 0.1 mm apart, with how many ticks along the route each is. It
// measures the route for itself.
pub fn walk(line: Bead, visit: fn(F64, Vec2)) {
  var walked = 0.0
  for i in 1..line.route.points.size {
    (from, to) = (line.route.points[i - 1], line.route.points[i])
    (across, down) = (F64(to.x - from.x), F64(to.y - from.y))
    length = (across * across + down * down).sqrt()
    count = (length / 10.0).ceil().to_int_clamped()
    for k in 0..count {
      share = F64(k) / F64(count)
      place = vec2(F32(F64(from.x) + across * share), F32(F64(from.y) + down * share)) / 100
      visit(walked + length * share, place)
    }

    walked += length
  }
}

test "all along a planned bead, the edges are within 0.05 mm of where the survey finds paint" {
  set_time_limit(120s)
  recipe = each(Recipe.all)
  var rng = random.new(Int(recipe))
  line = eased(recipe.strokes(edit rng), 4.5, anywhere(edit rng)).bead() else panic("no bead")
  var edge_count = 0
  for _ in 0..12 {
    coat = any_coat(edit rng, anywhere(edit rng), 150)
    edges = coat.edges_along(line)
    edge_count += edges.size
    walk(line, (ticks, place) => {
      is_painted = edges.partition_point(edge => F64(edge) <= ticks) % 2 == 1
      expect is_painted == survey.holds(coat.stroke, place)
        or edges.any(edge => (F64(edge) - ticks).abs() < 5.0)
    })
  }

  expect edge_count > 50
}
