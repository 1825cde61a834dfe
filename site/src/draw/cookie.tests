import shading { transparent, white }
import ../plan/dough { patch }
import ../plan/plan { plan_for }

// How bright a white ground is at each of these places, with this block of dough on the slate.
fn lights(low: Vec2, high: Vec2, places: [Vec2]) -> List<F32> {
  block = patch([low, vec2(high.x, low.y), high, vec2(low.x, high.y)], 2)
  samples = samples_of(plan_for([block], 6.5, low))
  places.map(place => laid_over(white, samples, transparent, place, 0.5).g)
}

test "a cookie's shadow fades alike on every side, at the slate's border or clear of it" {
  set_time_limit(120s)
  way = vec2(F32(each(-1..=1)), F32(each(-1..=1)))
  if way == Vec2.zero() { return }

  // Dough stops about 4 mm short of the border, and the small block's own edge is as far in.
  (middle, half_large, half_small) = (board_size / 2, board_size / 2 - 4, vec2(40, 40))
  gaps = [F32(4), 6, 8, 10, 12, 15, 30, 400]
  at_border = lights(Vec2.zero(), board_size, gaps.map(gap => middle + way * (half_large + gap)))
  inland = lights(middle - 38, middle + 38, gaps.map(gap => middle + way * (half_small + gap)))
  for i, gap in gaps {
    expect (at_border[i] - inland[i]).abs() < 0.1
    if gap >= 10 { expect at_border[i] == 1 }
  }
}
