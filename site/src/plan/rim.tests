import random
import shading { vec2 }
import ./dough { disk, rope }
import ./field { center_of }

test "a crack is found all round a rope, however that bends, tapers or doubles back" {
  set_time_limit(120s)
  var rng = random.new(each(0..40))

  // These are often in line, and sometimes the same.
  places = List.filled_by(
    rng.between(1, 6),
    _ => vec2(F32(rng.below(4)), F32(rng.below(4))) * 17.3 + vec2(120, 90),
  )
  (first, last) = (F32(rng.between(2, 30)), F32(rng.between(2, 30)))
  inlay = rope(places, first, last)
  hollow = rope(places, first + 0.01, last + 0.01).cutting()
  links = hollow.links()
  for cell, depth in depths([disk(vec2(150, 115), 900), hollow, inlay]).values {
    outside = -(links.map(link => link.depth_at(center_of(cell))).max() else panic("no links"))

    // A cell only hears of the points that are nearest to its neighbors, which can miss its own.
    if 0.01 < outside < 10 { expect (depth - outside).abs() < 0.15 }
  }
}

test "where a thin strip slips between the cells' centers, it's dough but isn't solid" {
  found = depths([rope([vec2(100, 100.5), vec2(200, 101.5)], 0.1, 0.1)])
  kinds = [F32(102), 140, 210].map(x => {
    depth = found.values[cell_at(vec2(x, 100))]
    (has_dough(depth), is_solid(depth))
  })

  expect kinds == [(true, true), (true, false), (false, false)]
}
