import shading { vec2 }
import ./dough { Stroke, disk, patch, rolled_out, rope }

const left = vec2(80, 100)
const right = vec2(200, 130)

fn reach_of(strokes: [Stroke], start: Vec2) -> Reach {
  Reach(contours.depths(rolled_out(strokes)), 5, start)
}

fn dumbbell(neck: F32) -> List<Stroke> {
  [disk(left, 40), disk(right, 30), rope([left, right], neck / 2, neck / 2)]
}

test "a lobe behind a neck too narrow for two passes is marked" {
  reach = reach_of(dumbbell(9.7), left)
  expect reach.marks.size == 1 and (reach.marks[0] - right).length() < 1
  expect reach.stranded[field.cell_at(right)] and not reach.stranded[field.cell_at(left)]
  expect reach.rings(5).all(ring => ring.all(place => (place - left).length() < 45))
}

test "a neck with room for two passes strands nothing" {
  reach = reach_of(dumbbell(11), left)
  expect reach.marks.is_empty() and not reach.stranded.has(true)
  expect reach.room.at(right) > 29
}

test "the limit is twice the bead's width, where the grid measures a neck exactly" {
  neck = F32(each(9.8, 10.2))
  (from, to) = (vec2(80, 100.5), vec2(200, 100.5))
  reach = reach_of([disk(from, 30), disk(to, 30), rope([from, to], neck / 2, neck / 2)], from)
  expect reach.stranded[field.cell_at(to)] == (neck < 10)
}

test "the start decides which side of a neck is stranded" {
  reach = reach_of(dumbbell(6), right + vec2(60, 0))
  expect reach.marks.size == 1 and (reach.marks[0] - left).length() < 1
}

test "the corners of a square aren't lobes" {
  square = patch([vec2(50, 50), vec2(150, 50), vec2(150, 150), vec2(50, 150)], 1)
  expect reach_of([square], left).marks.is_empty()
}

test "dough that's too thin all over is marked, and has no rings" {
  reach = reach_of([rope([left, right], 4, 4)], left)
  expect reach.marks.size == 1 and reach.rings(5).is_empty()
}

test "a disk's rings are a bead's width apart" {
  rings = reach_of([disk(left, 22)], left).rings(5)
  expect rings.size == 4
  for i, ring in rings {
    expect ring.all(place => ((place - left).length() - (19.5 - 5 * F32(i))).abs() < 0.3)
  }
}
