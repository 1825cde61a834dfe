import random
import shading { direction, vec2 }
import ./dough { Stroke, disk, rope }
import ./reach { reach_near }

const left = vec2(80, 100)
const right = vec2(200, 100)
const start = vec2(0, 100)

fn rings_of(strokes: [Stroke]) -> List<List<Vec2>> { reach_near(strokes, 5, start).rings(5) }

// Each gate drops the places inside its two gaps, and the line has to visit all the others.
fn is_one_loop(rings: [List<Vec2>], from: Vec2 = start) -> Bool {
  dropped = 2 * (steps_per_width - 1) * (rings.size - 1)
  spliced(rings, 5, from).line.size == rings.sum(ring => ring.size) - dropped
}

test "a disk's rings make a chain, with each gate beside the last" {
  rings = rings_of([disk(left, 22)])
  joints = spliced(rings, 5, start).joints
  expect joints.map(joint => (joint.outer, joint.inner)) == [(0, 1), (1, 2), (2, 3)]
  expect (joints[1].place - joints[0].place).length() < 8
  expect is_one_loop(rings)
}

test "a dumbbell's outer ring branches into both lobes" {
  rings = rings_of([disk(left, 22), disk(right, 22), rope([left, right], 6, 6)])
  expect spliced(rings, 5, start).joints.count(joint => joint.outer == 0) == 2
  expect is_one_loop(rings)
}

test "the rings round a hole are joined, however wide a space is left between the two sets" {
  radius = 26 + F32(each(0..10))
  expect is_one_loop(rings_of([disk(left, radius), disk(left, 15).cutting()]))
}

// Holes leave small, sharp rings between them, which have few places for a gate.
test "the rings make one loop from every place that a person could start at" {
  set_time_limit(120s)
  var rng = random.new(each(0..8))
  holes = List.filled_by(5, _ => {
    center = left + direction(F32(rng.float()) * 7) * F32(rng.below(30))
    disk(center, F32(rng.between(2, 5))).cutting()
  })

  rings = rings_of([disk(left, 34)] + holes)
  for place in rings.flat_map(places => places) { expect is_one_loop(rings, from: place) }
}

test "no rings make no line" { expect spliced([], 5, start).line.is_empty() }
