import random
import shading { direction, vec2 }
import ../nozzle { Nozzle }
import ./dough { Stroke, disk, patch, rope }
import ./field
import ./nearby { Nearby }
import ./rim
import ./survey { Survey }

// Strokes of every kind, thrown down anyhow, which leave slivers, specks, cusps and tight necks.
pub fn scribbles(edit rng: random.Rng) -> List<Stroke> {
  var strokes = List<Stroke>()
  for i in 0..rng.between(2, 16) {
    center = anywhere(edit rng)
    places = List.filled_by(
      rng.between(1, 7),
      _ => center + direction(F32(rng.float()) * 7) * F32(rng.below(90)),
    )
    radius = 1.5 + F32(rng.float()).powi(3) * 50
    stroke = if rng.chance(0.5) { patch(places, radius) } else { rope(places, radius, radius) }
    strokes.push(if i > 0 and rng.chance(0.35) { stroke.cutting() } else { stroke })
  }

  strokes
}

pub fn anywhere(edit rng: random.Rng) -> Vec2 {
  vec2(F32(rng.float()), F32(rng.float())) * field.board_size
}

pub fn plan_for(strokes: [Stroke], width: F32, start: Vec2, anchor: Anchor? = none) -> Plan {
  Plan(Pieces(rim.depths(strokes), width), start, anchor)
}

// This fills the piece that's nearest the start, which the survey can find for itself.
pub fn eased(strokes: [Stroke], width: F32, start: Vec2) -> Plan {
  pieces = Pieces(rim.depths(strokes), width)
  var plan = Plan(pieces, start, pieces.nearest(start))
  for _ in 0..easing_rounds { plan.ease() }
  plan
}

// The first thing that's wrong with the bead or the marks for this dough.
pub fn fault(strokes: [Stroke], width: F32, start: Vec2) -> Text? {
  plan = eased(strokes, width, start)
  if fault_in_picture(plan, width) is some(found) { return found }
  model = Survey(strokes)
  if model.fault_in_squares(plan.depths.shape()) is some(found) { return found }
  model.fault(plan.bead()?.knots else [], plan.reach, width, start)
}

// This judges the bead by the cookie as it's drawn, which is from the planner's own depths and
// marks.
fn fault_in_picture(plan: Plan, width: F32) -> Text? {
  if plan.depths.values.all(depth => depth <= width) { return none }
  if plan.joints.size != plan.rings.size - 1 { return "a ring is left out" }
  knots = (plan.bead() else return "the line is refused").knots
  nearby = Nearby(knots.map(knot => knot.place), 3 * width)
  for i, knot in knots {
    if plan.depths.at(knot.place) < knot.radius {
      return "it overhangs at {knot.place.x}, {knot.place.y}"
    }

    if plan.reach.stranded[field.cell_at(knot.place)] { return "it enters a marked lobe" }
    if knot.radius < 0.2 * width { return "it's pinched at {knot.place.x}, {knot.place.y}" }
    var overlaps = false
    nearby.visit(knot.place, other => {
      gap = (knots[other].place - knot.place).length() - knots[other].radius - knot.radius
      if other > i + 4 and gap < 0 { overlaps = true }
    })

    if overlaps { return "two passes overlap" }
  }

  for cell, depth in plan.depths.values {
    if depth < width or plan.reach.stranded[cell] { continue }
    var gap = 3 * width
    nearby.visit(field.center_of(cell), i => {
      gap = min(gap, (knots[i].place - field.center_of(cell)).length() - knots[i].radius)
    })

    if gap > width { return "it misses cell {cell}" }
  }

  none
}

fn fault_in_scribbles(seed: Int, starts_on_dough: Bool = false) -> Text? {
  var rng = random.new(seed)
  strokes = scribbles(edit rng)
  start = if starts_on_dough { Survey(strokes).deepest_place() } else { anywhere(edit rng) }
  fault(strokes, Nozzle.all[seed % 3].width, start)
}

test "any scribble gets a bead that fills all of it that isn't marked" {
  set_time_limit(120s)
  expect fault_in_scribbles(each(0..24)) is none
}

test "a start that's on the dough gets all that the coin can slide to from there" {
  set_time_limit(120s)
  expect fault_in_scribbles(each(24..48), starts_on_dough: true) is none
}

test "the bead's edge overhangs a sharp inside corner by less than a tenth of a millimeter" {
  expect fault_in_scribbles(each(322, 768)) is none
}

test "a skewed gate to a tiny ring doesn't cross its own bridges" {
  expect fault_in_scribbles(each(1153, 1544)) is none
}

test "the outermost pass doesn't peel away from a stubby corner" {
  expect fault_in_scribbles(each(329, 619, 1063, 1379)) is none
}

test "two hairpins that face each other across a neck aren't pinched together" {
  expect fault_in_scribbles(355) is none
}

test "the sign for a speck is on the speck itself" { expect fault_in_scribbles(2574) is none }

// A cookie with rows of holes, whose necks are all about as wide as two passes.
fn fault_in_pegboard(seed: Int) -> Text? {
  var rng = random.new(seed)
  (width, center) = (Nozzle.all[seed % 3].width, field.board_size / 2)
  radius = 2 + F32(rng.float()) * 4
  pitch = 2 * (width + radius) + F32(rng.float()) * 2 - 1.2
  along = direction(F32(rng.float()) * 7)
  holes = List.filled_by(49, i => {
    place = vec2(F32(i % 7 - 3) + F32(rng.float()) * 0.05, F32(i / 7 - 3)) * pitch
    disk(center + place.rotate(along), radius).cutting()
  })

  fault([disk(center, F32(rng.between(30, 60)))] + holes, width, anywhere(edit rng))
}

test "a cookie that's full of tight necks is filled as far as it can be, and the rest is marked" {
  set_time_limit(120s)
  expect fault_in_pegboard(each(0..24)) is none
}

test "a pocket between rows of holes isn't left bare without a mark" {
  expect fault_in_pegboard(2949) is none
}

// Sixteen round or square holes, with the start among the middle four. The ring there is often so
// small that it's nearly all gates, and every pass then bends away from one spot.
fn fault_in_cracker(seed: Int) -> Text? {
  var rng = random.new(seed)
  (width, center) = (Nozzle.all[seed % 3].width, field.board_size / 2)
  radius = 2 + F32(rng.float()) * 3
  pitch = 2 * radius + (3.5 + F32(rng.float()) * 2.5) * width
  along = direction(F32(rng.float()) * 7)
  corners = [vec2(-1, -1), vec2(1, -1), vec2(1, 1), vec2(-1, 1)]
  holes = List.filled_by(16, i => {
    middle = center + (vec2(F32(i % 4), F32(i / 4)) - 1.5).rotate(along) * pitch
    square = corners.map(corner => middle + corner.rotate(along) * (radius - 1))
    (if seed % 2 == 0 { disk(middle, radius) } else { patch(square, 1) }).cutting()
  })

  start = center + direction(F32(rng.float()) * 7) * (F32(rng.float()) * 2 * width)
  fault([disk(center, 2 * pitch)] + holes, width, start)
}

test "no spot is left bare between holes that are several passes apart" {
  set_time_limit(120s)
  expect fault_in_cracker(each(0..30)) is none
}

test "the rings in each end of a dumbbell make a lobe of their own" {
  (left, right) = (vec2(80, 100), vec2(200, 101))
  strokes = [disk(left, 17), disk(right, 17), rope([left, right], 6, 6)]
  expect plan_for(strokes, 5, vec2(0, 100)).lobes().sorted() == [0, 1, 1, 2, 2]
}

test "each nozzle's bead goes through a neck and back, or else leaves the far lobe empty" {
  set_time_limit(120s)
  (width, is_wide) = (each(Nozzle.all).width, each(false, true))
  half_neck = width + if is_wide { 0.1 } else { -0.1 }
  (left, right) = (vec2(80, 100.5), vec2(200, 100.5))
  strokes = [disk(left, 30), disk(right, 30), rope([left, right], half_neck, half_neck)]
  expect fault(strokes, width, left) is none

  knots = (eased(strokes, width, left).bead() else panic("no bead")).knots
  is_left = knots.map(knot => knot.place.x < 140)
  passes = List.filled_by(knots.size - 1, i => is_left[i] != is_left[i + 1]).count(it => it)
  expect passes == if is_wide { 2 } else { 0 }
}

test "the finest nozzle can fill the whole board" {
  set_time_limit(120s)
  expect fault([disk(vec2(0, 0), 900)], Nozzle.fine.width, vec2(150, 115)) is none
}

test "the bead begins by the start, even in the middle, and ends a width from there" {
  start = each(vec2(100, 100), vec2(113, 91), vec2(100, 128))
  made = eased([disk(vec2(100, 100), 30)], 5, start).bead() else panic("no bead")
  expect (made.place_at(0) - start).length() < 4
  expect 3 < (made.place_at(made.length) - made.place_at(0)).length() < 5.5
}

test "the smallest dough that holds two passes gets a bead, and any smaller gets none" {
  center = vec2(100.5, 100.5)
  expect fault([disk(center, 5.1)], 5, center) is none
  expect eased([disk(center, 4.9)], 5, center).bead() is none
}

test "a speck of dough is either piped or marked, wherever it lies" {
  set_time_limit(120s)
  var rng = random.new(each(0..90))
  (width, spare) = (Nozzle.all[rng.below(3)].width, F32(rng.float()) * 0.6)
  center = vec2(100, 100) + vec2(F32(rng.float()), F32(rng.float()))
  plan = eased([disk(center, width + spare)], width, center)
  expect (plan.bead() is none) == (plan.reach.marks.size == 1)
  if spare > 0.4 { expect plan.bead() is not none }
}

// A plan for a small round cookie that has been eased into this loop, as a faulty planner might.
pub fn ending_in(line: [Vec2]) -> Plan {
  Plan { ..plan_for([disk(vec2(100, 100), 20)], 4.5, line[0]), line, rounds: easing_rounds }
}

test "the check refuses a line that crosses a thin crack" {
  strokes = [F32(79.85), 120.15].map(x => rope([vec2(x, 80), vec2(x, 120)], 20, 20))
  plan = plan_for(strokes, 4.5, vec2(90, 90))
  right = F32(each(95, 110))
  line = [
    vec2(90, 90),
    vec2(right, 90),
    vec2(right, 110),
    vec2(90, 110),
    vec2(90, 96),
    vec2(90, 93),
  ]
  expect (Plan { ..plan, line }.bead() is none) == (right > 100)
}
