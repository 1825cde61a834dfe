import math { tau }
import random
import shading { direction, vec2 }
import ../nozzle { Nozzle }
import ./dough { Stroke, disk, patch, rope }

const left = vec2(80, 100)
const right = vec2(200, 130)

// This fills the piece that's nearest the place, as a tap on the slate there would.
pub fn reach_near(strokes: [Stroke], width: F32, place: Vec2) -> Reach {
  pieces = Pieces(rim.depths(strokes), width)
  Reach(pieces, pieces.filled(pieces.nearest(place), place))
}

fn dumbbell(neck: F32) -> List<Stroke> {
  [disk(left, 40), disk(right, 30), rope([left, right], neck / 2, neck / 2)]
}

test "a lobe behind a neck too narrow for two passes is marked" {
  reach = reach_near(dumbbell(9.7), 5, left)
  expect reach.marks.size == 1 and (reach.marks[0] - right).length() < 1
  expect reach.stranded[field.cell_at(right)] and not reach.stranded[field.cell_at(left)]
  expect reach.rings(5).all(ring => ring.all(place => (place - left).length() < 45))
}

test "a neck with room for two passes strands nothing" {
  reach = reach_near(dumbbell(11), 5, left)
  expect reach.marks.is_empty() and not reach.stranded.has(true)
  expect reach.room.at(right) > 29
}

test "the limit is twice the bead's width, where the grid measures a neck exactly" {
  width = each(Nozzle.all.map(size => size.width) + [5])
  neck = 2 * width + F32(each(-0.2, 0.2))
  (from, to) = (vec2(80, 100.5), vec2(200, 100.5))
  strokes = [disk(from, 30), disk(to, 30), rope([from, to], neck / 2, neck / 2)]
  reach = reach_near(strokes, width, from)
  expect reach.stranded[field.cell_at(to)] == (neck < 2 * width)
}

// A way to lay a cookie on the grid: where its middle is, and which way its x axis runs.
data Lie { middle: Vec2, along: Vec2 }

// Along the grid, askew and diagonal, and on a line of squares' centers, between two, or neither.
fn lies() -> List<Lie> {
  [0.0, 0.02, 0.4, 0.7853982, 1.5707964].flat_map(angle => {
    [0.0, 0.25, 0.5].map(shift => Lie {
      middle: vec2(150 + F32(shift), 115 - F32(shift)),
      along: direction(F32(angle)),
    })
  })
}

// Whether the coin gets from (-40, 0) to (40, 0).
fn gets_across(strokes: [Stroke], width: F32, lie: Lie) -> Bool {
  not reach_when_laid(strokes, width, lie).stranded[field.cell_at(lie.middle + lie.along * 40)]
}

fn reach_when_laid(strokes: [Stroke], width: F32, lie: Lie) -> Reach {
  laid = strokes.map(stroke => {
    Stroke { ..stroke, places: stroke.places.map(place => lie.middle + place.rotate(lie.along)) }
  })

  reach_near(laid, width, lie.middle - lie.along * 40)
}

fn long_neck(neck: F32) -> List<Stroke> {
  (from, to) = (vec2(-40, 0), vec2(40, 0))
  [disk(from, 20), disk(to, 20), rope([from, to], neck / 2, neck / 2)]
}

// A bar with a slit cut in from each side.
fn short_neck(neck: F32) -> List<Stroke> {
  slits =
    [vec2(0, -1), vec2(0, 1)].map(side => rope([side * (neck / 2 + 2), side * 30], 2, 2).cutting())
  [rope([vec2(-40, 0), vec2(40, 0)], 20, 20)] + slits
}

test "each nozzle stops at a neck that's a little too narrow, however it lies" {
  set_time_limit(120s)
  (width, lie) = (each(Nozzle.all).width, each(lies()))
  expect not gets_across(long_neck(2 * width - 0.2), width, lie)
  expect not gets_across(short_neck(2 * width - 0.3), width, lie)
}

test "each nozzle gets through a neck with a little to spare, however it lies" {
  set_time_limit(120s)
  (width, lie) = (each(Nozzle.all).width, each(lies()))
  expect gets_across(long_neck(2 * width + 0.3), width, lie)
  expect gets_across(short_neck(2 * width + 0.3), width, lie)
}

test "a 9.9 mm neck has room for two passes of 4.5 mm" {
  expect gets_across(long_neck(9.9), 4.5, Lie { middle: vec2(150, 115), along: vec2(1, 0) })
}

fn two_pieces(gap: F32) -> List<Stroke> {
  [F32(-40), 40].map(x => rope([vec2(x, -25), vec2(x, 25)], 40 - gap / 2, 40 - gap / 2))
}

test "pieces that are a millimeter apart stay apart, however they lie" {
  set_time_limit(120s)
  expect not gets_across(two_pieces(1.001), each(Nozzle.all).width, each(lies()))
}

// A slit that's been covered again, all but a strip along one side.
fn patched_slit(gap: F32) -> List<Stroke> {
  slit = [vec2(0, -60), vec2(0, 60)]
  [
    disk(vec2(0, 0), 55),
    rope(slit, 3.5, 3.5).cutting(),
    rope(slit.map(place => place + vec2(5.5 + gap, 0)), 9, 9),
  ]
}

test "so do pieces with the thinnest crack between them, whichever strokes left it" {
  set_time_limit(120s)
  (gap, lie) = (F32(each(0.01, 0.5)), each(lies()))
  expect not gets_across(two_pieces(gap), Nozzle.broad.width, lie)
  expect not gets_across(patched_slit(gap), Nozzle.broad.width, lie)
}

test "pieces that overlap at all are one, and show no seam" {
  set_time_limit(120s)
  lie = each(lies())
  expect gets_across(two_pieces(-0.01), Nozzle.broad.width, lie)
  expect gets_across(patched_slit(-0.01), Nozzle.broad.width, lie)
}

const between_centers = Lie { middle: vec2(150, 115), along: vec2(1, 0) }

test "a gap is seen even if it runs between the centers of the squares" {
  expect not gets_across(two_pieces(0.98), 4.5, between_centers)
}

// Two round pieces that barely overlap. Their outlines meet in a sharp notch on each side.
fn notched_neck(neck: F32, radius: F32) -> List<Stroke> {
  offset = (radius * radius - neck * neck / 4).sqrt()
  [disk(vec2(-offset, 0), radius), disk(vec2(offset, 0), radius)]
}

test "a neck between two notches is as narrow as it was drawn" {
  expect not gets_across(notched_neck(6, 40), 4.5, between_centers)
}

test "each nozzle's limit is the same between notches, however sharp they are" {
  set_time_limit(120s)
  (width, radius, lie) = (each(Nozzle.all).width, F32(each(25, 70)), each(lies()))
  expect not gets_across(notched_neck(2 * width - 0.3, radius), width, lie)
  expect gets_across(notched_neck(2 * width + 0.3, radius), width, lie)
}

test "a tap decides which side of a neck is stranded, and without one it's the smaller side" {
  (pieces, start) = (Pieces(rim.depths(dumbbell(6)), 5), right + vec2(60, 0))
  is_tapped = each(true, false)
  reach = Reach(pieces, pieces.filled(if is_tapped { pieces.nearest(start) } else { none }, start))
  stranded_side = if is_tapped { left } else { right }
  expect reach.marks.size == 1 and (reach.marks[0] - stranded_side).length() < 1
}

// Whether the middle of a cookie is marked, when a ring of holes with these necks fences it off.
fn is_pocket_marked(width: F32, neck: F32, holes: Int, radius: F32) -> Bool {
  (middle, angle) = (vec2(150.2, 115.4), tau / F32(holes))
  distance = (neck / 2 + radius) / (angle / 2).sin()
  fence = List.filled_by(holes, i => disk(middle + direction(F32(i) * angle) * distance, radius))
  strokes = [disk(middle, 60)] + fence.map(hole => hole.cutting())
  reach = reach_near(strokes, width, vec2(0, 0))
  reach.stranded[field.cell_at(middle)] and reach.marks.size == 1
}

test "a pocket between four small holes is marked" { expect is_pocket_marked(4.5, 8.6, 4, 2) }

test "any pocket that has room for the coin is marked, just if its necks are too narrow" {
  set_time_limit(120s)
  (width, spare) = (each(Nozzle.all).width, F32(each(-2, -0.4, 0.4)))
  expect is_pocket_marked(width, 2 * width + spare, each(4..=6), F32(each(2, 3.5))) == (spare < 0)
}

fn any_lie(edit rng: random.Rng) -> Lie {
  Lie {
    middle: vec2(150, 115) + vec2(F32(rng.float()), F32(rng.float())),
    along: direction(F32(rng.float()) * tau),
  }
}

// A cookie with one strip of dough on it, which is straight, bent or wavy.
fn with_strip(kind: Int, thickness: F32) -> List<Stroke> {
  (cookie, ends) = (disk(vec2(0, 0), 75), [vec2(0, -50), vec2(0, 50)])
  slit = rope(ends, 3.5, 3.5).cutting()
  beside = ends.map(place => place + vec2(7 + thickness, 0))
  match kind {
    0 => [cookie, slit, rope(beside, 3.5, 3.5).cutting()]
    1 => [
      cookie,
      disk(vec2(20, 0), 30).cutting(),
      disk(vec2(20, 0), 12),
      disk(vec2(20, 0), 12 - thickness).cutting(),
    ]
    2 => [
      cookie,
      disk(vec2(20, 0), 45).cutting(),
      rope([vec2(0, -25), vec2(20, 0), vec2(0, 25)], thickness / 2, thickness / 2),
    ]
    else => {
      wavy = List.filled_by(67, i => beside[0] + vec2(1 + (F32(i) * 0.4).sin(), F32(i) * 1.5))
      [cookie, slit, rope(wavy, 3.5, 3.5).cutting()]
    }
  }
}

test "one unbroken strip gets one sign, or may get none if it's under a millimeter wide" {
  set_time_limit(120s)
  var rng = random.new(each(0..12))
  thickness = F32(each(0.05, 0.2, 0.4, 0.7, 1.01))
  lie = if rng.chance(0.3) { rng.choice(lies()) else panic("no lies") } else { any_lie(edit rng) }
  signs = reach_when_laid(with_strip(each(0..4), thickness), 4.5, lie).marks.size
  expect signs == 1 or signs == 0 and thickness < 1
}

test "a strip doesn't come apart at a sharp bend" {
  lie = Lie { middle: vec2(150.45279, 115.49327), along: vec2(0.34509075, -0.9385693) }
  expect reach_when_laid(with_strip(2, 0.4), 4.5, lie).marks.size == 1
}

test "two lobes keep a sign each, if they're 1.5 mm apart or two cuts only just meet between them" {
  set_time_limit(120s)
  var rng = random.new(each(0..20))
  knobs = [F32(-1), 1].map(side => disk(vec2(20, side * 10.75), 10))
  cuts = [F32(16.51), 23.49].map(x => rope([vec2(x, -8), vec2(x, 8)], 3.5, 3.5).cutting())
  bar = rope([vec2(20, -20), vec2(20, 20)], 4, 4)
  lobes = if each(true, false) { knobs } else { [bar] + cuts }
  expect reach_when_laid([disk(vec2(-40, 0), 20)] + lobes, 4.5, any_lie(edit rng)).marks.size == 2
}

test "the corners of a square aren't lobes" {
  square = patch([vec2(50, 50), vec2(150, 50), vec2(150, 150), vec2(50, 150)], 1)
  expect reach_near([square], 5, left).marks.is_empty()
}

test "dough that's too thin all over is marked, and has no rings" {
  reach = reach_near([rope([left, right], 4, 4)], 5, left)
  expect reach.marks.size == 1 and reach.rings(5).is_empty()
}

test "a disk's rings are a bead's width apart" {
  rings = reach_near([disk(left, 22)], 5, left).rings(5)
  expect rings.size == 4
  for i, ring in rings {
    expect ring.all(place => ((place - left).length() - (19.5 - 5 * F32(i))).abs() < 0.3)
  }
}
