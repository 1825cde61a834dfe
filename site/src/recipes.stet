// Ready-made cookies. They're made of the same strokes that a person draws.
import math { tau }
import random
import shading { Vec2, direction, vec2 }
import ./plan/dough { Stroke, disk, patch, rope }
import ./plan/field { board_size }
import ./rules/bag { Flavor }

pub table Recipe | label: Str {
  butterfly      | "Butterfly"
  gingerbread    | "Gingerbread"
  lollipops      | "Lollipops"
  octopus        | "Octopus"
  heart          | "Heart"
  oak_leaf       | "Oak leaf"
  snowflake      | "Snowflake"
  surprise       | "Surprise"
}

// The strokes are laid out around (0, 0), and then moved to the middle of the board.
pub fn Recipe.strokes(self, edit rng: random.Rng) -> List<Stroke> {
  strokes = match self {
    :butterfly => butterfly()
    :gingerbread => gingerbread()
    :lollipops => lollipops()
    :octopus => octopus()
    :heart => [heart(6.6, vec2(0, -17)), heart(1.5, vec2(42, -38)).cutting()]
    :oak_leaf => oak_leaf()
    :snowflake => snowflake()
    :surprise => rosette(edit rng)
  }

  strokes.map(stroke => moved(stroke, place => place + board_size / 2))
}

// The flavors that the bag is topped up with, in turn.
pub fn Recipe.palette(self, edit rng: random.Rng) -> List<Flavor> {
  match self {
    :butterfly => [:rose, :vanilla, :sky, :violet, :lemon, :cherry]
    :gingerbread => [:vanilla, :rose, :mint, :lemon, :sky]
    :lollipops => [:cherry, :apricot, :lemon, :pistachio, :mint, :sky, :blueberry, :violet, :rose]
    :octopus => [:violet, :rose, :apricot, :vanilla]
    :heart => [:cherry, :rose, :vanilla]
    :oak_leaf => [:pistachio, :lemon, :apricot, :cherry, :mint]
    :snowflake => [:vanilla, :sky, :blueberry]
    :surprise => rng.sample(Flavor.all, 4)
  }
}

pub fn Recipe.next(self) -> Recipe { Recipe.all[(Int(self) + 1) % Recipe.all.size] }

fn butterfly() -> List<Stroke> {
  mirrored([
    rope([vec2(14, -6), vec2(86, -46)], 14, 47),
    rope([vec2(14, 22), vec2(62, 58)], 10, 42),
    rope([vec2(0, -36), vec2(0, 72)], 14, 7.5),
    disk(vec2(0, -50), 15),
    rope([vec2(4, -58), vec2(9, -76), vec2(21, -91)], 2.5, 2),
    disk(vec2(23, -93), 9),
    disk(vec2(102, -57), 10).cutting(),
  ])
}

fn gingerbread() -> List<Stroke> {
  mirrored([
    disk(vec2(0, -66), 39),
    rope([vec2(0, -6), vec2(0, 24)], 37, 39),
    rope([vec2(16, -8), vec2(78, -20)], 20, 21),
    rope([vec2(16, 34), vec2(44, 81)], 23, 24),
    disk(vec2(14, -76), 5.5).cutting(),
    rope([vec2(0, -51), vec2(6, -52), vec2(12, -55)], 3.6, 3.2).cutting(),
    disk(vec2(0, -12), 5.5).cutting(),
    disk(vec2(0, 18), 5.5).cutting(),
  ])
}

// Each stick is wider than the last, so each nozzle reaches a different number of the heads.
fn lollipops() -> List<Stroke> {
  var strokes: List<Stroke> = [disk(vec2(0, 0), 38)]
  for i in 0..7 {
    head = direction(F32(i) * tau / 7 - 0.9) * vec2(100, 78)
    half_neck = 2.6 + F32(i) * 1.45
    strokes.extend([rope([vec2(0, 0), head], half_neck, half_neck), disk(head, 22 + F32(i) * 1.5)])
  }

  strokes + [disk(vec2(0, 0), 9).cutting()]
}

fn octopus() -> List<Stroke> {
  mirrored([
    rope([vec2(0, -56), vec2(0, -12)], 49, 38),
    rope(curl(vec2(30, -10), 0.2, -4.6, 172), 14, 7),
    rope(curl(vec2(26, 8), 0.62, -3.6, 146), 14, 7),
    rope(curl(vec2(13, 16), 1.42, -3.8, 135), 13, 7),
    disk(vec2(19, -36), 8).cutting(),
  ])
}

// A line that sets off at `heading`, and turns ever faster until it has turned by `turn`.
fn curl(from: Vec2, heading: F32, turn: F32, length: F32) -> List<Vec2> {
  var places: List<Vec2> = [from]
  for i in 0..40 {
    places.push(places[i] + direction(heading + turn * (F32(i) / 40).pow(2.3)) * (length / 40))
  }

  places
}

fn heart(scale: F32, center: Vec2) -> Stroke {
  outline = List.filled_by(120, i => {
    t = F32(i) * tau / 120
    height = 13 * t.cos() - 5 * (2 * t).cos() - 2 * (3 * t).cos() - (4 * t).cos()
    center + vec2(16 * t.sin().powi(3), -height) * scale
  })

  patch(outline, scale + 1)
}

fn oak_leaf() -> List<Stroke> {
  upright = mirrored([
    rope([vec2(0, 140), vec2(0, 90)], 4.2, 2.5),
    rope([vec2(0, 88), vec2(0, -8)], 12, 32),
    rope([vec2(0, -20), vec2(0, -120)], 10, 21),
    rope([vec2(0, 92), vec2(36, 76)], 8, 15),
    rope([vec2(0, 56), vec2(58, 27)], 10, 21),
    rope([vec2(0, 12), vec2(68, -32)], 11, 24),
    rope([vec2(0, -32), vec2(49, -86)], 8, 17),
  ])

  upright.map(stroke => moved(stroke, place => place.rotate(direction(1.15))))
}

fn snowflake() -> List<Stroke> {
  arm = mirrored([
    disk(vec2(0, 0), 42),
    rope([vec2(0, 0), vec2(0, 104)], 11, 10),
    rope([vec2(0, 62), vec2(27, 84)], 9, 8),
    rope([vec2(0, 0), vec2(0, 17)], 7, 3).cutting(),
  ])

  whirled(arm, 6, tau / 4)
}

fn rosette(edit rng: random.Rng) -> List<Stroke> {
  petals = rng.between(4, 7)
  tip_radius = F32(rng.between(270, 320)) / F32(petals + 4)
  bend = F32(rng.between(-12, 12)) / 10
  spine =
    List.filled_by(21, i => direction(bend * F32(i) / 20) * ((106 - tip_radius) * F32(i) / 20))
  hole = if rng.chance(0.3) {
    disk(spine[20], tip_radius / 4)
  } else {
    disk(spine[0], F32(rng.between(6, 12)))
  }

  hub = disk(spine[0], F32(rng.between(32, 42)))
  whirled(
    [hub, rope(spine, 3, tip_radius * 0.55), disk(spine[20], tip_radius), hole.cutting()],
    petals,
    0,
  )
}

fn moved(stroke: Stroke, move: fn(Vec2) -> Vec2) -> Stroke {
  Stroke { ..stroke, places: stroke.places.map(move) }
}

fn mirrored(strokes: [Stroke]) -> List<Stroke> {
  flips = [vec2(-1, 1), vec2(1, 1)]
  strokes.flat_map(stroke => flips.map(flip => moved(stroke, place => place * flip)))
}

fn whirled(strokes: [Stroke], copies: Int, first_angle: F32) -> List<Stroke> {
  turns = List.filled_by(copies, i => direction(first_angle + F32(i) * tau / F32(copies)))
  strokes.flat_map(stroke => turns.map(turn => moved(stroke, place => place.rotate(turn))))
}
