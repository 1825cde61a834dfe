// Helpers for the tests in tests/, which has a file for each rule.
import math { tau }
import shading { direction }
import ./plan/dough { Effect, disk, patch, rope }
import ./plan/field
import ./plan/plan { anywhere, ending_in, scribbles }
import ./sketch { drawn }

// ## Kitchens to begin from

pub const center = vec2(150, 115)

pub fn with_small_cookie() -> Kitchen {
  var kitchen = Kitchen(1)
  kitchen.clear()
  kitchen.draw(disk(center, 20))
  kitchen
}

pub const in_wedge = vec2(230, 115)

// The point of the wedge is nearer to the round cookie than to its own broad end.
pub fn with_wedge() -> Kitchen {
  var kitchen = with_small_cookie()
  kitchen.draw(patch([vec2(175, 115), vec2(240, 106), vec2(240, 124)], 2))
  kitchen
}

pub fn with_cherry_wings() -> Kitchen {
  var kitchen = Kitchen(1)
  kitchen.paint(left_of(130, :cherry))
  await_bead(edit kitchen)
  kitchen
}

pub fn with_striped_slate() -> Kitchen {
  var kitchen = Kitchen(1)
  kitchen.draw(left_of(300, :sky).stroke)
  kitchen.fit(:fine)
  for x in 15..=285 by 30 {
    kitchen.paint(Coat { stroke: rope([vec2(F32(x), 0), vec2(F32(x), 230)], 9, 9), flavor: :sky })
  }

  await_bead(edit kitchen)
  kitchen
}

// A random cookie and nozzle, which come after a tap on the cookie before them.
pub fn with_scribbles(edit rng: random.Rng) -> Kitchen {
  var kitchen = Kitchen(1)
  kitchen.start_at(anywhere(edit rng))
  kitchen.clear()
  (size, strokes) = (Nozzle.all[rng.below(3)], scribbles(edit rng))
  kitchen.restart_piping(Design { ..kitchen.design, strokes, nozzle: size })
  kitchen
}

// A small cookie with 9 cm in the bag, whose planner has gone round these corners, right or wrong.
// The loop's last two places are left out when it's opened.
pub fn with_line_through(corners: [Vec2]) -> Kitchen {
  var kitchen = with_small_cookie()
  kitchen.load(cm_of(:mint, 9))
  kitchen.piping = Piping(ending_in(corners + [vec2(90, 96), vec2(90, 93)]))
  kitchen
}

pub fn with_crossed_line() -> Kitchen {
  with_line_through([vec2(90, 90), vec2(110, 90), vec2(100, 85), vec2(90, 110)])
}

// ## Things to do in one

pub fn run(edit kitchen: Kitchen, seconds: Int) {
  for _ in 0..seconds * steps_per_second { kitchen.step() }
}

pub fn await_bead(edit kitchen: Kitchen) {
  while kitchen.piping.bead is none and not kitchen.piping.is_over() { kitchen.step() }
}

pub fn drag(edit kitchen: Kitchen, effect: Effect, places: [Vec2]) {
  kitchen.draw(drawn(places, effect: effect) else panic("that's a tap"))
}

// Goes round an oval so many times, from its right-hand end.
pub fn oval(middle: Vec2, size: Vec2, turns: F32) -> List<Vec2> {
  steps = (turns * 200).round().to_int_clamped()
  List.filled_by(steps + 1, i => middle + direction(F32(i) * tau / 200) * size / 2)
}

// Paints all of the slate that's left of x.
pub fn left_of(x: F32, flavor: Flavor) -> Coat {
  Coat { stroke: patch([vec2(0, 0), vec2(x - 2, 0), vec2(x - 2, 230), vec2(0, 230)], 2), flavor }
}

pub fn cm_of(flavor: Flavor, centimeters: Int) -> Batch {
  Batch { flavor, length: centimeters * ticks_per_cm }
}

// ## What to ask of one

pub fn recipe_of(kitchen: Kitchen) -> Recipe { kitchen.recipe }
pub fn palette_of(kitchen: Kitchen) -> List<Flavor> { kitchen.palette }

pub fn is_filled(kitchen: Kitchen, place: Vec2) -> Bool {
  kitchen.piping.plan.reach.room.at(place) > 0
}

pub fn is_marked(kitchen: Kitchen, place: Vec2) -> Bool {
  kitchen.piping.plan.reach.stranded[field.cell_at(place)]
}

pub fn piped_batches(kitchen: Kitchen) -> List<Batch> {
  kitchen.bag.stripes().map(it => Batch { flavor: it.flavor, length: it.to - it.from })
}

pub fn in_mm(batches: [Batch]) -> List<(Flavor, Int)> {
  batches.map(batch => (batch.flavor, (batch.length + 50) / 100))
}

pub fn expect_bead_of(edit kitchen: Kitchen, meters: F64, lobes: Int) {
  kitchen.finish()
  expect (F64(kitchen.piping.length()) / 100_000.0 - meters).abs() <= 0.05
  expect kitchen.piping.plan.reach.marks.size == lobes
}
