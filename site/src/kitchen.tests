import math { tau }
import shading { direction }
import ./caption
import ./listing
import ./plan/dough { Effect, disk, patch, rope }
import ./plan/field
import ./plan/plan { anywhere, ending_in, scribbles }
import ./sketch { drawn }

// ## Kitchens to begin from

pub const center = vec2(150, 115)

pub fn with_small_cookie() -> Kitchen {
  var kitchen = Kitchen(1)
  kitchen.clear()
  kitchen.draw(disk(center, 20))
  kitchen
}

pub const in_wedge = vec2(230, 115)

// The point of the wedge is nearer to the round cookie than to its own broad end.
pub fn with_wedge() -> Kitchen {
  var kitchen = with_small_cookie()
  kitchen.draw(patch([vec2(175, 115), vec2(240, 106), vec2(240, 124)], 2))
  kitchen
}

pub fn with_cherry_wings() -> Kitchen {
  var kitchen = Kitchen(1)
  kitchen.paint(left_of(130, :cherry))
  await_bead(edit kitchen)
  kitchen
}

pub fn with_striped_slate() -> Kitchen {
  var kitchen = Kitchen(1)
  kitchen.draw(left_of(300, :sky).stroke)
  kitchen.fit(:fine)
  for x in 15..=285 by 30 {
    kitchen.paint(Coat { stroke: rope([vec2(F32(x), 0), vec2(F32(x), 230)], 9, 9), flavor: :sky })
  }

  await_bead(edit kitchen)
  kitchen
}

// A random cookie and nozzle, which come after a tap on the cookie before them.
pub fn with_scribbles(edit rng: random.Rng) -> Kitchen {
  var kitchen = Kitchen(1)
  kitchen.start_at(anywhere(edit rng))
  kitchen.clear()
  (size, strokes) = (Nozzle.all[rng.below(3)], scribbles(edit rng))
  kitchen.change_to(Design { ..kitchen.design, strokes, nozzle: size })
  kitchen
}

// A small cookie with 9 cm in the bag, whose planner has gone round these corners, right or wrong.
// The loop's last two places are left out when it's opened.
pub fn with_line_through(corners: [Vec2]) -> Kitchen {
  var kitchen = with_small_cookie()
  kitchen.load(cm_of(:mint, 9))
  kitchen.piping = Piping(ending_in(corners + [vec2(90, 96), vec2(90, 93)]))
  kitchen
}

pub fn with_crossed_line() -> Kitchen {
  with_line_through([vec2(90, 90), vec2(110, 90), vec2(100, 85), vec2(90, 110)])
}

// ## Things to do in one

pub fn run(edit kitchen: Kitchen, seconds: Int) {
  for _ in 0..seconds * steps_per_second { kitchen.step() }
}

pub fn await_bead(edit kitchen: Kitchen) {
  while kitchen.piping.bead is none and not kitchen.piping.is_over() { kitchen.step() }
}

pub fn drag(edit kitchen: Kitchen, effect: Effect, places: [Vec2]) {
  kitchen.draw(drawn(places, effect: effect) else panic("that's a tap"))
}

// Goes round an oval so many times, from its right-hand end.
pub fn oval(middle: Vec2, size: Vec2, turns: F32) -> List<Vec2> {
  steps = (turns * 200).round().to_int_clamped()
  List.filled_by(steps + 1, i => middle + direction(F32(i) * tau / 200) * size / 2)
}

// Paints all of the slate that's left of x.
pub fn left_of(x: F32, flavor: Flavor) -> Coat {
  Coat { stroke: patch([vec2(0, 0), vec2(x - 2, 0), vec2(x - 2, 230), vec2(0, 230)], 2), flavor }
}

pub fn cm_of(flavor: Flavor, centimeters: Int) -> Batch {
  Batch { flavor, length: centimeters * ticks_per_cm }
}

// ## What to ask of one

pub fn recipe_of(kitchen: Kitchen) -> Recipe { kitchen.recipe }
pub fn palette_of(kitchen: Kitchen) -> List<Flavor> { kitchen.palette }

pub fn is_filled(kitchen: Kitchen, place: Vec2) -> Bool {
  kitchen.piping.plan.reach.room.at(place) > 0
}

pub fn is_marked(kitchen: Kitchen, place: Vec2) -> Bool {
  kitchen.piping.plan.reach.stranded[field.cell_at(place)]
}

pub fn piped_batches(kitchen: Kitchen) -> List<Batch> {
  kitchen.bag.stripes().map(it => Batch { flavor: it.flavor, length: it.to - it.from })
}

pub fn in_mm(batches: [Batch]) -> List<(Flavor, Int)> {
  batches.map(batch => (batch.flavor, (batch.length + 50) / 100))
}

pub fn expect_bead_of(edit kitchen: Kitchen, meters: F64, lobes: Int) {
  kitchen.finish()
  expect (F64(kitchen.piping.length()) / 100_000.0 - meters).abs() <= 0.05
  expect kitchen.piping.plan.reach.marks.size == lobes
}

// ## Finishing at once

test "finishing the butterfly keeps its first meter, and the tour goes on 8 seconds later" {
  var kitchen = Kitchen(1)
  while kitchen.bag.piped < 100 * ticks_per_cm { kitchen.step() }
  before = copy kitchen.bag
  kitchen.finish()
  expect caption.of(kitchen) == "One unbroken bead, 6.58 m long. 2 lobes are out of reach."
  expect piped_batches(kitchen)[..before.loaded.size] == before.loaded and kitchen.bag.is_empty()

  for _ in 1..8 * steps_per_second { kitchen.step() }
  expect recipe_of(kitchen) == :butterfly
  kitchen.step()
  expect recipe_of(kitchen) == :gingerbread and kitchen.piping.stage == :tracing

  // The show takes 3.5 seconds, and then the nozzle goes 15 cm in each.
  run(edit kitchen, 5)
  expect kitchen.bag.piped == 22_500
}

test "finishing works at a speed of 0, and leaves the spare icing in the bag" {
  var kitchen = Kitchen(1)
  kitchen.bake(:heart)
  kitchen.speed = 0
  kitchen.take_empty_bag()
  for flavor in [Flavor.cherry, :sky, :mint] { kitchen.load(cm_of(flavor, 200)) }
  kitchen.load(cm_of(:lemon, 30))
  kitchen.finish()
  expect piped_batches(kitchen).map(listing.label)
    == ["Cherry 200.0 cm", "Sky 200.0 cm", "Mint 187.9 cm"]
  expect kitchen.bag.waiting().map(listing.label) == ["Mint 12.1 cm", "Lemon 30.0 cm"]
  expect kitchen.speed == 0
}

test "finishing tops up behind what was loaded by hand" {
  var kitchen = Kitchen(1)
  kitchen.bake(:heart)
  kitchen.take_empty_bag()
  kitchen.load(cm_of(:mint, 30))
  kitchen.tops_up = true
  kitchen.finish()
  expect caption.of(kitchen) == "One unbroken bead, 5.88 m long."
  expect piped_batches(kitchen)[0] == cm_of(:mint, 30)
    and kitchen.bag.is_empty()
    and kitchen.tops_up
}

test "a bag to match can be finished while the contours are being traced" {
  set_time_limit(120s)
  (painted, count) = if each(true, false) {
    (with_cherry_wings(), 15)
  } else {
    (with_striped_slate(), 751)
  }

  var kitchen = copy painted
  kitchen.take_matching_bag()
  kitchen.step()
  expect kitchen.piping.stage == :tracing
  kitchen.finish()
  expect kitchen.piping.stage == :finished and kitchen.bag.is_empty()
  expect piped_batches(kitchen).size == count and piped_batches(kitchen) == painted.matching.batches
  expect kitchen.piping.bead == painted.piping.bead and kitchen.matching == painted.matching
}

test "with too little icing, finishing pipes what there is, and the rest goes at the usual pace" {
  var kitchen = with_small_cookie()
  kitchen.take_empty_bag()
  loaded = each(0, 5)
  if loaded > 0 { kitchen.load(cm_of(:mint, loaded)) }
  kitchen.finish()
  expect caption.of(kitchen) == "The bag is empty. Load a color to go on."
  expect kitchen.bag.piped == loaded * ticks_per_cm

  if each(true, false) { kitchen.load(cm_of(:rose, 50)) } else { kitchen.tops_up = true }
  run(edit kitchen, 1)
  expect kitchen.piping.stage == :piping
  kitchen.finish()
  expect kitchen.piping.stage == :finished
}

test "topping up that was only just turned on is enough to finish from an empty bag" {
  var kitchen = with_small_cookie()
  kitchen.take_empty_bag()
  await_bead(edit kitchen)
  kitchen.tops_up = true
  kitchen.finish()
  expect kitchen.piping.stage == :finished and kitchen.bag.is_empty()
}

test "finishing doesn't pipe a line that fails the check" {
  var kitchen = with_crossed_line()
  kitchen.finish()
  expect kitchen.piping.stage == :refused and kitchen.bag.waiting() == [cm_of(:mint, 9)]
}

fn expect_as_if_waited(take kitchen: Kitchen) {
  var waited = copy kitchen
  while not waited.piping.is_over() and (waited.tops_up or not waited.bag.is_empty()) {
    waited.step()
  }

  await_bead(edit waited)
  kitchen.finish()
  expect kitchen.piping.plan == waited.piping.plan and kitchen.piping.bead == waited.piping.bead
  expect kitchen.piping.stage == waited.piping.stage
  expect kitchen.bag == waited.bag and kitchen.matching == waited.matching
  expect kitchen.design == waited.design and palette_of(kitchen) == palette_of(waited)
}

test "from any moment, and with any bag, finishing gives the cookie that waiting would" {
  set_time_limit(120s)
  var kitchen = with_wedge()
  kitchen.paint(left_of(150, :cherry))
  kitchen.tops_up = each(true, false)
  for centimeters in each<List<Int>>([], [5], [2, 2, 2, 2, 2], [9, 200, 30]) {
    kitchen.load(cm_of(Flavor.all[kitchen.bag.loaded.size], centimeters))
  }

  // These are the first and last steps of each stage, and both steps of a round of easing.
  for _ in 0..each(0, 59, 60, 129, 130, 131, 132, 209, 210, 240, 400) { kitchen.step() }
  expect_as_if_waited(kitchen)
}

test "on each ready-made cookie, finishing gives the cookie that waiting would" {
  set_time_limit(120s)
  recipe = each(Recipe.all)
  var kitchen = Kitchen(Int(recipe))
  kitchen.bake(recipe)
  kitchen.fit(Nozzle.all[Int(recipe) % 3])
  for _ in 0..Int(recipe) * 45 { kitchen.step() }
  expect_as_if_waited(kitchen)
}
