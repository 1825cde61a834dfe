import math { tau }
import shading { direction }
import ./caption
import ./listing
import ./plan/dough { Effect, disk, patch, rope }
import ./plan/field
import ./plan/plan { anywhere, ending_in, scribbles }
import ./rules/bag { Stripe }
import ./sketch { drawn }

// ## Kitchens to begin from

pub const center = vec2(150, 115)

pub fn with_small_cookie() -> Kitchen {
  var kitchen = Kitchen(1)
  kitchen.clear()
  kitchen.draw(disk(center, 20))
  kitchen
}

pub const in_wedge = vec2(230, 115)

// The point of the wedge is nearer to the round cookie than to its own broad end.
pub fn with_wedge() -> Kitchen {
  var kitchen = with_small_cookie()
  kitchen.draw(patch([vec2(175, 115), vec2(240, 106), vec2(240, 124)], 2))
  kitchen
}

pub fn with_cherry_wings() -> Kitchen {
  var kitchen = Kitchen(1)
  kitchen.paint(left_of(130, :cherry))
  await_bead(edit kitchen)
  kitchen
}

pub fn with_striped_slate() -> Kitchen {
  var kitchen = Kitchen(1)
  kitchen.draw(left_of(300, :sky).stroke)
  kitchen.fit(:fine)
  for x in 15..=285 by 30 {
    kitchen.paint(Coat { stroke: rope([vec2(F32(x), 0), vec2(F32(x), 230)], 9, 9), flavor: :sky })
  }

  await_bead(edit kitchen)
  kitchen
}

// ## Things to do in one

pub fn run(edit kitchen: Kitchen, seconds: Int) {
  for _ in 0..seconds * steps_per_second { kitchen.step() }
}

pub fn await_bead(edit kitchen: Kitchen) {
  while kitchen.piping.bead is none and not kitchen.piping.is_over() { kitchen.step() }
}

pub fn drag(edit kitchen: Kitchen, effect: Effect, places: [Vec2]) {
  kitchen.draw(drawn(places, effect: effect) else panic("that's a tap"))
}

// Goes round an oval so many times, from its right-hand end.
pub fn oval(middle: Vec2, size: Vec2, turns: F32) -> List<Vec2> {
  steps = (turns * 200).round().to_int_clamped()
  List.filled_by(steps + 1, i => middle + direction(F32(i) * tau / 200) * size / 2)
}

// Paints all of the slate that's left of x.
pub fn left_of(x: F32, flavor: Flavor) -> Coat {
  Coat { stroke: patch([vec2(0, 0), vec2(x - 2, 0), vec2(x - 2, 230), vec2(0, 230)], 2), flavor }
}

pub fn cm_of(flavor: Flavor, centimeters: Int) -> Batch {
  Batch { flavor, length: centimeters * ticks_per_cm }
}

// ## What to ask of one

pub fn is_filled(kitchen: Kitchen, place: Vec2) -> Bool {
  kitchen.piping.plan.reach.room.at(place) > 0
}

pub fn is_marked(kitchen: Kitchen, place: Vec2) -> Bool {
  kitchen.piping.plan.reach.stranded[field.cell_at(place)]
}

pub fn piped_batches(kitchen: Kitchen) -> List<Batch> {
  kitchen.bag.stripes().map(it => Batch { flavor: it.flavor, length: it.to - it.from })
}

pub fn in_mm(batches: [Batch]) -> List<(Flavor, Int)> {
  batches.map(batch => (batch.flavor, (batch.length + 50) / 100))
}

pub fn expect_bead_of(edit kitchen: Kitchen, meters: F64, lobes: Int) {
  kitchen.finish()
  expect (F64(kitchen.piping.length()) / 100_000.0 - meters).abs() <= 0.05
  expect kitchen.piping.plan.reach.marks.size == lobes
}

// ## The bag, the tour and the check

test "topping up loads just enough to finish the bead" {
  var kitchen = with_small_cookie()
  run(edit kitchen, 8)
  expect kitchen.piping.stage == :finished
  expect kitchen.bag.piped == kitchen.piping.length() and kitchen.bag.is_empty()

  // The cookie's area over the bead's width is 28 cm.
  expect 24 * ticks_per_cm < kitchen.bag.piped < 31 * ticks_per_cm
}

test "the nozzle waits while the bag is empty, and goes on from the same place" {
  var kitchen = with_small_cookie()
  kitchen.take_empty_bag()
  kitchen.load(Batch { flavor: :mint, length: 5001 })
  run(edit kitchen, 8)
  expect kitchen.piping.stage == :piping and kitchen.bag.piped == 5001

  kitchen.load(Batch { flavor: :rose, length: 900 })
  kitchen.step()
  expect kitchen.bag.stripes()
    == [Stripe { flavor: :mint, from: 0, to: 5001 }, Stripe { flavor: :rose, from: 5001, to: 5251 }]
}

test "the nozzle never jumps" {
  var kitchen = with_small_cookie()
  while kitchen.piping.stage != :piping { kitchen.step() }
  while kitchen.piping.stage == :piping {
    before = kitchen.piping.nozzle_at(kitchen.bag.piped)
    kitchen.step()

    // At 15 cm a second, a step is 2.5 mm.
    expect (kitchen.piping.nozzle_at(kitchen.bag.piped) - before).length() < 2.501
  }
}

test "what one cookie doesn't use comes out first on the next" {
  var kitchen = with_small_cookie()
  kitchen.load(Batch { flavor: :mint, length: 40_000 })
  run(edit kitchen, 8)
  used = kitchen.piping.length()
  kitchen.bake(:heart)
  expect kitchen.bag.waiting() == [Batch { flavor: :mint, length: 40_000 - used }]
}

test "a cookie that's drawn by hand stays, unless the tour is turned on again" {
  var kitchen = with_small_cookie()
  run(edit kitchen, 30)
  expect kitchen.design.strokes == [disk(center, 20)]

  kitchen.is_touring = true
  kitchen.step()
  expect kitchen.recipe == :gingerbread and kitchen.piping.stage == :tracing
  kitchen.undo()
  expect kitchen.design.strokes == [disk(center, 20)]
}

test "the tour goes on from a blank slate" {
  var kitchen = Kitchen(1)
  kitchen.clear()
  kitchen.is_touring = true
  run(edit kitchen, 9)
  expect kitchen.recipe == :gingerbread
}

test "a tap on the point of a marked wedge fills that wedge" {
  var kitchen = with_wedge()
  expect is_marked(kitchen, vec2(175, 115))
  kitchen.start_at(vec2(174, 115))
  expect not is_marked(kitchen, in_wedge) and is_marked(kitchen, center)
}

test "a tap anywhere on an island fills that one, whichever was being filled" {
  set_time_limit(120s)
  var kitchen = with_wedge()
  kitchen.start_at(each(center, in_wedge))
  x = F32(each(131, 169, 174, 180, 200, 241))
  kitchen.start_at(vec2(x, 115))
  expect is_marked(kitchen, in_wedge) == (x < 170) and is_marked(kitchen, center) == (x > 170)
}

test "a tap anywhere on a marked stalk fills the lobe that it leads to" {
  set_time_limit(120s)
  var kitchen = with_small_cookie()
  head = center + vec2(70, 0)
  kitchen.draw(rope([center, head], 3, 3))
  kitchen.draw(disk(head, 15))
  kitchen.fit(each(Nozzle.all))
  kitchen.start_at(center)
  tap = center + vec2(F32(each(25, 35, 50)), 0)
  expect is_marked(kitchen, tap)
  kitchen.start_at(tap)
  expect not is_marked(kitchen, head) and is_marked(kitchen, center)
}

test "a tap on the slate, or on dough that's being filled, is where the bead starts" {
  var kitchen = with_wedge()
  tap = each(center, vec2(150, 96), vec2(150, 20))
  kitchen.start_at(tap)
  expect kitchen.piping.plan.start == tap
}

test "an empty board uses no icing" {
  var kitchen = Kitchen(1)
  kitchen.clear()
  run(edit kitchen, 8)
  expect kitchen.piping.stage == :no_room and kitchen.bag.loaded.is_empty()
}

// The loop's last two places are left out when it's opened.
fn piping_along(corners: [Vec2]) -> Kitchen {
  var kitchen = with_small_cookie()
  kitchen.load(Batch { flavor: :mint, length: 9000 })
  kitchen.piping = Piping(ending_in(corners + [vec2(90, 96), vec2(90, 93)]))
  run(edit kitchen, 8)
  kitchen
}

test "the tour goes on however a cookie ends, but never from one that's still being piped" {
  var kitchen = piping_along([vec2(90, 90), vec2(110, 90), vec2(100, 85), vec2(90, 110)])
  stage = each(piping.Stage.refused, :no_room, :finished, :piping)
  if stage == :no_room {
    kitchen.change_to(Design { ..kitchen.design, strokes: [disk(center, 3)] })
  }

  if stage == :finished { kitchen.start_over() }
  if stage == :piping { kitchen.take_empty_bag() }
  run(edit kitchen, 8)
  expect kitchen.piping.stage == stage

  kitchen.is_touring = true
  run(edit kitchen, 9)
  expect kitchen.recipe == if stage == :piping { :butterfly } else { :gingerbread }
}

test "a line that passes the check is piped" {
  kitchen = piping_along([vec2(90, 90), vec2(110, 90), vec2(110, 110), vec2(90, 110)])
  expect kitchen.piping.stage == :finished and kitchen.bag.piped == 6000
}

test "a line that crosses itself or leaves the cookie isn't piped, and uses no icing" {
  third = each(vec2(100, 85), vec2(110, 125))
  kitchen = piping_along([vec2(90, 90), vec2(110, 90), third, vec2(90, 110)])
  expect kitchen.piping.stage == :refused and kitchen.piping.bead is none
  expect kitchen.bag.waiting() == [Batch { flavor: :mint, length: 9000 }]
  expect caption.of(kitchen) == "No safe line was found. Tap to try another start."
}

test "no change of cookie, start or nozzle loses icing, even partway through a batch" {
  var kitchen = with_small_cookie()
  kitchen.load(Batch { flavor: :mint, length: 700 })
  kitchen.load(Batch { flavor: :rose, length: 900 })
  kitchen.load(Batch { flavor: :sky, length: 40_000 })
  while kitchen.bag.piped < 1000 { kitchen.step() }
  number = kitchen.cookie_number
  match each(0..7) {
    0 => kitchen.undo()
    1 => kitchen.start_over()
    2 => kitchen.clear()
    3 => kitchen.bake(:heart)
    4 => kitchen.fit(:broad)
    5 => kitchen.start_at(center)
    else => kitchen.draw(disk(center, 5).cutting())
  }

  expect kitchen.bag.waiting()
    == [Batch { flavor: :rose, length: 600 }, Batch { flavor: :sky, length: 40_000 }]
  expect kitchen.bag.piped == 0 and kitchen.cookie_number != number

  // The old bead is gone, and the new plan is for the cookie as it is now.
  Design { strokes, start, anchor, nozzle: size, .. } = kitchen.design
  expect kitchen.piping == Piping(Plan(strokes, size.width, start, anchor: anchor))
}

// ## Which piece is filled

test "a ready-made cookie forgets the tap, and Undo brings it back" {
  set_time_limit(120s)
  var kitchen = Kitchen(1)
  kitchen.start_at(vec2(250, 110))
  kitchen.bake(:lollipops)
  expect_bead_of(edit kitchen, 3.56, 2)
  expect is_filled(kitchen, center + vec2(20, 0))

  kitchen.undo()
  kitchen.finish()
  expect (kitchen.piping.nozzle_at(0) - vec2(250, 110)).length() < 3

  kitchen.bake(:heart)
  expect_bead_of(edit kitchen, 5.88, 0)
  expect (kitchen.piping.nozzle_at(0) - vec2(150, 200)).length() < 4
}

test "a crumb only takes the bead from a big cookie once it's tapped" {
  set_time_limit(120s)
  var kitchen = Kitchen(1)
  (middle, crumb) = (vec2(150, 90), vec2(103, 200))
  kitchen.clear()
  drag(edit kitchen, :add, oval(middle, vec2(140, 140), 1))
  drag(edit kitchen, :add, [vec2(100, 200), vec2(106, 200)])
  expect_bead_of(edit kitchen, 3.40, 1)
  expect is_filled(kitchen, middle) and is_marked(kitchen, crumb)

  kitchen.start_at(crumb)
  expect is_filled(kitchen, crumb) and is_marked(kitchen, middle)
  kitchen.fit(:fine)
  expect is_filled(kitchen, crumb) and is_marked(kitchen, middle)
}

test "a wedge that was tapped near its tip is still filled with a broader nozzle" {
  set_time_limit(120s)
  var kitchen = Kitchen(1)
  kitchen.bake(:heart)
  for x in [F32(110), 190] { drag(edit kitchen, :cut, [vec2(150, 100), vec2(x, 230)]) }
  kitchen.start_at(vec2(100, 100))
  kitchen.start_at(vec2(150, 118))

  // The wedge's own tip is a lobe, as well as the rest of the heart.
  expect_bead_of(edit kitchen, 0.46, 2)
  kitchen.fit(:broad)
  expect is_filled(kitchen, vec2(150, 180)) and is_marked(kitchen, vec2(100, 100))
  expect_bead_of(edit kitchen, 0.31, 2)
}

test "the largest piece is the one with most dough, though the coin has less play in it" {
  var kitchen = with_small_cookie()
  kitchen.draw(rope([vec2(90, 30), vec2(230, 30)], 5, 5))
  expect is_filled(kitchen, vec2(150, 30)) and is_marked(kitchen, center)
}

test "of equal pieces, the one nearest the usual start is filled, and then the first from the left" {
  var kitchen = Kitchen(1)
  kitchen.clear()
  middles: List<Vec2> = [vec2(150, 40), vec2(100, 150), vec2(200, 150)]
  for middle in each(middles, middles.reversed()) { kitchen.draw(disk(middle, 20)) }
  expect middles.map(middle => is_filled(kitchen, middle)) == [false, true, false]
}

const large_middle = vec2(50, 60)

fn with_two_cookies() -> Kitchen {
  var kitchen = with_small_cookie()
  kitchen.draw(disk(large_middle, 40))
  kitchen
}

test "a tapped piece that's split keeps the part by the tap, or else a part that has room" {
  var kitchen = with_two_cookies()
  (cut_x, keeps_left) = each((F32(146), true), (F32(138), false))
  kitchen.start_at(vec2(132, 115))
  kitchen.draw(rope([vec2(cut_x, 90), vec2(cut_x, 140)], 3.5, 3.5).cutting())
  expect is_filled(kitchen, vec2(133, 115)) == keeps_left
  expect is_filled(kitchen, vec2(160, 115)) != keeps_left
}

test "a tapped head is filled again once a nozzle has room in it, whichever came between" {
  set_time_limit(120s)
  var kitchen = with_two_cookies()
  head = center + vec2(50, 0)
  kitchen.draw(rope([center, head], 4, 4))
  kitchen.draw(disk(head, 6))
  kitchen.start_at(head)
  for size in each<List<Nozzle>>([:fine], [:broad], [:fine, :broad]) { kitchen.fit(size) }
  kitchen.fit(:medium)
  expect is_filled(kitchen, head) and is_marked(kitchen, center)
}

test "while a tapped crumb has no room, the largest piece is filled, and not the nearest" {
  set_time_limit(120s)
  var kitchen = with_two_cookies()
  crumb = center + vec2(35, 0)
  kitchen.draw(disk(crumb, 5.5))
  if each(true, false) { kitchen.fit(:broad) }
  kitchen.start_at(crumb + vec2(4, 0))
  kitchen.fit(:broad)
  expect is_filled(kitchen, large_middle) and is_marked(kitchen, crumb)

  if each(true, false) { kitchen.fit(:medium) } else { kitchen.draw(disk(crumb + vec2(7, 0), 9)) }
  expect is_filled(kitchen, crumb) and is_marked(kitchen, large_middle)
}

test "a tapped piece that's cut away isn't mistaken for dough that's drawn in its place" {
  var kitchen = with_two_cookies()
  kitchen.start_at(center)
  kitchen.draw(disk(center, 25).cutting())
  kitchen.draw(disk(center, 20))
  expect is_filled(kitchen, large_middle) and is_marked(kitchen, center)
}

test "a tap on the slate chooses the nearest piece, which a crumb there doesn't take over" {
  var kitchen = with_two_cookies()
  kitchen.start_at(vec2(200, 115))
  kitchen.draw(disk(vec2(200, 115), 9))
  expect is_filled(kitchen, center) and is_marked(kitchen, vec2(200, 115))
}

// Each is left with a tap from the cookie before it.
fn with_scribbles(edit rng: random.Rng) -> Kitchen {
  var kitchen = Kitchen(1)
  kitchen.start_at(anywhere(edit rng))
  kitchen.clear()
  (size, strokes) = (Nozzle.all[rng.below(3)], scribbles(edit rng))
  kitchen.change_to(Design { ..kitchen.design, strokes, nozzle: size })
  kitchen
}

fn filled_area(kitchen: Kitchen) -> Int {
  kitchen.piping.plan.reach.room.values.count(room => room > 0)
}

test "until a cookie is tapped, no tap on it would fill a larger piece" {
  set_time_limit(240s)
  var rng = random.new(each(0..16))
  kitchen = with_scribbles(edit rng)
  for sign in kitchen.piping.plan.reach.marks {
    var tapped = copy kitchen
    tapped.start_at(sign)
    expect filled_area(tapped) <= filled_area(kitchen)
  }

  expect kitchen.piping.plan.start == vec2(150, 200)
}

// Half of the strokes go by the tap, where they're likeliest to lead the bead astray.
fn change_anyhow(edit kitchen: Kitchen, edit rng: random.Rng, tap: Vec2) {
  place = if rng.chance(0.5) { tap } else { anywhere(edit rng) }
  aside = direction(F32(rng.float()) * 7) * F32(rng.below(60))
  match rng.below(5) {
    0 => kitchen.fit(Nozzle.all[rng.below(3)])
    1 => kitchen.draw(disk(place, F32(rng.between(5, 25))).cutting())
    2 => kitchen.draw(rope([place - aside, place + aside], 3.5, 3.5).cutting())
    3 => kitchen.draw(rope([place, place + aside], 9, 9))
    else => kitchen.draw(disk(place, F32(rng.between(4, 9))))
  }
}

test "after a tap, no change moves the bead out of a piece that still has room" {
  set_time_limit(240s)
  var rng = random.new(each(0..24)), kitchen = with_scribbles(edit rng)
  tap = field.center_of(rng.choice(roomy_cells(kitchen.piping.plan)) else return)
  kitchen.start_at(tap)
  var is_uncut = true
  for _ in 0..6 {
    before = copy kitchen.piping.plan
    change_anyhow(edit kitchen, edit rng, tap)
    after = copy kitchen.piping.plan
    is_uncut = is_uncut and after.depths.at(tap) >= before.depths.at(tap)

    // These are the places that the coin could slide to before, and where it still fits.
    kept = roomy_cells(after).filter(cell => before.reach.room.values[cell] > before.width + 0.1)
    if is_uncut and after.depths.at(tap) > after.width {
      expect is_filled(kitchen, tap)
    } else if kept.is_empty() {
      return
    } else {
      expect kept.any(cell => after.reach.room.values[cell] > after.width - 0.1)
    }
  }
}

test "Undo and piping again each fill the piece that was filled before" {
  set_time_limit(240s)
  var rng = random.new(each(0..4)), kitchen = with_scribbles(edit rng), plans = List<Plan>()
  tap = rng.choice(kitchen.piping.plan.reach.marks) else anywhere(edit rng)
  kitchen.start_at(tap)
  for i in 0..5 {
    plans.push(kitchen.piping.plan)
    kitchen.start_over()
    expect kitchen.piping.plan == plans[i]
    if i == 4 { kitchen.clear() } else { change_anyhow(edit kitchen, edit rng, tap) }
  }

  for earlier in reverse plans {
    kitchen.undo()
    expect kitchen.piping.plan == earlier
  }
}

fn roomy_cells(layout: Plan) -> List<Int> {
  List
    .filled_by(field.cell_count, cell => cell)
    .filter(cell => layout.depths.values[cell] > layout.width)
}

// ## Loops

test "an oval is solid however far past its start it's drawn" {
  set_time_limit(120s)
  (size, turns, meters) = if each(true, false) {
    (vec2(200, 100), each(1.0, 1.3, 1.4, 1.5, 1.55, 2.0, 2.5), 3.41)
  } else {
    (vec2(240, 60), each(1.35, 1.5), 2.50)
  }

  var kitchen = Kitchen(1)
  kitchen.clear()
  drag(edit kitchen, :add, oval(center, size, F32(turns)))
  expect is_filled(kitchen, center)
  expect_bead_of(edit kitchen, meters, 0)
}

test "an oval that's painted one and a half times round paints its middle, and half a turn doesn't" {
  turns = F32(each(0.5, 1.5))
  stroke = drawn(oval(center, vec2(200, 100), turns), effect: :add, paint: :sky)
  var kitchen = with_small_cookie()
  kitchen.paint(Coat { stroke: stroke else panic("that's a tap"), flavor: :sky })
  await_bead(edit kitchen)
  expect kitchen.matching.batches.map(batch => batch.flavor)
    == [if turns > 1 { Flavor.sky } else { :vanilla }]
}

// ## Bare patches

test "the middle of a cracker with nine holes is iced" {
  set_time_limit(120s)
  var kitchen = Kitchen(1)
  kitchen.clear()
  kitchen.fit(:broad)
  corners = [vec2(80, 45), vec2(220, 45), vec2(220, 185), vec2(80, 185)]
  square =
    List.filled_by(281, i => corners[i / 70 % 4].mix(corners[(i / 70 + 1) % 4], F32(i % 70) / 70))
  drag(edit kitchen, :add, square)
  for i in 0..9 {
    hole = vec2(F32(120 + 42 * (i % 3)), F32(85 + 42 * (i / 3)))
    drag(edit kitchen, :cut, [hole, hole + vec2(0, 5)])
  }

  kitchen.start_at(vec2(148, 104))
  expect_bead_of(edit kitchen, 2.46, 0)
  spot = vec2(139.5, 110.5)
  expect (kitchen.piping.bead else panic("no bead")).knots.any(knot => {
    (knot.place - spot).length() < min(6.5 + knot.radius, 9.75)
  })
}

// ## Slivers

test "one thin strip between two cuts is one lobe" {
  set_time_limit(120s)
  var kitchen = Kitchen(1)
  kitchen.bake(:heart)
  for lower in [0, F32(each(8.0, 8.3, 10.0))] {
    drag(edit kitchen, :cut, [vec2(100, 100 + lower), vec2(200, 140 + lower)])
  }

  kitchen.finish()
  expect kitchen.piping.plan.reach.marks.size == 1
  expect caption.of(kitchen).ends_with("m long. 1 lobe is out of reach.")
}

// ## Finishing at once

test "finishing the butterfly keeps its first meter, and the tour goes on 8 seconds later" {
  var kitchen = Kitchen(1)
  while kitchen.bag.piped < 100 * ticks_per_cm { kitchen.step() }
  before = copy kitchen.bag
  kitchen.finish()
  expect caption.of(kitchen) == "One unbroken bead, 6.58 m long. 2 lobes are out of reach."
  expect piped_batches(kitchen)[..before.loaded.size] == before.loaded and kitchen.bag.is_empty()

  for _ in 1..8 * steps_per_second { kitchen.step() }
  expect kitchen.recipe == :butterfly
  kitchen.step()
  expect kitchen.recipe == :gingerbread and kitchen.piping.stage == :tracing

  // The show takes 3.5 seconds, and then the nozzle goes 15 cm in each.
  run(edit kitchen, 5)
  expect kitchen.bag.piped == 22_500
}

test "finishing works at a speed of 0, and leaves the spare icing in the bag" {
  var kitchen = Kitchen(1)
  kitchen.bake(:heart)
  kitchen.speed = 0
  kitchen.take_empty_bag()
  for flavor in [Flavor.cherry, :sky, :mint] { kitchen.load(cm_of(flavor, 200)) }
  kitchen.load(cm_of(:lemon, 30))
  kitchen.finish()
  expect piped_batches(kitchen).map(listing.label)
    == ["Cherry 200.0 cm", "Sky 200.0 cm", "Mint 187.9 cm"]
  expect kitchen.bag.waiting().map(listing.label) == ["Mint 12.1 cm", "Lemon 30.0 cm"]
  expect kitchen.speed == 0
}

test "finishing tops up behind what was loaded by hand" {
  var kitchen = Kitchen(1)
  kitchen.bake(:heart)
  kitchen.take_empty_bag()
  kitchen.load(cm_of(:mint, 30))
  kitchen.tops_up = true
  kitchen.finish()
  expect caption.of(kitchen) == "One unbroken bead, 5.88 m long."
  expect piped_batches(kitchen)[0] == cm_of(:mint, 30)
    and kitchen.bag.is_empty()
    and kitchen.tops_up
}

test "a bag to match can be finished while the contours are being traced" {
  set_time_limit(120s)
  (painted, count) = if each(true, false) {
    (with_cherry_wings(), 15)
  } else {
    (with_striped_slate(), 751)
  }

  var kitchen = copy painted
  kitchen.take_matching_bag()
  kitchen.step()
  expect kitchen.piping.stage == :tracing
  kitchen.finish()
  expect kitchen.piping.stage == :finished and kitchen.bag.is_empty()
  expect piped_batches(kitchen).size == count and piped_batches(kitchen) == painted.matching.batches
  expect kitchen.piping.bead == painted.piping.bead and kitchen.matching == painted.matching
}

test "with too little icing, finishing pipes what there is, and the rest goes at the usual pace" {
  var kitchen = with_small_cookie()
  kitchen.take_empty_bag()
  loaded = each(0, 5)
  if loaded > 0 { kitchen.load(cm_of(:mint, loaded)) }
  kitchen.finish()
  expect caption.of(kitchen) == "The bag is empty. Load a color to go on."
  expect kitchen.bag.piped == loaded * ticks_per_cm

  if each(true, false) { kitchen.load(cm_of(:rose, 50)) } else { kitchen.tops_up = true }
  run(edit kitchen, 1)
  expect kitchen.piping.stage == :piping
  kitchen.finish()
  expect kitchen.piping.stage == :finished
}

test "topping up that was only just turned on is enough to finish from an empty bag" {
  var kitchen = with_small_cookie()
  kitchen.take_empty_bag()
  await_bead(edit kitchen)
  kitchen.tops_up = true
  kitchen.finish()
  expect kitchen.piping.stage == :finished and kitchen.bag.is_empty()
}

test "finishing doesn't pipe a line that fails the check" {
  var kitchen = with_small_cookie()
  kitchen.load(cm_of(:mint, 9))
  kitchen.piping = Piping(ending_in([
    vec2(90, 90), vec2(110, 90), vec2(100, 85), vec2(90, 110), vec2(90, 96), vec2(90, 93),
  ]))
  kitchen.finish()
  expect kitchen.piping.stage == :refused and kitchen.bag.waiting() == [cm_of(:mint, 9)]
}

fn expect_as_if_waited(take kitchen: Kitchen) {
  var waited = copy kitchen
  while not waited.piping.is_over() and (waited.tops_up or not waited.bag.is_empty()) {
    waited.step()
  }

  await_bead(edit waited)
  kitchen.finish()
  expect kitchen.piping.plan == waited.piping.plan and kitchen.piping.bead == waited.piping.bead
  expect kitchen.piping.stage == waited.piping.stage
  expect kitchen.bag == waited.bag and kitchen.matching == waited.matching
  expect kitchen.design == waited.design and kitchen.palette == waited.palette
}

test "from any moment, and with any bag, finishing gives the cookie that waiting would" {
  set_time_limit(120s)
  var kitchen = with_wedge()
  kitchen.paint(left_of(150, :cherry))
  kitchen.tops_up = each(true, false)
  for centimeters in each<List<Int>>([], [5], [2, 2, 2, 2, 2], [9, 200, 30]) {
    kitchen.load(cm_of(Flavor.all[kitchen.bag.loaded.size], centimeters))
  }

  // These are the first and last steps of each stage, and both steps of a round of easing.
  for _ in 0..each(0, 59, 60, 129, 130, 131, 132, 209, 210, 240, 400) { kitchen.step() }
  expect_as_if_waited(kitchen)
}

test "on each ready-made cookie, finishing gives the cookie that waiting would" {
  set_time_limit(120s)
  recipe = each(Recipe.all)
  var kitchen = Kitchen(Int(recipe))
  kitchen.bake(recipe)
  kitchen.fit(Nozzle.all[Int(recipe) % 3])
  for _ in 0..Int(recipe) * 45 { kitchen.step() }
  expect_as_if_waited(kitchen)
}
