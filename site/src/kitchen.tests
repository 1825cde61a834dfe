import ./caption
import ./plan/dough { disk, patch, rope }
import ./plan/field
import ./plan/plan { ending_in }
import ./rules/bag { Stripe }

const center = vec2(150, 115)

pub fn with_small_cookie() -> Kitchen {
  var kitchen = Kitchen(1)
  kitchen.clear()
  kitchen.draw(disk(center, 20))
  kitchen
}

pub fn run(edit kitchen: Kitchen, seconds: Int) {
  for _ in 0..seconds * steps_per_second { kitchen.step() }
}

test "topping up loads just enough to finish the bead" {
  var kitchen = with_small_cookie()
  run(edit kitchen, 8)
  expect kitchen.piping.stage == :finished
  expect kitchen.bag.piped == kitchen.piping.length() and kitchen.bag.is_empty()

  // The cookie's area over the bead's width is 28 cm.
  expect 24 * ticks_per_cm < kitchen.bag.piped < 31 * ticks_per_cm
}

test "the nozzle waits while the bag is empty, and goes on from the same place" {
  var kitchen = with_small_cookie()
  kitchen.take_empty_bag()
  kitchen.load(Batch { flavor: :mint, length: 5001 })
  run(edit kitchen, 8)
  expect kitchen.piping.stage == :piping and kitchen.bag.piped == 5001

  kitchen.load(Batch { flavor: :rose, length: 900 })
  kitchen.step()
  expect kitchen.bag.stripes()
    == [Stripe { flavor: :mint, from: 0, to: 5001 }, Stripe { flavor: :rose, from: 5001, to: 5251 }]
}

test "the nozzle never jumps" {
  var kitchen = with_small_cookie()
  while kitchen.piping.stage != :piping { kitchen.step() }
  while kitchen.piping.stage == :piping {
    before = kitchen.piping.nozzle_at(kitchen.bag.piped)
    kitchen.step()

    // At 15 cm a second, a step is 2.5 mm.
    expect (kitchen.piping.nozzle_at(kitchen.bag.piped) - before).length() < 2.501
  }
}

test "what one cookie doesn't use comes out first on the next" {
  var kitchen = with_small_cookie()
  kitchen.load(Batch { flavor: :mint, length: 40_000 })
  run(edit kitchen, 8)
  used = kitchen.piping.length()
  kitchen.bake(:heart)
  expect kitchen.bag.waiting() == [Batch { flavor: :mint, length: 40_000 - used }]
}

test "a cookie that's drawn by hand stays, unless the tour is turned on again" {
  var kitchen = with_small_cookie()
  run(edit kitchen, 30)
  expect kitchen.design.strokes == [disk(center, 20)]

  kitchen.is_touring = true
  kitchen.step()
  expect kitchen.recipe == :gingerbread and kitchen.piping.stage == :tracing
  kitchen.undo()
  expect kitchen.design.strokes == [disk(center, 20)]
}

test "the tour goes on from a blank slate" {
  var kitchen = Kitchen(1)
  kitchen.clear()
  kitchen.is_touring = true
  run(edit kitchen, 9)
  expect kitchen.recipe == :gingerbread
}

fn is_marked(kitchen: Kitchen, place: Vec2) -> Bool {
  kitchen.piping.plan.reach.stranded[field.cell_at(place)]
}

const in_wedge = vec2(230, 115)

// The point of the wedge is nearer to the round cookie than to its own broad end.
fn with_wedge() -> Kitchen {
  var kitchen = with_small_cookie()
  kitchen.draw(patch([vec2(175, 115), vec2(240, 106), vec2(240, 124)], 2))
  kitchen
}

test "a tap on the point of a marked wedge fills that wedge" {
  var kitchen = with_wedge()
  expect is_marked(kitchen, vec2(175, 115))
  kitchen.start_at(vec2(174, 115))
  expect not is_marked(kitchen, in_wedge) and is_marked(kitchen, center)
}

test "a tap anywhere on an island fills that one, whichever was being filled" {
  set_time_limit(120s)
  var kitchen = with_wedge()
  kitchen.start_at(each(center, in_wedge))
  x = F32(each(131, 169, 174, 180, 200, 241))
  kitchen.start_at(vec2(x, 115))
  expect is_marked(kitchen, in_wedge) == (x < 170) and is_marked(kitchen, center) == (x > 170)
}

test "a tap anywhere on a marked stalk fills the lobe that it leads to" {
  set_time_limit(120s)
  var kitchen = with_small_cookie()
  head = center + vec2(70, 0)
  kitchen.draw(rope([center, head], 3, 3))
  kitchen.draw(disk(head, 15))
  kitchen.fit(each(Nozzle.all))
  kitchen.start_at(center)
  tap = center + vec2(F32(each(25, 35, 50)), 0)
  expect is_marked(kitchen, tap)
  kitchen.start_at(tap)
  expect not is_marked(kitchen, head) and is_marked(kitchen, center)
}

test "a tap on the slate, or on dough that's being filled, is where the bead starts" {
  var kitchen = with_wedge()
  tap = each(center, vec2(150, 96), vec2(150, 20))
  kitchen.start_at(tap)
  expect kitchen.piping.plan.start == tap
}

test "an empty board uses no icing" {
  var kitchen = Kitchen(1)
  kitchen.clear()
  run(edit kitchen, 8)
  expect kitchen.piping.stage == :no_room and kitchen.bag.loaded.is_empty()
}

// The loop's last two places are left out when it's opened.
fn piping_along(corners: [Vec2]) -> Kitchen {
  var kitchen = with_small_cookie()
  kitchen.load(Batch { flavor: :mint, length: 9000 })
  kitchen.piping = Piping(ending_in(corners + [vec2(90, 96), vec2(90, 93)]))
  run(edit kitchen, 8)
  kitchen
}

test "the tour goes on however a cookie ends, but never from one that's still being piped" {
  var kitchen = piping_along([vec2(90, 90), vec2(110, 90), vec2(100, 85), vec2(90, 110)])
  stage = each(piping.Stage.refused, :no_room, :finished, :piping)
  if stage == :no_room {
    kitchen.shape_by_hand(Design { ..kitchen.design, strokes: [disk(center, 3)] })
  }

  if stage == :finished { kitchen.start_over() }
  if stage == :piping { kitchen.take_empty_bag() }
  run(edit kitchen, 8)
  expect kitchen.piping.stage == stage

  kitchen.is_touring = true
  run(edit kitchen, 9)
  expect kitchen.recipe == if stage == :piping { :butterfly } else { :gingerbread }
}

test "a line that passes the check is piped" {
  kitchen = piping_along([vec2(90, 90), vec2(110, 90), vec2(110, 110), vec2(90, 110)])
  expect kitchen.piping.stage == :finished and kitchen.bag.piped == 6000
}

test "a line that crosses itself or leaves the cookie isn't piped, and uses no icing" {
  third = each(vec2(100, 85), vec2(110, 125))
  kitchen = piping_along([vec2(90, 90), vec2(110, 90), third, vec2(90, 110)])
  expect kitchen.piping.stage == :refused and kitchen.piping.bead is none
  expect kitchen.bag.waiting() == [Batch { flavor: :mint, length: 9000 }]
  expect caption.of(kitchen) == "No safe line was found. Tap to try another start."
}

test "no change of cookie, start or nozzle loses icing, even partway through a batch" {
  var kitchen = with_small_cookie()
  kitchen.load(Batch { flavor: :mint, length: 700 })
  kitchen.load(Batch { flavor: :rose, length: 900 })
  kitchen.load(Batch { flavor: :sky, length: 40_000 })
  while kitchen.bag.piped < 1000 { kitchen.step() }
  number = kitchen.cookie_number
  match each(0..7) {
    0 => kitchen.undo()
    1 => kitchen.start_over()
    2 => kitchen.clear()
    3 => kitchen.bake(:heart)
    4 => kitchen.fit(:broad)
    5 => kitchen.start_at(center)
    else => kitchen.draw(disk(center, 5).cutting())
  }

  expect kitchen.bag.waiting()
    == [Batch { flavor: :rose, length: 600 }, Batch { flavor: :sky, length: 40_000 }]
  expect kitchen.bag.piped == 0 and kitchen.cookie_number != number

  // The old bead is gone, and the new plan is for the cookie as it is now.
  Design { strokes, start, nozzle: size, .. } = kitchen.design
  expect kitchen.piping == Piping(Plan(strokes, size.width, start))
}
