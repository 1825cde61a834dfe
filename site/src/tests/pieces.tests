// Which piece is filled: the largest until a tap, and from then on the one that was tapped.
import random
import shading { Vec2, direction, vec2 }
import test_tabs
import ../kitchen {
  Design, Kitchen, center, drag, expect_bead_of, in_wedge, is_filled, is_marked, oval,
  with_scribbles, with_small_cookie, with_wedge,
}
import ../nozzle { Nozzle }
import ../plan/dough { disk, rope }
import ../plan/field
import ../plan/plan { Plan, anywhere }
import ./pixels { color_at, is_red, look }
import ./tabs {
  caption_of, drag_round, drag_through, expect_bead, finished_caption, open_kitchen, skip_ahead,
  tap,
}

// ## Until the cookie is tapped

test "the largest piece is the one with most dough, though the coin has less play in it" {
  var kitchen = with_small_cookie()
  kitchen.draw(rope([vec2(90, 30), vec2(230, 30)], 5, 5))
  expect is_filled(kitchen, vec2(150, 30)) and is_marked(kitchen, center)
}

test "of equal pieces, the one nearest the usual start is filled, and then the first from the left" {
  var kitchen = Kitchen(1)
  kitchen.clear()
  middles: List<Vec2> = [vec2(150, 40), vec2(100, 150), vec2(200, 150)]
  for middle in each(middles, middles.reversed()) { kitchen.draw(disk(middle, 20)) }
  expect middles.map(middle => is_filled(kitchen, middle)) == [false, true, false]
}

test "a crumb only takes the bead from a big cookie once it's tapped" {
  set_time_limit(120s)
  var kitchen = Kitchen(1)
  (middle, crumb) = (vec2(150, 90), vec2(103, 200))
  kitchen.clear()
  drag(edit kitchen, :add, oval(middle, vec2(140, 140), 1))
  drag(edit kitchen, :add, [vec2(100, 200), vec2(106, 200)])
  expect_bead_of(edit kitchen, 3.40, 1)
  expect is_filled(kitchen, middle) and is_marked(kitchen, crumb)

  kitchen.start_at(crumb)
  expect is_filled(kitchen, crumb) and is_marked(kitchen, middle)
  kitchen.fit(:fine)
  expect is_filled(kitchen, crumb) and is_marked(kitchen, middle)
}

fn filled_area(kitchen: Kitchen) -> Int {
  kitchen.piping.plan.reach.room.values.count(room => room > 0)
}

test "until a cookie is tapped, no tap on it would fill a larger piece" {
  set_time_limit(240s)
  var rng = random.new(each(0..16))
  kitchen = with_scribbles(edit rng)
  for sign in kitchen.piping.plan.reach.marks {
    var tapped = copy kitchen
    tapped.start_at(sign)
    expect filled_area(tapped) <= filled_area(kitchen)
  }

  expect kitchen.piping.plan.start == vec2(150, 200)
}

// ## A tap chooses a piece

test "a tap on the point of a marked wedge fills that wedge" {
  var kitchen = with_wedge()
  expect is_marked(kitchen, vec2(175, 115))
  kitchen.start_at(vec2(174, 115))
  expect not is_marked(kitchen, in_wedge) and is_marked(kitchen, center)
}

test "a tap anywhere on an island fills that one, whichever was being filled" {
  set_time_limit(120s)
  var kitchen = with_wedge()
  kitchen.start_at(each(center, in_wedge))
  x = F32(each(131, 169, 174, 180, 200, 241))
  kitchen.start_at(vec2(x, 115))
  expect is_marked(kitchen, in_wedge) == (x < 170) and is_marked(kitchen, center) == (x > 170)
}

test "a tap anywhere on a marked stalk fills the lobe that it leads to" {
  set_time_limit(120s)
  var kitchen = with_small_cookie()
  head = center + vec2(70, 0)
  kitchen.draw(rope([center, head], 3, 3))
  kitchen.draw(disk(head, 15))
  kitchen.fit(each(Nozzle.all))
  kitchen.start_at(center)
  tap = center + vec2(F32(each(25, 35, 50)), 0)
  expect is_marked(kitchen, tap)
  kitchen.start_at(tap)
  expect not is_marked(kitchen, head) and is_marked(kitchen, center)
}

test "a tap on the slate, or on dough that's being filled, is where the bead starts" {
  var kitchen = with_wedge()
  tap = each(center, vec2(150, 96), vec2(150, 20))
  kitchen.start_at(tap)
  expect kitchen.piping.plan.start == tap
}

const large_middle = vec2(50, 60)

fn with_two_cookies() -> Kitchen {
  var kitchen = with_small_cookie()
  kitchen.draw(disk(large_middle, 40))
  kitchen
}

test "a tap on the slate chooses the nearest piece, which a crumb there doesn't take over" {
  var kitchen = with_two_cookies()
  kitchen.start_at(vec2(200, 115))
  kitchen.draw(disk(vec2(200, 115), 9))
  expect is_filled(kitchen, center) and is_marked(kitchen, vec2(200, 115))
}

// ## The tapped piece is followed through changes

test "a wedge that was tapped near its tip is still filled with a broader nozzle" {
  set_time_limit(120s)
  var kitchen = Kitchen(1)
  kitchen.bake(:heart)
  for x in [F32(110), 190] { drag(edit kitchen, :cut, [vec2(150, 100), vec2(x, 230)]) }
  kitchen.start_at(vec2(100, 100))
  kitchen.start_at(vec2(150, 118))

  // The wedge's own tip is a lobe, as well as the rest of the heart.
  expect_bead_of(edit kitchen, 0.46, 2)
  kitchen.fit(:broad)
  expect is_filled(kitchen, vec2(150, 180)) and is_marked(kitchen, vec2(100, 100))
  expect_bead_of(edit kitchen, 0.31, 2)
}

test "a tapped piece that's split keeps the part by the tap, or else a part that has room" {
  var kitchen = with_two_cookies()
  (cut_x, keeps_left) = each((F32(146), true), (F32(138), false))
  kitchen.start_at(vec2(132, 115))
  kitchen.draw(rope([vec2(cut_x, 90), vec2(cut_x, 140)], 3.5, 3.5).cutting())
  expect is_filled(kitchen, vec2(133, 115)) == keeps_left
  expect is_filled(kitchen, vec2(160, 115)) != keeps_left
}

test "a tapped head is filled again once a nozzle has room in it, whichever came between" {
  set_time_limit(120s)
  var kitchen = with_two_cookies()
  head = center + vec2(50, 0)
  kitchen.draw(rope([center, head], 4, 4))
  kitchen.draw(disk(head, 6))
  kitchen.start_at(head)
  for size in each<List<Nozzle>>([:fine], [:broad], [:fine, :broad]) { kitchen.fit(size) }
  kitchen.fit(:medium)
  expect is_filled(kitchen, head) and is_marked(kitchen, center)
}

test "while a tapped crumb has no room, the largest piece is filled, and not the nearest" {
  set_time_limit(120s)
  var kitchen = with_two_cookies()
  crumb = center + vec2(35, 0)
  kitchen.draw(disk(crumb, 5.5))
  if each(true, false) { kitchen.fit(:broad) }
  kitchen.start_at(crumb + vec2(4, 0))
  kitchen.fit(:broad)
  expect is_filled(kitchen, large_middle) and is_marked(kitchen, crumb)

  if each(true, false) { kitchen.fit(:medium) } else { kitchen.draw(disk(crumb + vec2(7, 0), 9)) }
  expect is_filled(kitchen, crumb) and is_marked(kitchen, large_middle)
}

test "a tapped piece that's cut away isn't mistaken for dough that's drawn in its place" {
  var kitchen = with_two_cookies()
  kitchen.start_at(center)
  kitchen.draw(disk(center, 25).cutting())
  kitchen.draw(disk(center, 20))
  expect is_filled(kitchen, large_middle) and is_marked(kitchen, center)
}

// Half of the strokes go by the tap, where they're likeliest to lead the bead astray.
fn change_anyhow(edit kitchen: Kitchen, edit rng: random.Rng, tap: Vec2) {
  place = if rng.chance(0.5) { tap } else { anywhere(edit rng) }
  aside = direction(F32(rng.float()) * 7) * F32(rng.below(60))
  match rng.below(5) {
    0 => kitchen.fit(Nozzle.all[rng.below(3)])
    1 => kitchen.draw(disk(place, F32(rng.between(5, 25))).cutting())
    2 => kitchen.draw(rope([place - aside, place + aside], 3.5, 3.5).cutting())
    3 => kitchen.draw(rope([place, place + aside], 9, 9))
    else => kitchen.draw(disk(place, F32(rng.between(4, 9))))
  }
}

fn roomy_cells(layout: Plan) -> List<Int> {
  List
    .filled_by(field.cell_count, cell => cell)
    .filter(cell => layout.depths.values[cell] > layout.width)
}

test "after a tap, no change moves the bead out of a piece that still has room" {
  set_time_limit(240s)
  var rng = random.new(each(0..24)), kitchen = with_scribbles(edit rng)
  tap = field.center_of(rng.choice(roomy_cells(kitchen.piping.plan)) else return)
  kitchen.start_at(tap)
  var is_uncut = true
  for _ in 0..6 {
    before = copy kitchen.piping.plan
    change_anyhow(edit kitchen, edit rng, tap)
    after = copy kitchen.piping.plan
    is_uncut = is_uncut and after.depths.at(tap) >= before.depths.at(tap)

    // These are the places that the coin could slide to before, and where it still fits.
    kept = roomy_cells(after).filter(cell => before.reach.room.values[cell] > before.width + 0.1)
    if is_uncut and after.depths.at(tap) > after.width {
      expect is_filled(kitchen, tap)
    } else if kept.is_empty() {
      return
    } else {
      expect kept.any(cell => after.reach.room.values[cell] > after.width - 0.1)
    }
  }
}

test "Undo and piping again each fill the piece that was filled before" {
  set_time_limit(240s)
  var rng = random.new(each(0..4)), kitchen = with_scribbles(edit rng)
  var steps = List<(Design, Plan)>()
  tap = rng.choice(kitchen.piping.plan.reach.marks) else anywhere(edit rng)
  kitchen.start_at(tap)
  for i in 0..5 {
    steps.push((kitchen.design, kitchen.piping.plan))
    kitchen.pipe_again()
    expect (kitchen.design, kitchen.piping.plan) == steps[i]
    if i == 4 { kitchen.clear() } else { change_anyhow(edit kitchen, edit rng, tap) }
  }

  for earlier in reverse steps {
    kitchen.undo()
    expect (kitchen.design, kitchen.piping.plan) == earlier
  }
}

test "a ready-made cookie forgets the tap, and Undo brings it back" {
  set_time_limit(120s)
  var kitchen = Kitchen(1)
  kitchen.start_at(vec2(250, 110))
  kitchen.bake(:lollipops)
  expect_bead_of(edit kitchen, 3.56, 2)
  expect is_filled(kitchen, center + vec2(20, 0))

  kitchen.undo()
  kitchen.finish()
  expect (kitchen.piping.nozzle_at(0) - vec2(250, 110)).length() < 3

  kitchen.bake(:heart)
  expect_bead_of(edit kitchen, 5.88, 0)
  expect (kitchen.piping.nozzle_at(0) - vec2(150, 200)).length() < 4
}

// ## On the page

test "a loop that's drawn becomes an island, and a tap on it moves the bead there" with test_tabs {
  set_time_limit(240s)
  tab = open_kitchen()
  drag_round(tab, 24.0, 206.0, 13.0)
  look(tab)
  expect color_at(tab, 11.0, 206.0).r > 240 and color_at(tab, 24.0, 206.0).r < 120

  tab.pointer_up()
  look(tab)
  expect is_red(color_at(tab, 24.0, 208.0))

  tap(tab, 24.0, 206.0)
  expect caption_of(tab) == "Tracing 3 contours…"
  skip_ahead(tab, 5s)
  expect caption_of(tab) == "One unbroken bead, 0.14 m long. 1 lobe is out of reach."
}

test "the caption tells of the largest piece until a tap, and of the tapped one after it"
    with test_tabs {
  set_time_limit(480s)
  tab = open_kitchen()
  tap(tab, 250.0, 110.0)
  tab.click("Lollipops")
  expect finished_caption(tab) == "One unbroken bead, 3.56 m long. 2 lobes are out of reach."

  tab.click("Heart")
  tab.click("Cut holes")
  for x in [110.0, 190.0] { drag_through(tab, [(150.0, 100.0), (x, 230.0)]) }
  tap(tab, 100.0, 100.0)
  tap(tab, 150.0, 118.0)
  expect finished_caption(tab).starts_with("One unbroken bead, 0.46 m long.")
  tab.click("Broad")
  expect finished_caption(tab).starts_with("One unbroken bead, 0.31 m long.")
}

test "a click on the cloth is a tap, and moves the start" with test_tabs {
  set_time_limit(480s)
  tab = open_kitchen()
  expect_bead(tab, "6.58", (150.8, 191.8))
  tap(tab, -6.0, 100.0)
  expect caption_of(tab) == "Tracing 30 contours…"
  expect_bead(tab, "6.56", (23.0, 86.9))
}

test "a tap on an empty slate chooses no piece, but the bead starts toward it" with test_tabs {
  set_time_limit(240s)
  tab = open_kitchen()
  tab.click("Paint")
  tab.click("Blank slate")
  expect tab.attribute("Add dough", "aria-pressed") == "true"

  tap(tab, 60.0, 60.0)
  drag_through(tab, [(50.0, 60.0), (70.0, 60.0)])
  drag_through(tab, [(150.0, 150.0), (250.0, 150.0)])
  expect_bead(tab, "0.45", (144.2, 146.8))
  expect caption_of(tab).ends_with(" 1 lobe is out of reach.")
}
