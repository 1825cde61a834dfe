// A bag to match gives each place its paint, and runs out at the bead's end. paint.tests has where
// the bead meets the paint, and rules/stretches.tests has the 5 mm rule.
import random
import shading { Vec2, srgb, vec2 }
import test_tabs { css }
import ../draw/bands
import ../kitchen {
  Kitchen, await_bead, center, in_mm, left_of, piped_batches, run, with_cherry_wings,
  with_small_cookie, with_striped_slate,
}
import ../nozzle { Nozzle }
import ../paint { Coat, any_coat, walk }
import ../plan/bead { Bead }
import ../plan/dough { disk }
import ../plan/survey
import ../recipes { Recipe }
import ../rules/bag { Batch, Flavor }
import ../rules/stretches { runs_in }
import ./pixels { is_mostly, is_pale, is_red, look }
import ./tabs {
  caption_of, has_nothing_to_match, open_kitchen, open_striped_slate, paint_left_wings, saved,
  skip_ahead, summary_of,
}

// ## The batches

test "the butterfly's left wings take 15 batches" {
  lengths = [735, 298, 29, 229, 879, 747, 40, 225, 433, 304, 31, 576, 672, 464, 920]
  expect in_mm(with_cherry_wings().painting.batches)
    == List.filled_by(15, i => (if i % 2 == 0 { Flavor.vanilla } else { :cherry }, lengths[i]))
}

test "a sliver of Vanilla paint joins the unpainted stretch beside it" {
  var kitchen = with_small_cookie()
  kitchen.paint(left_of(147, :mint))
  await_bead(edit kitchen)
  before = copy kitchen.painting.batches
  kitchen.paint(left_of(150, :vanilla))
  kitchen.paint(left_of(147, :mint))
  expect before.size > 4 and kitchen.painting.batches == before
}

// ## A bag to match

fn pipe_to_the_end(edit kitchen: Kitchen) {
  await_bead(edit kitchen)
  while kitchen.piping.stage == :piping {
    expect not kitchen.bag.is_empty()
    kitchen.step()
  }
}

test "a bag to match throws the old icing away, and what's loaded later goes behind it" {
  var kitchen = with_cherry_wings()
  (batches, sky) = (copy kitchen.painting.batches, Batch { flavor: :sky, length: 10_000 })
  kitchen.load(Batch { flavor: :mint, length: 30_000 })
  kitchen.is_touring = true
  kitchen.take_matching_bag()
  expect kitchen.bag.waiting() == batches and not kitchen.tops_up and not kitchen.is_touring

  kitchen.load(sky)
  pipe_to_the_end(edit kitchen)
  expect piped_batches(kitchen) == batches
  kitchen.pipe_again()
  expect kitchen.bag.waiting() == [sky]
}

test "a second bag to match pipes the same cookie again" {
  var kitchen = with_cherry_wings()
  kitchen.take_matching_bag()
  pipe_to_the_end(edit kitchen)
  first = copy kitchen
  kitchen.take_matching_bag()
  pipe_to_the_end(edit kitchen)
  expect kitchen.piping == first.piping and kitchen.bag == first.bag and kitchen.bag.is_empty()
}

test "asking again before there's a bead keeps the bag that was loaded to match" {
  var kitchen = with_cherry_wings()
  kitchen.take_matching_bag()
  kitchen.take_matching_bag()
  expect kitchen.bag.waiting().size == 15
}

test "on any cookie, with any nozzle and start, a bag to match runs out at the bead's end" {
  set_time_limit(120s)
  recipe = each(Recipe.all)
  var rng = random.new(Int(recipe)), kitchen = Kitchen(1)
  kitchen.bake(recipe)
  kitchen.fit(Nozzle.all[Int(recipe) % 3])
  kitchen.start_at(center + vec2(F32(rng.below(60)), 20))
  for _ in 0..10 { kitchen.paint(any_coat(edit rng, center, 150)) }
  await_bead(edit kitchen)
  first = copy kitchen
  kitchen.take_matching_bag()
  pipe_to_the_end(edit kitchen)
  expect kitchen.piping.stage == :finished and kitchen.bag.is_empty()
  expect kitchen.piping.bead == first.piping.bead and kitchen.bag.loaded == first.painting.batches
}

test "after a fresh start, what's left of a bag to match comes out first, and runs short" {
  var kitchen = with_cherry_wings()
  batches = copy kitchen.painting.batches
  kitchen.take_matching_bag()
  while kitchen.bag.piped < 80_000 { kitchen.step() }
  kitchen.pipe_again()
  expect in_mm(kitchen.bag.waiting()[..2]) == [(:cherry, 233), (:vanilla, 29)]

  run(edit kitchen, 60)
  expect kitchen.piping.length() - kitchen.bag.piped == 80_000 and kitchen.bag.is_empty()
  expect kitchen.painting.batches == batches
}

test "on a striped slate, the last stripes lie as true as the first, and the bag ends empty" {
  set_time_limit(120s)
  var kitchen = with_striped_slate()
  expect 700 < kitchen.painting.batches.size < 800
  kitchen.take_matching_bag()
  pipe_to_the_end(edit kitchen)
  expect kitchen.bag.is_empty() and 1_700_000 < kitchen.bag.piped < 1_800_000

  // Each place has its own color, unless it's on a short stretch or within 0.2 mm of an end.
  (line, colors) = (kitchen.piping.bead else panic("no bead"), bands.on_cookie(kitchen.bag))
  var places = List<(F64, Bool)>(), first = 0, checked = 0
  walk(line, (ticks, place) => places.push((ticks, (place.x % 30 - 15).abs() < 9)))
  for next in 1..=places.size {
    (from, is_sky) = places[first]
    if next < places.size and places[next].1 == is_sky { continue }
    to = places[next - 1].0
    for (ticks, _) in places[first..next] {
      if to - from < 502.0 or ticks < from + 10.0 or ticks > to - 10.0 { continue }
      expect bands.find(colors, F32(ticks / 100.0)).color
        == srgb(if is_sky { Flavor.sky.hex } else { Flavor.vanilla.hex })
      checked += 1
    }

    first = next
  }

  expect checked > places.size * 95 / 100
}

// ## A plain model, which asks the survey for the color of every tick

fn flavor_at(painting: [Coat], place: Vec2) -> Flavor {
  painting.last_where(coat => survey.holds(coat.stroke, place))?.flavor else :vanilla
}

// The two may disagree by a tick about where an edge is.
fn expect_to_match(batches: [Batch], painting: [Coat], line: Bead) {
  ticks = List.filled_by(line.length, tick => flavor_at(painting, line.place_at(tick)))
  modeled = stretches.batches(runs_in(ticks))
  expect batches.map(batch => batch.flavor) == modeled.map(batch => batch.flavor)
  var drift = 0
  for i, batch in batches {
    drift += batch.length - modeled[i].length
    expect drift.abs() <= 1
  }

  expect drift == 0
}

test "whatever is done or undone, the batches are for the present painting and bead" {
  set_time_limit(120s)
  var rng = random.new(each(0..6)), kitchen = with_small_cookie()
  var painting = List<Coat>(), earlier = List<(List<Coat>, Bool)>()
  for _ in 0..30 {
    (choice, number) = (rng.below(14), kitchen.cookie_number)
    var restarts = 5 <= choice <= 9
    if choice <= 8 { earlier.push((painting, restarts)) }
    match choice {
      0..=4 => {
        coat = any_coat(edit rng, center, 35)
        painting.push(coat)
        kitchen.paint(coat)
      }
      5 => kitchen.fit(Nozzle.all[rng.below(3)])
      6 => kitchen.start_at(center + vec2(F32(rng.between(-20, 20)), 9))
      7 => kitchen.draw(disk(center + vec2(F32(rng.between(-20, 20)), 0), 12))
      8 => kitchen.draw(disk(center + vec2(0, F32(rng.between(-20, 20))), 3).cutting())
      9 => kitchen.pipe_again()
      else => {
        (painting, restarts) = earlier.pop() else continue
        kitchen.undo()
      }
    }

    expect (kitchen.cookie_number != number) == restarts
    if rng.chance(0.6) { await_bead(edit kitchen) }
    if kitchen.piping.bead is some(line) and not painting.is_empty() {
      expect_to_match(kitchen.painting.batches, painting, line)
    } else {
      expect kitchen.painting.batches.is_empty()
    }
  }
}

// ## On the page

test "painted wings are counted, saved, loaded and piped" with test_tabs {
  set_time_limit(960s)
  tab = open_kitchen()
  paint_left_wings(tab)
  expect has_nothing_to_match(tab) and summary_of(tab) == [""]
  skip_ahead(tab, 4s)
  expect summary_of(tab) == ["15 batches", "Vanilla 373.9 cm", "Cherry 284.2 cm"]
  (list, drawing) = (saved(tab, "Save list"), saved(tab, "Save SVG"))
  expect list.lines().size == 15 and list.lines()[1] == "2. Cherry 29.8 cm"
  expect drawing.lines().count(line => line.contains(`stroke="#fff3dc"`)) == 8
  expect drawing.lines().count(line => line.contains(`stroke="#e0233f"`)) == 7

  tab.click("Add dough")
  tab.click("Load Mint")
  tab.click("New bag to match")
  tab.type("Batch", "10")
  tab.click("Load Sky")
  tab.type("Speed", "80")
  skip_ahead(tab, 14s)
  look(tab)
  expect caption_of(tab) == "One unbroken bead, 6.58 m long. 2 lobes are out of reach."
  expect tab.texts(css(".queue li")) == ["Sky 10 cm"]
  expect is_mostly(tab, 104.0, 173.0, is_red) and is_mostly(tab, 196.0, 173.0, is_pale)
  expect saved(tab, "Save list") == list and saved(tab, "Save SVG") == drawing
}

test "hundreds of batches leave every control in reach, and run out with the bead" with test_tabs {
  set_time_limit(960s)
  tab = open_striped_slate()
  expect summary_of(tab)[0] == "751 batches"
  (panel_box, last_box) =
    (tab.bounding_box(css("aside")), tab.bounding_box(css("aside > :last-child")))
  tab.click("New bag to match")
  rows = tab.texts(css(".queue li"))
  expect rows.size == 41 and rows[40] == "and 711 more"
  expect tab.bounding_box(css("aside")) == panel_box
    and not tab.overflows_horizontally(css("aside"))
  expect tab.bounding_box(css("aside > :last-child")) == last_box

  tab.type("Speed", "80")
  skip_ahead(tab, 27s)
  expect caption_of(tab) == "One unbroken bead, 17.46 m long."
  expect tab.texts(css(".queue li")) == ["Nothing in the bag"]
  expect saved(tab, "Save list").lines().size == 751
}
