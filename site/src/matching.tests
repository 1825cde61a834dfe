import random
import shading { Vec2, srgb, vec2 }
import ./draw/bands
import ./kitchen {
  Kitchen, await_bead, center, in_mm, left_of, piped_batches, run, with_cherry_wings,
  with_small_cookie, with_striped_slate,
}
import ./nozzle { Nozzle }
import ./paint { any_coat, dab, walk }
import ./plan/dough { disk }
import ./plan/survey
import ./recipes { Recipe }
import ./rules/bag { Flavor }
import ./rules/stretches { runs_in }

test "the butterfly's left wings take 15 batches" {
  lengths = [735, 298, 29, 229, 879, 747, 40, 225, 433, 304, 31, 576, 672, 464, 920]
  expect in_mm(with_cherry_wings().matching.batches)
    == List.filled_by(15, i => (if i % 2 == 0 { Flavor.vanilla } else { :cherry }, lengths[i]))
}

test "a dab on a marked lobe counts for nothing, and the piping carries on through it and Undo" {
  var kitchen = Kitchen(1)
  run(edit kitchen, 25)
  var unpainted = copy kitchen
  kitchen.paint(Coat { stroke: dab(vec2(173, 22)), flavor: :sky })
  expect in_mm(kitchen.matching.batches) == [(:vanilla, 6581)]
  for is_undone in [false, true] {
    if is_undone { kitchen.undo() }
    run(edit kitchen, 1)
    run(edit unpainted, 1)
    expect kitchen.piping == unpainted.piping and kitchen.bag == unpainted.bag
  }

  expect kitchen.design == unpainted.design and kitchen.matching.batches.is_empty()
}

test "paint outlasts a new nozzle but not a new cookie, and Undo takes each step back in turn" {
  set_time_limit(120s)
  var kitchen = Kitchen(1)
  kitchen.bake(:heart)
  await_bead(edit kitchen)
  kitchen.paint(left_of(300, :cherry))
  kitchen.paint(left_of(300, :rose))
  expect in_mm(kitchen.matching.batches) == [(:rose, 5879)]

  kitchen.fit(:fine)
  expect kitchen.matching.batches.is_empty()
  await_bead(edit kitchen)
  expect in_mm(kitchen.matching.batches) == [(:rose, 7564)]

  kitchen.undo()
  kitchen.undo()
  await_bead(edit kitchen)
  expect in_mm(kitchen.matching.batches) == [(:cherry, 5879)]

  match each(0..3) {
    0 => kitchen.bake(:butterfly)
    1 => kitchen.bake(:heart)
    else => kitchen.clear()
  }

  await_bead(edit kitchen)
  expect kitchen.design.painting.is_empty() and kitchen.matching.batches.is_empty()
  kitchen.undo()
  expect kitchen.piping.stage == :tracing
  await_bead(edit kitchen)
  expect in_mm(kitchen.matching.batches) == [(:cherry, 5879)]
}

test "a sliver of Vanilla paint joins the unpainted stretch beside it" {
  var kitchen = with_small_cookie()
  kitchen.paint(left_of(147, :mint))
  await_bead(edit kitchen)
  before = copy kitchen.matching.batches
  kitchen.paint(left_of(150, :vanilla))
  kitchen.paint(left_of(147, :mint))
  expect before.size > 4 and kitchen.matching.batches == before
}

test "painting ends the tour, which would sweep the paint away" {
  expect not with_cherry_wings().is_touring
}

// ## A bag to match

fn pipe_to_the_end(edit kitchen: Kitchen) {
  await_bead(edit kitchen)
  while kitchen.piping.stage == :piping {
    expect not kitchen.bag.is_empty()
    kitchen.step()
  }
}

test "a bag to match throws the old icing away, and what's loaded later goes behind it" {
  var kitchen = with_cherry_wings()
  (batches, sky) = (copy kitchen.matching.batches, Batch { flavor: :sky, length: 10_000 })
  kitchen.load(Batch { flavor: :mint, length: 30_000 })
  kitchen.is_touring = true
  kitchen.take_matching_bag()
  expect kitchen.bag.waiting() == batches and not kitchen.tops_up and not kitchen.is_touring

  kitchen.load(sky)
  pipe_to_the_end(edit kitchen)
  expect piped_batches(kitchen) == batches
  kitchen.start_over()
  expect kitchen.bag.waiting() == [sky]
}

test "a second bag to match pipes the same cookie again" {
  var kitchen = with_cherry_wings()
  kitchen.take_matching_bag()
  pipe_to_the_end(edit kitchen)
  first = copy kitchen
  kitchen.take_matching_bag()
  pipe_to_the_end(edit kitchen)
  expect kitchen.piping == first.piping and kitchen.bag == first.bag and kitchen.bag.is_empty()
}

test "asking again before there's a bead keeps the bag that was loaded to match" {
  var kitchen = with_cherry_wings()
  kitchen.take_matching_bag()
  kitchen.take_matching_bag()
  expect kitchen.bag.waiting().size == 15
}

test "on any cookie, with any nozzle and start, a bag to match runs out at the bead's end" {
  set_time_limit(120s)
  recipe = each(Recipe.all)
  var rng = random.new(Int(recipe)), kitchen = Kitchen(1)
  kitchen.bake(recipe)
  kitchen.fit(Nozzle.all[Int(recipe) % 3])
  kitchen.start_at(center + vec2(F32(rng.below(60)), 20))
  for _ in 0..10 { kitchen.paint(any_coat(edit rng, center, 150)) }
  await_bead(edit kitchen)
  first = copy kitchen
  kitchen.take_matching_bag()
  pipe_to_the_end(edit kitchen)
  expect kitchen.piping.stage == :finished and kitchen.bag.is_empty()
  expect kitchen.piping.bead == first.piping.bead and kitchen.bag.loaded == first.matching.batches
}

test "after a fresh start, what's left of a bag to match comes out first, and runs short" {
  var kitchen = with_cherry_wings()
  batches = copy kitchen.matching.batches
  kitchen.take_matching_bag()
  while kitchen.bag.piped < 80_000 { kitchen.step() }
  kitchen.start_over()
  expect in_mm(kitchen.bag.waiting()[..2]) == [(:cherry, 233), (:vanilla, 29)]

  run(edit kitchen, 60)
  expect kitchen.piping.length() - kitchen.bag.piped == 80_000 and kitchen.bag.is_empty()
  expect kitchen.matching.batches == batches
}

test "on a striped slate, the last stripes lie as true as the first, and the bag ends empty" {
  set_time_limit(120s)
  var kitchen = with_striped_slate()
  expect 700 < kitchen.matching.batches.size < 800
  kitchen.take_matching_bag()
  pipe_to_the_end(edit kitchen)
  expect kitchen.bag.is_empty() and 1_700_000 < kitchen.bag.piped < 1_800_000

  // Each place has its own color, unless it's on a short stretch or within 0.2 mm of an end.
  (line, colors) = (kitchen.piping.bead else panic("no bead"), bands.on_cookie(kitchen.bag))
  var places = List<(F64, Bool)>(), first = 0, checked = 0
  walk(line, (ticks, place) => places.push((ticks, (place.x % 30 - 15).abs() < 9)))
  for next in 1..=places.size {
    (from, is_sky) = places[first]
    if next < places.size and places[next].1 == is_sky { continue }
    to = places[next - 1].0
    for (ticks, _) in places[first..next] {
      if to - from < 502.0 or ticks < from + 10.0 or ticks > to - 10.0 { continue }
      expect bands.find(colors, F32(ticks / 100.0)).color
        == srgb(if is_sky { Flavor.sky.hex } else { Flavor.vanilla.hex })
      checked += 1
    }

    first = next
  }

  expect checked > places.size * 95 / 100
}

// ## A plain model, which asks the survey for the color of every tick

fn flavor_at(painting: [Coat], place: Vec2) -> Flavor {
  painting.last_where(coat => survey.holds(coat.stroke, place))?.flavor else :vanilla
}

// The two may disagree by a tick about where an edge is.
fn expect_to_match(batches: [Batch], painting: [Coat], line: Bead) {
  ticks = List.filled_by(line.length, tick => flavor_at(painting, line.place_at(tick)))
  modeled = stretches.batches(runs_in(ticks))
  expect batches.map(batch => batch.flavor) == modeled.map(batch => batch.flavor)
  var drift = 0
  for i, batch in batches {
    drift += batch.length - modeled[i].length
    expect drift.abs() <= 1
  }

  expect drift == 0
}

test "whatever is done or undone, the batches are for the present painting and bead" {
  set_time_limit(120s)
  var rng = random.new(each(0..6)), kitchen = with_small_cookie()
  var painting = List<Coat>(), earlier = List<(List<Coat>, Bool)>()
  for _ in 0..30 {
    (choice, number) = (rng.below(14), kitchen.cookie_number)
    var restarts = 5 <= choice <= 9
    if choice <= 8 { earlier.push((painting, restarts)) }
    match choice {
      0..=4 => {
        coat = any_coat(edit rng, center, 35)
        painting.push(coat)
        kitchen.paint(coat)
      }
      5 => kitchen.fit(Nozzle.all[rng.below(3)])
      6 => kitchen.start_at(center + vec2(F32(rng.between(-20, 20)), 9))
      7 => kitchen.draw(disk(center + vec2(F32(rng.between(-20, 20)), 0), 12))
      8 => kitchen.draw(disk(center + vec2(0, F32(rng.between(-20, 20))), 3).cutting())
      9 => kitchen.start_over()
      else => {
        (painting, restarts) = earlier.pop() else continue
        kitchen.undo()
      }
    }

    expect (kitchen.cookie_number != number) == restarts
    if rng.chance(0.6) { await_bead(edit kitchen) }
    if kitchen.piping.bead is some(line) and not painting.is_empty() {
      expect_to_match(kitchen.matching.batches, painting, line)
    } else {
      expect kitchen.matching.batches.is_empty()
    }
  }
}
