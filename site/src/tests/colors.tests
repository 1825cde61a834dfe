// Colors come out in the order loaded, each for exactly its own length.
import test_tabs { css }
import ../kitchen { Design, Kitchen, center, run, ticks_per_cm, with_small_cookie }
import ../piping { Piping }
import ../plan/dough { disk }
import ../plan/plan { plan_for }
import ../rules/bag { Batch, Stripe }
import ./pixels { color_at, is_blue, is_cookie, is_red, look }
import ./tabs { caption_of, open_strip, skip_ahead }

test "topping up loads just enough to finish the bead" {
  var kitchen = with_small_cookie()
  run(edit kitchen, 8)
  expect kitchen.piping.stage == :finished
  expect kitchen.bag.piped == kitchen.piping.length() and kitchen.bag.is_empty()

  // The cookie's area over the bead's width is 28 cm.
  expect 24 * ticks_per_cm < kitchen.bag.piped < 31 * ticks_per_cm
}

test "the nozzle waits while the bag is empty, and goes on from the same place" {
  var kitchen = with_small_cookie()
  kitchen.take_empty_bag()
  kitchen.load(Batch { flavor: :mint, length: 5001 })
  run(edit kitchen, 8)
  expect kitchen.piping.stage == :piping and kitchen.bag.piped == 5001

  kitchen.load(Batch { flavor: :rose, length: 900 })
  kitchen.step()
  expect kitchen.bag.stripes()
    == [Stripe { flavor: :mint, from: 0, to: 5001 }, Stripe { flavor: :rose, from: 5001, to: 5251 }]
}

test "an empty board uses no icing" {
  var kitchen = Kitchen(1)
  kitchen.clear()
  run(edit kitchen, 8)
  expect kitchen.piping.stage == :no_room and kitchen.bag.loaded.is_empty()
}

test "what one cookie doesn't use comes out first on the next" {
  var kitchen = with_small_cookie()
  kitchen.load(Batch { flavor: :mint, length: 40_000 })
  run(edit kitchen, 8)
  used = kitchen.piping.length()
  kitchen.bake(:heart)
  expect kitchen.bag.waiting() == [Batch { flavor: :mint, length: 40_000 - used }]
}

test "no change of cookie, start or nozzle loses icing, even partway through a batch" {
  var kitchen = with_small_cookie()
  kitchen.load(Batch { flavor: :mint, length: 700 })
  kitchen.load(Batch { flavor: :rose, length: 900 })
  kitchen.load(Batch { flavor: :sky, length: 40_000 })
  while kitchen.bag.piped < 1000 { kitchen.step() }
  number = kitchen.cookie_number
  match each(0..7) {
    0 => kitchen.undo()
    1 => kitchen.pipe_again()
    2 => kitchen.clear()
    3 => kitchen.bake(:heart)
    4 => kitchen.fit(:broad)
    5 => kitchen.start_at(center)
    else => kitchen.draw(disk(center, 5).cutting())
  }

  expect kitchen.bag.waiting()
    == [Batch { flavor: :rose, length: 600 }, Batch { flavor: :sky, length: 40_000 }]
  expect kitchen.bag.piped == 0 and kitchen.cookie_number != number

  // The old bead is gone, and the new plan is for the cookie as it is now.
  Design { strokes, start, anchor, nozzle: size, .. } = kitchen.design
  expect kitchen.piping == Piping(plan_for(strokes, size.width, start, anchor: anchor))
}

// ## On the page

test "loaded colors show in the bag, and come out in order, each for its own length"
    with test_tabs {
  set_time_limit(240s)
  tab = open_strip()
  tab.type("Batch", "5")
  tab.click("Load Blueberry")
  tab.type("Batch", "8")
  tab.click("Load Cherry")
  expect tab.texts(css(".queue li")) == ["Blueberry 5 cm", "Cherry 8 cm"]

  skip_ahead(tab, 5s)
  look(tab)
  expect caption_of(tab) == "The bag is empty. Load a color to go on."
  expect tab.texts(css(".queue li")) == ["Nothing in the bag"]
  expect is_cookie(color_at(tab, 239.0, 146.5))
  expect is_blue(color_at(tab, 228.0, 145.0)) and is_blue(color_at(tab, 182.0, 145.0))
  expect is_red(color_at(tab, 178.0, 145.0)) and is_red(color_at(tab, 106.0, 145.0))
  expect is_cookie(color_at(tab, 93.0, 146.5))

  // The rest of the route is scored into the cookie.
  beside = min(color_at(tab, 70.0, 143.7).r, color_at(tab, 70.0, 145.8).r)
  expect color_at(tab, 70.0, 144.75).r < beside - 8

  // The bag leans up and to the right from the nozzle, over the bare slate.
  tab.type("Speed", "0")
  tab.type("Batch", "20")
  tab.click("Load Blueberry")
  tab.type("Batch", "100")
  tab.click("Load Cherry")
  look(tab)
  expect caption_of(tab) == "Piped 0.13 of 0.51 m."
  expect is_blue(color_at(tab, 116.0, 128.0)) and is_red(color_at(tab, 134.0, 109.0))
}

test "only New bag throws icing away" with test_tabs {
  set_time_limit(240s)
  tab = open_strip()
  tab.click("Load Mint")
  tab.click("Load Lemon")
  for button in ["Undo", "Pipe again", "Fine", "Heart", "Blank slate", "Undo"] {
    tab.click(button)
    expect tab.texts(css(".queue li")) == ["Mint 30 cm", "Lemon 30 cm"]
  }

  tab.click("New bag")
  expect tab.texts(css(".queue li")) == ["Nothing in the bag"]
}
