// "Finish now" gives the cookie that waiting would.
import test_tabs { css, open_tab, wait }
import ../caption
import ../kitchen {
  Kitchen, await_bead, cm_of, left_of, palette_of, piped_batches, recipe_of, run, ticks_per_cm,
  with_cherry_wings, with_crossed_line, with_small_cookie, with_striped_slate, with_wedge,
}
import ../listing
import ../nozzle { Nozzle }
import ../piping { steps_per_second }
import ../recipes { Recipe }
import ../rules/bag { Flavor }
import ./pixels { color_at, is_cookie, is_mostly, is_pale, is_red, is_rose, look }
import ./tabs {
  caption_of, drag_round, open_kitchen, open_striped_slate, paint_left_wings, saved, skip_ahead,
  summary_of,
}

test "finishing the butterfly keeps its first meter, and the tour goes on 8 seconds later" {
  var kitchen = Kitchen(1)
  while kitchen.bag.piped < 100 * ticks_per_cm { kitchen.step() }
  before = copy kitchen.bag
  kitchen.finish()
  expect caption.of(kitchen) == "One unbroken bead, 6.58 m long. 2 lobes are out of reach."
  expect piped_batches(kitchen)[..before.loaded.size] == before.loaded and kitchen.bag.is_empty()

  for _ in 1..8 * steps_per_second { kitchen.step() }
  expect recipe_of(kitchen) == :butterfly
  kitchen.step()
  expect recipe_of(kitchen) == :gingerbread and kitchen.piping.stage == :tracing

  // The show takes 3.5 seconds, and then the nozzle goes 15 cm in each.
  run(edit kitchen, 5)
  expect kitchen.bag.piped == 22_500
}

test "finishing works at a speed of 0, and leaves the spare icing in the bag" {
  var kitchen = Kitchen(1)
  kitchen.bake(:heart)
  kitchen.speed = 0
  kitchen.take_empty_bag()
  for flavor in [Flavor.cherry, :sky, :mint] { kitchen.load(cm_of(flavor, 200)) }
  kitchen.load(cm_of(:lemon, 30))
  kitchen.finish()
  expect piped_batches(kitchen).map(listing.label)
    == ["Cherry 200.0 cm", "Sky 200.0 cm", "Mint 187.9 cm"]
  expect kitchen.bag.waiting().map(listing.label) == ["Mint 12.1 cm", "Lemon 30.0 cm"]
  expect kitchen.speed == 0
}

test "finishing tops up behind what was loaded by hand" {
  var kitchen = Kitchen(1)
  kitchen.bake(:heart)
  kitchen.take_empty_bag()
  kitchen.load(cm_of(:mint, 30))
  kitchen.tops_up = true
  kitchen.finish()
  expect caption.of(kitchen) == "One unbroken bead, 5.88 m long."
  expect piped_batches(kitchen)[0] == cm_of(:mint, 30)
    and kitchen.bag.is_empty()
    and kitchen.tops_up
}

test "a bag to match can be finished while the contours are being traced" {
  set_time_limit(120s)
  (painted, count) = if each(true, false) {
    (with_cherry_wings(), 15)
  } else {
    (with_striped_slate(), 751)
  }

  var kitchen = copy painted
  kitchen.take_matching_bag()
  kitchen.step()
  expect kitchen.piping.stage == :tracing
  kitchen.finish()
  expect kitchen.piping.stage == :finished and kitchen.bag.is_empty()
  expect piped_batches(kitchen).size == count and piped_batches(kitchen) == painted.painting.batches
  expect kitchen.piping.bead == painted.piping.bead and kitchen.painting == painted.painting
}

test "with too little icing, finishing pipes what there is, and the rest goes at the usual pace" {
  var kitchen = with_small_cookie()
  kitchen.take_empty_bag()
  loaded = each(0, 5)
  if loaded > 0 { kitchen.load(cm_of(:mint, loaded)) }
  kitchen.finish()
  expect caption.of(kitchen) == "The bag is empty. Load a color to go on."
  expect kitchen.bag.piped == loaded * ticks_per_cm

  if each(true, false) { kitchen.load(cm_of(:rose, 50)) } else { kitchen.tops_up = true }
  run(edit kitchen, 1)
  expect kitchen.piping.stage == :piping
  kitchen.finish()
  expect kitchen.piping.stage == :finished
}

test "topping up that was only just turned on is enough to finish from an empty bag" {
  var kitchen = with_small_cookie()
  kitchen.take_empty_bag()
  await_bead(edit kitchen)
  kitchen.tops_up = true
  kitchen.finish()
  expect kitchen.piping.stage == :finished and kitchen.bag.is_empty()
}

test "finishing doesn't pipe a line that fails the check" {
  var kitchen = with_crossed_line()
  kitchen.finish()
  expect kitchen.piping.stage == :refused and kitchen.bag.waiting() == [cm_of(:mint, 9)]
}

fn expect_as_if_waited(take kitchen: Kitchen) {
  var waited = copy kitchen
  while not waited.piping.is_over() and (waited.tops_up or not waited.bag.is_empty()) {
    waited.step()
  }

  await_bead(edit waited)
  kitchen.finish()
  expect kitchen.piping.plan == waited.piping.plan and kitchen.piping.bead == waited.piping.bead
  expect kitchen.piping.stage == waited.piping.stage
  expect kitchen.bag == waited.bag and kitchen.painting == waited.painting
  expect kitchen.design == waited.design and palette_of(kitchen) == palette_of(waited)
}

test "from any moment, and with any bag, finishing gives the cookie that waiting would" {
  set_time_limit(120s)
  var kitchen = with_wedge()
  kitchen.paint(left_of(150, :cherry))
  kitchen.tops_up = each(true, false)
  for centimeters in each<List<Int>>([], [5], [2, 2, 2, 2, 2], [9, 200, 30]) {
    kitchen.load(cm_of(Flavor.all[kitchen.bag.loaded.size], centimeters))
  }

  // These are the first and last steps of each stage, and both steps of a round of easing.
  for _ in 0..each(0, 59, 60, 129, 130, 131, 132, 209, 210, 240, 400) { kitchen.step() }
  expect_as_if_waited(kitchen)
}

test "on each ready-made cookie, finishing gives the cookie that waiting would" {
  set_time_limit(120s)
  recipe = each(Recipe.all)
  var kitchen = Kitchen(Int(recipe))
  kitchen.bake(recipe)
  kitchen.fit(Nozzle.all[Int(recipe) % 3])
  for _ in 0..Int(recipe) * 45 { kitchen.step() }
  expect_as_if_waited(kitchen)
}

// ## On the page

test "Finish now ices the whole butterfly, and the gingerbread comes 8 seconds later"
    with test_tabs {
  set_time_limit(480s)
  tab = open_kitchen()
  skip_ahead(tab, 10s)
  expect caption_of(tab).starts_with("Piped 1.0")
  tab.click("Finish now")
  expect caption_of(tab) == "One unbroken bead, 6.58 m long. 2 lobes are out of reach."
  expect tab.texts(css(".queue li")) == ["Nothing in the bag"]
  expect tab.is_disabled("Finish now") and tab.is_disabled("Undo")

  look(tab)
  expect is_rose(color_at(tab, 212.0, 212.8)) and not is_mostly(tab, 104.0, 173.0, is_cookie)

  skip_ahead(tab, 7700ms)
  expect caption_of(tab).starts_with("One unbroken bead")
  wait(300ms)
  expect caption_of(tab).starts_with("Tracing") and not tab.is_disabled("Finish now")
  skip_ahead(tab, 5s)
  expect caption_of(tab).starts_with("Piped 0.2")
}

test "Finish now works at a speed of 0, with any tool, and leaves the spare icing" with test_tabs {
  set_time_limit(240s)
  tab = open_tab("/")
  tab.click("Heart")
  tab.type("Speed", "0")
  tab.click("New bag")
  tab.type("Batch", "200")
  for flavor in ["Cherry", "Sky", "Mint"] { tab.click("Load {flavor}") }
  tab.type("Batch", "30")
  tab.click("Load Lemon")
  tool = each("Add dough", "Cut holes", "Paint")
  tab.click(tool)
  tab.click("Finish now")

  // The panel rounds 12.1 cm up.
  expect tab.texts(css(".queue li")) == ["Mint 13 cm", "Lemon 30 cm"]
  expect tab.value("Speed") == "0" and tab.attribute(tool, "aria-pressed") == "true"
}

test "Finish now stops where the icing does, and goes on once the bag is kept topped up"
    with test_tabs {
  set_time_limit(240s)
  tab = open_kitchen()
  tab.click("Heart")
  tab.click("New bag")
  tab.click("Load Mint")
  if each(false, true) {
    tab.click("Finish now")
    expect caption_of(tab) == "The bag is empty. Load a color to go on."
    expect not tab.is_checked("Keep it topped up")
  }

  tab.click("Keep it topped up")
  tab.click("Finish now")
  expect caption_of(tab) == "One unbroken bead, 5.88 m long."
  expect tab.texts(css(".queue li")) == ["Nothing in the bag"]
    and tab.is_checked("Keep it topped up")
}

test "Finish now skips the tracing, and changes neither the list nor the drawing" with test_tabs {
  set_time_limit(960s)
  tab = open_kitchen()
  paint_left_wings(tab)
  skip_ahead(tab, 4s)
  (list, drawing) = (saved(tab, "Save list"), saved(tab, "Save SVG"))
  tab.click("New bag to match")
  wait(300ms)
  expect caption_of(tab).starts_with("Tracing")
  tab.click("Finish now")
  expect summary_of(tab)[0] == "15 batches"
    and tab.texts(css(".queue li")) == ["Nothing in the bag"]
  expect saved(tab, "Save list") == list and saved(tab, "Save SVG") == drawing

  // The bag's shadow lies on the right wing until it has left.
  tab.click("Add dough")
  skip_ahead(tab, 1500ms)
  look(tab)
  expect is_mostly(tab, 104.0, 173.0, is_red) and is_mostly(tab, 196.0, 173.0, is_pale)
}

test "Finish now is for one bead, and isn't a step of Undo" with test_tabs {
  set_time_limit(240s)
  tab = open_kitchen()
  for button in ["Tour the cookies", "Heart", "Fine", "Finish now"] { tab.click(button) }
  expect caption_of(tab) == "One unbroken bead, 7.56 m long."

  (button, nozzle) = each(("Undo", "Medium"), ("Pipe again", "Fine"))
  tab.click(button)
  wait(500ms)
  expect tab.attribute(nozzle, "aria-pressed") == "true"
  expect caption_of(tab).starts_with("Tracing") and not tab.is_disabled("Finish now")
}

test "Finish now is disabled until there's a shape with room for a bead" with test_tabs {
  set_time_limit(240s)
  tab = open_kitchen()
  tab.click("Blank slate")
  expect tab.is_disabled("Finish now")

  drag_round(tab, 40.0, 40.0, 2.0)
  tab.pointer_up()
  expect caption_of(tab).starts_with("This is too narrow") and tab.is_disabled("Finish now")

  drag_round(tab, 150.0, 115.0, 50.0)
  tab.pointer_up()
  expect not tab.is_disabled("Finish now")
}

test "Finish now pipes hundreds of batches" with test_tabs {
  set_time_limit(960s)
  tab = open_striped_slate()
  tab.click("New bag to match")
  tab.click("Finish now")
  expect caption_of(tab) == "One unbroken bead, 17.46 m long."
  expect summary_of(tab)[0] == "751 batches"
    and tab.texts(css(".queue li")) == ["Nothing in the bag"]
}

test "Finish now shares a line with Pipe again, even on a narrow phone" with test_tabs {
  set_time_limit(240s)
  tab = open_tab("/")
  tab.resize(each(940, 320), 640)
  (finish, again) = (tab.bounding_box("Finish now"), tab.bounding_box("Pipe again"))
  row = tab.bounding_box(css(".piping"))
  expect finish.y == again.y and row.height == tab.bounding_box("Undo").height
  expect again.x + again.width < row.x + row.width + 0.1
  expect not tab.overflows_horizontally(css("aside"))
}
