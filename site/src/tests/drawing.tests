// What a drag adds or cuts. sketch.tests has the many shapes that are, or aren't, a loop.
import shading { vec2 }
import test_tabs
import ../kitchen {
  Kitchen, await_bead, center, drag, expect_bead_of, is_filled, oval, with_small_cookie,
}
import ../paint { Coat }
import ../rules/bag { Flavor }
import ../sketch { drawn }
import ./pixels { color_at, is_cookie, is_slate, look }
import ./tabs {
  caption_of, drag_round, drag_through, finished_caption, open_kitchen, put_finger, slide_finger,
}

test "an oval is solid however far past its start it's drawn" {
  set_time_limit(120s)
  (size, turns, meters) = if each(true, false) {
    (vec2(200, 100), each(1.0, 1.3, 1.4, 1.5, 1.55, 2.0, 2.5), 3.41)
  } else {
    (vec2(240, 60), each(1.35, 1.5), 2.50)
  }

  var kitchen = Kitchen(1)
  kitchen.clear()
  drag(edit kitchen, :add, oval(center, size, F32(turns)))
  expect is_filled(kitchen, center)
  expect_bead_of(edit kitchen, meters, 0)
}

test "an oval that's painted one and a half times round paints its middle, and half a turn doesn't" {
  turns = F32(each(0.5, 1.5))
  stroke = drawn(oval(center, vec2(200, 100), turns), effect: :add, paint: :sky)
  var kitchen = with_small_cookie()
  kitchen.paint(Coat { stroke: stroke else panic("that's a tap"), flavor: :sky })
  await_bead(edit kitchen)
  expect kitchen.painting.batches.map(batch => batch.flavor)
    == [if turns > 1 { Flavor.sky } else { :vanilla }]
}

// ## On the page

test "a hole can be cut and undone, and a blank slate asks for a shape" with test_tabs {
  set_time_limit(240s)
  tab = open_kitchen()
  expect tab.is_disabled("Undo")
  tab.click("Cut holes")
  drag_round(tab, 88.0, 173.0, 12.0)
  tab.pointer_up()
  look(tab)
  expect is_slate(color_at(tab, 92.0, 177.0))

  tab.click("Undo")
  look(tab)
  expect is_cookie(color_at(tab, 92.0, 177.0))

  tab.click("Blank slate")
  look(tab)
  expect is_slate(color_at(tab, 150.0, 115.0))
  expect caption_of(tab) == "Draw a shape on the slate."
}

test "the caption has an oval that ran on as solid" with test_tabs {
  set_time_limit(480s)
  tab = open_kitchen()
  tab.click("Cut holes")
  tab.click("Blank slate")
  drag_through(tab, List.filled_by(95, i => {
    (150.0 + 100.0 * (F64(i) * 0.1).cos(), 115.0 + 50.0 * (F64(i) * 0.1).sin())
  }))

  expect finished_caption(tab) == "One unbroken bead, 3.41 m long."
}

test "a slide of 3.5 mm is a tap, and one of 4.5 mm is a drag" with test_tabs {
  set_time_limit(240s)
  tab = open_kitchen()
  tab.click("Blank slate")
  drag_through(tab, [(100.0, 100.0), (103.5, 100.0)])
  expect caption_of(tab) == "Draw a shape on the slate."
  drag_through(tab, [(100.0, 100.0), (104.5, 100.0)])
  expect finished_caption(tab) == "One unbroken bead, 0.07 m long."
}

test "an interrupted touch draws nothing, and nor does a second finger" with test_tabs {
  set_time_limit(240s)
  tab = open_kitchen(has_touch_screen: true)
  tab.click("Blank slate")
  put_finger(tab, 1, 50.0, 60.0)
  slide_finger(tab, 1, 150.0, 60.0)
  tab.cancel_touch()
  expect caption_of(tab) == "Draw a shape on the slate."

  put_finger(tab, 1, 150.0, 150.0)
  put_finger(tab, 2, 50.0, 40.0)
  slide_finger(tab, 2, 250.0, 40.0)
  tab.finger_up(finger: 2)
  expect caption_of(tab) == "Draw a shape on the slate."

  slide_finger(tab, 1, 250.0, 150.0)
  tab.finger_up(finger: 1)
  expect finished_caption(tab) == "One unbroken bead, 0.45 m long."
}
