// What is a step of Undo, and how many are kept. pieces.tests and bag_to_match.tests undo random
// changes.
import shading { vec2 }
import test_tabs
import ../kitchen { Kitchen }
import ../paint { Coat, dab }
import ./tabs { caption_of, drag_through, finished_caption, open_kitchen, saved, summary_of, tap }

test "Undo keeps 1,000 steps" {
  set_time_limit(120s)
  var kitchen = Kitchen(1), steps = 0
  for _ in 0..1001 {
    kitchen.paint(Coat { stroke: dab(vec2(60, 60)), flavor: :cherry })
  }

  while kitchen.history.can_undo() {
    kitchen.undo()
    steps += 1
  }

  // With no step left, it does nothing.
  kitchen.undo()
  expect steps == 1000 and kitchen.painting.coats.size == 1
}

// ## On the page

test "the nozzle that's already fitted starts the same bead over, as a step" with test_tabs {
  set_time_limit(480s)
  tab = open_kitchen()
  tab.click("Finish now")
  drawing = saved(tab, "Save SVG")
  expect tab.is_disabled("Undo")

  tab.click("Medium")
  expect caption_of(tab) == "Tracing 30 contours…" and tab.is_enabled("Undo")
  tab.click("Finish now")
  expect saved(tab, "Save SVG") == drawing

  // The step changed nothing, but it wasn't paint, so undoing it starts over too.
  tab.click("Undo")
  expect caption_of(tab) == "Tracing 30 contours…" and tab.is_disabled("Undo")
}

test "Undo takes back a nozzle and then a dab, and the tapped piece stays filled" with test_tabs {
  set_time_limit(480s)
  tab = open_kitchen()
  tab.click("Heart")
  tab.click("Cut holes")
  for x in [110.0, 190.0] { drag_through(tab, [(150.0, 100.0), (x, 230.0)]) }
  tap(tab, 150.0, 118.0)
  tab.click("Paint")
  tap(tab, 150.0, 170.0)
  expect finished_caption(tab).starts_with("One unbroken bead, 0.46 m long.")
  expect summary_of(tab)[0] == "7 batches"

  tab.click("Broad")
  expect finished_caption(tab).starts_with("One unbroken bead, 0.31 m long.")
  expect summary_of(tab)[0] == "5 batches"

  tab.click("Undo")
  tab.click("Undo")
  expect finished_caption(tab).starts_with("One unbroken bead, 0.46 m long.")
  expect summary_of(tab) == ["", "Paint the cookie to work out its batches."]

  tab.click("Broad")
  expect finished_caption(tab).starts_with("One unbroken bead, 0.31 m long.")
}
