// The tour of the ready-made cookies.
import test_tabs
import ../kitchen { Kitchen, center, recipe_of, run, with_crossed_line, with_small_cookie }
import ../piping { Stage }
import ../plan/dough { disk }
import ./tabs { expect_bead, open_kitchen, skip_ahead, tap }

test "a cookie that's drawn by hand stays, unless the tour is turned on again" {
  var kitchen = with_small_cookie()
  run(edit kitchen, 30)
  expect kitchen.design.strokes == [disk(center, 20)]

  kitchen.is_touring = true
  kitchen.step()
  expect recipe_of(kitchen) == :gingerbread and kitchen.piping.stage == :tracing
  kitchen.undo()
  expect kitchen.design.strokes == [disk(center, 20)]
}

test "the tour goes on from a blank slate" {
  var kitchen = Kitchen(1)
  kitchen.clear()
  kitchen.is_touring = true
  run(edit kitchen, 9)
  expect recipe_of(kitchen) == :gingerbread
}

test "the tour goes on however a cookie ends, but never from one that's still being piped" {
  var kitchen = with_crossed_line()
  run(edit kitchen, 8)
  stage = each(Stage.refused, :no_room, :finished, :piping)
  if stage == :no_room {
    kitchen.clear()
    kitchen.draw(disk(center, 3))
  }

  if stage == :finished { kitchen.pipe_again() }
  if stage == :piping { kitchen.take_empty_bag() }
  run(edit kitchen, 8)
  expect kitchen.piping.stage == stage

  kitchen.is_touring = true
  run(edit kitchen, 9)
  expect recipe_of(kitchen) == if stage == :piping { :butterfly } else { :gingerbread }
}

// ## On the page

test "the tour forgets the tap, and Undo brings it back without ending the tour" with test_tabs {
  set_time_limit(480s)
  tab = open_kitchen()
  tap(tab, 250.0, 110.0)
  expect_bead(tab, "6.56", (250.3, 111.3))
  expect not tab.is_checked("Tour the cookies")

  tab.click("Tour the cookies")
  skip_ahead(tab, 8500ms)
  expect_bead(tab, "4.03", (166.3, 191.3))

  tab.click("Undo")
  expect_bead(tab, "6.56", (250.3, 111.3))
  expect tab.is_checked("Tour the cookies")
}
