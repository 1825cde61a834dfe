// Lobes behind narrow necks are marked and left empty, and all the rest is iced. plan/reach.tests
// has the necks and the strips, and plan/plan.tests has random cookies that the survey judges.
import shading { vec2 }
import test_tabs
import ../caption
import ../kitchen { Kitchen, drag, expect_bead_of }
import ./tabs { drag_through, finished_caption, open_kitchen }

test "the middle of a cracker with nine holes is iced" {
  set_time_limit(120s)
  var kitchen = Kitchen(1)
  kitchen.clear()
  kitchen.fit(:broad)
  corners = [vec2(80, 45), vec2(220, 45), vec2(220, 185), vec2(80, 185)]
  square =
    List.filled_by(281, i => corners[i / 70 % 4].mix(corners[(i / 70 + 1) % 4], F32(i % 70) / 70))
  drag(edit kitchen, :add, square)
  for i in 0..9 {
    hole = vec2(F32(120 + 42 * (i % 3)), F32(85 + 42 * (i / 3)))
    drag(edit kitchen, :cut, [hole, hole + vec2(0, 5)])
  }

  kitchen.start_at(vec2(148, 104))
  expect_bead_of(edit kitchen, 2.46, 0)
  spot = vec2(139.5, 110.5)
  expect (kitchen.piping.bead else panic("no bead")).knots.any(knot => {
    (knot.place - spot).length() < min(6.5 + knot.radius, 9.75)
  })
}

test "one thin strip between two cuts is one lobe" {
  set_time_limit(120s)
  var kitchen = Kitchen(1)
  kitchen.bake(:heart)
  for lower in [0, F32(each(8.0, 8.3, 10.0))] {
    drag(edit kitchen, :cut, [vec2(100, 100 + lower), vec2(200, 140 + lower)])
  }

  kitchen.finish()
  expect kitchen.piping.plan.reach.marks.size == 1
  expect caption.of(kitchen).ends_with("m long. 1 lobe is out of reach.")
}

// ## On the page

test "the caption counts a sliver once" with test_tabs {
  set_time_limit(480s)
  tab = open_kitchen()
  tab.click("Heart")
  tab.click("Cut holes")
  for y in [100.0, 108.0] { drag_through(tab, [(100.0, y), (200.0, y + 40.0)]) }
  expect finished_caption(tab).ends_with("m long. 1 lobe is out of reach.")
}
