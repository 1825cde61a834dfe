// The bead is one line, which never crosses itself or leaves the shape. rules/route.tests has the
// check itself, and plan/plan.tests has the planner's lines.
import shading { vec2 }
import test_tabs
import ../caption
import ../kitchen { run, with_line_through, with_small_cookie }
import ../rules/bag { Batch }
import ./tabs { distance, only_path, open_strip, skip_ahead }

test "a line that passes the check is piped" {
  var kitchen = with_line_through([vec2(90, 90), vec2(110, 90), vec2(110, 110), vec2(90, 110)])
  run(edit kitchen, 8)
  expect kitchen.piping.stage == :finished and kitchen.bag.piped == 6000
}

test "a line that crosses itself or leaves the cookie isn't piped, and uses no icing" {
  third = each(vec2(100, 85), vec2(110, 125))
  var kitchen = with_line_through([vec2(90, 90), vec2(110, 90), third, vec2(90, 110)])
  run(edit kitchen, 8)
  expect kitchen.piping.stage == :refused and kitchen.piping.bead is none
  expect kitchen.bag.waiting() == [Batch { flavor: :mint, length: 9000 }]
  expect caption.of(kitchen) == "No safe line was found. Tap to try another start."
}

test "the nozzle never jumps" {
  var kitchen = with_small_cookie()
  while kitchen.piping.stage != :piping { kitchen.step() }
  while kitchen.piping.stage == :piping {
    before = kitchen.piping.nozzle_at(kitchen.bag.piped)
    kitchen.step()

    // At 15 cm a second, a step is 2.5 mm.
    expect (kitchen.piping.nozzle_at(kitchen.bag.piped) - before).length() < 2.501
  }
}

// ## On the page

test "the saved drawing is one path, in millimeters, from the start to the end" with test_tabs {
  set_time_limit(240s)
  tab = open_strip()
  expect tab.is_disabled("Save SVG")
  skip_ahead(tab, 4s)
  tab.click("Save SVG")
  [file] = tab.downloads() else panic("expected one file")
  expect file.name == "bead.svg" and file.text().contains(`width="300mm" height="230mm"`)
  path = only_path(file.text())
  (first, last) = (path[0], path[path.size - 1])
  expect (first.0 - 230.0).abs() < 1.5 and (first.1 - 144.75).abs() < 0.5

  // Nothing has been piped yet, but it goes all round the strip, and ends a bead's width from
  // there.
  length = List.filled_by(path.size - 1, i => distance(path[i], path[i + 1])).sum()
  expect 505.0 < length < 515.0 and (distance(first, last) - 6.5).abs() < 0.5
}
