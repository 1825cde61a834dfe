// Painting: what it leaves alone, where it stays, and when it shows.
import shading { vec2 }
import test_tabs { css, open_tab }
import ../kitchen { Kitchen, await_bead, in_mm, left_of, run, with_cherry_wings }
import ../paint { Coat, dab }
import ./pixels { color_at, contrast, is_blue, is_cookie, is_mostly, is_red, is_slate, look }
import ./tabs {
  caption_of, drag_through, has_nothing_to_match, open_kitchen, paint_left_wings, saved, skip_ahead,
  summary_of, tap,
}

test "a dab on a marked lobe counts for nothing, and the piping carries on through it and Undo" {
  var kitchen = Kitchen(1)
  run(edit kitchen, 25)
  var unpainted = copy kitchen
  kitchen.paint(Coat { stroke: dab(vec2(173, 22)), flavor: :sky })
  expect in_mm(kitchen.painting.batches) == [(:vanilla, 6581)]
  for is_undone in [false, true] {
    if is_undone { kitchen.undo() }
    run(edit kitchen, 1)
    run(edit unpainted, 1)
    expect kitchen.piping == unpainted.piping and kitchen.bag == unpainted.bag
  }

  expect kitchen.design == unpainted.design
  expect kitchen.painting.coats.is_empty() and kitchen.painting.batches.is_empty()
}

test "paint outlasts a new nozzle but not a new cookie, and Undo takes each step back in turn" {
  set_time_limit(120s)
  var kitchen = Kitchen(1)
  kitchen.bake(:heart)
  await_bead(edit kitchen)
  kitchen.paint(left_of(300, :cherry))
  kitchen.paint(left_of(300, :rose))
  expect in_mm(kitchen.painting.batches) == [(:rose, 5879)]

  kitchen.fit(:fine)
  expect kitchen.painting.batches.is_empty()
  await_bead(edit kitchen)
  expect in_mm(kitchen.painting.batches) == [(:rose, 7564)]

  kitchen.undo()
  kitchen.undo()
  await_bead(edit kitchen)
  expect in_mm(kitchen.painting.batches) == [(:cherry, 5879)]

  match each(0..3) {
    0 => kitchen.bake(:butterfly)
    1 => kitchen.bake(:heart)
    else => kitchen.clear()
  }

  await_bead(edit kitchen)
  expect kitchen.painting.coats.is_empty() and kitchen.painting.batches.is_empty()
  kitchen.undo()
  expect kitchen.piping.stage == :tracing
  await_bead(edit kitchen)
  expect in_mm(kitchen.painting.batches) == [(:cherry, 5879)]
}

test "painting ends the tour, which would sweep the paint away" {
  expect not with_cherry_wings().is_touring
}

// ## On the page

test "while Paint is chosen, the swatches pick the paint and load nothing" with test_tabs {
  tab = open_tab("/")
  tab.click("Paint")
  expect tab.attribute("Paint with Cherry", "aria-pressed") == "true"
  tab.click("Paint with Sky")
  expect tab.attribute("Paint with Sky", "aria-pressed") == "true"
  expect tab.count(css(`.swatches [aria-pressed="true"]`)) == 1
  expect tab.texts(css(".queue li")) == ["Nothing in the bag"]

  tab.click("Cut holes")
  tab.click("Load Mint")
  expect tab.texts(css(".queue li")) == ["Mint 30 cm"]
  expect tab.count(css(`.swatches [aria-pressed="true"]`)) == 0
}

test "the paint and the marks show over the icing while Paint is chosen, even if it's followed"
    with test_tabs {
  set_time_limit(960s)
  tab = open_kitchen()
  tab.type("Speed", "80")
  tab.click("Follow the nozzle")
  paint_left_wings(tab)
  tab.click("Paint with Blueberry")
  tap(tab, 173.0, 22.0)
  tap(tab, 66.0, 173.0)
  drag_through(tab, [(262.0, 120.0), (262.0, 220.0)])
  skip_ahead(tab, 11s)
  look(tab)
  expect caption_of(tab).starts_with("Piped 6.")
  expect is_mostly(tab, 104.0, 173.0, is_red) and is_mostly(tab, 66.0, 173.0, is_blue)
  expect is_mostly(tab, 234.0, 173.0, is_cookie)

  // Paint that's off the cookie shows too. This rope is 18 mm wide.
  expect is_red(color_at(tab, 20.0, 200.0)) and is_blue(color_at(tab, 269.5, 210.0))
  expect is_slate(color_at(tab, 272.5, 210.0))
  expect is_red(color_at(tab, 173.0, 24.0)) and contrast(tab, (170.5, 28.0), (0.5, 0.0)) > 50

  tab.click("Undo")
  look(tab)
  expect is_slate(color_at(tab, 269.5, 210.0)) and is_red(color_at(tab, 20.0, 200.0))

  tab.click("Follow the nozzle")
  tab.click("Add dough")
  look(tab)
  expect is_slate(color_at(tab, 20.0, 200.0)) and not is_mostly(tab, 234.0, 173.0, is_cookie)
}

test "a dab beside the bead makes one Vanilla batch, and neither it nor Undo stops the piping"
    with test_tabs {
  set_time_limit(960s)
  tab = open_kitchen()
  skip_ahead(tab, 6s)
  tab.type("Speed", "0")
  (before, bag, drawing) = (caption_of(tab), tab.texts(css(".queue li")), saved(tab, "Save SVG"))
  expect has_nothing_to_match(tab) and drawing.contains(`stroke="black"`)

  tab.click("Paint")
  tab.click("Paint with Sky")
  tap(tab, 173.0, 22.0)
  expect summary_of(tab) == ["1 batch", "Vanilla 658.1 cm"]
  expect saved(tab, "Save list") == "1. Vanilla 658.1 cm\n"
  expect saved(tab, "Save SVG") == drawing.replace("black", "#fff3dc")

  tab.click("Undo")
  expect has_nothing_to_match(tab) and saved(tab, "Save SVG") == drawing
  expect caption_of(tab) == before and tab.texts(css(".queue li")) == bag
}
