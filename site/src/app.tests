import test_tabs { css, open_tab }
import ./tests/pixels {
  color_at, colors_at, contrast, is_blue, is_cloth, is_cocoa, is_cookie, is_mostly, is_pale, is_red,
  is_rose, is_slate, is_white, look,
}
import ./tests/tabs {
  caption_of, cover_slate, drag_through, has_nothing_to_match, open_kitchen, open_strip,
  open_striped_slate, paint_left_wings, saved, skip_ahead, summary_of, tap,
}

with test_tabs

test "the first screen has a butterfly with holes, on a slate, on a cloth" {
  set_time_limit(240s)
  tab = open_kitchen()
  look(tab)
  expect is_cloth(color_at(tab, -6.0, 100.0))
  expect is_slate(color_at(tab, 150.0, 212.0))
  expect is_cookie(color_at(tab, 64.0, 23.0))
  expect is_slate(color_at(tab, 48.0, 58.0))

  // Its feelers are too thin for two passes, so the knob on each is hatched, and has a red sign.
  expect is_red(color_at(tab, 127.0, 24.0)) and is_red(color_at(tab, 173.0, 24.0))
  expect contrast(tab, (124.5, 28.5), (0.5, 0.0)) > 50
  expect contrast(tab, (85.0, 173.0), (0.5, 0.0)) < 20
}

test "the page says so if there's no GPU" {
  expect open_tab("/").is_visible("This page needs WebGPU.")
}

test "left alone, it pipes the butterfly, and goes on after the GPU is lost" {
  set_time_limit(240s)
  tab = open_kitchen()
  skip_ahead(tab, 4s)
  tab.lose_gpu(missing_for: 1s)
  skip_ahead(tab, 3s)
  look(tab)

  // The bead has gone round the foot of the right wing, but not yet the left.
  expect is_rose(color_at(tab, 212.0, 212.8))
  expect is_cookie(color_at(tab, 88.0, 211.0))
}

test "the bag leaves a finished bead, and a glint runs along it" {
  set_time_limit(240s)
  tab = open_strip()
  tab.type("Speed", "80")
  tab.type("Batch", "200")
  tab.click("Load Blueberry")
  skip_ahead(tab, 6500ms)
  look(tab)
  expect is_slate(color_at(tab, 258.0, 109.0))
  expect is_blue(color_at(tab, 60.0, 146.0)) and color_at(tab, 150.0, 146.0).r > 170
}

test "a ring is traced and becomes the line, and can be shown again later" {
  set_time_limit(240s)
  tab = open_strip()
  skip_ahead(tab, 1s)
  look(tab)
  expect caption_of(tab) == "Splicing 1 contour into one line…"
  expect is_white(color_at(tab, 150.0, 144.25)) and is_cookie(color_at(tab, 150.0, 150.0))

  skip_ahead(tab, 1200ms)
  look(tab)
  expect caption_of(tab) == "Easing the line into spirals…"
  expect is_cocoa(color_at(tab, 150.0, 144.75))

  // This is the rim of the target that marks the start.
  expect is_white(color_at(tab, 230.0, 148.7))

  tab.click("Show contours")
  look(tab)
  expect is_white(color_at(tab, 150.0, 144.25))
}

test "following the nozzle brings the bead to the middle of the picture" {
  set_time_limit(240s)
  tab = open_strip()
  tab.type("Batch", "5")
  tab.click("Load Blueberry")
  tab.click("Follow the nozzle")
  skip_ahead(tab, 7s)
  look(tab)
  expect is_blue(color_at(tab, 190.0, 117.0))

  // From this close, the star tip's ridges are easy to see, out beyond the bag's shadow.
  expect contrast(tab, (235.0, 114.0), (1.3, 0.0)) < 10
  tab.click("Star tip")
  look(tab)
  expect contrast(tab, (235.0, 114.0), (1.3, 0.0)) > 25
}

test "in a wide window, dough at the slate's border leaves the cloth on each side as it was" {
  set_time_limit(960s)
  tab = open_kitchen()
  tab.resize(1700, 700)
  tab.click("Blank slate")
  cloth = [(-30.0, 130.0), (-85.0, 130.0), (330.0, 130.0), (385.0, 60.0)]
  blank = colors_at(tab, cloth)
  drag_through(tab, [(150.0, 115.0), (-9.0, 130.0)])
  expect colors_at(tab, cloth) == blank and is_cookie(color_at(tab, 8.0, 129.0))
  cover_slate(tab)
  expect colors_at(tab, cloth) == blank
}

test "in a tall window, it leaves the cloth above and below as it was" {
  set_time_limit(480s)
  tab = open_kitchen()
  tab.resize(940, 900)
  tab.click("Blank slate")
  cloth = [(150.0, -30.0), (40.0, -60.0), (150.0, 260.0), (260.0, 290.0)]
  blank = colors_at(tab, cloth)
  cover_slate(tab)
  expect colors_at(tab, cloth) == blank
}

// ## Painting

test "while Paint is chosen, the swatches pick the paint and load nothing" {
  tab = open_tab("/")
  tab.click("Paint")
  expect tab.attribute("Paint with Cherry", "aria-pressed") == "true"
  tab.click("Paint with Sky")
  expect tab.attribute("Paint with Sky", "aria-pressed") == "true"
  expect tab.count(css(`.swatches [aria-pressed="true"]`)) == 1
  expect tab.texts(css(".queue li")) == ["Nothing in the bag"]

  tab.click("Cut holes")
  tab.click("Load Mint")
  expect tab.texts(css(".queue li")) == ["Mint 30 cm"]
  expect tab.count(css(`.swatches [aria-pressed="true"]`)) == 0
}

test "the paint and the marks show over the icing while Paint is chosen, even if it's followed" {
  set_time_limit(960s)
  tab = open_kitchen()
  tab.type("Speed", "80")
  tab.click("Follow the nozzle")
  paint_left_wings(tab)
  tab.click("Paint with Blueberry")
  tap(tab, 173.0, 22.0)
  tap(tab, 66.0, 173.0)
  drag_through(tab, [(262.0, 120.0), (262.0, 220.0)])
  skip_ahead(tab, 11s)
  look(tab)
  expect caption_of(tab).starts_with("Piped 6.")
  expect is_mostly(tab, 104.0, 173.0, is_red) and is_mostly(tab, 66.0, 173.0, is_blue)
  expect is_mostly(tab, 234.0, 173.0, is_cookie)

  // Paint that's off the cookie shows too. This rope is 18 mm wide.
  expect is_red(color_at(tab, 20.0, 200.0)) and is_blue(color_at(tab, 269.5, 210.0))
  expect is_slate(color_at(tab, 272.5, 210.0))
  expect is_red(color_at(tab, 173.0, 24.0)) and contrast(tab, (170.5, 28.0), (0.5, 0.0)) > 50

  tab.click("Undo")
  look(tab)
  expect is_slate(color_at(tab, 269.5, 210.0)) and is_red(color_at(tab, 20.0, 200.0))

  tab.click("Follow the nozzle")
  tab.click("Add dough")
  look(tab)
  expect is_slate(color_at(tab, 20.0, 200.0)) and not is_mostly(tab, 234.0, 173.0, is_cookie)
}

test "painted wings are counted, saved, loaded and piped" {
  set_time_limit(960s)
  tab = open_kitchen()
  paint_left_wings(tab)
  expect has_nothing_to_match(tab) and summary_of(tab) == [""]
  skip_ahead(tab, 4s)
  expect summary_of(tab) == ["15 batches", "Vanilla 373.9 cm", "Cherry 284.2 cm"]
  (list, drawing) = (saved(tab, "Save list"), saved(tab, "Save SVG"))
  expect list.lines().size == 15 and list.lines()[1] == "2. Cherry 29.8 cm"
  expect drawing.lines().count(line => line.contains(`stroke="#fff3dc"`)) == 8
  expect drawing.lines().count(line => line.contains(`stroke="#e0233f"`)) == 7

  tab.click("Add dough")
  tab.click("Load Mint")
  tab.click("New bag to match")
  tab.type("Batch", "10")
  tab.click("Load Sky")
  tab.type("Speed", "80")
  skip_ahead(tab, 14s)
  look(tab)
  expect caption_of(tab) == "One unbroken bead, 6.58 m long. 2 lobes are out of reach."
  expect tab.texts(css(".queue li")) == ["Sky 10 cm"]
  expect is_mostly(tab, 104.0, 173.0, is_red) and is_mostly(tab, 196.0, 173.0, is_pale)
  expect saved(tab, "Save list") == list and saved(tab, "Save SVG") == drawing
}

test "a dab beside the bead makes one Vanilla batch, and neither it nor Undo stops the piping" {
  set_time_limit(960s)
  tab = open_kitchen()
  skip_ahead(tab, 6s)
  tab.type("Speed", "0")
  (before, bag, drawing) = (caption_of(tab), tab.texts(css(".queue li")), saved(tab, "Save SVG"))
  expect has_nothing_to_match(tab) and drawing.contains(`stroke="black"`)

  tab.click("Paint")
  tab.click("Paint with Sky")
  tap(tab, 173.0, 22.0)
  expect summary_of(tab) == ["1 batch", "Vanilla 658.1 cm"]
  expect saved(tab, "Save list") == "1. Vanilla 658.1 cm\n"
  expect saved(tab, "Save SVG") == drawing.replace("black", "#fff3dc")

  tab.click("Undo")
  expect has_nothing_to_match(tab) and saved(tab, "Save SVG") == drawing
  expect caption_of(tab) == before and tab.texts(css(".queue li")) == bag
}

test "hundreds of batches leave every control in reach, and run out with the bead" {
  set_time_limit(960s)
  tab = open_striped_slate()
  expect summary_of(tab)[0] == "751 batches"
  (panel_box, last_box) =
    (tab.bounding_box(css("aside")), tab.bounding_box(css("aside > :last-child")))
  tab.click("New bag to match")
  rows = tab.texts(css(".queue li"))
  expect rows.size == 41 and rows[40] == "and 711 more"
  expect tab.bounding_box(css("aside")) == panel_box
    and not tab.overflows_horizontally(css("aside"))
  expect tab.bounding_box(css("aside > :last-child")) == last_box

  tab.type("Speed", "80")
  skip_ahead(tab, 27s)
  expect caption_of(tab) == "One unbroken bead, 17.46 m long."
  expect tab.texts(css(".queue li")) == ["Nothing in the bag"]
  expect saved(tab, "Save list").lines().size == 751
}
