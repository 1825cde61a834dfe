// What the picture shows, on a software GPU.
import test_tabs
import ./pixels {
  color_at, colors_at, contrast, is_blue, is_cloth, is_cocoa, is_cookie, is_red, is_slate, is_white,
  look,
}
import ./tabs { caption_of, cover_slate, drag_through, open_kitchen, open_strip, skip_ahead }

with test_tabs

test "the first screen has a butterfly with holes, on a slate, on a cloth" {
  set_time_limit(240s)
  tab = open_kitchen()
  look(tab)
  expect is_cloth(color_at(tab, -6.0, 100.0))
  expect is_slate(color_at(tab, 150.0, 212.0))
  expect is_cookie(color_at(tab, 64.0, 23.0))
  expect is_slate(color_at(tab, 48.0, 58.0))

  // Its feelers are too thin for two passes, so the knob on each is hatched, and has a red sign.
  expect is_red(color_at(tab, 127.0, 24.0)) and is_red(color_at(tab, 173.0, 24.0))
  expect contrast(tab, (124.5, 28.5), (0.5, 0.0)) > 50
  expect contrast(tab, (85.0, 173.0), (0.5, 0.0)) < 20
}

test "a ring is traced and becomes the line, and can be shown again later" {
  set_time_limit(240s)
  tab = open_strip()
  skip_ahead(tab, 1s)
  look(tab)
  expect caption_of(tab) == "Splicing 1 contour into one line…"
  expect is_white(color_at(tab, 150.0, 144.25)) and is_cookie(color_at(tab, 150.0, 150.0))

  skip_ahead(tab, 1200ms)
  look(tab)
  expect caption_of(tab) == "Easing the line into spirals…"
  expect is_cocoa(color_at(tab, 150.0, 144.75))

  // This is the rim of the target that marks the start.
  expect is_white(color_at(tab, 230.0, 148.7))

  tab.click("Show contours")
  look(tab)
  expect is_white(color_at(tab, 150.0, 144.25))
}

test "the bag leaves a finished bead, and a glint runs along it" {
  set_time_limit(240s)
  tab = open_strip()
  tab.type("Speed", "80")
  tab.type("Batch", "200")
  tab.click("Load Blueberry")
  skip_ahead(tab, 6500ms)
  look(tab)
  expect is_slate(color_at(tab, 258.0, 109.0))
  expect is_blue(color_at(tab, 60.0, 146.0)) and color_at(tab, 150.0, 146.0).r > 170
}

test "following the nozzle brings the bead to the middle of the picture" {
  set_time_limit(240s)
  tab = open_strip()
  tab.type("Batch", "5")
  tab.click("Load Blueberry")
  tab.click("Follow the nozzle")
  skip_ahead(tab, 7s)
  look(tab)
  expect is_blue(color_at(tab, 190.0, 117.0))

  // From this close, the star tip's ridges are easy to see, out beyond the bag's shadow.
  expect contrast(tab, (235.0, 114.0), (1.3, 0.0)) < 10
  tab.click("Star tip")
  look(tab)
  expect contrast(tab, (235.0, 114.0), (1.3, 0.0)) > 25
}

test "in a wide window, dough at the slate's border leaves the cloth on each side as it was" {
  set_time_limit(960s)
  tab = open_kitchen()
  tab.resize(1700, 700)
  tab.click("Blank slate")
  cloth = [(-30.0, 130.0), (-85.0, 130.0), (330.0, 130.0), (385.0, 60.0)]
  blank = colors_at(tab, cloth)
  drag_through(tab, [(150.0, 115.0), (-9.0, 130.0)])
  expect colors_at(tab, cloth) == blank and is_cookie(color_at(tab, 8.0, 129.0))
  cover_slate(tab)
  expect colors_at(tab, cloth) == blank
}

test "in a tall window, it leaves the cloth above and below as it was" {
  set_time_limit(480s)
  tab = open_kitchen()
  tab.resize(940, 900)
  tab.click("Blank slate")
  cloth = [(150.0, -30.0), (40.0, -60.0), (150.0, 260.0), (260.0, 290.0)]
  blank = colors_at(tab, cloth)
  cover_slate(tab)
  expect colors_at(tab, cloth) == blank
}
