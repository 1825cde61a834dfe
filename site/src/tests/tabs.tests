// Ways to open the page, work it and read it. Places are in millimeters from the slate's top left.
import test_tabs { BrowserTab, css, open_blank_tab, wait }

// ## Pages to begin from

// The software GPU is slow, so it only draws when a test is about to look.
pub fn open_kitchen(has_touch_screen: Bool = false) -> BrowserTab {
  tab = open_blank_tab()
  if has_touch_screen { tab.add_touch_screen() }
  tab.add_gpu()
  tab.resize(940, 500)
  tab.visit("/")
  tab.set_gpu_drawing(false)
  wait(50ms)
  tab
}

// A straight strip from x = 30 to 270, which is 18 mm wide. The broad nozzle makes just two passes
// along it, and the upper one sets off to the left from x = 230.
pub fn open_strip() -> BrowserTab {
  tab = open_kitchen()
  tab.click("Blank slate")
  tab.click("Broad")
  tab.click("New bag")
  drag_through(tab, [(30.0, 150.0), (270.0, 150.0)])
  tap(tab, 230.0, 140.0)
  tab
}

pub fn open_striped_slate() -> BrowserTab {
  tab = open_kitchen()
  cover_slate(tab)
  tab.click("Fine")
  tab.click("Paint")
  tab.click("Paint with Sky")
  for x in 15..=285 by 30 { drag_through(tab, [(F64(x), 0.0), (F64(x), 230.0)]) }
  tab.click("Add dough")
  skip_ahead(tab, 4s)
  tab
}

// The kitchen takes the same steps at this lower frame rate, and the test runs sooner.
pub fn skip_ahead(tab: BrowserTab, time: Duration) {
  tab.set_frame_rate(10)
  wait(time)
  tab.set_frame_rate(60)
  wait(100ms)
}

// ## The pointer

// Where a place on the board should be on the canvas, which shows at least 320 by 250 mm.
pub fn on_canvas(tab: BrowserTab, x: F64, y: F64) -> (F64, F64) {
  box = tab.bounding_box(css("canvas"))
  scale = min(box.width / 320.0, box.height / 250.0)
  (box.width / 2.0 + (x - 150.0) * scale, box.height / 2.0 + (y - 115.0) * scale)
}

fn point_at(tab: BrowserTab, x: F64, y: F64) {
  (across, down) = on_canvas(tab, x, y)
  tab.point_at(css("canvas"), across, down)
}

pub fn tap(tab: BrowserTab, x: F64, y: F64) {
  point_at(tab, x, y)
  tab.pointer_down()
  tab.pointer_up()
}

pub fn drag_through(tab: BrowserTab, places: [(F64, F64)]) {
  point_at(tab, places[0].0, places[0].1)
  tab.pointer_down()
  for (x, y) in places[1..] { point_at(tab, x, y) }
  tab.pointer_up()
}

pub fn put_finger(tab: BrowserTab, finger: Int, x: F64, y: F64) {
  (across, down) = on_canvas(tab, x, y)
  tab.finger_down(css("canvas"), across, down, finger: finger)
}

pub fn slide_finger(tab: BrowserTab, finger: Int, x: F64, y: F64) {
  (across, down) = on_canvas(tab, x, y)
  tab.finger_move(css("canvas"), across, down, finger: finger)
}

// Drags most of the way round a circle, and leaves the pointer down.
pub fn drag_round(tab: BrowserTab, x: F64, y: F64, radius: F64) {
  point_at(tab, x + radius, y)
  tab.pointer_down()
  for i in 1..=20 {
    point_at(tab, x + radius * (F64(i) * 0.3).cos(), y + radius * (F64(i) * 0.3).sin())
  }
}

pub fn cover_slate(tab: BrowserTab) {
  drag_through(tab, [
    (0.0, 0.0), (8.0, 0.0), (292.0, 0.0), (300.0, 0.0), (300.0, 8.0), (300.0, 222.0),
    (300.0, 230.0), (292.0, 230.0), (8.0, 230.0), (0.0, 230.0), (0.0, 222.0), (0.0, 8.0),
  ])
}

// A loop's paint reaches 2 mm beyond it, and these short sides keep its corners off the cookie.
pub fn paint_left_wings(tab: BrowserTab) {
  tab.click("Paint")
  drag_through(tab, [
    (128.0, 0.0), (128.0, 8.0), (128.0, 222.0), (128.0, 230.0), (0.0, 230.0), (0.0, 222.0),
    (0.0, 8.0), (0.0, 0.0), (120.0, 0.0),
  ])
}

// ## The caption, the panel and saved files

pub fn caption_of(tab: BrowserTab) -> Text { tab.texts(css(".caption"))[0] }

pub fn finished_caption(tab: BrowserTab) -> Text {
  tab.click("Finish now")
  caption_of(tab)
}

pub fn summary_of(tab: BrowserTab) -> List<Text> { tab.texts(css(".match strong, .totals li")) }

pub fn has_nothing_to_match(tab: BrowserTab) -> Bool {
  expect tab.is_disabled("Save list") == tab.is_disabled("New bag to match")
  tab.is_disabled("Save list")
}

pub fn saved(tab: BrowserTab, button: Str) -> Text {
  tab.click(button)
  (tab.downloads().last() else panic("expected a file")).text()
}

pub fn only_path(drawing: Str) -> List<(F64, F64)> {
  [_, points] = drawing.split_text(`points="`).list() else panic("expected one path")
  points.cut('"').0.split(' ').list().map(pair => {
    [x, y] = pair.split(',').list().filter_map(part => part.to_float()) else panic("no point")
    (x, y)
  })
}

pub fn distance(from: (F64, F64), to: (F64, F64)) -> F64 { (to.0 - from.0).hypot(to.1 - from.1) }

// Finishes an unpainted bead, and checks its caption and the saved line's first point.
pub fn expect_bead(tab: BrowserTab, meters: Str, start: (F64, F64)) {
  expect finished_caption(tab).starts_with("One unbroken bead, {meters} m long.")
  expect distance(only_path(saved(tab, "Save SVG"))[0], start) < 1.0
}
