// Ways to look at the picture. Places are in millimeters from the slate's top left.
import test_tabs { BrowserTab, TestColor, css, wait }
import ./tabs { on_canvas }

pub fn look(tab: BrowserTab) {
  tab.set_gpu_drawing(true)
  wait(35ms)
  tab.set_gpu_drawing(false)
}

pub fn color_at(tab: BrowserTab, x: F64, y: F64) -> TestColor {
  (across, down) = on_canvas(tab, x, y)
  tab.color_at(css("canvas"), across, down)
}

pub fn colors_at(tab: BrowserTab, places: [(F64, F64)]) -> List<TestColor> {
  look(tab)
  places.map(((x, y)) => color_at(tab, x, y))
}

// How much the blue varies along a short line, which shows whether there's a pattern there.
pub fn contrast(tab: BrowserTab, from: (F64, F64), step: (F64, F64)) -> Int {
  blues = List
    .filled_by(10, i => color_at(tab, from.0 + F64(i) * step.0, from.1 + F64(i) * step.1).b)
    .sorted()
  blues[9] - blues[0]
}

// Whether most of a line 4.5 mm long has some color. A thread of icing may cross it.
pub fn is_mostly(tab: BrowserTab, x: F64, y: F64, is_color: fn(TestColor) -> Bool) -> Bool {
  List.filled_by(5, i => color_at(tab, x + F64(i - 2) * 0.9, y)).count(is_color) >= 3
}

// ## Colors

pub fn is_slate(color: TestColor) -> Bool { color.r < color.b < 110 }
pub fn is_cloth(color: TestColor) -> Bool { color.r > 200 and color.b > 130 }
pub fn is_red(color: TestColor) -> Bool { color.r > 120 and color.r > 2 * max(color.g, color.b) }
pub fn is_rose(color: TestColor) -> Bool { color.r > 200 and color.r > color.b > color.g + 10 }
pub fn is_blue(color: TestColor) -> Bool { color.b > 150 and color.b > color.r + 50 }
pub fn is_white(color: TestColor) -> Bool { color.r > 220 and color.b > 190 }
pub fn is_pale(color: TestColor) -> Bool { color.r > 180 and color.g > 160 and color.b > 140 }
pub fn is_cocoa(color: TestColor) -> Bool { color.b < color.r < 150 }

pub fn is_cookie(color: TestColor) -> Bool {
  150 < color.r < 230 and color.r > color.g + 35 and color.g > color.b + 35
}
