// The window is 1280 pixels wide. There a core opens at one pixel to a millimeter, with its surface
// 36 pixels from the left edge.
import test_tabs { BrowserTab, css }
import ./colors
import ./core { drill }
import ./sites { Label }

pub const table = css("#ice")
pub const first_core = drill(Label { site: :halcyon, number: 1 })

pub fn x_of(depth: Int) -> F64 { 36.0 + F64(depth) }

pub fn text_of(tab: BrowserTab, selector: Str) -> Text { tab.texts(css(selector)).join(" | ") }

pub fn click_at(tab: BrowserTab, x: F64, y: F64 = 150.0) {
  tab.point_at(table, x, y)
  tab.pointer_down()
  tab.pointer_up()
}

// The ice has to be where it was when the core opened.
pub fn mark(tab: BrowserTab, depths: [Int]) {
  for depth in depths { click_at(tab, x_of(depth)) }
}

pub fn hex_at(tab: BrowserTab, target: Str, x: F64, y: F64) -> Text {
  color = tab.color_at(target, x, y)
  "#{color.r.hex(2)}{color.g.hex(2)}{color.b.hex(2)}"
}

// Those of the depths at which a mark is drawn across the ice.
pub fn drawn_marks(tab: BrowserTab, depths: [Int]) -> List<Int> {
  depths.filter(depth => hex_at(tab, table, x_of(depth), 100.0) == colors.mark)
}
