// The window is 1280 pixels wide. There a core opens at one pixel to a millimeter, with its surface
// 36 pixels from the left edge.
import test_tabs { BrowserTab, css }
import ./core { drill }
import ./sites { Label }

pub const table = css("#ice")
pub const first_core = drill(Label { site: :halcyon, number: 1 })

pub fn x_of(depth: Int) -> F64 { 36.0 + F64(depth) }

pub fn text_of(tab: BrowserTab, selector: Str) -> Text { tab.texts(css(selector)).join(" | ") }
