// The window is 1280 pixels wide. There a core opens at one pixel to a millimeter, with its surface
// 36 pixels from the left edge.
import json
import test_tabs { BrowserTab, css, open_blank_tab }
import ./colors
import ./core { drill }
import ./notebook { Entry, Notebook }
import ./sites { Label }

pub const table = css("#ice")
pub const first_core = drill(Label { site: :halcyon, number: 1 })

// How far down the light table these are, in pixels.
pub const on_a_flag = 20.0
pub const on_the_ice = 150.0

pub fn x_of(depth: Int) -> F64 { 36.0 + F64(depth) }

// A picture of the whole core spreads its 1640 mm over 1208 pixels.
pub fn whole_x(depth: Int) -> F64 { 36.0 + F64(depth) * 1208.0 / 1640.0 }

pub fn text_of(tab: BrowserTab, selector: Str) -> Text { tab.texts(css(selector)).join(" | ") }

// Each of a hand's steps is on the ice, unless it's given another height or target.
pub type Hand = mouse | finger

pub fn Hand.press(self, tab: BrowserTab, x: F64, y: F64 = on_the_ice, target: Str = table) {
  if self == :finger {
    tab.finger_down(target, x, y)
  } else {
    tab.point_at(target, x, y)
    tab.pointer_down()
  }
}

pub fn Hand.move(self, tab: BrowserTab, x: F64, y: F64 = on_the_ice, target: Str = table) {
  if self == :finger { tab.finger_move(target, x, y) } else { tab.point_at(target, x, y) }
}

pub fn Hand.lift(self, tab: BrowserTab) {
  if self == :finger { tab.finger_up() } else { tab.pointer_up() }
}

pub fn Hand.tap(self, tab: BrowserTab, x: F64, y: F64 = on_the_ice, target: Str = table) {
  @press(tab, x, y, target)
  @lift(tab)
}

// Presses at the first x of the path, moves through the rest, and doesn't let go.
pub fn Hand.pull(self, tab: BrowserTab, path: [F64], y: F64 = on_the_ice, target: Str = table) {
  @press(tab, path[0], y, target)
  for x in path[1..] { @move(tab, x, y, target) }
}

pub fn Hand.drag(self, tab: BrowserTab, path: [F64], y: F64 = on_the_ice, target: Str = table) {
  @pull(tab, path, y, target)
  @lift(tab)
}

pub fn click_at(tab: BrowserTab, x: F64, y: F64 = on_the_ice) { Hand.mouse.tap(tab, x, y) }

pub fn tap_at(tab: BrowserTab, x: F64, y: F64 = on_the_ice) { Hand.finger.tap(tab, x, y) }

// The ice has to be where it was when the core opened.
pub fn mark(tab: BrowserTab, depths: [Int]) {
  for depth in depths { click_at(tab, x_of(depth)) }
}

pub fn hex_at(tab: BrowserTab, target: Str, x: F64, y: F64) -> Text {
  color = tab.color_at(target, x, y)
  "#{color.r.hex(2)}{color.g.hex(2)}{color.b.hex(2)}"
}

// Those of the depths at which a mark is drawn across the ice.
pub fn drawn_marks(tab: BrowserTab, depths: [Int]) -> List<Int> {
  depths.filter(depth => hex_at(tab, table, x_of(depth), 100.0) == colors.mark)
}

pub const first_winters = first_core.layers[..first_core.ash_age].map(layer => layer.midwinter())

pub fn store(tab: BrowserTab, entries: [Entry], is_heard: Bool = true) {
  tab.store(:local, "notebook", json.encode(Notebook { entries }), is_heard: is_heard)
}

// Puts marks on the first core as another tab would, which is quicker than clicking.
pub fn store_count(tab: BrowserTab, marks: [Int], doubts: [Int] = [], is_heard: Bool = true) {
  store(tab, [Entry { label: first_core.label, marks, doubts }], is_heard: is_heard)
}

pub fn saved_notebook(tab: BrowserTab) -> Notebook {
  json.decode<Notebook>(tab.stored(:local, "notebook") else return Notebook {})
}

pub fn saved_entries(tab: BrowserTab) -> List<Entry> { saved_notebook(tab).entries }

pub fn saved_first_count(tab: BrowserTab) -> Entry { saved_notebook(tab).entry(first_core.label) }

// The marks on the core that was worked on last, even if they're too close to tell apart by pixels.
pub fn saved_marks(tab: BrowserTab) -> List<Int> { saved_entries(tab).first()?.marks else [] }

pub fn saved_doubts(tab: BrowserTab) -> List<Int> { saved_entries(tab).first()?.doubts else [] }

// Stores a whole count. There's a doubtful mark at each of `doubting`, on a winter or not.
pub fn mark_first_core(
  tab: BrowserTab,
  adding: [Int] = [],
  skipping: [Int] = [],
  doubting: [Int] = [],
) {
  sure = first_winters.filter(depth => not skipping.has(depth) and not doubting.has(depth))
  store_count(tab, sure + adding + doubting, doubts: doubting)
}

// Hands in a whole count.
pub fn count_first_core(
  tab: BrowserTab,
  adding: [Int] = [],
  skipping: [Int] = [],
  doubting: [Int] = [],
) {
  mark_first_core(tab, adding, skipping, doubting)
  tab.click("Date the ash")
}

// Doubles the winter at 303, falls for the bubbles at 641 and the melts at 1045 and 1114, and
// misses a faint winter at 686 and a plain one at 1498.
pub fn count_carelessly(tab: BrowserTab) {
  count_first_core(tab, adding: [330, 641, 1045, 1114], skipping: [686, 1498])
}

// Presses Clear or Count it again, and agrees.
pub fn wipe_by(tab: BrowserTab, button: Str) {
  tab.click(button)
  tab.click("Wipe them")
}

// A touch screen, on which a core opens at half a pixel to a millimeter.
pub fn open_phone(address: Str = "/") -> BrowserTab {
  tab = open_blank_tab()
  tab.add_touch_screen()
  tab.resize(390, 800)
  tab.visit(address)
  tab
}
