import test_tabs { BrowserTab, open_tab, role }
import ./helpers { open_phone, table }

with test_tabs

// How often the brightness jumps between neighboring pixels, in 60 of them down from `top`.
fn edges_down(tab: BrowserTab, target: Str, x: F64, top: F64) -> Int {
  levels = List.filled_by(60, step => tab.color_at(target, x, top + F64(step)).g)
  List.filled_by(59, at => (levels[at + 1] - levels[at]).abs()).count(jump => jump > 12)
}

test "a train of bubbles is a haze when a core opens, and specks once it's magnified" {
  set_time_limit(120s)
  (tab, scale) = if each(false, true) { (open_phone(), 0.5) } else { (open_tab("/"), 1.0) }
  (train, clear_ice) = (36.0 + 641.0 * scale, 36.0 + 216.0 * scale)
  expect edges_down(tab, table, train, 110.0) == 0
  expect tab.color_at(table, train, 140.0).g > tab.color_at(table, clear_ice, 140.0).g + 40

  // Zooming leaves the ice under the hairline where it is.
  tab.point_at(table, train, 20.0)
  for _ in 0..2 { tab.press("=") }
  expect edges_down(tab, table, train + 3.0, 110.0) > 10
}

test "the field guide shows the specks" {
  expect edges_down(open_tab("/"), role(:img, "A train of bubbles"), 40.0, 30.0) > 10
}

test "no window is so wide that a core opens with its trains in specks" (width: u16) {
  expect sharpness_of_trains(Lens(1640, F64(width))) == 0.0
}
