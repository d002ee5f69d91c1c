import random
import test_tabs { BrowserTab, css, open_tab }
import ./colors
import ./helpers {
  count_carelessly, drawn_marks, hex_at, saved_doubts, saved_marks, store_count, table, text_of,
}

with test_tabs

test "the arrows and Space make and remove marks, and Undo takes that back" {
  tab = open_tab("/")
  for key in ["shift+right", "shift+right", "shift+right", "right", "space"] { tab.press(key) }
  expect drawn_marks(tab, [120, 125]) == [125]
  tab.press("space")
  expect drawn_marks(tab, [125]) == []
  tab.press("ctrl+z")
  expect drawn_marks(tab, [125]) == [125]
  tab.press("ctrl+shift+z")
  expect drawn_marks(tab, [125]) == []
}

test "a held arrow keeps going, but a held Space marks once" {
  tab = open_tab("/")
  for key in ["right", "space"] {
    tab.key_down(key)
    tab.key_repeat(key)
    tab.key_up(key)
  }

  expect drawn_marks(tab, [5, 10]) == [10]
}

test "the ice scrolls to keep the hairline in view" {
  tab = open_tab("/")
  tab.point_at(table, 1148.0, 150.0)
  tab.press("shift+right")
  expect tab.name_of(table) == "Ice core, 0.06 m to 1.34 m"
}

// The hairline is the only bright thing in the gap between the true years and the light meter.
fn has_hairline_at(tab: BrowserTab, x: F64) -> Bool {
  [x - 0.5, x + 0.5].any(near => hex_at(tab, table, near, 307.5) == colors.bright)
}

test "the hairline still shows once the ash is dated" {
  tab = open_tab("/")
  count_carelessly(tab)
  tab.press("shift+right")
  expect has_hairline_at(tab, 76.0)
}

type Stage = counting | dated | at_a_slip

test "every press of an arrow can be seen, at each stage of a count" {
  set_time_limit(120s)
  stage = each(Stage.all)
  var rng = random.new(Int(stage))
  tab = open_tab("/")
  tab.set_reduced_motion(true)
  if stage != :counting { count_carelessly(tab) }
  if stage == :at_a_slip { tab.click("Next slip") }
  var x = 640.0
  tab.point_at(table, x, 150.0)
  arrows = [("right", 5.0), ("left", -5.0), ("shift+right", 40.0), ("shift+left", -40.0)]
  for _ in 0..10 {
    (key, pixels) = arrows[rng.below(arrows.size)]
    tab.press(key)
    expect has_hairline_at(tab, x + pixels) and not has_hairline_at(tab, x)
    x += pixels
  }
}

test "Space still presses a button that has the focus" {
  tab = open_tab("/")
  tab.press("right")
  tab.press_in("Keys", "space")
  expect tab.has_text(css("dialog"), "Move the hairline deeper")
  tab.click("Close")
  expect text_of(tab, "#tally") == "No winters marked yet"
}

test "plus zooms in, with or without Shift" {
  tab = open_tab("/")
  if each(false, true) { tab.key_down("shift") }
  tab.key_down("+")
  expect text_of(tab, "#magnification") == "100%"
}

test "minus zooms out, as far as the whole core" {
  tab = open_tab("/")
  tab.press("-")
  expect text_of(tab, "#magnification") == "37%"
}

// That's a laptop's window, with the browser's own zoom at 200%.
test "the keys can be looked up in a narrow window" {
  tab = open_tab("/")
  tab.resize(640, 400)
  tab.press_in("Keys", "enter")
  expect tab.has_text(css("dialog"), "Move the hairline deeper")
}

test "D doubts and Space doesn't, whether Doubt is on or off, and a held D acts once" {
  tab = open_tab("/")
  if each(false, true) { tab.click("Doubt") }
  for key in ["shift+right", "space", "shift+right", "d"] { tab.press(key) }
  expect saved_marks(tab) == [40, 80] and saved_doubts(tab) == [80]
  tab.press("shift+left")
  tab.key_down("d")
  tab.key_repeat("d")
  tab.key_up("d")
  expect saved_doubts(tab) == [40, 80]
  tab.press("space")
  expect saved_marks(tab) == [80] and saved_doubts(tab) == [80]
}

test "the briefing and Keys explain doubt" {
  tab = open_tab("/")
  expect tab.has_text(css(".headline"), "With Doubt on, a tap makes a doubtful mark, worth ½ ± ½")
  tab.click("Keys")
  expect tab.has_text(css("dialog"), "Add a doubtful mark there")
}

test "Next doubt puts the hairline on each doubtful mark in turn, where D settles it" {
  tab = open_tab("/")
  expect tab.is_disabled("Next doubt")
  store_count(tab, [126, 641, 1498], doubts: [641, 1498])

  // The first is in the middle of the table, and the second is 142 mm from the core's end.
  for (x, in_view) in [
    (640.0, "0.00 m to 1.28 m"), (1102.0, "0.40 m to 1.64 m"), (640.0, "0.00 m to 1.28 m"),
  ] {
    tab.click("Next doubt")
    expect has_hairline_at(tab, x) and tab.name_of(table) == "Ice core, {in_view}"
  }

  tab.press("d")
  expect saved_doubts(tab) == [1498]
  expect text_of(tab, "#tally") == "2½ ± ½ winters marked, back to 2023 to 2024"
  tab.click("Next doubt")
  expect has_hairline_at(tab, 1102.0)
  tab.press("d")
  expect saved_marks(tab) == [126, 641, 1498] and tab.is_disabled("Next doubt")
}

test "Next doubt isn't offered on a dated count, and starts from the top on the next" {
  tab = open_tab("/")
  store_count(tab, [641, 1498], doubts: [641, 1498])
  tab.click("Next doubt")
  tab.click("Date the ash")
  expect not tab.is_visible("Next doubt")
  store_count(tab, [641, 1498], doubts: [641, 1498])
  tab.click("Next doubt")
  expect has_hairline_at(tab, 640.0)
}
