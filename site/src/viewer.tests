import random
import test_tabs { BrowserTab, css, open_tab, wait }
import ./colors
import ./core { drill }
import ./helpers { Hand, click_at, first_core, hex_at, saved_marks, table, text_of, whole_x, x_of }
import ./sites { Label, Site }

with test_tabs

test "each winter is drawn where it lies, and moves with the wheel" {
  tab = open_tab("/")
  tab.scroll_by(table, 0.0, 100.0)
  expect tab.name_of(table) == "Ice core, 0.06 m to 1.34 m"
  for layer in first_core.layers[..8] {
    winter = tab.color_at(table, x_of(layer.midwinter()) - 100.0, 170.0)
    autumn = tab.color_at(table, x_of(layer.bottom) - 100.0, 170.0)
    expect winter.g > autumn.g + 25
  }
}

test "the ice follows a drag, and stays where it's let go" {
  tab = open_tab("/")
  Hand.mouse.pull(tab, [600.0, 364.0])
  wait(1s)
  Hand.mouse.lift(tab)
  tab.point_at(table, 100.0, 150.0)
  wait(1s)
  expect tab.name_of(table) == "Ice core, 0.20 m to 1.48 m"
}

test "zooming in stops at full magnification" {
  tab = open_tab("/")
  expect text_of(tab, "#magnification") == "50%"
  tab.click("Zoom in")
  expect text_of(tab, "#magnification") == "100%" and tab.is_disabled("Zoom in")
  expect tab.name_of(table) == "Ice core, 0.28 m to 0.92 m"
}

test "on a sharp phone, Zoom in spreads a thin year over 2 CSS pixels to a millimeter" {
  set_time_limit(120s)
  core = drill(Label { site: each(Site.all), number: 2027 })
  tab = open_tab("/?core={core.label.code()}")
  tab.resize(390, 800, pixel_ratio: 3.0)
  tab.click("Show all")
  for _ in 0..9 {
    if tab.is_enabled("Zoom in") { tab.click("Zoom in") }
  }

  expect text_of(tab, "#magnification") == "100%" and tab.is_disabled("Zoom in")

  // The core's end stops 36 pixels from the right edge.
  tab.scroll_by(table, 20_000.0, 0.0)
  thinnest = core.layers[core.ash_age - 3..core.ash_age].min_by(layer => layer.thickness())
    else panic("three layers have a thinnest")
  for depth in [thinnest.top, thinnest.bottom] {
    x = 354.0 - 2.0 * F64(core.length() - depth)
    click_at(tab, x)
    expect hex_at(tab, table, x, 100.0) == colors.mark
  }

  expect saved_marks(tab) == [thinnest.top, thinnest.bottom]
}

test "a pinch zooms" {
  tab = open_tab("/")
  tab.finger_down(table, 400.0, 150.0)
  tab.finger_down(table, 600.0, 150.0, finger: 2)
  tab.finger_move(table, 700.0, 150.0, finger: 2)
  tab.finger_up(finger: 2)
  tab.finger_up()
  expect text_of(tab, "#magnification") == "75%"
}

test "a pinch that begins and ends with both fingers on one point leaves the lens working" {
  tab = open_tab("/")
  for finger in [1, 2] { tab.finger_down(table, 400.0, 150.0, finger: finger) }
  for x in [400.0, 500.0, 400.0] { tab.finger_move(table, x, 150.0, finger: 2) }
  for finger in [1, 2] { tab.finger_up(finger: finger) }
  expect tab.name_of(table) == "Ice core, 0.00 m to 1.64 m"
  tab.click("Zoom in")
  expect text_of(tab, "#magnification") == "74%"
}

test "a click on the overview goes to that part of the core" {
  tab = open_tab("/")
  tab.click("Zoom in")
  tab.click(css("#overview"))

  // The core is 1.64 m long, and 0.64 m of it fits.
  expect tab.name_of(table) == "Ice core, 0.50 m to 1.14 m"
  framed = [480, 520, 1120, 1160].filter(
    depth => hex_at(tab, css("#overview"), whole_x(depth), 3.0) == colors.muted
  )
  expect framed == [520, 1120]
}

test "the light meter peaks under a winter, and not under clear ice" {
  tab = open_tab("/")
  halfway_up = tab.bounding_box(table).height - 52.0
  expect [126, 216, 303].map(depth => tab.color_at(table, x_of(depth), halfway_up).a > 0)
    == [true, false, true]
}

test "the ash is drawn at the depth that the briefing gives" {
  tab = open_tab("/")
  tab.scroll_by(table, 0.0, 396.0)
  streak = tab.color_at(table, x_of(1595) - 396.0, 158.0)
  expect streak.r > streak.b
  expect hex_at(tab, css("#overview"), whole_x(1595), 27.0) == colors.ash
}

// Drags the ice from 600 pixels in three quick steps, and lets go while it's moving.
fn flick(tab: BrowserTab, step: F64) {
  Hand.mouse.press(tab, 600.0)
  for steps in 1..=3 {
    wait(20ms)
    Hand.mouse.move(tab, 600.0 + F64(steps) * step)
  }

  Hand.mouse.lift(tab)
}

test "a flick coasts on until a click stops it, which leaves no mark" {
  tab = open_tab("/")
  flick(tab, -30.0)
  let_go_at = tab.name_of(table)
  wait(150ms)
  click_at(tab, 510.0)
  stopped_at = tab.name_of(table)
  wait(500ms)
  expect stopped_at > let_go_at and tab.name_of(table) == stopped_at
  expect text_of(tab, "#tally") == "No winters marked yet"
}

test "a click makes its mark after a flick that had nowhere to go" {
  tab = open_tab("/")
  flick(tab, 30.0)
  wait(300ms)
  click_at(tab, x_of(126))
  expect saved_marks(tab) == [126]
}

test "after any flick, a click marks if the ice is at rest, and not if it's moving" {
  set_time_limit(120s)
  var rng = random.new(each(0..8))
  tab = open_tab("/")

  // This leaves 216 pixels each way. The ice is let go either well short of an end, or right at it.
  tab.scroll_by(table, 0.0, 216.0)
  speed = if rng.chance(0.5) { rng.between(15, 40) } else { rng.between(72, 150) }
  flick(tab, F64(if rng.chance(0.5) { speed } else { -speed }))
  let_go_at = tab.name_of(table)
  wait(Duration.from_ms(rng.between(100, 200)))
  is_at_rest = tab.name_of(table) == let_go_at
  click_at(tab, 600.0)
  expect saved_marks(tab).size == if is_at_rest { 1 } else { 0 }
}
