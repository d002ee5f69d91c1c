import test_tabs { BrowserTab, css }
import ./helpers { Hand, open_phone, table }

with test_tabs

const strip = css("#overview")
const at_the_surface = "Ice core, 0.00 m to 0.71 m"
const far_down = "Ice core, 5.26 m to 6.04 m"

fn open_long_core() -> BrowserTab {
  tab = open_phone("/?core=farthest-1")
  tab.resize(390, 700)
  tab
}

fn tap_strip(tab: BrowserTab, x: F64) { Hand.finger.tap(tab, x, y: 27.0, target: strip) }

test "a swipe up from the strip scrolls the page, and leaves the ice where it is" {
  tab = open_long_core()
  top = tab.bounding_box(strip).y
  tab.finger_down(strip, 330.0, 27.0)
  tab.finger_move(strip, 330.0, 27.0 - 150.0)
  tab.finger_up()
  expect tab.bounding_box(strip).y < top - 100.0
  expect tab.name_of(table) == at_the_surface
}

// A finger often rolls to one side as it lands, and seldom goes straight.
test "no swipe that's more up or down than sideways moves the ice, even for a moment" {
  set_time_limit(120s)
  (rise, roll) = (each(-150.0, -30.0, 80.0), each(0.0, 12.0))
  tab = open_phone("/?core=farthest-1")
  for slant in [0.0, -0.8, 0.4] {
    tab.scroll_by(css("h1"), 0.0, -1000.0)
    tab.finger_down(strip, 200.0, 27.0)
    expect tab.name_of(table) == at_the_surface
    tab.finger_move(strip, 200.0 + roll, 27.0)
    expect tab.name_of(table) == at_the_surface
    tab.finger_move(strip, 200.0 + roll, 27.0 + 14.0 * rise / rise.abs())
    tab.finger_move(strip, 200.0 + slant * rise, 27.0 + rise)
    expect tab.name_of(table) == at_the_surface
    tab.finger_up()
    expect tab.name_of(table) == at_the_surface
  }
}

test "nor does a swipe by two fingers, or a touch that's interrupted" {
  tab = open_long_core()
  fingers = [(1, 100.0), (2, 300.0)]
  for (finger, x) in fingers { tab.finger_down(strip, x, 27.0, finger) }
  for (finger, x) in fingers { tab.finger_move(strip, x, -100.0, finger) }
  for (finger, _) in fingers { tab.finger_up(finger) }
  tab.finger_down(strip, 330.0, 27.0)
  tab.cancel_touch()
  expect tab.name_of(table) == at_the_surface
}

test "a tap on the strip centers the ice there" {
  tab = open_long_core()
  tap_strip(tab, 330.0)
  expect tab.name_of(table) == far_down
}

test "a finger that's dragged along the strip moves the ice as it goes, even back to its start" {
  tab = open_long_core()
  Hand.finger.pull(tab, [100.0, 330.0], y: 27.0, target: strip)
  expect tab.name_of(table) == far_down
  Hand.finger.move(tab, 100.0, y: 27.0, target: strip)
  back_at_the_start = tab.name_of(table)
  Hand.finger.lift(tab)
  tap_strip(tab, 100.0)
  expect tab.name_of(table) == back_at_the_start
}

test "the mouse moves the ice as soon as it's pressed on the strip, and until it's let go" {
  tab = open_long_core()
  Hand.mouse.press(tab, 330.0, y: 27.0, target: strip)
  expect tab.name_of(table) == far_down
  Hand.mouse.move(tab, 325.0, y: -50.0, target: strip)
  dragged = tab.name_of(table)
  Hand.mouse.lift(tab)
  Hand.mouse.move(tab, 100.0, y: 27.0, target: strip)
  expect dragged != far_down and tab.name_of(table) == dragged
}
