import test_tabs { BrowserTab, css }
import ./helpers { open_phone, table }

with test_tabs

const strip = css("#overview")
const at_the_surface = "Ice core, 0.00 m to 0.71 m"
const far_down = "Ice core, 5.26 m to 6.04 m"

fn open_long_core() -> BrowserTab {
  tab = open_phone("/?core=farthest-1")
  tab.resize(390, 700)
  tab
}

test "a swipe up from the strip scrolls the page, and leaves the ice where it is" {
  tab = open_long_core()
  top = tab.bounding_box(strip).y
  tab.finger_down(strip, 330.0, 27.0)
  tab.finger_move(strip, 330.0, 27.0 - 150.0)
  tab.finger_up()
  expect tab.bounding_box(strip).y < top - 100.0
  expect tab.name_of(table) == at_the_surface
}

test "a tap on the strip centers the ice there" {
  tab = open_long_core()
  tab.finger_down(strip, 330.0, 27.0)
  tab.finger_up()
  expect tab.name_of(table) == far_down
}

test "a finger that's dragged along the strip moves the ice as it goes, even back to its start" {
  tab = open_long_core()
  tab.finger_down(strip, 100.0, 27.0)
  tab.finger_move(strip, 330.0, 27.0)
  expect tab.name_of(table) == far_down
  tab.finger_move(strip, 100.0, 27.0)
  back_at_the_start = tab.name_of(table)
  tab.finger_up()
  tab.finger_down(strip, 100.0, 27.0)
  tab.finger_up()
  expect tab.name_of(table) == back_at_the_start
}

test "the mouse moves the ice as soon as it's pressed on the strip, and until it's let go" {
  tab = open_long_core()
  tab.point_at(strip, 330.0, 27.0)
  tab.pointer_down()
  expect tab.name_of(table) == far_down
  tab.point_at(strip, 325.0, -50.0)
  dragged = tab.name_of(table)
  tab.pointer_up()
  tab.point_at(strip, 100.0, 27.0)
  expect dragged != far_down and tab.name_of(table) == dragged
}
