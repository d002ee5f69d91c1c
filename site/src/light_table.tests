import random
import test_tabs { BrowserTab, css, open_tab, wait }
import ./colors
import ./core { drill }
import ./helpers {
  Hand, click_at, drawn_marks, first_core, hex_at, mark, on_a_flag, open_phone, saved_doubts,
  saved_marks, store_count, table, tap_at, text_of, x_of,
}
import ./lens { Lens }
import ./sites { Label, Site, last_core_number }

with test_tabs

test "a click marks a winter, and a later click takes the mark away" {
  tab = open_tab("/")
  mark(tab, [303, 126])
  expect drawn_marks(tab, [126, 303, 431]) == [126, 303]
  expect text_of(tab, "#tally") == "2 winters marked, back to the summer of 2024"
  wait(1s)
  mark(tab, [129])
  expect drawn_marks(tab, [126, 129, 303]) == [303]
  expect text_of(tab, "#tally") == "1 winter marked, back to the summer of 2025"
}

test "a double click leaves one mark, and quick clicks on close bands leave one each" {
  tab = open_tab("/")
  mark(tab, [126, 126, 500, 512])
  expect drawn_marks(tab, [126, 500, 512]) == [126, 500, 512]
}

test "a double click on a mark removes it, and doesn't put it back" {
  tab = open_tab("/")
  mark(tab, [126, 303])
  wait(1s)
  mark(tab, [126, 126])
  expect saved_marks(tab) == [303]
}

test "of five quick clicks on one spot, the first, the third and the fifth count" {
  is_doubting = each(false, true)
  tab = open_tab("/")
  if is_doubting { tab.click("Doubt") }
  for is_as_first_made in [true, true, false, false, true] {
    mark(tab, [303])
    expect saved_marks(tab) == if is_as_first_made or is_doubting { [303].list() } else { [] }
    expect saved_doubts(tab) == if is_as_first_made and is_doubting { [303].list() } else { [] }
    wait(100ms)
  }
}

test "a drag, a right click and a click above the surface leave no mark" {
  tab = open_tab("/")
  click_at(tab, 20.0)
  tab.right_click(table)
  Hand.mouse.drag(tab, [600.0, 500.0])
  expect text_of(tab, "#tally") == "No winters marked yet"
}

test "a mark is dragged by its flag, in one step that can be undone" {
  tab = open_tab("/")
  mark(tab, [100])
  Hand.mouse.pull(tab, [x_of(110), x_of(210)], y: on_a_flag)
  expect drawn_marks(tab, [100, 200]) == [200]
  Hand.mouse.move(tab, x_of(313), y: 90.0)
  Hand.mouse.lift(tab)
  expect drawn_marks(tab, [100, 200, 303]) == [303]
  tab.click("Undo")
  expect drawn_marks(tab, [100, 200, 303]) == [100]
}

test "a flag that's dragged left takes its mark left, whichever side it's held by" {
  tab = open_tab("/")
  mark(tab, [303])
  pressed = x_of(303) + each(18.0, -18.0)
  Hand.mouse.drag(tab, [pressed, pressed - 12.0], y: on_a_flag)
  expect saved_marks(tab) == [291]
  tab.click("Undo")
  expect saved_marks(tab) == [303]
}

test "a flag that's brought back to where it was pressed leaves its mark where it was" {
  tab = open_tab("/")
  mark(tab, [303])
  pressed = x_of(303) + 18.0
  Hand.mouse.drag(tab, [pressed, pressed + 63.0, pressed], y: on_a_flag)
  expect saved_marks(tab) == [303]
}

test "a finger that holds a flag by its side moves the mark as far as it goes itself" {
  tab = open_phone()
  tap_at(tab, 186.0)
  expect saved_marks(tab) == [300]
  Hand.finger.drag(tab, [186.0 + 18.0, 186.0 + 18.0 - 15.0], y: on_a_flag)
  expect saved_marks(tab) == [270]
}

test "it's the mark, and not the pointer, that lands on another or stops at the surface" {
  (distance, upper, lower) = each((-177.0, 126, 303), (-320.0, 0, 126))
  tab = open_tab("/")
  mark(tab, [126, 303])
  pressed = x_of(303) + 18.0
  Hand.mouse.drag(tab, [pressed, pressed + distance], y: on_a_flag)
  expect saved_marks(tab) == [upper, lower]
}

test "a mark goes as far as the pointer, whatever the hold, the path, the tool and the scale" {
  set_time_limit(120s)
  (doublings, hand) = (each(0..3), each(Hand.all))
  var rng = random.stream(doublings, Int(hand))
  tab = open_tab("/")
  tab.click("Show all")
  for _ in 0..doublings { tab.press("=") }

  lens = Lens.whole(first_core.length(), 1280.0).zoomed(F64(1 << doublings), 640.0)
  for _ in 0..3 {
    from = rng.between(700, 900)

    // The first move is too long for a tap, and the last ends near enough for the hold to matter.
    path = [rng.between(30, 300), rng.between(-300, 300), rng.between(-20, 20)]
    var ends = Set<Int>()
    for hold in [rng.between(-20, -1), rng.between(1, 20)] {
      store_count(tab, [from])
      pressed = lens.x_of(F64(from)).round() + F64(hold)
      hand.press(tab, pressed, y: on_a_flag)
      for pixels in path {
        hand.move(tab, pressed + F64(pixels), y: on_a_flag)
        depth = F64(from) + (F64(pixels) / lens.scale).round()
        expect hex_at(tab, table, lens.x_of(depth).round(), 100.0) == colors.mark
      }

      hand.lift(tab)
      [end] = saved_marks(tab) else panic("a drag keeps its mark")
      expect (F64(end - from) - F64(path[2]) / lens.scale).abs() <= 0.5
      ends.add(end)
    }

    expect ends.size == 1
  }
}

test "a held mark goes along with the pointer when the wheel moves the ice under it" {
  tab = open_tab("/")
  mark(tab, [500])
  Hand.mouse.press(tab, x_of(500) + 18.0, y: on_a_flag)

  // A test turns the wheel at the table's middle, which is 86 pixels on.
  Hand.mouse.move(tab, 640.0, y: 195.0)
  tab.scroll_by(table, 0.0, 100.0)
  expect hex_at(tab, table, 640.0 - 18.0, 100.0) == colors.mark
  Hand.mouse.lift(tab)
  expect saved_marks(tab) == [686]
}

test "a press on a flag that barely moves is a tap, and removes its mark" {
  tab = open_tab("/")
  store_count(tab, [126, 303])
  pressed = x_of(303) + 18.0
  Hand.mouse.drag(tab, [pressed, pressed - 2.0], y: on_a_flag)
  expect saved_marks(tab) == [126]
}

test "a flag that's dragged past the ash or the surface stops there, and keeps its mark" {
  (scroll, x, depth) = each((0.0, 5.0, 0), (396.0, 1270.0, 1594))
  tab = open_tab("/")
  mark(tab, [800])
  tab.scroll_by(table, 0.0, scroll)
  Hand.mouse.drag(tab, [x_of(800) - scroll, x], y: on_a_flag)
  expect saved_marks(tab) == [depth]
}

test "a flag goes back if its drag is interrupted" {
  tab = open_tab("/")
  mark(tab, [100])
  Hand.finger.pull(tab, [x_of(100), x_of(300)], y: on_a_flag)
  expect drawn_marks(tab, [100, 300]) == [300]
  tab.cancel_touch()
  expect drawn_marks(tab, [100, 300]) == [100]
  tap_at(tab, x_of(500))
  expect drawn_marks(tab, [100, 300, 500]) == [100, 500]
}

// Shows the deepest ice of the first core, where the winters at 1569 and 1587 are 9 pixels apart.
fn open_phone_at_the_ash() -> BrowserTab {
  tab = open_phone()
  tab.scroll_by(table, 0.0, 502.0)
  tab
}

fn deep_x(depth: Int) -> F64 { 36.0 + F64(depth) / 2.0 - 502.0 }

test "a tap on the next winter marks it, however soon, and a later one removes just that mark" {
  tab = open_phone_at_the_ash()
  tap_at(tab, deep_x(1569))
  wait(each(1s, 150ms))
  tap_at(tab, deep_x(1587))
  expect saved_marks(tab) == [1569, 1587]
  expect text_of(tab, "#tally") == "2 winters marked, back to the summer of 2024"
  wait(1s)
  tap_at(tab, deep_x(1587))
  expect saved_marks(tab) == [1569]
}

test "a double tap on a thin winter leaves one mark" {
  tab = open_phone_at_the_ash()
  tap_at(tab, deep_x(1587))
  wait(150ms)
  tap_at(tab, deep_x(1587) + each(0.0, -2.0))
  expect saved_marks(tab) == [1587]
}

test "a double tap leaves its mark even straight after a tap on the winter above" {
  tab = open_phone_at_the_ash()
  for depth in [1546, 1569, 1569] { tap_at(tab, deep_x(depth)) }

  expect saved_marks(tab) == [1546, 1569]
}

test "on a wide band, a tap 8 pixels from a mark removes it" {
  tab = open_phone()
  tap_at(tab, 99.0)
  expect saved_marks(tab) == [126]
  wait(1s)
  tap_at(tab, 107.0)
  expect saved_marks(tab) == []
}

test "with a long core shown whole, a click or Space marks the next winter" {
  tab = open_tab("/?core=farthest-77")
  tab.click("Show all")
  uses_space = each(false, true)
  for depth in [5359.0, 5371.0] {
    x = 36.0 + depth * 1208.0 / 5442.0
    tab.point_at(table, x, 150.0)
    if uses_space { tab.press_in(table, "space") } else { click_at(tab, x) }
    wait(1s)
  }

  expect saved_marks(tab) == [5359, 5371]
}

fn toggle_at(tab: BrowserTab, tool: Tool, x: F64) {
  match tool {
    :finger => tap_at(tab, x)
    :mouse => click_at(tab, x)
    :hairline => {
      tab.point_at(table, x, 150.0)
      tab.press_in(table, "space")
    }
  }
}

test "a mark is reached from 10 pixels by finger, 5 by mouse and 3 by Space, and no farther" {
  set_time_limit(120s)
  (tool, pixels) = each((Tool.finger, 10), (Tool.mouse, 5), (Tool.hairline, 3))
  tab = open_tab("/")

  // At full magnification, so that pixels can't pass for millimeters. 434 mm is then at 300 pixels.
  tab.click("Zoom in")
  for (miss, marks_left) in [(pixels, 0), (-pixels, 0), (pixels + 1, 2)] {
    toggle_at(tab, tool, 300.0)
    expect saved_marks(tab) == [434]
    wait(1s)
    toggle_at(tab, tool, 300.0 + F64(miss))
    expect saved_marks(tab).size == marks_left
    wait(1s)
  }
}

// Each run draws its own core, order and pauses. The first ones show the whole core, and the last
// are fully magnified.
test "the thinnest winters are marked and unmarked one by one, at any size, order and pace" {
  set_time_limit(240s)
  (doublings, tool) = (each(0..=6), Tool.all[each(0..Tool.all.size)])
  var rng = random.stream(doublings, Int(tool))
  site = Site.all[rng.below(Site.all.size)]
  core = drill(Label { site, number: rng.between(1, last_core_number) })
  var winters = core.layers[core.ash_age - 4..core.ash_age].map(layer => layer.midwinter())
  tab = open_phone("/?core={core.label.code()}")
  tab.click("Show all")
  for _ in 0..doublings { tab.press("=") }

  zoomed = Lens.whole(core.length(), 390.0).zoomed(F64(1 << doublings), 195.0)
  distance = (zoomed.x_of(F64(winters[3])) - 340.0).round()
  tab.scroll_by(table, distance, 0.0)
  lens = zoomed.panned(distance)
  rng.shuffle(edit winters)
  for depth in winters {
    toggle_at(tab, tool, lens.x_of(F64(depth)))
    wait(Duration.from_ms(rng.below(500)))
  }

  expect saved_marks(tab) == winters.sorted()
  wait(1s)
  for done, depth in winters {
    toggle_at(tab, tool, lens.x_of(F64(depth)))
    expect saved_marks(tab) == winters[done + 1..].sorted()
  }
}

test "a tap anywhere on a flag removes its mark, even above the next winter" {
  tab = open_phone_at_the_ash()
  for depth in [1498, 1569] { tap_at(tab, deep_x(depth)) }

  wait(1s)
  tap_at(tab, deep_x(1587), y: on_a_flag)
  expect saved_marks(tab) == [1498]
}

test "a flag can be clicked as far as its edge, and no farther" {
  tab = open_tab("/")
  mark(tab, [126, 303])
  click_at(tab, x_of(126 - 21), y: on_a_flag)
  click_at(tab, x_of(303 + 22), y: on_a_flag)
  expect saved_marks(tab) == [303, 325]
}

test "a click on a flag takes its own mark, and one on the point beside it takes that one" {
  (y, kept) = each((18.0, 120), (33.0, 100))
  tab = open_tab("/")
  mark(tab, [100, 120])
  wait(1s)
  click_at(tab, x_of(117), y: y)
  expect saved_marks(tab) == [kept]
}

test "a quick click at the same point marks the winter that has scrolled under it" {
  tab = open_tab("/")
  mark(tab, [126])
  tab.scroll_by(table, 0.0, 177.0)
  click_at(tab, x_of(126))
  expect saved_marks(tab) == [126, 303]
}

test "a double click on Keep counting leaves no mark on the ice behind it" {
  tab = open_tab("/")
  mark(tab, [126])
  tab.click("Date the ash")
  tab.double_click("Keep counting")
  expect saved_marks(tab) == [126]
}

test "a double click on Wipe them leaves no mark on the ice behind it" {
  tab = open_tab("/")
  mark(tab, [126])
  tab.click("Clear")
  tab.double_click("Wipe them")
  expect saved_marks(tab) == []
}

test "no button in a dialog lets a double press through to the ice, but a later press marks it" {
  set_time_limit(120s)
  (opener, button) = each(
    ("New core", css(".sites button", showing: "Halcyon Dome")),
    ("New core", css(".sites button", showing: "Windscour Ridge")),
    ("Logbook", css("dialog a")),
    ("Logbook", css("dialog footer button")),
    ("Date the ash", css("dialog button", text: "Keep counting")),
    ("Clear", css("dialog button", text: "Keep them")),
  )
  is_by_finger = each(false, true)
  tab = open_tab("/")
  mark(tab, [126])
  ice = tab.bounding_box(table)
  tab.click(opener)
  wait(1s)
  box = tab.bounding_box(button)
  (x, y) = (box.x + box.width / 2.0 - ice.x, box.y + box.height / 2.0 - ice.y)
  if is_by_finger { tab.tap(button) } else { tab.click(button) }
  for (pause, is_meant) in [(150ms, false), (1s, true)] {
    wait(pause)
    if is_by_finger { tap_at(tab, x + 6.0, y) } else { click_at(tab, x, y) }
    expect (saved_marks(tab) != [126]) == is_meant
  }
}

test "Doubt makes and switches marks, which keep their doubt through a drag and a reload" {
  set_time_limit(120s)
  hand = each(Hand.all)
  tab = open_tab("/")
  hand.tap(tab, x_of(126))
  expect tab.attribute("Doubt", "aria-pressed") == "false"
  tab.click("Doubt")
  expect tab.attribute("Doubt", "aria-pressed") == "true"
  hand.tap(tab, x_of(303))
  expect text_of(tab, "#tally") == "1½ ± ½ winters marked, back to 2024 to 2025"
  for _ in 0..2 { hand.tap(tab, x_of(126)) }
  expect text_of(tab, "#tally") == "1 ± 1 winters marked, back to 2024 to 2026"
  tab.click("Undo")
  expect text_of(tab, "#tally") == "1½ ± ½ winters marked, back to 2024 to 2025"
  hand.drag(tab, [x_of(303), x_of(291)], y: on_a_flag)
  tab.reload()
  expect saved_marks(tab) == [126, 291] and saved_doubts(tab) == [291]
  expect text_of(tab, "#tally") == "1½ ± ½ winters marked, back to 2024 to 2025"
  expect tab.attribute("Doubt", "aria-pressed") == "false"
  hand.tap(tab, x_of(291))
  expect saved_marks(tab) == [126] and saved_doubts(tab) == []
}

test "with Doubt on, a tap on a flag switches its mark, and each switch is a step of Undo" {
  tab = open_tab("/")
  mark(tab, [126])
  tab.click("Doubt")
  for doubts in [[126].list(), []] {
    wait(1s)
    click_at(tab, x_of(131), y: on_a_flag)
    expect saved_marks(tab) == [126] and saved_doubts(tab) == doubts
  }

  for (button, doubts) in [("Undo", [126].list()), ("Undo", []), ("Redo", [126])] {
    tab.click(button)
    expect saved_marks(tab) == [126] and saved_doubts(tab) == doubts
  }
}
