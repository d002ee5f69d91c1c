import test_tabs { css, open_tab, wait }
import ./helpers { click_at, drawn_marks, mark, table, text_of, x_of }

with test_tabs

test "a click marks a winter, and a later click takes the mark away" {
  tab = open_tab("/")
  mark(tab, [303, 126])
  expect drawn_marks(tab, [126, 303, 431]) == [126, 303]
  expect text_of(tab, "#tally") == "2 winters marked, back to the summer of 2024"
  wait(1s)
  mark(tab, [129])
  expect drawn_marks(tab, [126, 129, 303]) == [303]
  expect text_of(tab, "#tally") == "1 winter marked, back to the summer of 2025"
}

test "a double click leaves one mark, and quick clicks on close bands leave one each" {
  tab = open_tab("/")
  mark(tab, [126, 126, 500, 512])
  expect drawn_marks(tab, [126, 500, 512]) == [126, 500, 512]
}

test "a drag, a right click and a click above the surface leave no mark" {
  tab = open_tab("/")
  click_at(tab, 20.0)
  tab.right_click(table)
  tab.point_at(table, 600.0, 150.0)
  tab.pointer_down()
  tab.point_at(table, 500.0, 150.0)
  tab.pointer_up()
  expect text_of(tab, "#tally") == "No winters marked yet"
}

test "a mark below the ash is refused, with the reason" {
  tab = open_tab("/")
  tab.scroll_by(table, 0.0, 396.0)
  click_at(tab, x_of(1595) - 396.0)
  expect tab.has_text(css(".toast"), "older than the ash")
  expect text_of(tab, "#tally") == "No winters marked yet"
}

test "a mark is dragged by its flag, in one step that can be undone" {
  tab = open_tab("/")
  mark(tab, [100])
  tab.point_at(table, x_of(110), 20.0)
  tab.pointer_down()
  tab.point_at(table, x_of(200), 20.0)
  expect drawn_marks(tab, [100, 200]) == [200]
  tab.point_at(table, x_of(303), 90.0)
  tab.pointer_up()
  expect drawn_marks(tab, [100, 200, 303]) == [303]
  tab.click("Undo")
  expect drawn_marks(tab, [100, 200, 303]) == [100]
}

test "a flag goes back if its drag is interrupted" {
  tab = open_tab("/")
  mark(tab, [100])
  tab.finger_down(table, x_of(100), 20.0)
  tab.finger_move(table, x_of(300), 20.0)
  expect drawn_marks(tab, [100, 300]) == [300]
  tab.cancel_touch()
  expect drawn_marks(tab, [100, 300]) == [100]
  tab.finger_down(table, x_of(500), 150.0)
  tab.finger_up()
  expect drawn_marks(tab, [100, 300, 500]) == [100, 500]
}

test "clearing the marks can be undone and redone" {
  tab = open_tab("/")
  expect tab.is_disabled("Undo") and tab.is_disabled("Redo") and tab.is_disabled("Clear")
  mark(tab, [126, 303])
  tab.click("Clear")
  expect drawn_marks(tab, [126, 303]) == []
  tab.click("Undo")
  expect drawn_marks(tab, [126, 303]) == [126, 303]
  tab.click("Redo")
  expect drawn_marks(tab, [126, 303]) == []
}
