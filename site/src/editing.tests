import test_tabs { css, open_tab, wait }
import ./helpers {
  click_at, count_first_core, drawn_marks, first_core, saved_doubts, saved_entries, store, table,
  text_of, whole_x, wipe_by, x_of,
}

with test_tabs

test "a mark below the ash is refused, with the reason" {
  tab = open_tab("/")
  tab.scroll_by(table, 0.0, 396.0)
  click_at(tab, x_of(1595) - 396.0)
  expect tab.has_text(css(".toast"), "older than the ash")
  expect text_of(tab, "#tally") == "No winters marked yet"
}

test "a doubtful mark is refused at the ash and made just above it, by a click or by D" {
  is_by_key = each(false, true)
  tab = open_tab("/")
  tab.scroll_by(table, 0.0, 396.0)
  if not is_by_key { tab.click("Doubt") }
  for (depth, tally) in [
    (1595, "No winters marked yet"),
    (1594, "½ ± ½ winters marked, back to 2025 to 2026"),
  ] {
    x = x_of(depth) - 396.0
    tab.point_at(table, x, 150.0)
    if is_by_key { tab.press_in(table, "d") } else { click_at(tab, x) }
    expect text_of(tab, "#tally") == tally
    expect tab.is_visible("That ice is older than the ash. Only mark the winters above it.")
      == (depth == 1595)
    wait(11s)
  }

  expect saved_doubts(tab) == [1594]
}

test "a dated count can't be changed, but it can be started again" {
  tab = open_tab("/")
  count_first_core(tab)
  wait(1s)
  click_at(tab, whole_x(30))
  click_at(tab, whole_x(126))
  expect text_of(tab, ".sum dd") == "0 | 0 | 0"
  wipe_by(tab, "Count it again")
  expect drawn_marks(tab, [30, 126]) == [] and tab.is_disabled("Undo")
}

test "a dated count's doubts can't change, and the next count starts with Doubt off" {
  tab = open_tab("/")
  tab.click("Doubt")
  count = Entry { label: first_core.label, marks: [126, 303], doubts: [303], is_dated: true }
  store(tab, [count])
  for depth in [126, 303, 431] {
    click_at(tab, whole_x(depth))
    tab.press("d")
    expect saved_entries(tab) == [count]
  }

  wipe_by(tab, "Count it again")
  expect tab.attribute("Doubt", "aria-pressed") == "false"
}
