import test_tabs { css, open_tab, wait }
import ./colors
import ./helpers {
  click_at, count_carelessly, count_first_core, drawn_marks, hex_at, mark, store_count, table,
  text_of, whole_x, wipe_by,
}

with test_tabs

test "a careless count is given its error, and each slip is drawn on the ice" {
  tab = open_tab("/")
  expect text_of(tab, ".headline .ash") == "1.59 m down" and tab.is_disabled("Date the ash")
  count_carelessly(tab)
  expect text_of(tab, ".headline h2") == "The ash fell in 2003"
  expect text_of(tab, "#verdict")
    == "You said 2001, which makes it 2 years too old. You found 21 of the 23 winters."
  expect text_of(tab, ".sum div") == "Extra marks 4 | Missed winters 2 | Dating error +2"

  expect tab.name_of(table) == "Ice core, 0.00 m to 1.64 m"
  expect [303, 330, 641].map(depth => hex_at(tab, table, whole_x(depth), 100.0))
    == [colors.found, colors.extra, colors.extra]
  under_the_ice = tab.bounding_box(table).height - 113.0
  expect [576, 641, 686].map(depth => hex_at(tab, table, whole_x(depth), under_the_ice))
    == [colors.found, "#000000", colors.missed]
}

test "a count that stops short is only dated if the person insists" {
  tab = open_tab("/")
  mark(tab, [126, 303])
  tab.click("Date the ash")
  expect tab.has_text(css("dialog"), "Your marks stop 1.29 m above it.")
  tab.click("Keep counting")
  expect text_of(tab, ".headline h2") == "When did the ash fall?"
  tab.click("Date the ash")
  tab.click("Date it anyway")
  expect text_of(tab, ".sum dd") == "0 | 21 | −21"
}

test "marks that stop 100 mm above the ash are dated at once, and 101 mm is asked about" {
  tab = open_tab("/")
  store_count(tab, [126, 1494])
  tab.click("Date the ash")
  expect tab.name_of(css("dialog")) == "Date the ash already?"
  expect tab.has_text(css("dialog"), "Your marks stop 0.10 m above it.")
  tab.click("Keep counting")
  store_count(tab, [126, 1495])
  tab.click("Date the ash")
  expect not tab.is_visible(css("dialog"))
  expect text_of(tab, "#verdict")
    == "You said 2024, which makes it 21 years too young. You found 2 of the 23 winters."
}

test "a dated count can't be changed, but it can be started again" {
  tab = open_tab("/")
  count_first_core(tab)
  wait(1s)
  click_at(tab, whole_x(30))
  click_at(tab, whole_x(126))
  expect text_of(tab, ".sum dd") == "0 | 0 | 0"
  wipe_by(tab, "Count it again")
  expect drawn_marks(tab, [30, 126]) == [] and tab.is_disabled("Undo")
}
