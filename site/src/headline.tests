import test_tabs { open_tab }
import ./colors
import ./helpers { count_carelessly, hex_at, table, text_of, whole_x }

with test_tabs

test "a careless count is given its error, and each slip is drawn on the ice" {
  tab = open_tab("/")
  expect text_of(tab, ".headline .ash") == "1.59 m down" and tab.is_disabled("Date the ash")
  count_carelessly(tab)
  expect text_of(tab, ".headline h2") == "The ash fell in 2003"
  expect text_of(tab, "#verdict")
    == "You said 2001, which makes it 2 years too old. You found 21 of the 23 winters."
  expect text_of(tab, ".sum div") == "Extra marks 4 | Missed winters 2 | Dating error +2"

  expect tab.name_of(table) == "Ice core, 0.00 m to 1.64 m"
  expect [303, 330, 641].map(depth => hex_at(tab, table, whole_x(depth), 100.0))
    == [colors.found, colors.extra, colors.extra]
  under_the_ice = tab.bounding_box(table).height - 113.0
  expect [576, 641, 686].map(depth => hex_at(tab, table, whole_x(depth), under_the_ice))
    == [colors.found, "#000000", colors.missed]
}
