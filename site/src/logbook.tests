import test_tabs { css, open_tab }
import ./helpers { count_carelessly, first_core, first_winters, mark, text_of }

test "the logbook lists each core, latest first, and leads back to it" with test_tabs {
  tab = open_tab("/")
  tab.click("Logbook")
  expect tab.has_text(css("dialog"), "Mark a winter, and its core is kept here.")
  tab.click("Close")
  count_carelessly(tab)
  tab.visit("/?core=thaw-412")
  mark(tab, [126])
  tab.click("Logbook")
  expect tab.texts(css("dialog tbody tr"))
    == ["Thaw Saddle, core 412 1 Still counting", "Halcyon Dome, core 1 25 6 2 years too old"]
  tab.click("Halcyon Dome, core 1")
  expect tab.count(css("dialog")) == 0 and text_of(tab, ".sum dd") == "4 | 2 | +2"
}

test "a right answer is perfect only if it has no slips" {
  perfect = Entry { label: first_core.label, marks: first_winters, is_dated: true }
  expect line_for(perfect).outcome == "Perfect"
  expect line_for(Entry { ..perfect, marks: first_winters[1..] + [641] }).outcome == "Right by luck"
}
