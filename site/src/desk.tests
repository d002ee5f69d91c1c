import test_tabs { css, open_tab }
import ./helpers { drawn_marks, mark, store, table, text_of }
import ./notebook { Entry }

with test_tabs

test "a new core starts blank at its surface, and Back returns to the old one's marks" {
  tab = open_tab("/")
  mark(tab, [126])
  tab.scroll_by(table, 0.0, 300.0)
  tab.click("New core")
  tab.click(css(".sites button", showing: "Thaw Saddle"))
  expect text_of(tab, "#core-title").starts_with("Thaw Saddle, core ")
  expect tab.name_of(table) == "Ice core, 0.00 m to 1.24 m"
  expect drawn_marks(tab, [126]) == [] and tab.is_disabled("Undo")
  mark(tab, [200])
  tab.back()
  expect drawn_marks(tab, [126, 200]) == [126] and tab.is_disabled("Undo")
}

test "a new core isn't one that's already in the logbook" {
  set_time_limit(120s)
  var counted = List<Entry>()
  for number in 1..=last_core_number {
    if number == 412 { continue }
    counted.push(Entry { label: Label { site: :thaw, number }, marks: [100], is_dated: true })
  }

  tab = open_tab("/")
  store(tab, counted)
  tab.click("New core")
  tab.click(css(".sites button", showing: "Thaw Saddle"))
  expect text_of(tab, ".headline h2") == "When did the ash fall?"
  expect text_of(tab, "#core-title") == "Thaw Saddle, core 412"
}

test "a copied link shows a friend the same ice" {
  tab = open_tab("/")
  tab.click("New core")
  tab.click(css(".sites button", showing: "Farthest Deep"))
  tab.click("Copy link")
  expect (tab.copied() else "").ends_with(tab.address())
  friend = open_tab(tab.address(), browser: "friend")
  for x in [150.0, 420.0, 900.0] {
    expect friend.color_at(table, x, 150.0) == tab.color_at(table, x, 150.0)
  }
}

test "the page opens at the core that was worked on last, unless a link names one" {
  tab = open_tab("/?core=thaw-412")
  mark(tab, [126])
  tab.visit("/")
  expect text_of(tab, "#core-title") == "Thaw Saddle, core 412"
  tab.visit("/?core=mars-3")
  expect tab.has_text(css(".toast"), "doesn't name a core")
}
