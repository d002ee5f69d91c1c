import test_tabs { css, open_blank_tab, open_tab }
import ./core { drill }
import ./helpers { count_carelessly, drawn_marks, mark, saved_marks, store_count, text_of }

with test_tabs

test "a reload keeps the marks, and the verdict" {
  tab = open_tab("/")
  mark(tab, [30])
  tab.reload()
  expect drawn_marks(tab, [30]) == [30]
  count_carelessly(tab)
  tab.reload()
  expect text_of(tab, ".sum dd") == "4 | 2 | +2"
}

// The page drills in JavaScript, and this test natively, as the tests that pin every core do. Marks
// on the very edges of the winters show if the two differ by a millimeter.
test "an old link and an old save still find every winter, at each site" {
  set_time_limit(120s)
  (site, year) = each(("halcyon", 2002), ("thaw", 1985), ("windscour", 1964), ("farthest", 1928))
  drilled = drill(Label.parse("{site}-2027") else panic("an old link still names a core"))
  winters = drilled.layers[..drilled.ash_age]
  tab = open_tab("/?core={site}-2027")
  for edges in [winters.map(layer => layer.cold_top()), winters.map(layer => layer.bottom - 1)] {
    depths = edges.map(depth => "{depth}").join(", ")
    notebook = `{"entries": [{"label": {"site": "SITE", "number": 2027}, "marks": [MARKS], "is_dated": true}]}`
    tab.store(:local, "notebook", notebook.replace("SITE", site).replace("MARKS", depths))
    expect text_of(tab, ".headline h2") == "The ash fell in {year}"
    expect text_of(tab, ".sum dd") == "0 | 0 | 0"
  }
}

test "a tab that hasn't yet heard of another's marks doesn't save over them" {
  tab = open_tab("/")
  mark(tab, [126])
  store_count(tab, [126, 303, 431], is_heard: false)
  mark(tab, [576])
  expect saved_marks(tab).starts_with([126, 303, 431])
  tab.press("ctrl+z")
  expect saved_marks(tab) == [126, 303, 431] and drawn_marks(tab, [303, 576]) == [303]
}

test "saved marks that are out of order, repeated or outside the ice are tidied" {
  tab = open_blank_tab()
  untidy = `{"label": {"site": "halcyon", "number": 1}, "marks": [303, 126, 126, -4, 1600]}`
  tab.store(:local, "notebook", "\{\"entries\": [{untidy}]}")
  tab.visit("/")
  expect text_of(tab, "#tally") == "2 winters marked, back to the summer of 2024"
}

test "an entry that can't be read doesn't take the other counts with it" {
  tab = open_blank_tab()
  sound = `{"label": {"site": "halcyon", "number": 1}, "marks": [303]}`
  unknown = `{"label": {"site": "mars", "number": 1}, "marks": [70]}`
  tab.store(:local, "notebook", "\{\"entries\": [{unknown}, {sound}]}")
  tab.visit("/")
  mark(tab, [126])
  expect saved_marks(tab) == [126, 303]
  expect (tab.stored(:local, "notebook.replaced") else "").contains(unknown)
}

test "the person is told if nothing that was saved can be read" {
  tab = open_blank_tab()
  tab.store(:local, "notebook", `{"entries": [`)
  tab.visit("/")
  expect tab.has_text(css(".toast"), "Your saved counts couldn't be read.")
}

test "counting goes on when nothing more can be saved" {
  tab = open_tab("/")
  tab.set_storage_full(true)
  mark(tab, [126, 303])
  expect drawn_marks(tab, [126, 303]) == [126, 303]
}

test "Clear and its Undo work when nothing more can be saved" {
  tab = open_tab("/")
  store_count(tab, [126])
  tab.set_storage_full(true)
  mark(tab, [303])
  tab.click("Clear")
  tab.click("Wipe them")
  expect drawn_marks(tab, [126, 303]) == []
  tab.click("Undo")
  expect drawn_marks(tab, [126, 303]) == [126, 303]
}
