import random
import test_tabs { css, open_blank_tab, open_tab }
import ./core { drill }
import ./helpers {
  count_carelessly, drawn_marks, mark, saved_marks, saved_notebook, store, store_count, table,
  text_of, wipe_by,
}
import ./notebook { Entry }

with test_tabs

test "a reload keeps the marks, and the verdict" {
  tab = open_tab("/")
  mark(tab, [30])
  tab.reload()
  expect drawn_marks(tab, [30]) == [30]
  count_carelessly(tab)
  tab.reload()
  expect text_of(tab, ".sum dd") == "4 | 2 | +2"
}

test "a new core starts blank at its surface, and Back returns to the old one's marks" {
  tab = open_tab("/")
  mark(tab, [126])
  tab.scroll_by(table, 0.0, 300.0)
  tab.click("New core")
  tab.click(css(".sites button", showing: "Thaw Saddle"))
  expect text_of(tab, "#core-title").starts_with("Thaw Saddle, core ")
  expect tab.name_of(table) == "Ice core, 0.00 m to 1.24 m"
  expect drawn_marks(tab, [126]) == [] and tab.is_disabled("Undo")
  mark(tab, [200])
  tab.back()
  expect drawn_marks(tab, [126, 200]) == [126] and tab.is_disabled("Undo")
}

test "a new core isn't one that's already in the logbook" {
  set_time_limit(120s)
  var counted = List<Entry>()
  for number in 1..=last_core_number {
    if number == 412 { continue }
    counted.push(Entry { label: Label { site: :thaw, number }, marks: [100], is_dated: true })
  }

  tab = open_tab("/")
  store(tab, counted)
  tab.click("New core")
  tab.click(css(".sites button", showing: "Thaw Saddle"))
  expect text_of(tab, ".headline h2") == "When did the ash fall?"
  expect text_of(tab, "#core-title") == "Thaw Saddle, core 412"
}

test "a copied link shows a friend the same ice" {
  tab = open_tab("/")
  tab.click("New core")
  tab.click(css(".sites button", showing: "Farthest Deep"))
  tab.click("Copy link")
  expect (tab.copied() else "").ends_with(tab.address())
  friend = open_tab(tab.address(), browser: "friend")
  for x in [150.0, 420.0, 900.0] {
    expect friend.color_at(table, x, 150.0) == tab.color_at(table, x, 150.0)
  }
}

// The page drills in JavaScript, and this test natively, as the tests that pin every core do. Marks
// on the very edges of the winters show if the two differ by a millimeter.
test "an old link and an old save still find every winter, at each site" {
  set_time_limit(120s)
  (site, year) = each(("halcyon", 2002), ("thaw", 1985), ("windscour", 1964), ("farthest", 1928))
  drilled = drill(Label.parse("{site}-2027") else panic("an old link still names a core"))
  winters = drilled.layers[..drilled.ash_age]
  tab = open_tab("/?core={site}-2027")
  for edges in [winters.map(layer => layer.cold_top()), winters.map(layer => layer.bottom - 1)] {
    depths = edges.map(depth => "{depth}").join(", ")
    notebook = `{"entries": [{"label": {"site": "SITE", "number": 2027}, "marks": [MARKS], "is_dated": true}]}`
    tab.store(:local, "notebook", notebook.replace("SITE", site).replace("MARKS", depths))
    expect text_of(tab, ".headline h2") == "The ash fell in {year}"
    expect text_of(tab, ".sum dd") == "0 | 0 | 0"
  }
}

test "the page opens at the core that was worked on last, unless a link names one" {
  tab = open_tab("/?core=thaw-412")
  mark(tab, [126])
  tab.visit("/")
  expect text_of(tab, "#core-title") == "Thaw Saddle, core 412"
  tab.visit("/?core=mars-3")
  expect tab.has_text(css(".toast"), "doesn't name a core")
}

test "two tabs add to one count, and neither can undo the other's marks" {
  (first, second) = (open_tab("/"), open_tab("/"))
  mark(first, [126])
  mark(second, [303])
  expect drawn_marks(first, [126, 303]) == [126, 303] and first.is_disabled("Undo")
}

test "Clear can still be undone after another tab has marked another core" {
  (first, second) = (open_tab("/"), open_tab("/?core=thaw-412"))
  mark(first, [126, 303])
  wipe_by(first, "Clear")
  mark(second, [200])
  first.press("ctrl+z")
  expect drawn_marks(first, [126, 303]) == [126, 303]
}

test "a mark or Clear can be undone if another core's marks are only heard of as it's saved" {
  tab = open_tab("/")
  mark(tab, [126])
  both: List<Entry> = [
    Entry { label: Label { site: :thaw, number: 412 }, marks: [200] },
    Entry { label: first_label, marks: [126] },
  ]
  store(tab, both, is_heard: false)
  if each(true, false) { wipe_by(tab, "Clear") } else { mark(tab, [303]) }
  expect saved_marks(tab) != [126]
  tab.press("ctrl+z")
  expect drawn_marks(tab, [126, 303]) == [126]
}

type Step = mark | clear | undo | redo

// The counts that a tab's Undo and Redo ought to bring back, with the next one last.
data Expected { undos: List<List<Int>> = [], redos: List<List<Int>> = [] }

test "a tab keeps its Undo and Redo until another tab changes the marks on its own core" {
  set_time_limit(120s)
  var rng = random.new(each(0..4))
  labels = [first_label, first_label, Label { site: :thaw, number: 412 }]
  tabs = labels.map(opened => open_tab("/?core={opened.code()}"))
  var expected = List.filled(tabs.size, Expected {})
  var counts = Map<Label, List<Int>>()
  for turn in 1..=30 {
    (at, step) = (rng.below(tabs.size), Step.all[rng.below(Step.all.size)])
    before = copy counts.get_or_insert(labels[at], [])
    after: List<Int> = match step {
      :mark => before + [30 * turn]
      :clear => []
      :undo => expected[at].undos.pop() else before
      :redo => expected[at].redos.pop() else before
    }

    if after != before {
      counts[labels[at]] = after
      if step == :undo { expected[at].redos.push(before) } else { expected[at].undos.push(before) }
      if step is :mark | :clear { expected[at].redos.clear() }
      for other in 0..tabs.size {
        if other != at and labels[other] == labels[at] { expected[other] = Expected {} }
      }
    }

    match step {
      :mark => mark(tabs[at], [30 * turn])
      :clear => if not before.is_empty() { wipe_by(tabs[at], "Clear") }
      :undo => tabs[at].press("ctrl+z")
      :redo => tabs[at].press("ctrl+shift+z")
    }

    saved = saved_notebook(tabs[at])
    for other, tab in tabs {
      expect saved.entry(labels[other]).marks == (counts.get(labels[other]) else [])
      expect tab.is_disabled("Undo") == expected[other].undos.is_empty()
      expect tab.is_disabled("Redo") == expected[other].redos.is_empty()
    }
  }
}

test "a tab that hasn't yet heard of another's marks doesn't save over them" {
  tab = open_tab("/")
  mark(tab, [126])
  store_count(tab, [126, 303, 431], is_heard: false)
  mark(tab, [576])
  expect saved_marks(tab).starts_with([126, 303, 431])
  tab.press("ctrl+z")
  expect saved_marks(tab) == [126, 303, 431] and drawn_marks(tab, [303, 576]) == [303]
}

test "saved marks that are out of order, repeated or outside the ice are tidied" {
  tab = open_blank_tab()
  untidy = `{"label": {"site": "halcyon", "number": 1}, "marks": [303, 126, 126, -4, 1600]}`
  tab.store(:local, "notebook", "\{\"entries\": [{untidy}]}")
  tab.visit("/")
  expect text_of(tab, "#tally") == "2 winters marked, back to the summer of 2024"
}

test "an entry that can't be read doesn't take the other counts with it" {
  tab = open_blank_tab()
  sound = `{"label": {"site": "halcyon", "number": 1}, "marks": [303]}`
  unknown = `{"label": {"site": "mars", "number": 1}, "marks": [70]}`
  tab.store(:local, "notebook", "\{\"entries\": [{unknown}, {sound}]}")
  tab.visit("/")
  mark(tab, [126])
  expect saved_marks(tab) == [126, 303]
  expect (tab.stored(:local, "notebook.replaced") else "").contains(unknown)
}

test "the person is told if nothing that was saved can be read" {
  tab = open_blank_tab()
  tab.store(:local, "notebook", `{"entries": [`)
  tab.visit("/")
  expect tab.has_text(css(".toast"), "Your saved counts couldn't be read.")
}

test "counting goes on when nothing more can be saved" {
  tab = open_tab("/")
  tab.set_storage_full(true)
  mark(tab, [126, 303])
  expect drawn_marks(tab, [126, 303]) == [126, 303]
}
