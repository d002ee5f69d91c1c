import random
import test_tabs { open_tab }
import ./helpers { drawn_marks, first_core, mark, saved_marks, saved_notebook, store, wipe_by }
import ./notebook { Entry }
import ./sites { Label }

with test_tabs

test "clearing the marks can be undone and redone" {
  tab = open_tab("/")
  expect tab.is_disabled("Undo") and tab.is_disabled("Redo") and tab.is_disabled("Clear")
  mark(tab, [126, 303])
  wipe_by(tab, "Clear")
  expect drawn_marks(tab, [126, 303]) == []
  tab.click("Undo")
  expect drawn_marks(tab, [126, 303]) == [126, 303]
  tab.click("Redo")
  expect drawn_marks(tab, [126, 303]) == []
}

test "two tabs add to one count, and neither can undo the other's marks" {
  (first, second) = (open_tab("/"), open_tab("/"))
  mark(first, [126])
  mark(second, [303])
  expect drawn_marks(first, [126, 303]) == [126, 303] and first.is_disabled("Undo")
}

test "Clear can still be undone after another tab has marked another core" {
  (first, second) = (open_tab("/"), open_tab("/?core=thaw-412"))
  mark(first, [126, 303])
  wipe_by(first, "Clear")
  mark(second, [200])
  first.press("ctrl+z")
  expect drawn_marks(first, [126, 303]) == [126, 303]
}

test "a mark or Clear can be undone if another core's marks are only heard of as it's saved" {
  tab = open_tab("/")
  mark(tab, [126])
  both: List<Entry> = [
    Entry { label: Label { site: :thaw, number: 412 }, marks: [200] },
    Entry { label: first_core.label, marks: [126] },
  ]
  store(tab, both, is_heard: false)
  if each(true, false) { wipe_by(tab, "Clear") } else { mark(tab, [303]) }
  expect saved_marks(tab) != [126]
  tab.press("ctrl+z")
  expect drawn_marks(tab, [126, 303]) == [126]
}

type Deed = mark | clear | undo | redo

// The counts that a tab's Undo and Redo ought to bring back, with the next one last.
data Expected { undos: List<List<Int>> = [], redos: List<List<Int>> = [] }

test "a tab keeps its Undo and Redo until another tab changes the marks on its own core" {
  set_time_limit(120s)
  var rng = random.new(each(0..4))
  labels = [first_core.label, first_core.label, Label { site: :thaw, number: 412 }]
  tabs = labels.map(opened => open_tab("/?core={opened.code()}"))
  var expected = List.filled(tabs.size, Expected {})
  var counts = Map<Label, List<Int>>()
  for turn in 1..=30 {
    (at, deed) = (rng.below(tabs.size), Deed.all[rng.below(Deed.all.size)])
    before = copy counts.get_or_insert(labels[at], [])
    after: List<Int> = match deed {
      :mark => before + [30 * turn]
      :clear => []
      :undo => expected[at].undos.pop() else before
      :redo => expected[at].redos.pop() else before
    }

    if after != before {
      counts[labels[at]] = after
      if deed == :undo { expected[at].redos.push(before) } else { expected[at].undos.push(before) }
      if deed is :mark | :clear { expected[at].redos.clear() }
      for other in 0..tabs.size {
        if other != at and labels[other] == labels[at] { expected[other] = Expected {} }
      }
    }

    match deed {
      :mark => mark(tabs[at], [30 * turn])
      :clear => if not before.is_empty() { wipe_by(tabs[at], "Clear") }
      :undo => tabs[at].press("ctrl+z")
      :redo => tabs[at].press("ctrl+shift+z")
    }

    saved = saved_notebook(tabs[at])
    for other, tab in tabs {
      expect saved.entry(labels[other]).marks == (counts.get(labels[other]) else [])
      expect tab.is_disabled("Undo") == expected[other].undos.is_empty()
      expect tab.is_disabled("Redo") == expected[other].redos.is_empty()
    }
  }
}
