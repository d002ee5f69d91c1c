import random
import test_tabs { BrowserTab, css, open_blank_tab, open_tab, wait }
import ./core { drill }
import ./helpers {
  Hand, count_carelessly, drawn_marks, first_winters, mark, on_a_flag, open_phone,
  saved_first_count, saved_marks, saved_notebook, store, store_count, table, text_of, wipe_by, x_of,
}
import ./notebook { Entry }

with test_tabs

const not_dated = "The count was changed in another tab, so it wasn't dated here."
const not_replaced = "The count was changed in another tab, so nothing was replaced."

test "a reload keeps the marks, and the verdict" {
  tab = open_tab("/")
  mark(tab, [30])
  tab.reload()
  expect drawn_marks(tab, [30]) == [30]
  count_carelessly(tab)
  tab.reload()
  expect text_of(tab, ".sum dd") == "4 | 2 | +2"
}

test "a new core starts blank at its surface, and Back returns to the old one's marks" {
  tab = open_tab("/")
  mark(tab, [126])
  tab.scroll_by(table, 0.0, 300.0)
  tab.click("New core")
  tab.click(css(".sites button", showing: "Thaw Saddle"))
  expect text_of(tab, "#core-title").starts_with("Thaw Saddle, core ")
  expect tab.name_of(table) == "Ice core, 0.00 m to 1.24 m"
  expect drawn_marks(tab, [126]) == [] and tab.is_disabled("Undo")
  mark(tab, [200])
  tab.back()
  expect drawn_marks(tab, [126, 200]) == [126] and tab.is_disabled("Undo")
}

test "a new core isn't one that's already in the logbook" {
  set_time_limit(120s)
  var counted = List<Entry>()
  for number in 1..=last_core_number {
    if number == 412 { continue }
    counted.push(Entry { label: Label { site: :thaw, number }, marks: [100], is_dated: true })
  }

  tab = open_tab("/")
  store(tab, counted)
  tab.click("New core")
  tab.click(css(".sites button", showing: "Thaw Saddle"))
  expect text_of(tab, ".headline h2") == "When did the ash fall?"
  expect text_of(tab, "#core-title") == "Thaw Saddle, core 412"
}

test "a copied link shows a friend the same ice" {
  tab = open_tab("/")
  tab.click("New core")
  tab.click(css(".sites button", showing: "Farthest Deep"))
  tab.click("Copy link")
  expect (tab.copied() else "").ends_with(tab.address())
  friend = open_tab(tab.address(), browser: "friend")
  for x in [150.0, 420.0, 900.0] {
    expect friend.color_at(table, x, 150.0) == tab.color_at(table, x, 150.0)
  }
}

// The page drills in JavaScript, and this test natively, as the tests that pin every core do. Marks
// on the very edges of the winters show if the two differ by a millimeter.
test "an old link and an old save still find every winter, at each site" {
  set_time_limit(120s)
  (site, year) = each(("halcyon", 2002), ("thaw", 1985), ("windscour", 1964), ("farthest", 1928))
  drilled = drill(Label.parse("{site}-2027") else panic("an old link still names a core"))
  winters = drilled.layers[..drilled.ash_age]
  tab = open_tab("/?core={site}-2027")
  for edges in [winters.map(layer => layer.cold_top()), winters.map(layer => layer.bottom - 1)] {
    depths = edges.map(depth => "{depth}").join(", ")
    notebook = `{"entries": [{"label": {"site": "SITE", "number": 2027}, "marks": [MARKS], "is_dated": true}]}`
    tab.store(:local, "notebook", notebook.replace("SITE", site).replace("MARKS", depths))
    expect text_of(tab, ".headline h2") == "The ash fell in {year}"
    expect text_of(tab, ".sum dd") == "0 | 0 | 0"
  }
}

test "the page opens at the core that was worked on last, unless a link names one" {
  tab = open_tab("/?core=thaw-412")
  mark(tab, [126])
  tab.visit("/")
  expect text_of(tab, "#core-title") == "Thaw Saddle, core 412"
  tab.visit("/?core=mars-3")
  expect tab.has_text(css(".toast"), "doesn't name a core")
}

test "two tabs add to one count, and neither can undo the other's marks" {
  (first, second) = (open_tab("/"), open_tab("/"))
  mark(first, [126])
  mark(second, [303])
  expect drawn_marks(first, [126, 303]) == [126, 303] and first.is_disabled("Undo")
}

test "Clear can still be undone after another tab has marked another core" {
  (first, second) = (open_tab("/"), open_tab("/?core=thaw-412"))
  mark(first, [126, 303])
  wipe_by(first, "Clear")
  mark(second, [200])
  first.press("ctrl+z")
  expect drawn_marks(first, [126, 303]) == [126, 303]
}

test "a mark or Clear can be undone if another core's marks are only heard of as it's saved" {
  tab = open_tab("/")
  mark(tab, [126])
  both: List<Entry> = [
    Entry { label: Label { site: :thaw, number: 412 }, marks: [200] },
    Entry { label: first_label, marks: [126] },
  ]
  store(tab, both, is_heard: false)
  if each(true, false) { wipe_by(tab, "Clear") } else { mark(tab, [303]) }
  expect saved_marks(tab) != [126]
  tab.press("ctrl+z")
  expect drawn_marks(tab, [126, 303]) == [126]
}

type Step = mark | clear | undo | redo

// The counts that a tab's Undo and Redo ought to bring back, with the next one last.
data Expected { undos: List<List<Int>> = [], redos: List<List<Int>> = [] }

test "a tab keeps its Undo and Redo until another tab changes the marks on its own core" {
  set_time_limit(120s)
  var rng = random.new(each(0..4))
  labels = [first_label, first_label, Label { site: :thaw, number: 412 }]
  tabs = labels.map(opened => open_tab("/?core={opened.code()}"))
  var expected = List.filled(tabs.size, Expected {})
  var counts = Map<Label, List<Int>>()
  for turn in 1..=30 {
    (at, step) = (rng.below(tabs.size), Step.all[rng.below(Step.all.size)])
    before = copy counts.get_or_insert(labels[at], [])
    after: List<Int> = match step {
      :mark => before + [30 * turn]
      :clear => []
      :undo => expected[at].undos.pop() else before
      :redo => expected[at].redos.pop() else before
    }

    if after != before {
      counts[labels[at]] = after
      if step == :undo { expected[at].redos.push(before) } else { expected[at].undos.push(before) }
      if step is :mark | :clear { expected[at].redos.clear() }
      for other in 0..tabs.size {
        if other != at and labels[other] == labels[at] { expected[other] = Expected {} }
      }
    }

    match step {
      :mark => mark(tabs[at], [30 * turn])
      :clear => if not before.is_empty() { wipe_by(tabs[at], "Clear") }
      :undo => tabs[at].press("ctrl+z")
      :redo => tabs[at].press("ctrl+shift+z")
    }

    saved = saved_notebook(tabs[at])
    for other, tab in tabs {
      expect saved.entry(labels[other]).marks == (counts.get(labels[other]) else [])
      expect tab.is_disabled("Undo") == expected[other].undos.is_empty()
      expect tab.is_disabled("Redo") == expected[other].redos.is_empty()
    }
  }
}

test "agreeing to date one core doesn't date another" {
  tab = open_tab("/")
  mark(tab, [126])
  tab.click("New core")
  tab.click(css(".sites button", showing: "Thaw Saddle"))
  mark(tab, [200])
  tab.click("Date the ash")
  tab.back()
  if tab.is_visible("Date it anyway") { tab.click("Date it anyway") }
  expect text_of(tab, ".headline h2") == "When did the ash fall?"
}

test "a count that another tab changes during the question isn't handed in" {
  (first, second) = (open_tab("/"), open_tab("/"))
  mark(first, [126])
  first.click("Date the ash")
  mark(second, [303])
  first.click("Date it anyway")
  expect text_of(first, "#tally") == "2 winters marked, back to the summer of 2024"
  expect first.is_visible(not_dated)
}

test "Date it anyway gives a reason only when it does nothing, even for a change it hadn't heard of" {
  tab = open_tab("/")
  mark(tab, [126])
  tab.click("Date the ash")
  is_changed = each(true, false)
  if is_changed { store_count(tab, [126, 303], is_heard: false) }
  tab.click("Date it anyway")
  expect tab.is_visible(not_dated) == is_changed and tab.is_visible(css("#verdict")) != is_changed
}

// The toolbar changes under the finger, and its second press mustn't reach "Count it again".
test "a double tap on Date the ash keeps the count, on a phone" {
  tab = open_phone()
  store_count(tab, first_winters)
  (page, button) = (tab.bounding_box(css(".lab")), tab.bounding_box("Date the ash"))
  for _ in 0..2 {
    Hand.finger.tap(tab, button.x - page.x + 40.0, y: button.y - page.y + 15.0, target: css(".lab"))
    wait(150ms)
  }

  expect saved_marks(tab) == first_winters and not tab.is_visible("Wipe them")
  expect text_of(tab, ".headline h2") == "The ash fell in 2003"
}

test "a count that was wiped by mistake can be brought back" {
  tab = open_tab("/")
  count_carelessly(tab)
  wipe_by(tab, "Count it again")
  tab.click("Bring them back")
  expect text_of(tab, ".sum dd") == "4 | 2 | +2"
}

test "Bring them back is offered for ten seconds" {
  tab = open_tab("/")
  store(tab, [Entry { label: first_label, marks: [126, 303], is_dated: true }])
  wipe_by(tab, "Count it again")
  wait(9s)
  expect tab.is_visible("Bring them back")
  wait(2s)
  expect not tab.is_visible("Bring them back")
  expect text_of(tab, "#tally") == "No winters marked yet"
}

test "bringing back a wiped count doesn't wipe the new one unasked" {
  tab = open_tab("/")
  count_carelessly(tab)
  wipe_by(tab, "Count it again")
  mark(tab, [126, 303])
  tab.click("Bring them back")
  expect saved_marks(tab) == [126, 303]
  (answer, kept, sum) = each(("Keep them", 2, ""), ("Replace them", 25, "4 | 2 | +2"))
  tab.click(answer)
  expect saved_marks(tab).size == kept and text_of(tab, ".sum dd") == sum
  expect not tab.is_visible(not_replaced)
}

test "Bring them back, pressed while Clear's question is open, follows its answer" {
  tab = open_tab("/")
  count_carelessly(tab)
  wipe_by(tab, "Count it again")
  mark(tab, [126])
  tab.click("Clear")
  tab.click("Bring them back")
  is_wiped = each(true, false)
  tab.click(if is_wiped { "Wipe them" } else { "Keep them" })
  was_asked = tab.is_visible("Replace them")
  if was_asked { tab.click("Replace them") }
  expect text_of(tab, ".sum dd") == "4 | 2 | +2" and was_asked != is_wiped
}

const old_count = Entry { label: first_label, marks: [120, 303, 430], is_dated: true }

fn bring_back_while_asked_about_dating() -> BrowserTab {
  tab = open_tab("/")
  mark(tab, old_count.marks)
  for button in ["Date the ash", "Date it anyway"] { tab.click(button) }
  wipe_by(tab, "Count it again")
  mark(tab, [120])
  for button in ["Date the ash", "Bring them back"] { tab.click(button) }
  tab
}

test "Replace them replaces a count that was dated while Bring them back waited" {
  (answer, kept) = each(("Replace them", 3), ("Keep them", 1))
  tab = bring_back_while_asked_about_dating()
  tab.click("Date it anyway")
  wait(1s)
  tab.click(answer)
  expect not tab.is_visible(css(".toast"))
  tab.reload()
  expect saved_marks(tab) == old_count.marks[..kept] and tab.is_visible(css("#verdict"))
}

test "another tab's mark still stops a Replace them that had to wait its turn" {
  tab = bring_back_while_asked_about_dating()
  tab.click("Keep counting")
  mark(open_tab("/"), [576])
  tab.click("Replace them")
  expect tab.is_visible(not_replaced)
  expect saved_marks(tab) == [120, 576] and not tab.is_visible(css("#verdict"))
}

test "a flag that's let go behind a question doesn't spoil its answer" {
  tab = open_tab("/")
  count_carelessly(tab)
  wipe_by(tab, "Count it again")
  mark(tab, [126])
  Hand.mouse.pull(tab, [x_of(126), x_of(200)], y: on_a_flag)
  tab.press_in("Bring them back", "enter")
  Hand.mouse.lift(tab)
  tab.click("Replace them")
  expect text_of(tab, ".sum dd") == "4 | 2 | +2" and not tab.is_visible(not_replaced)
}

// What someone can ask for, and the question that it leads to.
table Wish   | button: Str       | question: Str | yes: Str         | no: Str {
  date       | "Date the ash"    | "Date"        | "Date it anyway" | "Keep counting"
  clear      | "Clear"           | "Wipe"        | "Wipe them"      | "Keep them"
  recount    | "Count it again"  | "Wipe"        | "Wipe them"      | "Keep them"
  bring_back | "Bring them back" | "Replace"     | "Replace them"   | "Keep them"
}

const oldest_notice = css(".toast:last-of-type button", showing: "Bring them back")

// Each wish is pressed before any is answered, and they should go as if they'd come one at a time.
test "with one tab, every answer does what its question says, however the questions overlap" {
  set_time_limit(240s)
  first = each(Wish.all)
  wishes = [first, :bring_back, :bring_back]
  tab = open_tab("/")
  for answers in 0..8 {
    var wiped = List<Entry>()
    for turn, wish in wishes {
      if wish != :bring_back { continue }
      wiped.push(Entry { label: first_label, marks: [200 + turn], is_dated: true })
      store(tab, wiped[wiped.size - 1..])
      wipe_by(tab, "Count it again")
    }

    var count = Entry { label: first_label, marks: [126, 303], is_dated: first == :recount }
    store(tab, [count])
    for wish in wishes {
      tab.click(if wish == :bring_back { oldest_notice } else { wish.button })
    }

    for turn, wish in wishes {
      granted = match wish {
        :date => Entry { ..count, is_dated: true }
        :clear | :recount => Entry { label: first_label }
        :bring_back => wiped.remove(0)
      }

      if count.is_blank() {
        count = granted
        continue
      }

      expect tab.name_of(css("dialog")).starts_with(wish.question)
        and saved_first_count(tab) == count
      is_yes = (answers >> turn) & 1 == 1
      wait(1s)
      tab.click(if is_yes { wish.yes } else { wish.no })
      if is_yes { count = granted }
    }

    expect saved_first_count(tab) == count and not tab.is_visible(css("dialog"))
    expect not tab.has_text(css("body"), "another tab")
    tab.reload()
  }
}

test "a count on another core comes back at once, unless it has to wait its turn to ask" {
  is_marked_since = each(false, true)
  since = Entry { label: first_label, marks: [576] }
  other = Entry { label: Label { site: :thaw, number: 412 }, marks: [200] }
  tab = open_tab("/")
  store(tab, [other, old_count])
  wipe_by(tab, "Count it again")
  for button in ["Logbook", "Thaw Saddle, core 412", "Date the ash"] { tab.click(button) }
  if is_marked_since { store(tab, [other, since]) }
  tab.click("Bring them back")
  if is_marked_since {
    // Another tab's work is no reason to refuse, if it came before the question did.
    store(tab, [other, Entry { ..since, marks: [576, 686] }])
    tab.click("Date it anyway")
    wait(1s)
    tab.click("Replace them")
  }

  expect saved_first_count(tab) == old_count
}

test "Back declines the open question, and Bring them back still gets its turn" {
  tab = open_tab("/?core=thaw-412")
  store(tab, [old_count])
  for button in ["Logbook", "Halcyon Dome, core 1"] { tab.click(button) }
  wipe_by(tab, "Count it again")
  mark(tab, [120])
  for button in ["Date the ash", "Bring them back"] { tab.click(button) }
  tab.back()
  expect saved_first_count(tab) == Entry { label: first_label, marks: [120] }
  tab.click("Replace them")
  expect saved_first_count(tab) == old_count
}

test "agreeing to replace some marks doesn't replace those that another tab adds meanwhile" {
  tab = open_tab("/")
  count_carelessly(tab)
  wipe_by(tab, "Count it again")
  mark(tab, [126])
  tab.click("Bring them back")
  store_count(tab, [126, 303])
  tab.click("Replace them")
  expect saved_marks(tab) == [126, 303] and tab.is_visible(not_replaced)
}

test "a tab that hasn't yet heard of another's marks doesn't save over them" {
  tab = open_tab("/")
  mark(tab, [126])
  store_count(tab, [126, 303, 431], is_heard: false)
  mark(tab, [576])
  expect saved_marks(tab).starts_with([126, 303, 431])
  tab.press("ctrl+z")
  expect saved_marks(tab) == [126, 303, 431] and drawn_marks(tab, [303, 576]) == [303]
}

test "saved marks that are out of order, repeated or outside the ice are tidied" {
  tab = open_blank_tab()
  untidy = `{"label": {"site": "halcyon", "number": 1}, "marks": [303, 126, 126, -4, 1600]}`
  tab.store(:local, "notebook", "\{\"entries\": [{untidy}]}")
  tab.visit("/")
  expect text_of(tab, "#tally") == "2 winters marked, back to the summer of 2024"
}

test "an entry that can't be read doesn't take the other counts with it" {
  tab = open_blank_tab()
  sound = `{"label": {"site": "halcyon", "number": 1}, "marks": [303]}`
  unknown = `{"label": {"site": "mars", "number": 1}, "marks": [70]}`
  tab.store(:local, "notebook", "\{\"entries\": [{unknown}, {sound}]}")
  tab.visit("/")
  mark(tab, [126])
  expect saved_marks(tab) == [126, 303]
  expect (tab.stored(:local, "notebook.replaced") else "").contains(unknown)
}

test "the person is told if nothing that was saved can be read" {
  tab = open_blank_tab()
  tab.store(:local, "notebook", `{"entries": [`)
  tab.visit("/")
  expect tab.has_text(css(".toast"), "Your saved counts couldn't be read.")
}

test "counting goes on when nothing more can be saved" {
  tab = open_tab("/")
  tab.set_storage_full(true)
  mark(tab, [126, 303])
  expect drawn_marks(tab, [126, 303]) == [126, 303]
}
