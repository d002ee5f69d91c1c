import test_tabs { BrowserTab, css, open_blank_tab, open_tab, wait }
import ./helpers {
  Hand, count_carelessly, drawn_marks, first_core, first_winters, mark, on_a_flag, open_phone,
  saved_doubts, saved_entries, saved_first_count, saved_marks, store, store_count, text_of, wipe_by,
  x_of,
}

with test_tabs

const question = css("dialog")
const not_dated = "The count was changed in another tab, so it wasn't dated here."
const not_wiped = "The count was changed in another tab, so nothing was wiped."
const not_replaced = "The count was changed in another tab, so nothing was replaced."

// What someone can ask for, and the question that it leads to.
table Wish    | button: Str       | question: Str | yes: Str         | no: Str {
  date        | "Date the ash"    | "Date"        | "Date it anyway" | "Keep counting"
  clear       | "Clear"           | "Wipe"        | "Wipe them"      | "Keep them"
  count_again | "Count it again"  | "Wipe"        | "Wipe them"      | "Keep them"
  bring_back  | "Bring them back" | "Replace"     | "Replace them"   | "Keep them"
}

const wipers = [Wish.clear, Wish.count_again]

// A count that the button can be pressed on.
fn Wish.count(self) -> Entry {
  Entry { label: first_core.label, marks: [126, 303], is_dated: self == :count_again }
}

// Dating the ash.

test "a count that stops short is only dated if the person insists" {
  tab = open_tab("/")
  mark(tab, [126, 303])
  tab.click("Date the ash")
  expect tab.has_text(question, "Your marks stop 1.29 m above it.")
  tab.click("Keep counting")
  expect text_of(tab, ".headline h2") == "When did the ash fall?"
  tab.click("Date the ash")
  tab.click("Date it anyway")
  expect text_of(tab, ".sum dd") == "0 | 21 | −21"
}

test "marks that stop 100 mm above the ash are dated at once, and 101 mm is asked about" {
  tab = open_tab("/")
  store_count(tab, [126, 1494])
  tab.click("Date the ash")
  expect tab.name_of(question) == "Date the ash already?"
  expect tab.has_text(question, "Your marks stop 0.10 m above it.")
  tab.click("Keep counting")
  store_count(tab, [126, 1495])
  tab.click("Date the ash")
  expect not tab.is_visible(question)
  expect text_of(tab, "#verdict")
    == "You said 2024, which makes it 21 years too young. You found 2 of the 23 winters."
}

test "agreeing to date one core doesn't date another" {
  tab = open_tab("/")
  mark(tab, [126])
  tab.click("New core")
  tab.click(css(".sites button", showing: "Thaw Saddle"))
  mark(tab, [200])
  tab.click("Date the ash")
  tab.back()
  if tab.is_visible("Date it anyway") { tab.click("Date it anyway") }
  expect text_of(tab, ".headline h2") == "When did the ash fall?"
}

test "a count that another tab changes during the question isn't handed in" {
  (first, second) = (open_tab("/"), open_tab("/"))
  mark(first, [126])
  first.click("Date the ash")
  mark(second, [303])
  first.click("Date it anyway")
  expect text_of(first, "#tally") == "2 winters marked, back to the summer of 2024"
  expect first.is_visible(not_dated)
}

test "Date it anyway gives a reason only when it does nothing, even for a change it hadn't heard of" {
  tab = open_tab("/")
  mark(tab, [126])
  tab.click("Date the ash")
  is_changed = each(true, false)
  if is_changed { store_count(tab, [126, 303], is_heard: false) }
  tab.click("Date it anyway")
  expect tab.is_visible(not_dated) == is_changed and tab.is_visible(css("#verdict")) != is_changed
}

// The toolbar changes under the finger. The second tap lands on whatever takes the button's place.
test "a double tap on Date the ash keeps the count, on a phone" {
  tab = open_phone()
  store_count(tab, first_winters)
  (page, button) = (tab.bounding_box(css(".lab")), tab.bounding_box("Date the ash"))
  for _ in 0..2 {
    Hand.finger.tap(tab, button.x - page.x + 40.0, y: button.y - page.y + 15.0, target: css(".lab"))
    wait(150ms)
  }

  expect saved_marks(tab) == first_winters and not tab.is_visible("Wipe them")
  expect text_of(tab, ".headline h2") == "The ash fell in 2003"
}

test "a tap on Count it again straight after Date the ash keeps the count too" {
  tab = open_phone()
  store_count(tab, first_winters)
  tab.tap("Date the ash")
  wait(150ms)
  tab.tap("Count it again")
  expect saved_first_count(tab)
    == Entry { label: first_core.label, marks: first_winters, is_dated: true }
  expect tab.name_of(question) == "Wipe 23 marks on Halcyon Dome, core 1?"
}

// Wiping a count, by Clear or Count it again.

test "the question names the core and its marks, and a reload leaves them" {
  wiper = each(wipers)
  tab = open_tab("/")
  store(tab, [wiper.count()])
  tab.click(wiper.button)
  expect tab.texts(question) == ["Wipe 2 marks on Halcyon Dome, core 1? Keep them Wipe them"]
  tab.reload()
  expect saved_entries(tab) == [wiper.count()] and not tab.is_visible(question)
}

test "even one mark is asked about, and saved marks that aren't shown aren't counted" {
  tab = open_tab("/?core=thaw-412")
  store(tab, [Entry { label: Label { site: :thaw, number: 412 }, marks: [200, 200, -4] }])
  tab.click("Clear")
  expect tab.name_of(question) == "Wipe 1 mark on Thaw Saddle, core 412?"
}

type Way = button | escape | enter

fn keep_them(tab: BrowserTab, way: Way) {
  if way == :button { tab.click("Keep them") } else { tab.press(way.name) }
}

test "keeping the marks from Clear leaves Undo and Redo as they were" {
  tab = open_tab("/")
  mark(tab, [126, 303, 431])
  tab.click("Undo")
  for way in Way.all {
    tab.click("Clear")
    expect tab.is_visible(question)
    keep_them(tab, way)
    expect saved_marks(tab) == [126, 303] and not tab.is_visible(question)
  }

  tab.click("Redo")
  expect saved_marks(tab) == [126, 303, 431]
  for _ in 0..2 { tab.click("Undo") }
  expect saved_marks(tab) == [126]
}

test "keeping the marks from Count it again leaves the core dated, with the same report" {
  tab = open_tab("/")
  store(tab, [Wish.count_again.count()])
  before = tab.screen()
  for way in Way.all {
    tab.click("Count it again")
    expect tab.is_visible(question)
    keep_them(tab, way)
    expect tab.screen() == before and saved_entries(tab) == [Wish.count_again.count()]
  }
}

test "Wipe them leaves an undated core with no marks, and one press brings the count back" {
  (wiper, way_back) = each((Wish.clear, "Undo"), (Wish.count_again, "Bring them back"))
  tab = open_tab("/")
  store(tab, [wiper.count()])
  wipe_by(tab, wiper.button)
  expect saved_entries(tab) == [] and text_of(tab, "#tally") == "No winters marked yet"
  tab.click(way_back)
  expect saved_entries(tab) == [wiper.count()]
}

test "doubt comes back with a wiped count" {
  (wiper, way_back) = each((Wish.clear, "Undo"), (Wish.count_again, "Bring them back"))
  count = Entry { ..wiper.count(), doubts: [303] }
  tab = open_tab("/")
  store(tab, [count])
  wipe_by(tab, wiper.button)
  expect saved_entries(tab) == []
  tab.click(way_back)
  expect saved_entries(tab) == [count]
}

test "a mark that another tab adds during the question stops the wipe, and the page says why" {
  (first, second) = (open_tab("/"), open_tab("/"))
  mark(first, [126, 303])
  first.click("Clear")
  mark(second, [431])
  first.click("Wipe them")
  expect drawn_marks(first, [126, 303, 431]) == [126, 303, 431]
  expect first.is_visible(not_wiped) and first.is_disabled("Undo")
}

type Meanwhile = add | remove | move | switch | redate | wipe | mark_another_core

test "only the count that was asked about is wiped, whatever another tab does, heard or not" {
  set_time_limit(120s)
  (wiper, is_heard) = (each(wipers), each(true, false))
  asked = wiper.count()
  other = Entry { label: Label { site: :thaw, number: 412 }, marks: [200] }
  tab = open_tab("/")
  for meanwhile in Meanwhile.all {
    changed: List<Entry> = match meanwhile {
      :add => [Entry { ..asked, marks: [126, 303, 431] }]
      :remove => [Entry { ..asked, marks: [126] }]
      :move => [Entry { ..asked, marks: [126, 304] }]
      :switch => [Entry { ..asked, doubts: [303] }]
      :redate => [Entry { ..asked, is_dated: not asked.is_dated }]
      :wipe => []
      :mark_another_core => [other, asked]
    }

    store(tab, [asked])
    tab.click(wiper.button)
    store(tab, changed, is_heard: is_heard)
    tab.click("Wipe them")
    if meanwhile == :mark_another_core {
      expect saved_entries(tab) == [other] and not tab.is_visible(not_wiped)
    } else {
      expect tab.is_visible(not_wiped) and not tab.is_visible("Bring them back")

      // A wipe that didn't happen leaves no step to undo.
      tab.press("ctrl+z")
      expect saved_entries(tab) == changed
      tab.click("Dismiss")
    }
  }
}

test "an old save opens sure, and another tab's switch is a changed count" {
  first = open_blank_tab()
  entry = `{"label":{"site":"halcyon","number":1},"marks":[126,303],"is_dated":false}`
  first.store(:local, "notebook", "\{\"entries\":[{entry}]}")
  first.visit("/")
  expect text_of(first, "#tally") == "2 winters marked, back to the summer of 2024"
  first.click("Doubt")
  mark(first, [303])
  expect saved_doubts(first) == [303]
  first.click("Clear")
  expect first.name_of(question) == "Wipe 2 marks on Halcyon Dome, core 1?"
  second = open_tab("/")
  second.click("Doubt")
  mark(second, [303])
  first.click("Wipe them")
  expect drawn_marks(first, [126, 303]) == [126, 303] and saved_doubts(first) == []
  expect first.is_visible(not_wiped) and first.is_disabled("Undo")
}

// The page is scrolled so that the answer comes up right under the button that asks.
test "a double click or tap never answers its own question, but a later press does" {
  set_time_limit(120s)
  (wiper, answer) = each(
    (Wish.clear, "Wipe them"),
    (Wish.count_again, "Wipe them"),
    (Wish.count_again, "Keep them"),
  )
  is_by_finger = each(false, true)
  tab = open_phone()
  store(tab, [wiper.count()])
  tab.click(wiper.button)
  above = tab.bounding_box(answer)
  tab.press("escape")
  tab.scroll_by(wiper.button, 0.0, (tab.bounding_box(wiper.button).y - above.y).round())
  below = tab.bounding_box(wiper.button)
  expect above.overlaps(below)
  (x, y) = (max(above.x, below.x) + 5.0, above.y + 15.0)
  wait(1s)
  if is_by_finger {
    for (target, box) in [(wiper.button, below), (answer, above)] {
      Hand.finger.tap(tab, x - box.x, y: y - box.y, target: target)
      wait(300ms)
    }
  } else {
    tab.point_at(wiper.button, x - below.x, y - below.y)
    tab.double_click(wiper.button)
  }

  expect tab.is_visible(question) and saved_entries(tab) == [wiper.count()]
  wait(1s)
  if is_by_finger { tab.tap(answer) } else { tab.click(answer) }
  expect not tab.is_visible(question) and saved_entries(tab).is_empty() == (answer == "Wipe them")
}

test "a double click that ends beside the question leaves it open, and Enter still keeps them" {
  wiper = each(wipers)
  tab = open_tab("/")
  store(tab, [wiper.count()])
  tab.double_click(wiper.button)
  expect tab.is_visible(question)
  tab.press("enter")
  expect saved_entries(tab) == [wiper.count()] and not tab.is_visible(question)
}

// Bringing a wiped count back.

test "a count that was wiped by mistake can be brought back" {
  tab = open_tab("/")
  count_carelessly(tab)
  wipe_by(tab, "Count it again")
  tab.click("Bring them back")
  expect text_of(tab, ".sum dd") == "4 | 2 | +2"
}

test "Bring them back is offered for ten seconds" {
  tab = open_tab("/")
  store(tab, [Entry { label: first_core.label, marks: [126, 303], is_dated: true }])
  wipe_by(tab, "Count it again")
  wait(9s)
  expect tab.is_visible("Bring them back")
  wait(2s)
  expect not tab.is_visible("Bring them back")
  expect text_of(tab, "#tally") == "No winters marked yet"
}

test "bringing back a wiped count doesn't wipe the new one unasked" {
  tab = open_tab("/")
  count_carelessly(tab)
  wipe_by(tab, "Count it again")
  mark(tab, [126, 303])
  tab.click("Bring them back")
  expect saved_marks(tab) == [126, 303]
  (answer, kept, sum) = each(("Keep them", 2, ""), ("Replace them", 25, "4 | 2 | +2"))
  tab.click(answer)
  expect saved_marks(tab).size == kept and text_of(tab, ".sum dd") == sum
  expect not tab.is_visible(not_replaced)
}

test "agreeing to replace some marks doesn't replace those that another tab adds meanwhile" {
  tab = open_tab("/")
  count_carelessly(tab)
  wipe_by(tab, "Count it again")
  mark(tab, [126])
  tab.click("Bring them back")
  store_count(tab, [126, 303])
  tab.click("Replace them")
  expect saved_marks(tab) == [126, 303] and tab.is_visible(not_replaced)
}

// Questions that overlap.

test "Bring them back, pressed while Clear's question is open, follows its answer" {
  tab = open_tab("/")
  count_carelessly(tab)
  wipe_by(tab, "Count it again")
  mark(tab, [126])
  tab.click("Clear")
  tab.click("Bring them back")
  is_wiped = each(true, false)
  tab.click(if is_wiped { "Wipe them" } else { "Keep them" })
  was_asked = tab.is_visible("Replace them")
  if was_asked { tab.click("Replace them") }
  expect text_of(tab, ".sum dd") == "4 | 2 | +2" and was_asked != is_wiped
}

const old_count = Entry { label: first_core.label, marks: [120, 303, 430], is_dated: true }

fn bring_back_while_asked_about_dating() -> BrowserTab {
  tab = open_tab("/")
  mark(tab, old_count.marks)
  for button in ["Date the ash", "Date it anyway"] { tab.click(button) }
  wipe_by(tab, "Count it again")
  mark(tab, [120])
  for button in ["Date the ash", "Bring them back"] { tab.click(button) }
  tab
}

test "Replace them replaces a count that was dated while Bring them back waited" {
  (answer, kept) = each(("Replace them", 3), ("Keep them", 1))
  tab = bring_back_while_asked_about_dating()
  tab.click("Date it anyway")
  wait(1s)
  tab.click(answer)
  expect not tab.is_visible(css(".toast"))
  tab.reload()
  expect saved_marks(tab) == old_count.marks[..kept] and tab.is_visible(css("#verdict"))
}

test "another tab's mark still stops a Replace them that had to wait its turn" {
  tab = bring_back_while_asked_about_dating()
  tab.click("Keep counting")
  mark(open_tab("/"), [576])
  tab.click("Replace them")
  expect tab.is_visible(not_replaced)
  expect saved_marks(tab) == [120, 576] and not tab.is_visible(css("#verdict"))
}

test "a flag that's let go behind a question doesn't spoil its answer" {
  tab = open_tab("/")
  count_carelessly(tab)
  wipe_by(tab, "Count it again")
  mark(tab, [126])
  Hand.mouse.pull(tab, [x_of(126), x_of(200)], y: on_a_flag)
  tab.press_in("Bring them back", "enter")
  Hand.mouse.lift(tab)
  tab.click("Replace them")
  expect text_of(tab, ".sum dd") == "4 | 2 | +2" and not tab.is_visible(not_replaced)
}

const oldest_notice = css(".toast:last-of-type button", showing: "Bring them back")

// Each wish is pressed before any is answered, and they should go as if they'd come one at a time.
test "with one tab, every answer does what its question says, however the questions overlap" {
  set_time_limit(240s)
  first = each(Wish.all)
  wishes = [first, :bring_back, :bring_back]
  tab = open_tab("/")
  for answers in 0..8 {
    var wiped = List<Entry>()
    for turn, wish in wishes {
      if wish != :bring_back { continue }
      wiped.push(Entry { label: first_core.label, marks: [200 + turn], is_dated: true })
      store(tab, wiped[wiped.size - 1..])
      wipe_by(tab, "Count it again")
    }

    var count = first.count()
    store(tab, [count])
    for wish in wishes {
      tab.click(if wish == :bring_back { oldest_notice } else { wish.button })
    }

    for turn, wish in wishes {
      granted = match wish {
        :date => Entry { ..count, is_dated: true }
        :clear | :count_again => Entry { label: first_core.label }
        :bring_back => wiped.remove(0)
      }

      if count.is_blank() {
        count = granted
        continue
      }

      expect tab.name_of(question).starts_with(wish.question) and saved_first_count(tab) == count
      is_yes = (answers >> turn) & 1 == 1
      wait(1s)
      tab.click(if is_yes { wish.yes } else { wish.no })
      if is_yes { count = granted }
    }

    expect saved_first_count(tab) == count and not tab.is_visible(question)
    expect not tab.has_text(css("body"), "another tab")
    tab.reload()
  }
}

test "a count on another core comes back at once, unless it has to wait its turn to ask" {
  is_marked_since = each(false, true)
  since = Entry { label: first_core.label, marks: [576] }
  other = Entry { label: Label { site: :thaw, number: 412 }, marks: [200] }
  tab = open_tab("/")
  store(tab, [other, old_count])
  wipe_by(tab, "Count it again")
  for button in ["Logbook", "Thaw Saddle, core 412", "Date the ash"] { tab.click(button) }
  if is_marked_since { store(tab, [other, since]) }
  tab.click("Bring them back")
  if is_marked_since {
    // Another tab's work is no reason to refuse, if it came before the question did.
    store(tab, [other, Entry { ..since, marks: [576, 686] }])
    tab.click("Date it anyway")
    wait(1s)
    tab.click("Replace them")
  }

  expect saved_first_count(tab) == old_count
}

test "Back declines the open question, and Bring them back still gets its turn" {
  tab = open_tab("/?core=thaw-412")
  store(tab, [old_count])
  for button in ["Logbook", "Halcyon Dome, core 1"] { tab.click(button) }
  wipe_by(tab, "Count it again")
  mark(tab, [120])
  for button in ["Date the ash", "Bring them back"] { tab.click(button) }
  tab.back()
  expect saved_first_count(tab) == Entry { label: first_core.label, marks: [120] }
  tab.click("Replace them")
  expect saved_first_count(tab) == old_count
}
