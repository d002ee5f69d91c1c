import test_tabs { BoundingBox, BrowserTab, css, open_blank_tab, open_tab, wait }
import ./helpers {
  Hand, click_at, count_first_core, drawn_marks, first_core, mark, mark_first_core, open_phone,
  saved_doubts, saved_entries, saved_marks, store, store_count, text_of, whole_x, wipe_by,
}
import ./notebook { Entry }
import ./sites { Label }

with test_tabs

const question = css("dialog")
const refusal = "The count was changed in another tab, so nothing was wiped."

table Wiper   | button: Str      | is_dated: Bool {
  clear       | "Clear"          | false
  count_again | "Count it again" | true
}

// A count that the button can be pressed on.
fn Wiper.count(self) -> Entry {
  Entry { label: first_core.label, marks: [126, 303], is_dated: @is_dated }
}

test "the question names the core and its marks, and a reload leaves them" {
  wiper = each(Wiper.all)
  tab = open_tab("/")
  store(tab, [wiper.count()])
  tab.click(wiper.button)
  expect tab.texts(question) == ["Wipe 2 marks on Halcyon Dome, core 1? Keep them Wipe them"]
  tab.reload()
  expect saved_entries(tab) == [wiper.count()] and not tab.is_visible(question)
}

test "even one mark is asked about, and saved marks that aren't shown aren't counted" {
  tab = open_tab("/?core=thaw-412")
  store(tab, [Entry { label: Label { site: :thaw, number: 412 }, marks: [200, 200, -4] }])
  tab.click("Clear")
  expect tab.name_of(question) == "Wipe 1 mark on Thaw Saddle, core 412?"
}

type Way = button | escape | enter

fn keep_them(tab: BrowserTab, way: Way) {
  if way == :button { tab.click("Keep them") } else { tab.press(way.name) }
}

test "keeping the marks from Clear leaves Undo and Redo as they were" {
  tab = open_tab("/")
  mark(tab, [126, 303, 431])
  tab.click("Undo")
  for way in Way.all {
    tab.click("Clear")
    expect tab.is_visible(question)
    keep_them(tab, way)
    expect saved_marks(tab) == [126, 303] and not tab.is_visible(question)
  }

  tab.click("Redo")
  expect saved_marks(tab) == [126, 303, 431]
  for _ in 0..2 { tab.click("Undo") }
  expect saved_marks(tab) == [126]
}

test "keeping the marks from Count it again leaves the core dated, with the same report" {
  tab = open_tab("/")
  store(tab, [Wiper.count_again.count()])
  before = tab.screen()
  for way in Way.all {
    tab.click("Count it again")
    expect tab.is_visible(question)
    keep_them(tab, way)
    expect tab.screen() == before and saved_entries(tab) == [Wiper.count_again.count()]
  }
}

test "Wipe them leaves an undated core with no marks, and one press brings the count back" {
  (wiper, way_back) = each((Wiper.clear, "Undo"), (Wiper.count_again, "Bring them back"))
  tab = open_tab("/")
  store(tab, [wiper.count()])
  tab.click(wiper.button)
  tab.click("Wipe them")
  expect saved_entries(tab) == [] and text_of(tab, "#tally") == "No winters marked yet"
  tab.click(way_back)
  expect saved_entries(tab) == [wiper.count()]
}

test "a mark that another tab adds during the question stops the wipe, and the page says why" {
  (first, second) = (open_tab("/"), open_tab("/"))
  mark(first, [126, 303])
  first.click("Clear")
  mark(second, [431])
  first.click("Wipe them")
  expect drawn_marks(first, [126, 303, 431]) == [126, 303, 431]
  expect first.is_visible(refusal) and first.is_disabled("Undo")
}

type Meanwhile = add | remove | move | switch | redate | wipe | mark_another_core

test "only the count that was asked about is wiped, whatever another tab does, heard or not" {
  set_time_limit(120s)
  (wiper, is_heard) = (each(Wiper.all), each(true, false))
  asked = wiper.count()
  other = Entry { label: Label { site: :thaw, number: 412 }, marks: [200] }
  tab = open_tab("/")
  for meanwhile in Meanwhile.all {
    changed: List<Entry> = match meanwhile {
      :add => [Entry { ..asked, marks: [126, 303, 431] }]
      :remove => [Entry { ..asked, marks: [126] }]
      :move => [Entry { ..asked, marks: [126, 304] }]
      :switch => [Entry { ..asked, doubts: [303] }]
      :redate => [Entry { ..asked, is_dated: not asked.is_dated }]
      :wipe => []
      :mark_another_core => [other, asked]
    }

    store(tab, [asked])
    tab.click(wiper.button)
    store(tab, changed, is_heard: is_heard)
    tab.click("Wipe them")
    if meanwhile == :mark_another_core {
      expect saved_entries(tab) == [other] and not tab.is_visible(refusal)
    } else {
      expect tab.is_visible(refusal) and not tab.is_visible("Bring them back")

      // A wipe that didn't happen leaves no step to undo.
      tab.press("ctrl+z")
      expect saved_entries(tab) == changed
      tab.click("Dismiss")
    }
  }
}

// The page is scrolled so that the answer comes up right under the button that asks.
test "a double click or tap never answers its own question, but a later press does" {
  set_time_limit(120s)
  (wiper, answer) = each(
    (Wiper.clear, "Wipe them"),
    (Wiper.count_again, "Wipe them"),
    (Wiper.count_again, "Keep them"),
  )
  is_by_finger = each(false, true)
  tab = open_phone()
  store(tab, [wiper.count()])
  tab.click(wiper.button)
  above = tab.bounding_box(answer)
  tab.press("escape")
  tab.scroll_by(wiper.button, 0.0, (tab.bounding_box(wiper.button).y - above.y).round())
  below = tab.bounding_box(wiper.button)
  expect above.overlaps(below)
  (x, y) = (max(above.x, below.x) + 5.0, above.y + 15.0)
  wait(1s)
  if is_by_finger {
    for (target, box) in [(wiper.button, below), (answer, above)] {
      Hand.finger.tap(tab, x - box.x, y: y - box.y, target: target)
      wait(300ms)
    }
  } else {
    tab.point_at(wiper.button, x - below.x, y - below.y)
    tab.double_click(wiper.button)
  }

  expect tab.is_visible(question) and saved_entries(tab) == [wiper.count()]
  wait(1s)
  if is_by_finger { tab.tap(answer) } else { tab.click(answer) }
  expect not tab.is_visible(question) and saved_entries(tab).is_empty() == (answer == "Wipe them")
}

test "a double click that ends beside the question leaves it open, and Enter still keeps them" {
  wiper = each(Wiper.all)
  tab = open_tab("/")
  store(tab, [wiper.count()])
  tab.double_click(wiper.button)
  expect tab.is_visible(question)
  tab.press("enter")
  expect saved_entries(tab) == [wiper.count()] and not tab.is_visible(question)
}

test "Clear and its Undo work when nothing more can be saved" {
  tab = open_tab("/")
  store_count(tab, [126])
  tab.set_storage_full(true)
  mark(tab, [303])
  tab.click("Clear")
  tab.click("Wipe them")
  expect drawn_marks(tab, [126, 303]) == []
  tab.click("Undo")
  expect drawn_marks(tab, [126, 303]) == [126, 303]
}

test "the tally gives the count, its margin and the range of years" {
  tab = open_tab("/")
  mark_first_core(tab, doubting: [641, 686])
  expect text_of(tab, "#tally") == "23 ± 1 winters marked, back to 2002 to 2004"
  mark_first_core(tab, doubting: [1045])
  expect text_of(tab, "#tally") == "23½ ± ½ winters marked, back to 2002 to 2003"
  mark_first_core(tab, skipping: [1498], doubting: [1045, 1114])
  expect text_of(tab, "#tally") == "23 ± 1 winters marked, back to 2002 to 2004"
  mark_first_core(tab, adding: [641, 1045], doubting: [1114])
  expect text_of(tab, "#tally") == "25½ ± ½ winters marked, back to 2000 to 2001"
}

test "an old save opens sure, and another tab's switch is a changed count" {
  first = open_blank_tab()
  entry = `{"label":{"site":"halcyon","number":1},"marks":[126,303],"is_dated":false}`
  first.store(:local, "notebook", "\{\"entries\":[{entry}]}")
  first.visit("/")
  expect text_of(first, "#tally") == "2 winters marked, back to the summer of 2024"
  first.click("Doubt")
  mark(first, [303])
  expect saved_doubts(first) == [303]
  first.click("Clear")
  expect first.name_of(question) == "Wipe 2 marks on Halcyon Dome, core 1?"
  second = open_tab("/")
  second.click("Doubt")
  mark(second, [303])
  first.click("Wipe them")
  expect drawn_marks(first, [126, 303]) == [126, 303] and saved_doubts(first) == []
  expect first.is_visible(refusal) and first.is_disabled("Undo")
}

test "doubt comes back with a wiped count" {
  (wiper, way_back) = each((Wiper.clear, "Undo"), (Wiper.count_again, "Bring them back"))
  count = Entry { ..wiper.count(), doubts: [303] }
  tab = open_tab("/")
  store(tab, [count])
  tab.click(wiper.button)
  tab.click("Wipe them")
  expect saved_entries(tab) == []
  tab.click(way_back)
  expect saved_entries(tab) == [count]
}

test "a dated count's doubts can't change, and the next count starts with Doubt off" {
  tab = open_tab("/")
  tab.click("Doubt")
  count = Entry { ..Wiper.count_again.count(), doubts: [303] }
  store(tab, [count])
  for depth in [126, 303, 431] {
    click_at(tab, whole_x(depth))
    tab.press("d")
    expect saved_entries(tab) == [count]
  }

  wipe_by(tab, "Count it again")
  expect tab.attribute("Doubt", "aria-pressed") == "false"
}

test "Doubt is beside Undo, and both are on a phone's first screen" {
  tab = open_phone()
  (doubt, undo) = (tab.bounding_box("Doubt"), tab.bounding_box("Undo"))
  expect doubt.y == undo.y and doubt.x < undo.x and doubt.y + doubt.height <= 800.0
}

test "taps on one spot go through all 22 slips and round again" {
  set_time_limit(120s)
  tab = open_phone()
  tab.resize(each(768, 320, 720, 820, 844), 1024)
  store(tab, [Entry { label: first_core.label, marks: [126, 303, 330, 431, 641], is_dated: true }])
  expect text_of(tab, "#slip-caption") == "22 slips to look at"
  button = tab.bounding_box("Next slip")
  for taps in 0..23 {
    page = tab.bounding_box(css(".lab"))
    Hand.finger.tap(
      tab,
      button.x + button.width / 2.0,
      y: button.y + 15.0 - page.y,
      target: css(".lab"),
    )
    expect text_of(tab, "#slip-caption").starts_with("{taps % 22 + 1} of 22 · ")
  }
}

const slip_buttons = css(`[aria-label="Previous slip"], .toolbar .primary`)

// Where the buttons are on the page at each width, at which the caption has to be whole and clear.
fn slip_buttons_by_width(tab: BrowserTab) -> List<BoundingBox> {
  var places = List<BoundingBox>()
  for width in 320..1250 by 31 {
    tab.resize(width, 1100)
    (buttons, caption) = (tab.bounding_boxes(slip_buttons), tab.bounding_box(css("#slip-caption")))
    expect not buttons.any(button => button.overlaps(caption))
    expect not tab.overflows_horizontally(css("html, .toolbar, #slip-caption"))
    top = tab.bounding_box(css(".lab")).y
    places.append(buttons.map(button => BoundingBox { ..button, y: button.y - top }))
  }

  places
}

test "the slip buttons keep their places at any width, from the shortest caption to the longest" {
  set_time_limit(240s)
  tab = if each(true, false) { open_phone() } else { open_tab("/") }
  tab.set_reduced_motion(true)
  count_first_core(tab, adding: [1045], doubting: [935])
  at_first = slip_buttons_by_width(tab)
  for caption in [
    "1 of 2 · Half missed: a winter squeezed against another",
    "2 of 2 · Extra: a summer melt",
  ] {
    tab.click("Next slip")
    expect text_of(tab, "#slip-caption") == caption and slip_buttons_by_width(tab) == at_first
  }
}

test "the slip buttons keep their places wherever the page is scrolled to" {
  set_time_limit(120s)
  (width, height) = each((320, 568), (844, 390), (1280, 800))
  tab = open_phone()
  tab.resize(width, height)
  count_first_core(tab, adding: [1045], doubting: [935])
  wait(1s)
  for y in [F64(height) - 48.0, 100.0] {
    for button in ["Next slip", "Previous slip"] {
      tab.scroll_by(button, 0.0, (tab.bounding_box(button).y - y).round())
      (places, caption) = (tab.bounding_boxes(slip_buttons), text_of(tab, "#slip-caption"))
      tab.tap(button)
      wait(1s)
      expect text_of(tab, "#slip-caption") != caption and tab.bounding_boxes(slip_buttons) == places
    }
  }
}

test "a slip that's chosen in the list or the chart brings the ice back into view" {
  tab = open_tab("/")
  count_first_core(tab, adding: [1045], doubting: [935])
  tab.resize(1280, 600)
  tab.scroll_by(css("#chart"), 0.0, 500.0)
  expect tab.bounding_box(css("#ice")).y < 0.0
  if each(true, false) { tab.click("1.04 m") } else { tab.click(css("#chart")) }
  expect tab.bounding_box(css("#ice")).y >= 0.0
}
