import test_tabs { BoundingBox, BrowserTab, css, open_tab, wait }
import ./helpers { Hand, count_first_core, first_core, mark_first_core, open_phone, store, text_of }
import ./notebook { Entry }
import ./sites { Label }

with test_tabs

test "the tally gives the count, its margin and the range of years" {
  tab = open_tab("/")
  mark_first_core(tab, doubting: [641, 686])
  expect text_of(tab, "#tally") == "23 ± 1 winters marked, back to 2002 to 2004"
  mark_first_core(tab, doubting: [1045])
  expect text_of(tab, "#tally") == "23½ ± ½ winters marked, back to 2002 to 2003"
  mark_first_core(tab, skipping: [1498], doubting: [1045, 1114])
  expect text_of(tab, "#tally") == "23 ± 1 winters marked, back to 2002 to 2004"
  mark_first_core(tab, adding: [641, 1045], doubting: [1114])
  expect text_of(tab, "#tally") == "25½ ± ½ winters marked, back to 2000 to 2001"
}

test "the tally of a count in the thousands goes back past the year 0" {
  set_time_limit(120s)
  tab = open_tab("/?core=thaw-412")
  label = Label { site: :thaw, number: 412 }
  store(tab, [Entry { label, marks: List.filled_by(2028, depth => depth) }])
  expect text_of(tab, "#tally") == "2,028 winters marked, back to the summer of -2"
}

test "Doubt is beside Undo, and both are on a phone's first screen" {
  tab = open_phone()
  (doubt, undo) = (tab.bounding_box("Doubt"), tab.bounding_box("Undo"))
  expect doubt.y == undo.y and doubt.x < undo.x and doubt.y + doubt.height <= 800.0
}

test "taps on one spot go through all 22 slips and round again" {
  set_time_limit(120s)
  tab = open_phone()
  tab.resize(each(768, 320, 720, 820, 844), 1024)
  store(tab, [Entry { label: first_core.label, marks: [126, 303, 330, 431, 641], is_dated: true }])
  expect text_of(tab, "#slip-caption") == "22 slips to look at"
  button = tab.bounding_box("Next slip")
  for taps in 0..23 {
    page = tab.bounding_box(css(".lab"))
    Hand.finger.tap(
      tab,
      button.x + button.width / 2.0,
      y: button.y + 15.0 - page.y,
      target: css(".lab"),
    )
    expect text_of(tab, "#slip-caption").starts_with("{taps % 22 + 1} of 22 · ")
  }
}

const slip_buttons = css(`[aria-label="Previous slip"], .toolbar .primary`)

// Where the buttons are on the page at each width, at which the caption has to be whole and clear.
fn slip_buttons_by_width(tab: BrowserTab) -> List<BoundingBox> {
  var places = List<BoundingBox>()
  for width in 320..1250 by 31 {
    tab.resize(width, 1100)
    (buttons, caption) = (tab.bounding_boxes(slip_buttons), tab.bounding_box(css("#slip-caption")))
    expect not buttons.any(button => button.overlaps(caption))
    expect not tab.overflows_horizontally(css("html, .toolbar, #slip-caption"))
    top = tab.bounding_box(css(".lab")).y
    places.append(buttons.map(button => BoundingBox { ..button, y: button.y - top }))
  }

  places
}

test "the slip buttons keep their places at any width, from the shortest caption to the longest" {
  set_time_limit(240s)
  tab = if each(true, false) { open_phone() } else { open_tab("/") }
  tab.set_reduced_motion(true)
  count_first_core(tab, adding: [1045], doubting: [935])
  at_first = slip_buttons_by_width(tab)
  for caption in [
    "1 of 2 · Half missed: a winter squeezed against another",
    "2 of 2 · Extra: a summer melt",
  ] {
    tab.click("Next slip")
    expect text_of(tab, "#slip-caption") == caption and slip_buttons_by_width(tab) == at_first
  }
}

test "the slip buttons keep their places wherever the page is scrolled to" {
  set_time_limit(120s)
  (width, height) = each((320, 568), (844, 390), (1280, 800))
  tab = open_phone()
  tab.resize(width, height)
  count_first_core(tab, adding: [1045], doubting: [935])
  wait(1s)
  for y in [F64(height) - 48.0, 100.0] {
    for button in ["Next slip", "Previous slip"] {
      tab.scroll_by(button, 0.0, (tab.bounding_box(button).y - y).round())
      (places, caption) = (tab.bounding_boxes(slip_buttons), text_of(tab, "#slip-caption"))
      tab.tap(button)
      wait(1s)
      expect text_of(tab, "#slip-caption") != caption and tab.bounding_boxes(slip_buttons) == places
    }
  }
}

test "a slip that's chosen in the list or the chart brings the ice back into view" {
  tab = open_tab("/")
  count_first_core(tab, adding: [1045], doubting: [935])
  tab.resize(1280, 600)
  tab.scroll_by(css("#chart"), 0.0, 500.0)
  expect tab.bounding_box(css("#ice")).y < 0.0
  if each(true, false) { tab.click("1.04 m") } else { tab.click(css("#chart")) }
  expect tab.bounding_box(css("#ice")).y >= 0.0
}
