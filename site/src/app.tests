import test_tabs { BrowserTab, css, open_tab }
import ./core { drill }
import ./helpers {
  click_at, count_carelessly, first_core, first_winters, mark, open_phone, store, table, tap_at,
  text_of, x_of,
}
import ./lens { Lens }
import ./notebook { Entry }
import ./sites { Label }

with test_tabs

test "clicking every winter down to the ash is a perfect count" {
  set_time_limit(120s)
  tab = open_tab("/")
  mark(tab, first_winters[..11])
  tab.scroll_by(table, 0.0, 396.0)
  for depth in first_winters[11..] { click_at(tab, x_of(depth) - 396.0) }
  expect text_of(tab, "#tally") == "23 winters marked, back to the summer of 2003"
  tab.click("Date the ash")
  expect text_of(tab, "#verdict")
    == "You said 2003. You found all 23 winters and nothing fooled you: a perfect count."
}

test "tapping every winter on a phone is a perfect count" {
  set_time_limit(240s)
  (label, year, winters) = each(
    (Label { site: :halcyon, number: 1 }, 2003, 23),
    (Label { site: :thaw, number: 412 }, 1979, 47),
  )
  core = drill(label)
  tab = open_phone("/?core={label.code()}")
  var lens = Lens(core.length(), 390.0)
  for layer in core.layers[..core.ash_age] {
    depth = F64(layer.midwinter())
    if depth >= lens.right() {
      tab.scroll_by(table, 0.0, 300.0)
      lens = lens.panned(300.0)
    }

    tap_at(tab, lens.x_of(depth))
  }

  tab.click("Date the ash")
  expect text_of(tab, "#verdict")
    == "You said {year}. You found all {winters} winters and nothing fooled you: a perfect count."
}

test "nothing is cut off, on a phone or on a desktop" {
  tab = open_tab("/")
  tab.resize(each(360, 1280), 800)
  expect not tab.overflows_horizontally(css("html"))
  count_carelessly(tab)
  tab.click("Logbook")
  expect not tab.overflows_horizontally(css("html, :has(> table)"))
}

// These have the narrowest and the widest window of each layout.
const widths = [320, 390, 600, 719, 720, 768, 800, 1099, 1100, 1133, 1170, 1920]

fn widths_that_cut_something_off(tab: BrowserTab) -> List<Int> {
  var cutting = List<Int>()
  for width in widths {
    tab.resize(width, 800)
    if tab.overflows_horizontally(css("html, :has(> table), td, th button, th span")) {
      cutting.push(width)
    }
  }

  cutting
}

test "no table is cut off at any width, with the longest words or the largest figures in it" {
  set_time_limit(240s)
  tab = if each(true, false) { open_phone() } else { open_tab("/") }
  counts: List<List<Int>> = [[126, 303, 935], List.filled_by(1595, depth => depth)]
  for marks in counts {
    store(tab, [Entry { label: first_core.label, marks, doubts: [935], is_dated: true }])
    expect widths_that_cut_something_off(tab) == []

    // Sorting by several columns adds a number to each of their headings.
    tab.key_down("shift")
    for heading in ["Error so far", "Error so far", "True year", "Depth"] {
      tab.click(css("th button", showing: heading))
    }

    tab.key_up("shift")
    expect widths_that_cut_something_off(tab) == []
    tab.click("Logbook")
    expect widths_that_cut_something_off(tab) == []
    tab.reload()
  }
}

test "a computer has the same buttons in a window of any width" {
  set_time_limit(120s)
  tab = open_tab("/")
  if each(false, true) { count_carelessly(tab) }
  buttons = css(":is(.masthead, .toolbar) button")
  when_wide = tab.texts(buttons)
  for width in 320..1280 by 120 {
    tab.resize(width, 800)
    expect tab.texts(buttons) == when_wide and not tab.overflows_horizontally(css("html"))
  }
}

test "clicking about at random breaks nothing" {
  set_time_limit(120s)
  tab = open_tab("/")
  mark(tab, [126, 303, 641])
  if each(false, true) { count_carelessly(tab) }
  tab.run_random_steps(30)
}
