// Whether the page and its tables fit the window, at every width.
import test_tabs { BrowserTab, css, open_tab }
import ./core { drill }
import ./helpers { count_carelessly, first_core, open_phone, store }
import ./notebook { Entry }
import ./sites { Label }

with test_tabs

test "nothing is cut off, on a phone or on a desktop" {
  tab = open_tab("/")
  tab.resize(each(360, 1280), 800)
  expect not tab.overflows_horizontally(css("html"))
  count_carelessly(tab)
  tab.click("Logbook")
  expect not tab.overflows_horizontally(css("html, :has(> table)"))
}

test "a computer has the same buttons in a window of any width" {
  set_time_limit(120s)
  tab = open_tab("/")
  if each(false, true) { count_carelessly(tab) }
  buttons = css(":is(.masthead, .toolbar) button")
  when_wide = tab.texts(buttons)
  for width in 320..1280 by 120 {
    tab.resize(width, 800)
    expect tab.texts(buttons) == when_wide and not tab.overflows_horizontally(css("html"))
  }
}

// These have the narrowest and the widest window of each layout.
const widths = [320, 390, 600, 719, 720, 768, 800, 1099, 1100, 1133, 1170, 1920]

fn widths_that_cut_something_off(tab: BrowserTab) -> List<Int> {
  var cutting = List<Int>()
  for width in widths {
    tab.resize(width, 800)
    if tab.overflows_horizontally(css("html, :has(> table), td, th button, th span")) {
      cutting.push(width)
    }
  }

  cutting
}

test "no table is cut off at any width, with the longest words or the largest figures in it" {
  set_time_limit(240s)
  tab = if each(true, false) { open_phone() } else { open_tab("/") }
  counts: List<List<Int>> = [[126, 303, 935], List.filled_by(1595, depth => depth)]
  for marks in counts {
    store(tab, [Entry { label: first_core.label, marks, doubts: [935], is_dated: true }])
    expect widths_that_cut_something_off(tab) == []

    // Sorting by several columns adds a number to each of their headings.
    tab.key_down("shift")
    for heading in ["Error so far", "Error so far", "True year", "Depth"] {
      tab.click(css("th button", showing: heading))
    }

    tab.key_up("shift")
    expect widths_that_cut_something_off(tab) == []
    tab.click("Logbook")
    expect widths_that_cut_something_off(tab) == []
    tab.reload()
  }
}

test "on a phone, each slip takes two lines, with nothing cut off" {
  set_time_limit(120s)
  tab = open_phone("/?core=farthest-77")
  tab.resize(each(320, 390, 700), 800)
  core = drill(Label { site: :farthest, number: 77 })
  marks = core.layers[..core.ash_age].map(layer => layer.midwinter())
  count = Entry { label: core.label, marks, doubts: marks[..16], is_dated: true }
  store(tab, [count])
  expect tab.has_text(css("#slips"), "Half missed: a winter squeezed against another")
  rows = tab.bounding_boxes(css("#slips tbody tr:has(button)"))
  expect rows.size == 16 and rows.all(row => row.height < 60.0)
  expect not tab.overflows_horizontally(css("html, #slips, #slips td"))
}

test "on a tablet, the error so far shows with no sideways scrolling" {
  tab = open_phone()
  tab.resize(each(1133, 1100, 720), 744)
  count = Entry { label: first_core.label, marks: [126, 303, 935], doubts: [935], is_dated: true }
  store(tab, [count])
  expect tab.texts(css("#slips tbody tr:has(button)"))
    .has("0.94 m 2019 Half missed: a winter squeezed against another −5½")
  expect not tab.overflows_horizontally(css("html, #slips, #slips td"))
}
