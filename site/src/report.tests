import json
import test_tabs { css, open_tab, wait }
import ./colors
import ./core { drill }
import ./helpers { count_carelessly, count_first_core, hex_at, open_phone, table, text_of, whole_x }
import ./notebook { Entry, Notebook }
import ./sites { Label }

with test_tabs

const graph = css("#chart")

test "every slip is listed, with its year, its cause and the error so far" {
  tab = open_tab("/")
  count_carelessly(tab)
  expect tab.texts(css("#slips tbody tr:has(button)")) == [
    "0.33 m 2025 Extra: a second mark on one winter +1",
    "0.64 m 2022 Extra: a train of bubbles +2",
    "0.69 m 2022 Missed: a faint winter +1",
    "1.04 m 2017 Extra: a summer melt +2",
    "1.11 m 2016 Extra: a summer melt +3",
    "1.50 m 2008 Missed: a plain winter +2",
  ]
  expect hex_at(tab, css("#overview"), whole_x(641), 10.0) == colors.extra
  expect hex_at(tab, css("#overview"), whole_x(686), 43.0) == colors.missed
}

test "a missed winter that's both faint and squeezed is called faint" {
  core = drill(Label { site: :farthest, number: 77 })
  missed = core.layers[core.age_at(4731)]
  expect missed.is_faint and missed.is_lean
  winters = core.layers[..core.ash_age].map(layer => layer.midwinter())
  count = Entry { label: core.label, marks: winters.filter(depth => depth != 4731) }
  tab = open_tab("/?core=farthest-77")
  tab.store(:local, "notebook", json.encode(Notebook { entries: [count] }))
  expect text_of(tab, "#tally") == "96 winters marked, back to the summer of 1930"
  tab.click("Date the ash")
  expect text_of(tab, "#verdict").ends_with("You found 96 of the 97 winters.")
  expect tab.texts(css("#slips tbody tr:has(button)")) == ["4.73 m 1961 Missed: a faint winter −1"]
}

test "the chart's line is at the running error all the way down to the ash" {
  tab = open_tab("/")
  count_carelessly(tab)

  // The axis runs from +3 at 24 pixels down to -1 at 144.
  for (depth, error) in [(200, 0), (500, 1), (663, 2), (900, 1), (1080, 2), (1300, 3), (1580, 2)] {
    expect hex_at(tab, graph, whole_x(depth), 114.0 - 30.0 * F64(error)) == colors.bright
  }

  expect hex_at(tab, graph, whole_x(1620), 54.0) != colors.bright
  expect hex_at(tab, graph, whole_x(641), 54.0) == colors.extra
  expect hex_at(tab, graph, whole_x(686), 84.0) == colors.missed
  expect tab.name_of(graph).ends_with("to +2 at the ash")
}

test "a missed winter takes the chart below zero" {
  tab = open_tab("/")
  count_first_core(tab, skipping: [686])
  expect hex_at(tab, graph, whole_x(600), 84.0) == colors.bright
  expect hex_at(tab, graph, whole_x(800), 144.0) == colors.bright
}

test "the list, the chart and the buttons each bring a slip under the lens" {
  tab = open_tab("/")
  tab.set_frame_rate(5)
  count_carelessly(tab)
  tab.click("0.69 m")
  wait(1s)
  expect text_of(tab, "#slip-caption") == "3 of 6 · Missed: a faint winter"
  expect tab.name_of(table) == "Ice core, 0.37 m to 1.01 m"
  tab.point_at(graph, whole_x(1450), 100.0)
  tab.pointer_down()
  tab.pointer_up()
  expect text_of(tab, "#slip-caption") == "6 of 6 · Missed: a plain winter"
  tab.click("Next slip")
  expect text_of(tab, "#slip-caption").starts_with("1 of 6")
  tab.click("Previous slip")
  expect text_of(tab, "#slip-caption").starts_with("6 of 6")
}

test "a perfect count has nothing to list" {
  tab = open_tab("/")
  count_first_core(tab)
  expect tab.has_text(css(".part"), "There are none.") and not tab.is_visible("Next slip")
}

test "on a phone, each slip takes two lines, with nothing cut off" {
  set_time_limit(120s)
  tab = open_phone("/?core=farthest-77")
  tab.resize(each(320, 390, 700), 800)
  core = drill(Label { site: :farthest, number: 77 })
  marks = core.layers[16..core.ash_age].map(layer => layer.midwinter())
  count = Entry { label: core.label, marks, is_dated: true }
  tab.store(:local, "notebook", json.encode(Notebook { entries: [count] }))
  expect tab.has_text(css("#slips"), "Missed: a winter squeezed against another")
  rows = tab.bounding_boxes(css("#slips tbody tr:has(button)"))
  expect rows.size == 16 and rows.all(row => row.height < 60.0)
  expect not tab.overflows_horizontally(css("html, #slips, #slips td"))
}
