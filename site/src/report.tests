import json
import test_tabs { BrowserTab, css, open_tab, wait }
import ./colors
import ./core { drill }
import ./helpers {
  Hand, count_carelessly, count_first_core, first_core, first_winters, hex_at, mark_first_core,
  saved_marks, store, table, text_of, whole_x,
}
import ./notebook { Entry }
import ./sites { Label }

with test_tabs

const graph = css("#chart")

test "every slip is listed, with its year, its cause and the error so far" {
  tab = open_tab("/")
  count_carelessly(tab)
  expect tab.texts(css("#slips tbody tr:has(button)")) == [
    "0.33 m 2025 Extra: a second mark on one winter +1",
    "0.64 m 2022 Extra: a train of bubbles +2",
    "0.69 m 2022 Missed: a faint winter +1",
    "1.04 m 2017 Extra: a summer melt +2",
    "1.11 m 2016 Extra: a summer melt +3",
    "1.50 m 2008 Missed: a plain winter +2",
  ]
  expect text_of(tab, "#slips .extra") == "Extra: | Extra: | Extra: | Extra:"
  expect text_of(tab, "#slips .missed") == "Missed: | Missed:"
  expect hex_at(tab, css("#overview"), whole_x(641), 10.0) == colors.extra
  expect hex_at(tab, css("#overview"), whole_x(686), 43.0) == colors.missed
}

test "a missed winter that's both faint and squeezed is called faint" {
  core = drill(Label { site: :farthest, number: 77 })
  missed = core.layers[core.age_at(4731)]
  expect missed.is_faint and missed.is_lean
  winters = core.layers[..core.ash_age].map(layer => layer.midwinter())
  count = Entry { label: core.label, marks: winters.filter(depth => depth != 4731) }
  tab = open_tab("/?core=farthest-77")
  store(tab, [count])
  expect text_of(tab, "#tally") == "96 winters marked, back to the summer of 1930"
  tab.click("Date the ash")
  expect text_of(tab, "#verdict").ends_with("You found 96 of the 97 winters.")
  expect tab.texts(css("#slips tbody tr:has(button)")) == ["4.73 m 1961 Missed: a faint winter −1"]
}

test "the chart's line is at the running error all the way down to the ash" {
  tab = open_tab("/")
  count_carelessly(tab)

  // The axis runs from +3 at 24 pixels down to -1 at 144.
  for (depth, error) in [(200, 0), (500, 1), (663, 2), (900, 1), (1080, 2), (1300, 3), (1580, 2)] {
    expect hex_at(tab, graph, whole_x(depth), 114.0 - 30.0 * F64(error)) == colors.bright
  }

  expect hex_at(tab, graph, whole_x(1620), 54.0) != colors.bright
  expect hex_at(tab, graph, whole_x(641), 54.0) == colors.extra
  expect hex_at(tab, graph, whole_x(686), 84.0) == colors.missed
  expect tab.name_of(graph).ends_with("to +2 at the ash")
}

test "a missed winter takes the chart below zero" {
  tab = open_tab("/")
  count_first_core(tab, skipping: [686])
  expect hex_at(tab, graph, whole_x(600), 84.0) == colors.bright
  expect hex_at(tab, graph, whole_x(800), 144.0) == colors.bright
}

test "the list, the chart and the buttons each bring a slip under the lens" {
  tab = open_tab("/")
  tab.set_frame_rate(5)
  count_carelessly(tab)
  tab.click("0.69 m")
  wait(1s)
  expect text_of(tab, "#slip-caption") == "3 of 6 · Missed: a faint winter"
  expect tab.name_of(table) == "Ice core, 0.37 m to 1.01 m"
  Hand.mouse.tap(tab, whole_x(1450), y: 100.0, target: graph)
  expect text_of(tab, "#slip-caption") == "6 of 6 · Missed: a plain winter"
  tab.click("Next slip")
  expect text_of(tab, "#slip-caption").starts_with("1 of 6")
  tab.click("Previous slip")
  expect text_of(tab, "#slip-caption").starts_with("6 of 6")
}

test "a perfect count has nothing to list" {
  tab = open_tab("/")
  count_first_core(tab)
  expect tab.has_text(css(".part"), "There are none.") and not tab.is_visible("Next slip")
}

test "Previous slip starts from the last one" {
  tab = open_tab("/")
  store(tab, [Entry { label: first_core.label, marks: [126, 303, 330, 431, 641], is_dated: true }])
  tab.click("Previous slip")
  expect text_of(tab, "#slip-caption") == "22 of 22 · Missed: a plain winter"
}

test "the list has page buttons once it has more than 25 slips" {
  strays = each(25, 26)
  tab = open_tab("/")
  count_first_core(tab, adding: List.filled_by(strays, at => at + 1))
  expect tab.count(css("#slips tbody tr:has(button)")) == 25
  expect tab.has_text(css(".part"), "1–25 of {strays}") == (strays == 26)
  expect tab.is_visible("Next page") == (strays == 26)
}

// The sum, the verdict, the list of slips and the logbook's line.
fn account(tab: BrowserTab) -> List<Text> {
  slips = tab.texts(css("#slips tbody tr:has(button)"))
  on_page = [text_of(tab, ".sum dd"), text_of(tab, "#verdict")] + slips
  tab.click("Logbook")
  on_page + tab.texts(css("dialog tbody tr"))
}

test "one missed winter is one slip, which both slip buttons stay on" {
  tab = open_tab("/")
  count_first_core(tab, skipping: [686])
  expect text_of(tab, "#slip-caption") == "1 slip to look at"
  for button in ["Previous slip", "Next slip"] {
    tab.click(button)
    expect text_of(tab, "#slip-caption") == "1 of 1 · Missed: a faint winter"
  }

  expect account(tab) == [
    "0 | 1 | −1",
    "You said 2004, which makes it 1 year too young. You found 22 of the 23 winters.",
    "0.69 m 2022 Missed: a faint winter −1",
    "Halcyon Dome, core 1 22 1 1 year too young",
  ]
}

test "doubting both a false band and a faint winter is sound, and Next slip visits both" {
  tab = open_tab("/")
  count_first_core(tab, doubting: [641, 686])
  for caption in [
    "1 of 2 · Half extra: a train of bubbles",
    "2 of 2 · Half missed: a faint winter",
  ] {
    tab.click("Next slip")
    expect text_of(tab, "#slip-caption") == caption
  }

  expect account(tab) == [
    "½ | ½ | 0",
    "You said 2003 ± 1. Sound. You found 22½ of the 23 winters.",
    "0.64 m 2022 Half extra: a train of bubbles +½",
    "0.69 m 2022 Half missed: a faint winter 0",
    "Halcyon Dome, core 1 24 2 Sound (± 1)",
  ]
}

test "a doubted melt leaves half a year's error, and is sound" {
  tab = open_tab("/")
  count_first_core(tab, doubting: [1045])
  expect account(tab) == [
    "½ | 0 | +½",
    "You said 2002½ ± ½. Sound. You found 23 of the 23 winters.",
    "1.04 m 2017 Half extra: a summer melt +½",
    "Halcyon Dome, core 1 24 1 Sound (± ½)",
  ]
}

test "a sure mark takes its winter from a nearer doubtful one" {
  tab = open_tab("/")
  count_first_core(tab, adding: [330], doubting: [303])
  expect account(tab) == [
    "½ | 0 | +½",
    "You said 2002½ ± ½. Sound. You found 23 of the 23 winters.",
    "0.30 m 2025 Half extra: a second mark on one winter +½",
    "Halcyon Dome, core 1 24 1 Sound (± ½)",
  ]
}

test "of two doubtful marks on a winter, the nearer half finds it" {
  tab = open_tab("/")
  count_first_core(tab, doubting: [303, 330])
  expect account(tab) == [
    "½ | ½ | 0",
    "You said 2003 ± 1. Sound. You found 22½ of the 23 winters.",
    "0.30 m 2025 Half missed: a plain winter −½",
    "0.33 m 2025 Half extra: a second mark on one winter 0",
    "Halcyon Dome, core 1 24 2 Sound (± 1)",
  ]
}

test "two doubted melts that cover a missed winter are within the margin by luck" {
  tab = open_tab("/")
  count_first_core(tab, skipping: [1498], doubting: [1045, 1114])
  expect account(tab) == [
    "1 | 1 | 0",
    "You said 2003 ± 1. Within the margin by luck. You found 22 of the 23 winters.",
    "1.04 m 2017 Half extra: a summer melt +½",
    "1.11 m 2016 Half extra: a summer melt +1",
    "1.50 m 2008 Missed: a plain winter 0",
    "Halcyon Dome, core 1 24 3 Within the margin by luck (± 1)",
  ]
}

test "two sure marks on false bands are outside a margin of a half" {
  tab = open_tab("/")
  count_first_core(tab, adding: [641, 1045], doubting: [1114])
  expect account(tab) == [
    "2½ | 0 | +2½",
    "You said 2000½ ± ½. Outside the margin, and 2½ years too old. You found 23 of the 23 winters.",
    "0.64 m 2022 Extra: a train of bubbles +1",
    "1.04 m 2017 Extra: a summer melt +2",
    "1.11 m 2016 Half extra: a summer melt +2½",
    "Halcyon Dome, core 1 26 3 Outside the margin, and 2½ years too old (± ½)",
  ]
}

const perfect_account: List<Text> = [
  "0 | 0 | 0",
  "You said 2003. You found all 23 winters and nothing fooled you: a perfect count.",
  "Halcyon Dome, core 1 23 0 Perfect",
]

test "a mark 5 mm above or below its winter is forgiven, and is drawn as a match where it was put" {
  (winter, depth) = each((1472, 1455), (1398, 1416))
  tab = open_tab("/")
  mark_first_core(tab, adding: [depth], skipping: [winter])
  expect hex_at(tab, css("#overview"), whole_x(depth), 10.0) == colors.mark
  tab.click("Date the ash")
  expect hex_at(tab, table, whole_x(depth), 100.0) == colors.found
  expect hex_at(tab, table, whole_x(winter), 100.0) != colors.found
  expect hex_at(tab, css("#overview"), whole_x(depth), 10.0) == colors.found
  expect account(tab) == perfect_account
}

test "a mark 6 mm above or below its winter is extra, and the winter is missed" {
  (winter, depth, first, second) = each(
    (1472, 1454, "1.45 m 2009 Extra: clear summer ice +1", "1.47 m 2009 Missed: a plain winter 0"),
    (1398, 1417, "1.40 m 2011 Missed: a plain winter −1", "1.42 m 2010 Extra: clear summer ice 0"),
  )
  tab = open_tab("/")
  count_first_core(tab, adding: [depth], skipping: [winter])
  expect account(tab) == [
    "1 | 1 | 0",
    "You said 2003, but only because your slips canceled out. You found 22 of the 23 winters.",
    first,
    second,
    "Halcyon Dome, core 1 23 2 Right by luck",
  ]
}

test "a forgiven doubt is half missed at its own depth, in its winter's year" {
  tab = open_tab("/")
  count_first_core(tab, skipping: [1398], doubting: [1416])

  // The axis runs from +1 at 24 pixels down to -1 at 144, and the line only drops at the mark.
  expect hex_at(tab, graph, whole_x(1405), 84.0) == colors.bright
  expect hex_at(tab, graph, whole_x(1430), 114.0) == colors.bright
  expect account(tab) == [
    "0 | ½ | −½",
    "You said 2003½ ± ½. Sound. You found 22½ of the 23 winters.",
    "1.42 m 2011 Half missed: a plain winter −½",
    "Halcyon Dome, core 1 23 1 Sound (± ½)",
  ]
}

test "a mark in a summer with bubbles or a melt isn't forgiven" {
  tab = open_tab("/")
  count_first_core(tab, adding: [626, 1056], skipping: [576, 1080])
  expect account(tab) == [
    "2 | 2 | 0",
    "You said 2003, but only because your slips canceled out. You found 21 of the 23 winters.",
    "0.58 m 2023 Missed: a plain winter −1",
    "0.63 m 2022 Extra: a train of bubbles 0",
    "1.06 m 2017 Extra: a summer melt +1",
    "1.08 m 2017 Missed: a faint winter 0",
    "Halcyon Dome, core 1 23 4 Right by luck",
  ]
}

test "a winter with a doubtful mark in its cold part doesn't forgive a sure one beside it" {
  tab = open_tab("/")
  count_first_core(tab, adding: [248], doubting: [303])
  expect account(tab) == [
    "1 | ½ | +½",
    "You said 2002½ ± ½. Within the margin by luck. You found 22½ of the 23 winters.",
    "0.25 m 2025 Extra: clear summer ice +1",
    "0.30 m 2025 Half missed: a plain winter +½",
    "Halcyon Dome, core 1 24 2 Within the margin by luck (± ½)",
  ]
}

test "a count that was dated before forgiveness is forgiven too, and keeps its marks" {
  marks = first_winters.map(depth => if depth == 1472 { 1455 } else { depth })
  notebook = `{"entries": [{"label": {"site": "halcyon", "number": 1}, "marks": MARKS, "doubts": [], "is_dated": true}]}`
  tab = open_tab("/")
  tab.store(:local, "notebook", notebook.replace("MARKS", json.encode(marks)))
  tab.reload()
  expect account(tab) == perfect_account and saved_marks(tab) == marks
}
