import test_tabs { BrowserTab, css, open_tab }
import ./canvas { FakeLettering, Lettering }
import ./helpers { count_carelessly, count_first_core, hex_at, store, whole_x }
import ./notebook { Entry }
import ./sites { Label }

with test_tabs, Lettering = FakeLettering {}

// The figures beside the axis and how far down they are, from the lowest up, as in "+3 at 24".
fn figures() -> List<Text> {
  Lettering.writings
    .filter(writing => writing.canvas_id == "chart" and writing.x < 36.0)
    .map(writing => "{writing.text} at {writing.y.to_fixed(0)}")
}

// The core is 5914 mm long, and 98 winters lie above its ash.
fn open_long_count(marks: List<Int>) -> BrowserTab {
  tab = open_tab("/?core=farthest-2027")
  entry = Entry { label: Label { site: :farthest, number: 2027 }, marks, is_dated: true }
  store(tab, [entry])
  tab
}

test "each error on the axis is level with its line, and too old is at the top" {
  tab = open_tab("/")
  count_carelessly(tab)
  expect figures() == ["−1 at 144", "0 at 114", "+1 at 84", "+2 at 54", "+3 at 24"]

  // The lines are one pixel thick, and a reading on a pixel's very edge may round to its neighbor.
  expect [144.5, 114.5, 84.5, 54.5, 24.5].map(y => hex_at(tab, css("#chart"), 1230.0, y))
    == [colors.rule, colors.muted, colors.rule, colors.rule, colors.rule]
  expect Lettering.row("chart", 12.0) == ["↑ years too old at 36", "Ash at 1211"]
  expect Lettering.row("chart", 156.0) == ["↓ years too young at 36"]
}

test "a perfect count's axis has a year each way" {
  count_first_core(open_tab("/"))
  expect figures() == ["−1 at 144", "0 at 84", "+1 at 24"]
}

test "a large error has round figures" {
  // The axis runs from +1 down to -97.
  _ = open_long_count([95])
  expect figures() == ["−80 at 123", "−60 at 99", "−40 at 74", "−20 at 50", "0 at 25"]
}

test "an error of several centuries still has a scale" {
  set_time_limit(120s)
  _ = open_long_count(List.filled_by(900, depth => depth))

  // Seven of the marks match winters, so the axis runs from +893 down to -1.
  expect figures() == ["0 at 144", "+200 at 117", "+400 at 90", "+600 at 63", "+800 at 36"]
}

test "the depths run under the chart, and thin out on a phone" {
  tab = open_long_count([95])
  expect Lettering.row("chart", 186.0)[..3] == ["0.00 m at 36", "0.50 m at 138", "1.00 m at 240"]
  expect Lettering.row("chart", 186.0).last() == "5.50 m at 1159"
  tab.resize(390, 800)
  expect Lettering.row("chart", 186.0) == ["0.00 m at 36", "2.00 m at 144", "4.00 m at 251"]
}

// Those of the heights at which the chart is shaded as the margin is, which is faint and yellow.
fn shaded_at(tab: BrowserTab, depth: Int, heights: [F64]) -> List<F64> {
  heights.filter(y => {
    color = tab.color_at(css("#chart"), whole_x(depth), y + 0.5)
    color.a >= 48 and color.g > 160 and color.r > color.g > color.b
  })
}

test "the margin so far is shaded on both sides of zero, from each doubtful mark to the ash" {
  set_time_limit(120s)
  tab = open_tab("/")
  count_first_core(tab, doubting: [641, 686])

  // +1 is 24 pixels down, +½ is at 54, −½ is at 114 and −1 is at 144.
  heights = [22.0, 26.0, 51.0, 57.0, 112.0, 116.0, 142.0, 146.0]
  expect shaded_at(tab, 638, heights[4..]) == [] and shaded_at(tab, 1600, heights) == []
  expect shaded_at(tab, 644, heights[4..]) == [112.0]
  expect shaded_at(tab, 663, heights) == [57.0, 112.0]
  expect shaded_at(tab, 689, heights[4..]) == [112.0, 116.0, 142.0]
  expect shaded_at(tab, 1590, heights) == heights[1..7]
  expect Lettering.row("chart", 156.0).has("Margin: ± 1 at 1203")
  expect tab.name_of(css("#chart")).ends_with("to 0 at the ash, where the margin is ± 1")
}

test "the axis has room for the whole margin, and for an error that ends in a half" {
  count_first_core(open_tab("/"), adding: [641], doubting: [126, 1045, 1114])

  // The error peaks at +1½, and the margin is ± 1½.
  expect figures() == ["−2 at 144", "−1 at 114", "0 at 84", "+1 at 54", "+2 at 24"]
}

test "a half slip is a ring in the chart, and a whole one is a dot" {
  tab = open_tab("/")
  count_first_core(tab, skipping: [1498], doubting: [1045, 1114])
  at = [(1045, 0.0, 54.0), (1045, 4.0, 54.0), (1498, 0.0, 84.0)]
  expect at.map(((depth, aside, y)) => hex_at(tab, css("#chart"), whole_x(depth) + aside, y))
    == [colors.night, colors.extra, colors.missed]
}
