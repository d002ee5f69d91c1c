// The light table is 390 pixels high, and each kind of label has a row of its own.
import random
import test_tabs { BrowserTab, css, open_tab, wait }
import ./canvas { FakeLettering, Lettering }
import ./helpers {
  Hand, click_at, count_carelessly, count_first_core, hex_at, mark, mark_first_core, on_a_flag,
  saved_marks, store_count, table, whole_x, x_of,
}

with test_tabs, Lettering = FakeLettering {}

const flag_row = 20.0
const extra_row = 61.0
const missed_row = 257.0
const lower_row = 297.0
const answer_row = 319.0
const ruler_row = 378.0

test "the flags count back from 2026 in order of depth, however the marks were made" {
  tab = open_tab("/")
  expect Lettering.row("ice", flag_row) == []
  mark(tab, [431, 126, 303])
  expect Lettering.row("ice", flag_row) == ["2026 at 162", "2025 at 339", "2024 at 467"]
  wait(1s)
  mark(tab, [126])
  expect Lettering.row("ice", flag_row) == ["2026 at 339", "2025 at 467"]
}

test "a flag that's dragged past another swaps years with it on the way" {
  tab = open_tab("/")
  mark(tab, [126, 303])
  Hand.mouse.pull(tab, [x_of(126), x_of(431)], y: on_a_flag)
  expect Lettering.row("ice", flag_row) == ["2026 at 339", "2025 at 467"]
}

test "a mark that's crowded or out of view still uses up its year" {
  tab = open_tab("/")
  mark(tab, [100, 142, 500, 543])
  expect Lettering.row("ice", flag_row) == ["2026 at 136", "2024 at 536", "2023 at 579"]
  tab.scroll_by(table, 0.0, 300.0)
  expect Lettering.row("ice", flag_row).ends_with(["2024 at 236", "2023 at 279"])
}

// The flags are found by what's written on them, as a person finds them.
test "a click or a drag anywhere on a flag takes the mark whose year it shows, however crowded" {
  set_time_limit(120s)
  var rng = random.new(each(0..2))
  tab = open_tab("/")
  tab.click(each("Zoom in", "Zoom out"))
  for _ in 0..12 {
    marks = Marks.at(List.filled_by(40, _ => rng.between(400, 800))).depths
    store_count(tab, marks)
    flags =
      Lettering.writings.filter(writing => writing.canvas_id == "ice" and writing.y == flag_row)
    flag = flags[rng.below(flags.size)]
    year = flag.text.to_int() else panic("a flag has a year")
    Hand.mouse.press(tab, flag.x + F64(rng.between(-20, 20)), y: F64(rng.between(9, 27)))
    if rng.chance(0.5) { Hand.mouse.move(tab, 1200.0, y: flag_row) }
    Hand.mouse.lift(tab)
    kept = saved_marks(tab)
    expect marks.filter(depth => not kept.has(depth)) == [marks[2026 - year]]
    wait(1s)
  }
}

test "the ash's tag has only the person's own year until the count is handed in" {
  tab = open_tab("/")
  tab.scroll_by(table, 0.0, 396.0)
  expect Lettering.row("ice", lower_row) == ["Ash at 1221"]
  mark(tab, [126, 303])
  expect Lettering.row("ice", lower_row) == ["Ash: 2024? at 1221"]
  expect not Lettering.writings.any(writing => writing.text.contains("2003"))
  count_carelessly(tab)
  expect Lettering.row("ice", answer_row) == ["Ash: 2003 at 1197"]
}

test "a dated core has the counted years above the ice, and the true ones below it" {
  count_carelessly(open_tab("/"))
  (counted, actual) = (Lettering.row("ice", flag_row), Lettering.row("ice", lower_row))

  // The doubled mark has no room for its 2024, and puts the count a year out from there on.
  expect counted[..6]
    == ["2026 at 129", "2025 at 259", "2023 at 353", "2022 at 460", "2021 at 508", "2020 at 614"]
  expect actual[..6]
    == ["2026 at 129", "2025 at 259", "2024 at 353", "2023 at 460", "2022 at 541", "2021 at 614"]
  expect counted.last() == "2002 at 1205" and actual.last() == "2005 at 1192"

  // The second melt is too near the first for a tag of its own.
  expect Lettering.row("ice", extra_row) == ["extra at 279", "extra at 508", "extra at 806"]
  expect Lettering.row("ice", missed_row) == ["missed at 541", "missed at 1139"]
}

test "the ruler's figures follow the lens" {
  tab = open_tab("/")
  expect Lettering.row("ice", ruler_row)[..3] == ["0.00 m at 36", "0.10 m at 136", "0.20 m at 236"]

  // That leaves 284 mm at the left edge.
  tab.click("Zoom in")
  expect Lettering.row("ice", ruler_row)[..3] == ["0.30 m at 32", "0.35 m at 132", "0.40 m at 232"]
}

test "a doubtful flag reads ?, and each sure one is 2026 less the count above it" {
  tab = open_tab("/")
  mark_first_core(tab, doubting: [641, 686])
  expect Lettering.row("ice", flag_row)[3..7]
    == ["2023 at 612", "? at 677", "? at 722", "2021 at 821"]
  mark_first_core(tab, doubting: [1045])
  expect Lettering.row("ice", flag_row)[8..12]
    == ["2018 at 1042", "? at 1081", "2016½ at 1116", "2015½ at 1184"]
  expect Lettering.row("ice", lower_row) == ["Ash: 2002½? at 1610"]
}

// How many of 13 pixels, down a line across the ice at x, have this color.
fn share_of(tab: BrowserTab, color: Str, x: F64) -> Int {
  List.filled_by(13, step => 120.5 + F64(step)).count(y => hex_at(tab, table, x, y) == color)
}

test "a doubtful mark is dashed, even as it's dragged, and a sure one is solid" {
  tab = open_tab("/")
  store_count(tab, [126, 303], doubts: [126])
  expect [126, 303].map(depth => share_of(tab, colors.mark, x_of(depth))) == [7, 13]
  Hand.mouse.pull(tab, [x_of(126), x_of(431)], y: flag_row)
  expect [126, 303, 431].map(depth => share_of(tab, colors.mark, x_of(depth))) == [0, 13, 7]
  expect Lettering.row("ice", flag_row) == ["2026 at 339", "? at 467"]
}

test "a flag is taken anywhere on its own width, even where another mark is nearer" {
  // The flag at 1080 reads 2016½, and begins at 1055. The one at 1045 reads ?, and ends at 1054.
  (pressed, taken) = each((1053, 1045), (1056, 1080), (1104, 1080), (1026, 1006))
  tab = open_tab("/")
  mark_first_core(tab, doubting: [1045])
  before = saved_marks(tab).sorted()
  click_at(tab, x_of(pressed), y: flag_row)
  expect saved_marks(tab) == before.filter(depth => depth != taken)
}

test "a half slip has a dashed mark, a hollow tag and a short tick, unlike a whole one" {
  tab = open_tab("/")
  count_first_core(tab, adding: [1045], skipping: [1498], doubting: [641, 686])
  expect Lettering.row("ice", extra_row) == ["½ extra at 508", "extra at 806"]
  expect Lettering.row("ice", missed_row) == ["½ missed at 541", "missed at 1139"]
  expect [641, 1045].map(depth => hex_at(tab, table, whole_x(depth) + 9.0, extra_row))
    == [colors.night, colors.extra]
  expect [641, 1045].map(depth => share_of(tab, colors.extra, whole_x(depth))) == [7, 13]
  expect share_of(tab, colors.missed, whole_x(686)) == 7
  expect [8.5, 12.5].map(y => hex_at(tab, css("#overview"), whole_x(641), y) == colors.extra)
    == [true, false]
}
