import test_tabs { BrowserTab, css, open_tab }
import ./helpers { count_carelessly, mark, table }

pub data Writing { canvas_id: Text, text: Text, x: F64, y: F64 }

// Keeps the words that are on each canvas now, and paints none of them.
pub data FakeLettering { writings: List<Writing> = [] }

pub FakeLettering is Lettering {
  fn start(edit self, _pen: CanvasRenderingContext2D, canvas_id: Str) {
    @writings.retain(writing => writing.canvas_id != canvas_id)
  }

  fn write(
    edit self,
    _pen: CanvasRenderingContext2D,
    canvas_id: Str,
    text: Str,
    x: F64,
    y: F64,
    _room: F64?,
  ) {
    @writings.push(Writing { canvas_id, text, x, y })
  }
}

// What's written across a canvas at one height, and how far along, as in "2026 at 162".
pub fn FakeLettering.row(self, canvas_id: Str, y: F64) -> List<Text> {
  @writings
    .filter(writing => writing.canvas_id == canvas_id and writing.y == y)
    .map(writing => "{writing.text} at {writing.x.to_fixed(0)}")
}

// Which pixels are dark, along a line through the words on the flag at x.
fn ink_on_flag(tab: BrowserTab, x: F64) -> List<Bool> {
  List.filled_by(36, step => tab.color_at(table, x - 17.5 + F64(step), 21.5).r < 128)
}

test "the real pen writes on each flag, and a year looks the same wherever it is" with test_tabs {
  set_time_limit(120s)
  tab = open_tab("/")
  mark(tab, [303])
  first_year = ink_on_flag(tab, 339.0)
  expect first_year[..18].has(true) and first_year[18..].has(true)
  mark(tab, [126, 200, 250])
  expect ink_on_flag(tab, 162.0) == first_year and ink_on_flag(tab, 339.0) != first_year
}

test "the real pen writes a chart's figure to the left of its line, and level with it"
    with test_tabs {
  set_time_limit(120s)
  tab = open_tab("/")
  count_carelessly(tab)

  // The line for 0 is 114 pixels down, and its figure ends 30 pixels from the left.
  inked_rows = [105.0, 111.0, 116.0, 122.0].filter(y => {
    List.filled_by(8, step => 22.0 + F64(step)).any(x => tab.color_at(css("#chart"), x, y).a > 0)
  })

  expect inked_rows == [111.0, 116.0]
}

test "the chart's −100 isn't cut off by the edge of the canvas" with test_tabs {
  set_time_limit(120s)
  tab = open_tab("/?core=farthest-153")
  entry = `{"label": {"site": "farthest", "number": 153}, "marks": [100], "is_dated": true}`
  tab.store(:local, "notebook", "\{\"entries\": [{entry}]}")

  // The axis runs from +1 down to -110, which puts that figure 133 pixels down.
  inked_columns = [0.5, 6.5].filter(x => {
    List.filled_by(9, step => 129.5 + F64(step)).any(y => tab.color_at(css("#chart"), x, y).a > 0)
  })

  expect inked_columns == [6.5]
}
