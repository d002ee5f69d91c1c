import test_tabs { css, open_tab }
import ./core { drill }
import ./helpers {
  click_at, count_carelessly, first_winters, mark, open_phone, table, tap_at, text_of, x_of,
}
import ./lens { Lens }
import ./sites { Label }

with test_tabs

test "the first count in README.md goes as it says" {
  tab = open_tab("/?core=halcyon-1")
  mark(tab, [130, 300])
  expect text_of(tab, "#tally") == "2 winters marked, back to the summer of 2024"
  tab.click("Date the ash")
  expect tab.name_of(css("dialog")) == "Date the ash already?"
  tab.click("Date it anyway")
  expect text_of(tab, ".headline h2") == "The ash fell in 2003"
  expect text_of(tab, "#verdict")
    == "You said 2024, which makes it 21 years too young. You found 2 of the 23 winters."
}

test "clicking every winter down to the ash is a perfect count" {
  set_time_limit(120s)
  tab = open_tab("/")
  mark(tab, first_winters[..11])
  tab.scroll_by(table, 0.0, 396.0)
  for depth in first_winters[11..] { click_at(tab, x_of(depth) - 396.0) }
  expect text_of(tab, "#tally") == "23 winters marked, back to the summer of 2003"
  tab.click("Date the ash")
  expect text_of(tab, "#verdict")
    == "You said 2003. You found all 23 winters and nothing fooled you: a perfect count."
}

test "tapping every winter on a phone is a perfect count" {
  set_time_limit(240s)
  (label, year, winters) = each(
    (Label { site: :halcyon, number: 1 }, 2003, 23),
    (Label { site: :thaw, number: 412 }, 1979, 47),
  )
  core = drill(label)
  tab = open_phone("/?core={label.code()}")
  var lens = Lens(core.length(), 390.0)
  for layer in core.layers[..core.ash_age] {
    depth = F64(layer.midwinter())
    if depth >= lens.right() {
      tab.scroll_by(table, 0.0, 300.0)
      lens = lens.panned(300.0)
    }

    tap_at(tab, lens.x_of(depth))
  }

  tab.click("Date the ash")
  expect text_of(tab, "#verdict")
    == "You said {year}. You found all {winters} winters and nothing fooled you: a perfect count."
}

test "clicking about at random breaks nothing" {
  set_time_limit(120s)
  tab = open_tab("/")
  mark(tab, [126, 303, 641])
  if each(false, true) { count_carelessly(tab) }
  tab.run_random_steps(30)
}
