import ./core { drill, sample_core }
import ./sites { Label }

fn dated(depths: [Int]) -> Dating { date_ash(sample_core(), Marks.at(depths)) }

test "a mark on every winter gives the true age, with no slips" (label: Label) {
  core = drill(label)
  dating = date_ash(core, Marks.at(core.layers.map(layer => layer.midwinter())))
  expect dating.slips.is_empty() and dating.counted_age == core.ash_age
}

test "each slip has its depth, its year, its cause and the error so far" {
  dating = dated([20, 70, 120, 170, 180, 220, 428])
  expect dating.slips == [
    Slip { depth: 20, year: 2026, cause: :clear_ice, error: 1 },
    Slip { depth: 120, year: 2025, cause: :melt, error: 2 },
    Slip { depth: 180, year: 2025, cause: :doubled, error: 3 },
    Slip { depth: 220, year: 2024, cause: :bubbles, error: 4 },
    Slip { depth: 270, year: 2024, cause: :faint, error: 3 },
    Slip { depth: 370, year: 2023, cause: :crowded, error: 2 },
    Slip { depth: 510, year: 2021, cause: :overlooked, error: 1 },
  ]
  expect (dating.found(), dating.extra(), dating.missed(), dating.error()) == (3, 4, 3, 1)
}

test "marks and winters below the ash don't count" {
  dating = dated([559, 560, 610])
  expect (dating.counted_age, dating.extra(), dating.missed(), dating.error()) == (1, 1, 6, -5)
}

// This is what the chart means to a reader, and it's worked out without any matching.
test "after each year, the running error is the marks so far less the winters so far" (
  label: Label,
  spots: List<u16>,
) {
  core = drill(label)

  // The marks are crowded into the first years, so that the error rises as well as falls.
  marks = Marks.at(spots.map(spot => Int(spot) % core.layers[4].bottom))
  slips = date_ash(core, marks).slips
  for age, layer in core.layers[..core.ash_age] {
    charted = slips.last_where(slip => slip.depth < layer.bottom)?.error else 0
    expect charted == marks.depths.count(mark => mark < layer.bottom) - (age + 1)
  }
}

test "a missed winter is crowded if its own year is lean, and not if the one above is" {
  expect dated([70, 170, 270, 370]).slips.map(slip => slip.cause) == [:crowded, :overlooked]
}

test "a missed winter is called faint just when it is, squeezed or not" (label: Label) {
  core = drill(label)
  called_faint = date_ash(core, Marks()).slips.map(slip => slip.cause == :faint)
  expect called_faint == core.layers[..core.ash_age].map(layer => layer.is_faint)
}
