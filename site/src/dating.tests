import crc
import random
import ./core { core_of, drill, sample_core }
import ./sites { Label, Site }
import ./wording { signed, verdict }

fn dated(depths: [Int]) -> Dating { date_ash(sample_core(), Marks.at(depths)) }

test "a mark on every winter gives the true age, with no slips" (label: Label) {
  core = drill(label)
  dating = date_ash(core, Marks.at(core.layers.map(layer => layer.midwinter())))
  expect dating.slips.is_empty() and dating.counted_age == Years(core.ash_age)
}

test "each slip has its depth, its year, its cause and the error so far" {
  dating = dated([20, 70, 120, 170, 180, 220, 428])
  expect dating.slips == [
    Slip { depth: 20, year: 2026, cause: :clear_ice, error: 1 },
    Slip { depth: 120, year: 2025, cause: :melt, error: 2 },
    Slip { depth: 180, year: 2025, cause: :doubled, error: 3 },
    Slip { depth: 220, year: 2024, cause: :bubbles, error: 4 },
    Slip { depth: 270, year: 2024, cause: :faint, error: 3 },
    Slip { depth: 370, year: 2023, cause: :crowded, error: 2 },
    Slip { depth: 510, year: 2021, cause: :overlooked, error: 1 },
  ]
  expect (dating.found(), dating.extra(), dating.missed(), dating.error()) == (3, 4, 3, 1)
}

test "marks and winters below the ash don't count" {
  dating = dated([559, 560, 610])
  expect (dating.counted_age, dating.extra(), dating.missed(), dating.error()) == (1, 1, 6, -5)
}

// A winter's mark can be up to 5 mm below its year.
fn end_of(layer: Layer) -> Int { layer.bottom + 5 }

// This is what the chart means to a reader, and it's worked out without any matching.
test "after each year, the running error is the marks so far less the winters so far" (
  label: Label,
  spots: List<u16>,
) {
  core = drill(label)

  // The marks are crowded into the first years, so that the error rises as well as falls.
  marks = Marks.at(spots.map(spot => Int(spot) % core.layers[4].bottom))
  slips = date_ash(core, marks).slips
  for age, layer in core.layers[..core.ash_age] {
    charted = slips.last_where(slip => slip.depth < end_of(layer))?.error else 0
    expect charted == Years(marks.depths.count(mark => mark < end_of(layer)) - (age + 1))
  }
}

test "a missed winter is crowded if its own year is lean, and not if the one above is" {
  expect dated([70, 170, 270, 370]).slips.map(slip => slip.cause) == [:crowded, :overlooked]
}

test "a missed winter is called faint just when it is, squeezed or not" (label: Label) {
  core = drill(label)
  called_faint = date_ash(core, Marks()).slips.map(slip => slip.cause == :faint)
  expect called_faint == core.layers[..core.ash_age].map(layer => layer.is_faint)
}

test "each doubtful mark is half a slip, at its own depth, and adds a half to the margin" {
  marks = Marks.at([70, 120, 170, 180, 220, 290, 370, 510, 600], doubts: [120, 170, 290, 600])
  dating = date_ash(sample_core(), marks)
  expect dating.slips == [
    Slip { depth: 120, year: 2025, cause: :melt, error: 0.5, is_half: true, margin: 0.5 },
    Slip { depth: 170, year: 2025, cause: :doubled, error: 1, is_half: true, margin: 1 },
    Slip { depth: 220, year: 2024, cause: :bubbles, error: 2, margin: 1 },
    Slip { depth: 290, year: 2024, cause: :faint, error: 1.5, is_half: true, margin: 1.5 },
    Slip { depth: 428, year: 2022, cause: :crowded, error: 0.5, margin: 1.5 },
  ]
  expect (dating.counted_age, dating.margin, dating.error()) == (6.5, 1.5, 0.5)
  expect (dating.found(), dating.extra(), dating.missed()) == (4.5, 2, 1.5)
}

test "after each year, the running error and margin follow from the marks so far, with halves" (
  label: Label,
  spots: List<(u16, Bool)>,
) {
  core = drill(label)
  depths = spots.map(spot => Int(spot.0) % core.layers[4].bottom)
  doubts = spots.filter(spot => spot.1).map(spot => Int(spot.0) % core.layers[4].bottom)
  marks = Marks.at(depths, doubts)
  slips = date_ash(core, marks).slips
  for age, layer in core.layers[..core.ash_age] {
    last = slips.last_where(slip => slip.depth < end_of(layer))
    so_far = marks.depths.filter(mark => mark < end_of(layer))
    doubtful = so_far.count(mark => doubts.has(mark))
    expect (last?.error else 0) * 2 == Years(2 * so_far.size - doubtful - 2 * (age + 1))
    expect (last?.margin else 0) * 2 == Years(doubtful)
  }
}

test "doubting any winters, and adding doubtful marks anywhere, is sound" (
  label: Label,
  spots: List<u16>,
) {
  core = drill(label)
  winters = core.layers[..core.ash_age].map(layer => layer.midwinter())
  doubts = spots.map(spot => if spot % 2 == 0 {
    winters[Int(spot) / 2 % winters.size]
  } else {
    Int(spot) % core.ash_depth()
  })

  dating = date_ash(core, Marks.at(winters + doubts, doubts))
  expect dating.standing() == if doubts.is_empty() { :perfect } else { :sound }
  expect dating.error().abs() <= dating.margin
}

test "a forgiven doubt is half missed at its own depth, with its winter's year and cause" {
  // The mark at 304 is in a crowded year and the one at 444 in a plain one, but not their winters.
  marks = Marks.at([70, 170, 304, 370, 444, 510], doubts: [304, 444])
  expect date_ash(sample_core(), marks).slips == [
    Slip { depth: 304, year: 2024, cause: :faint, error: -0.5, is_half: true, margin: 0.5 },
    Slip { depth: 444, year: 2022, cause: :crowded, error: -1, is_half: true, margin: 1 },
  ]
}

test "the last winter forgives a mark above the ash, but none on it, and the next winter none" {
  // The last winter ends at 74, the ash is at 77, and the next winter begins at 79.
  layers = List.filled_by(5, age => Layer { top: 15 * age, bottom: 15 * age + 15 })
  core = core_of(layers + [Layer { top: 75, bottom: 87 }])
  expect date_ash(core, Marks.at([10, 25, 40, 55, 76])).slips.is_empty()
  expect date_ash(core, Marks.at([10, 25, 40, 55, 77])).slips.map(slip => slip.depth) == [70]
  expect date_ash(core, Marks.at([10, 25, 40, 55, 70, 76])).slips.map(slip => slip.cause)
    == [:clear_ice]
}

// Some of a core's winters, some marks within 8 mm of a winter's edge, and some anywhere.
fn rough_count(number: Int) -> (Core, List<Int>, List<Int>) {
  var rng = random.new(number)
  core = drill(Label { site: Site.all[number % Site.all.size], number })
  var depths = List.filled_by(number % 7, _ => rng.below(core.length()))
  for layer in core.layers {
    if rng.chance(0.7) { depths.push(layer.midwinter()) }
    for edge in [layer.cold_top(), layer.bottom] {
      if rng.chance(0.3) { depths.push(edge + rng.between(-8, 8)) }
    }
  }

  doubts = depths.filter(_ => rng.below(4) < number % 3)
  (core, depths, doubts)
}

// This is kept apart from the code's search for near misses, so that one mistake can't change both.
fn could_be_forgiven(core: Core, mark: Int, depths: [Int]) -> Bool {
  year = core.layers[core.age_at(mark)]
  year.summer == :clear
    and not year.is_cold_at(mark)
    and core.layers[..core.ash_age].any(
      winter => winter.cold_top() - 5 <= mark <= winter.bottom - 1 + 5
        and not depths.any(other => winter.is_cold_at(other))
    )
}

// A saved count is dated afresh whenever it's opened. If one of the next three tests fails, its
// verdict has changed, so mend the code and leave these numbers alone.
test "a checksum pins the figures, slips and verdicts of sure counts with no near miss" {
  var checksum: u32 = 0
  for number in 1..=400 {
    var rng = random.new(number)
    core = drill(Label { site: Site.all[number % Site.all.size], number })
    winters = core.layers.map(layer => layer.midwinter()).filter(_ => rng.below(number + 5) > 2)
    strays = List.filled_by(number % 5 * (number % 7), _ => rng.below(core.length()))
    kept = strays.filter(mark => not could_be_forgiven(core, mark, winters + strays))
    dating = date_ash(core, Marks.at(winters + kept))
    var told = verdict(dating)
    for total in [dating.extra(), dating.missed(), dating.error()] { told.add(signed(total)) }
    for slip in dating.slips {
      told.add("{slip.depth} {slip.year} {slip.cause.description} {signed(slip.error)}")
    }

    checksum = crc.crc32(checksum, told)
  }

  expect checksum.hex(8) == "101c0874"
}

test "a checksum pins the count, the margin and the error of any marks" {
  var checksum: u32 = 0
  for number in 1..=400 {
    (core, depths, doubts) = rough_count(number)
    dating = date_ash(core, Marks.at(depths, doubts))
    checksum = crc.crc32(checksum, "{dating.counted_age} {dating.margin} {dating.error()}")
  }

  expect checksum.hex(8) == "07da4411"
}

test "a checksum pins the matches, slips and verdicts of counts with doubts but no near miss" {
  var checksum: u32 = 0
  for number in 1..=400 {
    (core, depths, doubts) = rough_count(number)
    kept = depths.filter(mark => not could_be_forgiven(core, mark, depths))
    dating = date_ash(core, Marks.at(kept, doubts))
    var told = verdict(dating)
    for pairing in dating.pairings {
      told.add(" {pairing.depth()} {pairing.winter()?.top else -1}")
    }

    for slip in dating.slips {
      told.add(" {slip.depth} {slip.year} {slip.cause.description} {slip.error} {slip.margin}")
    }

    checksum = crc.crc32(checksum, told)
  }

  expect checksum.hex(8) == "260d457d"
}
