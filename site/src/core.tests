import crc

test "a label always gives the same core, and the next label another" (site: Site) {
  first = drill(Label { site, number: 7 })
  expect first == drill(Label { site, number: 7 })
  expect first.layers != drill(Label { site, number: 8 }).layers
}

// Everything about a core that a count depends on, in a form that no renaming or new field changes.
fn checksum_with(earlier: u32, core: Core) -> u32 {
  var bytes: List<u8> = [u8(core.layers.size), u8(core.ash_age)]
  for layer in core.layers {
    for depth in [layer.top, layer.midsummer(), layer.cold_top(), layer.midwinter(), layer.bottom] {
      bytes.put_be16(u16(depth))
    }

    for has_trap in [
      layer.summer == :melt,
      layer.summer == :bubbles,
      layer.is_faint,
      layer.is_lean,
    ] {
      bytes.push(if has_trap { 1 } else { 0 })
    }
  }

  bytes.put_be16(u16(core.ash_depth()))
  crc.crc32(earlier, bytes)
}

// A link or a saved count holds only a label. If one of the next two tests fails, the ice has moved
// under people's marks, so mend the code and leave these numbers alone.
test "one core from each site is as it always was" {
  (site, years, ash_age, ash_depth, length, first_bands) = each(
    (Site.halcyon, 27, 24, 1688, 1727, [154, 339, 422, 503, 579, 647]),
    (Site.thaw, 45, 41, 2843, 2908, [93, 225, 367, 445, 528, 613]),
    (Site.windscour, 65, 62, 3812, 3852, [112, 291, 379, 459, 615, 738]),
    (Site.farthest, 101, 98, 5873, 5914, [95, 193, 309, 372, 434, 605]),
  )
  core = drill(Label { site, number: 2027 })
  expect (core.layers.size, core.ash_age) == (years, ash_age)
  expect (core.ash_depth(), core.length()) == (ash_depth, length)
  expect core.bands()[..6] == first_bands
}

test "every layer of all 39,996 cores is as it always was" {
  (site, expected) = each(
    (Site.halcyon, "2a4a7785"),
    (Site.thaw, "d0cb6eef"),
    (Site.windscour, "225da7a4"),
    (Site.farthest, "9eb6dbda"),
  )
  var checksum: u32 = 0
  for number in 1..=9999 {
    checksum = checksum_with(checksum, drill(Label { site, number }))
  }

  expect checksum.hex(8) == expected
}

test "the layers fill the core from the surface down, with no gaps" (label: Label) {
  core = drill(label)
  expect core.layers[0].top == 0
  expect core.layers.sum(layer => layer.thickness()) == core.length()
}

test "deep layers are much thinner than shallow ones" (label: Label) {
  thicknesses = drill(label).layers.map(layer => layer.thickness())
  expect thicknesses[thicknesses.size - 5..].sum() * 2 < thicknesses[..5].sum()
}

test "the ash is buried in the last quarter of the core" (label: Label) {
  core = drill(label)
  expect core.length() * 3 / 4 < core.ash_depth() < core.length()
}

test "the seasons of a year" {
  layer = Layer { top: 100, bottom: 200 }
  expect (layer.midsummer(), layer.midwinter()) == (120, 170)
  expect [139, 140, 199, 200].map(depth => layer.is_cold_at(depth)) == [false, true, true, false]
}

// Its winters are at 70, 170, 270, 370, 428 and 510, the ash is at 560, and one more is at 610.
pub fn sample_core() -> Core {
  layers: List<Layer> = [
    Layer { top: 0, bottom: 100 },
    Layer { top: 100, bottom: 200, summer: :melt },
    Layer { top: 200, bottom: 300, summer: :bubbles, is_faint: true },
    Layer { top: 300, bottom: 400 },
    Layer { top: 400, bottom: 440, is_lean: true },
    Layer { top: 440, bottom: 540 },
    Layer { top: 540, bottom: 640 },
  ]
  core_of(layers)
}

// The ash is in the last of the layers.
pub fn core_of(layers: List<Layer>) -> Core {
  Core { label: Label { site: :halcyon, number: 1 }, layers, ash_age: layers.size - 1 }
}

test "a near miss is in clear summer ice, within 5 mm of the cold part" {
  core = sample_core()
  (age, expected) = each(
    (0, [35, 36, 37, 38, 39]),
    (2, [300, 301, 302, 303, 304]),
    (4, [411, 412, 413, 414, 415, 440, 441, 442, 443, 444]),
  )
  depths = List.filled_by(700, at => at - 10)
  expect depths.filter(depth => core.is_near_miss(depth, core.layers[age])) == expected
}

test "a depth belongs to the layer that starts there" {
  core = sample_core()
  expect [-5, 99, 100, 639, 700].map(depth => core.age_at(depth)) == [0, 0, 1, 6, 6]
}
