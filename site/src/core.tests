test "a label always gives the same core, and the next label another" (site: Site) {
  first = drill(Label { site, number: 7 })
  expect first == drill(Label { site, number: 7 })
  expect first.layers != drill(Label { site, number: 8 }).layers
}

test "the layers fill the core from the surface down, with no gaps" (label: Label) {
  core = drill(label)
  expect core.layers[0].top == 0
  expect core.layers.sum(layer => layer.thickness()) == core.length()
}

test "deep layers are much thinner than shallow ones" (label: Label) {
  thicknesses = drill(label).layers.map(layer => layer.thickness())
  expect thicknesses[thicknesses.size - 5..].sum() * 2 < thicknesses[..5].sum()
}

test "the ash is buried in the last quarter of the core" (label: Label) {
  core = drill(label)
  expect core.length() * 3 / 4 < core.ash_depth() < core.length()
}

test "the seasons of a year" {
  layer = Layer { top: 100, bottom: 200 }
  expect (layer.midsummer(), layer.midwinter()) == (120, 170)
  expect [139, 140, 199, 200].map(depth => layer.is_cold_at(depth)) == [false, true, true, false]
}

// Its winters are at 70, 170, 270, 370, 428 and 510, the ash is at 560, and one more is at 610.
pub fn sample_core() -> Core {
  layers: List<Layer> = [
    Layer { top: 0, bottom: 100 },
    Layer { top: 100, bottom: 200, summer: :melt },
    Layer { top: 200, bottom: 300, summer: :bubbles, is_faint: true },
    Layer { top: 300, bottom: 400 },
    Layer { top: 400, bottom: 440, is_lean: true },
    Layer { top: 440, bottom: 540 },
    Layer { top: 540, bottom: 640 },
  ]
  Core { label: Label { site: :halcyon, number: 1 }, layers, ash_age: 6 }
}

test "a depth belongs to the layer that starts there" {
  core = sample_core()
  expect [-5, 99, 100, 639, 700].map(depth => core.age_at(depth)) == [0, 0, 1, 6, 6]
}
