// The bubbles and the grains of ash in a core.
import random { Rng }
import ./core { Layer }
import ./ice { Ice }

// The radius is in millimeters.
pub data Speck { depth: F64, across: F64, radius: F64, is_in_train: Bool = false }

pub fn bubbles(ice: Ice) -> List<Speck> {
  var rng = random.stream(ice.core.label.number, 100)
  var specks = List<Speck>()
  for layer in ice.core.layers {
    thickness = F64(layer.thickness())
    for _ in 0..2 + layer.thickness() / 9 {
      specks.push(
        speck(ice, F64(layer.top) + thickness * (0.1 + 0.8 * rng.float()), layer, edit rng)
      )
    }

    if layer.summer != :bubbles { continue }
    for _ in 0..110 + layer.thickness() {
      bubble = speck(ice, in_summer(layer, 0.16, edit rng), layer, edit rng)
      specks.push(Speck { ..bubble, is_in_train: true })
    }
  }

  specks
}

pub fn ash(ice: Ice) -> List<Speck> {
  var rng = random.stream(ice.core.label.number, 101)
  layer = ice.core.layers[ice.core.ash_age]
  List.filled_by(1400, _ => speck(ice, in_summer(layer, 0.2, edit rng), layer, edit rng))
}

// A depth near midsummer. `spread` is the farthest that it may be, as a part of the year.
fn in_summer(layer: Layer, spread: F64, edit rng: Rng) -> F64 {
  F64(layer.midsummer()) + F64(layer.thickness()) * spread * (rng.float() - rng.float())
}

// Specks follow the bend of the layers, and are squeezed smaller along with them.
fn speck(ice: Ice, depth: F64, layer: Layer, edit rng: Rng) -> Speck {
  across = 1.96 * rng.float() - 0.98
  radius = (0.5 + F64(layer.thickness()) / 110.0) * (0.5 + rng.float() * rng.float() * 1.2)
  Speck { depth: depth + ice.bend(depth, across), across, radius }
}
