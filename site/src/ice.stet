// What a core's ice looks like. `across` runs from -1 at one side of the core to 1 at the other.
import math { tau }
import random { Rng }
import extra/perlin { Noise }
import ./core { Core, Layer }

const samples_per_millimeter = 4.0

const wrinkles = Noise { grid_spacing: 1.0, seed: 1, octaves: 2 }
const mottling = Noise { grid_spacing: 1.0, seed: 2, octaves: 3, gain: 0.7 }

// How one year differs from the next. A melt fades out toward `melt_side`, which is -1 or 1.
data Character { winter_strength: F64, winter_spread: F64, false_strength: F64, melt_side: F64 }

// `ages` has the age in years, with its fraction, at each sample down the middle of the core.
pub type Ice { pub readonly core: Core, characters: List<Character>, ages: List<F64> }

pub fn Ice.new(take core: Core) -> Ice {
  var rng = random.new(core.label.number)
  var characters = List<Character>(), ages = List<F64>()
  for age, layer in core.layers {
    characters.push(character_of(layer, edit rng))
    samples = layer.thickness() * samples_per_millimeter.to_int_clamped()
    for sample in 0..samples { ages.push(F64(age) + F64(sample) / F64(samples)) }
  }

  Ice { core, characters, ages }
}

fn character_of(layer: Layer, edit rng: Rng) -> Character {
  Character {
    winter_strength: if layer.is_faint {
      0.19 + 0.04 * rng.float()
    } else {
      0.3 + 0.26 * rng.float()
    },
    winter_spread: 0.15 + 0.04 * rng.float(),
    false_strength: 0.34 + 0.16 * rng.float(),
    melt_side: if rng.chance(0.5) { 1.0 } else { -1.0 },
  }
}

// How much light the ice scatters, from about 0 where it's glassy to 1 where it's white.
pub fn Ice.cloudiness(self, depth: F64, across: F64) -> F64 {
  sample = (depth - @bend(depth, across)) * samples_per_millimeter
  age = @ages[sample.to_int_clamped(0, @ages.size - 1)]
  year = age.floor().to_int_clamped()
  phase = age - F64(year)
  character = @characters[year]

  // The noise is laid out by age, so it's squeezed along with the layers.
  along = age + F64(@core.label.number)
  wrinkle = wrinkles.sample(along * 11.0, across * 0.9)
  mottle = mottling.sample(along * 3.0, across * 2.6)
  false_band = match @core.layers[year].summer {
    :clear => 0.0
    :melt => melt(phase + 0.028 * wrinkles.sample(F64(year), across * 3.0), across, character)
    :bubbles => 0.65 * character.false_strength * bell(phase - 0.2, 0.115)
  }

  winter = bell(phase - 0.7, character.winter_spread)
  bands = character.winter_strength * winter + false_band

  // A winter's texture goes with its strength, so that a dark streak can't hide a faint one.
  murk = (0.05 * mottle + 0.035 * wrinkle) * (1.0 - winter)
  0.16 + murk + bands * (1.0 + 0.8 * bands * (wrinkle + mottle))
}

// How much deeper a band lies here than in the middle of the core. It shrinks as the layers do.
pub fn Ice.bend(self, depth: F64, across: F64) -> F64 {
  reach = 7.0 - 6.0 * depth / F64(@core.length())
  drift = depth / 420.0 + F64(@core.label.number)
  reach * across * (0.7 * drift.sin() + 0.5 * (across * tau / 3.0 + drift * 1.7).sin())
}

// A light meter's reading at each millimeter, averaged across the core.
pub fn Ice.readings(self) -> List<F64> {
  List.filled_by(@core.length(), depth => {
    [-0.6, -0.2, 0.2, 0.6].sum(across => @cloudiness(F64(depth), across)) / 4.0
  })
}

// Refrozen meltwater is glassy, with a sharp white crust beneath it. It never crosses the core.
fn melt(phase: F64, across: F64, character: Character) -> F64 {
  crust = character.false_strength * ease(0.08, 0.13, phase) * bell(phase - 0.17, 0.14)
  glass = 0.06 * ease(0.02, 0.07, phase) * (1.0 - ease(0.08, 0.13, phase))
  (crust - glass) * (1.0 - ease(0.4, 0.9, across * character.melt_side))
}

// A smooth hump, which is 1 in the middle and has died away at twice the spread.
fn bell(distance: F64, spread: F64) -> F64 {
  part = distance / (2.0 * spread)
  height = max(0.0, 1.0 - part * part)
  height * height * height
}

fn ease(from: F64, to: F64, value: F64) -> F64 {
  part = ((value - from) / (to - from)).clamp(0.0, 1.0)
  part * part * (3.0 - 2.0 * part)
}
