// A made-up ice core. Every depth is in millimeters below the surface.
import random { Rng }
import ./magnification { full_pixels_per_millimeter, least_visible_pixels, longest_core }
import ./sites { Label, Percent, Site }

// Every core is drilled in the autumn of this year.
pub const drilling_year = 2026

// The claim on Core holds this to what the lens can show.
const thinnest_layer = 12

// How far outside a winter's cold part a mark can be, and still be forgiven.
const widest_miss = 5

const fewest_layers = 9
const surface_micrometers = 170_000

// The year of whatever lies beneath this many winters.
pub fn year_at(age: Int) -> Int { drilling_year - age }

// Melt and bubbles each leave a false band, which can pass for a winter.
pub type Summer = clear | melt | bubbles

// One year of ice. Its summer is on top, since that came after the winter that began the year.
pub data Layer {
  top: Int,
  bottom: Int,
  summer: Summer = :clear,
  is_faint: Bool = false,
  is_lean: Bool = false,
} where 0 <= top < bottom and bottom - top <= 1000

pub fn Layer.thickness(self) -> Int { @bottom - @top }

pub fn Layer.midsummer(self) -> Int { @top + @thickness() * 2 / 10 }

// Where the cold part of the year begins. It runs from there to the layer's bottom.
pub fn Layer.cold_top(self) -> Int { @top + @thickness() * 4 / 10 }

// The middle of the cloudy band.
pub fn Layer.midwinter(self) -> Int {
  claim @is_cold_at(result)

  @top + @thickness() * 7 / 10
}

pub fn Layer.is_cold_at(self, depth: Int) -> Bool {
  // It's true of just those millimeters that reach into the lower six tenths of the layer.
  claim result == (depth < @bottom and 10 * (@bottom - (depth + 1)) < 6 * (@bottom - @top))

  @cold_top() <= depth < @bottom
}

fn Layer.bands(self) -> List<Int> {
  if @summer == :clear { [@midwinter()] } else { [@midsummer(), @midwinter()] }
}

pub spec fn are_stacked(layers: [Layer]) -> Bool {
  every lower in 0..layers.size {
    every upper in 0..lower { layers[upper].bottom <= layers[lower].top }
  }
}

// The first layer begins at the surface, and each other one where the one above it ends.
spec fn have_no_gaps(layers: [Layer]) -> Bool {
  every age, layer in layers {
    layer.top == if age == 0 { 0 } else { layers[age - 1].bottom }
  }
}

// The ash fell in the summer of the layer at `ash_age`, so that many winters lie above it.
pub type Core {
  pub readonly label: Label,
  pub readonly layers: List<Layer>,
  pub readonly ash_age: Int,
}
  claim 5 <= @ash_age < @layers.size
  claim are_stacked(@layers) and have_no_gaps(@layers)
  claim every layer in @layers { layer.bottom <= longest_core }
  // The core ends before its layers become too thin to see at full magnification.
  claim every layer in @layers {
    layer.thickness() * full_pixels_per_millimeter >= least_visible_pixels
  }

pub fn drill(label: Label) -> Core {
  var rng = random.stream(label.number, Int(label.site))
  var layers = lay_down(label.site, edit rng)
  ash_age = layers.size - rng.between(2, 4)

  // The ash has its summer to itself.
  layers[ash_age].summer = :clear
  Core { label, layers, ash_age }
}

pub fn Core.length(self) -> Int { @layers[@layers.size - 1].bottom }

pub fn Core.ash_depth(self) -> Int {
  claim every age, layer in @layers { (layer.midwinter() < result) == (age < @ash_age) }

  @layers[@ash_age].midsummer()
}

// The middle of every band that can be seen, whether it's a winter or a false one.
pub fn Core.bands(self) -> List<Int> { @layers.flat_map(layer => layer.bands()) }

// The position of the layer at this depth, or of the nearest one if that's outside the core.
pub fn Core.age_at(self, depth: Int) -> Int {
  claim 0 <= result < @layers.size
  claim if 0 <= depth < @length() { @layers[result].top <= depth < @layers[result].bottom }

  min(@layers.partition_point(layer => layer.bottom <= depth), @layers.size - 1)
}

// Whether a mark here is in clear summer ice, just above or below this winter's cold part.
pub fn Core.is_near_miss(self, depth: Int, winter: Layer) -> Bool {
  claim result
    == ((any year in @layers {
      year.summer == :clear and year.top <= depth < year.bottom and not year.is_cold_at(depth)
    }) and any offset in -5..=5 { winter.is_cold_at(depth + offset) })

  winter.cold_top() - widest_miss <= depth < winter.bottom + widest_miss and @is_clear_at(depth)
}

fn Core.is_clear_at(self, depth: Int) -> Bool {
  year = @layers[@age_at(depth)]
  year.summer == :clear and year.top <= depth < year.cold_top()
}

// Adds thinner and thinner years, and stops at the first that would be too thin to see.
fn lay_down(site: Site, edit rng: Rng) -> List<Layer> {
  claim result.size >= fewest_layers and are_stacked(result) and have_no_gaps(result)
  claim every layer in result { layer.thickness() >= thinnest_layer }
  claim every layer in result { layer.bottom <= longest_core }

  // The squeeze varies, so that knowing the site doesn't give away the age of the ash.
  squeeze = site.squeeze + rng.between(-3, 3)
  var layers = List<Layer>()
  var usual_micrometers = surface_micrometers
  var top = 0
  var summer = Summer.clear
  loop {
    // Each millimeter that's laid down thins the usual year by at least 12 micrometers.
    invariant 12 * top + usual_micrometers <= surface_micrometers and usual_micrometers >= 0

    // Near the bottom there are no lean years, since one would end the core early.
    is_lean = happens(site.lean, edit rng) and usual_micrometers >= 30_000
    snowfall = if is_lean { rng.between(40, 52) } else { rng.between(75, 130) }
    thickness = usual_micrometers * snowfall / 100_000
    if thickness < thinnest_layer { return layers }

    // The first years are plain, to show what a winter looks like.
    is_plain = layers.size < 2
    summer = if is_plain or is_lean { :clear } else { next_summer(site, summer, edit rng) }
    is_faint = not is_plain and happens(site.faint, edit rng)
    layers.push(Layer { top, bottom: top + thickness, summer, is_faint, is_lean })
    top += thickness
    usual_micrometers -= usual_micrometers * squeeze / 1000
  }
}

// Warm summers come in spells, so one melt makes another likelier.
fn next_summer(site: Site, last: Summer, edit rng: Rng) -> Summer {
  if happens(if last == :melt { 45 } else { site.warm }, edit rng) { return :melt }
  if happens(site.bubbly, edit rng) { :bubbles } else { :clear }
}

fn happens(chance: Percent, edit rng: Rng) -> Bool { rng.below(100) < chance }
