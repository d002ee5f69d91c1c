// Which stretch of the core is on the screen. Depths are in millimeters, and x is in CSS pixels.
import ./core { Core, Layer }
import ./magnification { full_pixels_per_millimeter, longest_core }

pub const full_scale = F64(full_pixels_per_millimeter)

// The room beyond each end of the core, in pixels.
pub const margin = 36.0

const narrowest = 160.0

// `left` is the depth at the left edge, and `scale` is in pixels to a millimeter.
pub type Lens {
  pub readonly length: F64,
  pub readonly width: F64,
  pub readonly left: F64,
  pub readonly scale: F64,
}

// The claims here cover any core, in a window of up to 100,000 pixels.
spec fn is_covered(length: F64, width: F64) -> Bool {
  1.0 <= length <= F64(longest_core) and 0.0 <= width <= 1e5
}

// A sound lens has no NaN in it, hasn't strayed far from its core, and can be magnified again.
pub spec fn Lens.is_sound_for(self, length: F64) -> Bool {
  @length == length
    and is_covered(@length, @width)
    and 1.0 / 256.0 <= @scale <= 2.0
    and -1e4 <= @left <= 3e4
}

// Starts at the surface, with a handful of years in view.
pub fn Lens.new(length: Int, width: F64) -> Lens {
  scale = (width / 1100.0).clamp(0.5, 1.0)
  Lens { length: F64(length), width, left: -margin / scale, scale }.within_limits()
}

// Spreads the whole core across the width, for a picture that isn't panned or zoomed.
pub fn Lens.whole(length: Int, width: F64) -> Lens {
  scale = fitting_scale(F64(length), width)
  Lens { length: F64(length), width, left: -margin / scale, scale }
}

pub fn Lens.x_of(self, depth: F64) -> F64 { (depth - @left) * @scale }

pub fn Lens.depth_at(self, x: F64) -> F64 { @left + x / @scale }

pub fn Lens.right(self) -> F64 { @depth_at(@width) }

pub fn Lens.middle(self) -> F64 { @depth_at(@width / 2.0) }

// Whether something at this depth, or its label, would reach the screen.
pub fn Lens.shows(self, depth: F64) -> Bool { -margin <= @x_of(depth) <= @width + margin }

pub fn Lens.can_zoom_in(self) -> Bool { @scale < full_scale }

pub fn Lens.can_zoom_out(self) -> Bool { @scale > @least_scale() }

pub fn Lens.resized(self, width: F64) -> Lens { Lens { ..self, width }.within_limits() }

// A positive distance goes deeper.
pub fn Lens.panned(self, pixels: F64) -> Lens {
  Lens { ..self, left: @left + pixels / @scale }.within_limits()
}

pub fn Lens.centered_on(self, depth: F64) -> Lens { @panned(@x_of(depth) - @width / 2.0) }

// Moves as little as it takes to bring a depth clear of the edges.
pub fn Lens.showing(self, depth: F64) -> Lens {
  x = @x_of(depth)
  @panned(x - x.clamp(@width * 0.15, @width * 0.85))
}

// The ice at `x` stays where it is, unless an end of the core prevents that.
pub fn Lens.zoomed(self, factor: F64, x: F64) -> Lens {
  scale = (@scale * factor).clamp(@least_scale(), full_scale)
  Lens { ..self, scale, left: @depth_at(x) - x / scale }.within_limits()
}

fn Lens.least_scale(self) -> F64 { min(fitting_scale(@length, @width), full_scale / 2.0) }

fn fitting_scale(length: F64, width: F64) -> F64 { (max(width, narrowest) - 2.0 * margin) / length }

fn Lens.within_limits(self) -> Lens {
  claim if is_covered(@length, @width) and not @scale.is_nan() and not @left.is_nan() {
    result.is_sound_for(@length) and result.width == @width
  }

  scale = @scale.clamp(@least_scale(), full_scale)
  shallowest = -margin / scale
  deepest = max(shallowest, @length - (@width - margin) / scale)
  Lens { ..self, scale, left: @left.clamp(shallowest, deepest) }
}

// The lens is sound when a core opens, and no resizing, panning or zooming can spoil it.
pub proof fn it_opens_sound(core: Core, width: F64) {
  require 0.0 <= width <= 1e5
  claim Lens(core.length(), width).is_sound_for(F64(core.length()))
}

pub proof fn it_stays_sound(lens: Lens, length: F64, width: F64, amount: F64, x: F64) {
  require lens.is_sound_for(length)
  require 0.0 <= width <= 1e5 and amount.abs() <= 1e9 and x.abs() <= 1e9
  claim lens.resized(width).is_sound_for(length)
  claim lens.panned(amount).is_sound_for(length)
  claim lens.centered_on(amount).is_sound_for(length)
  claim lens.showing(amount).is_sound_for(length)
  claim lens.zoomed(amount, x).is_sound_for(length)
}

// A sound scale is at least 1/256, so from anywhere, nine doublings reach full magnification.
pub proof fn it_reaches_full_magnification(lens: Lens, x: F64) {
  require lens.is_sound_for(lens.length)
  claim lens.can_zoom_in() == (lens.scale < 2.0)
  claim min(2.0 * lens.scale, 2.0) <= lens.zoomed(2.0, x).scale <= 2.0
}

// Once the lens can't zoom in, any winter can be brought clear of the screen's edges, and its year
// then spans 24 pixels, but for rounding.
pub proof fn every_year_can_be_seen(core: Core, layer: Layer, lens: Lens) {
  require core.layers.has(layer) and lens.is_sound_for(F64(core.length()))
  require not lens.can_zoom_in() and lens.width >= 160.0

  spec (top, middle, bottom) = (F64(layer.top), F64(layer.midwinter()), F64(layer.bottom))
  spec near = lens.centered_on(middle)
  claim 24.0 <= near.x_of(middle) <= lens.width - 24.0
  claim near.x_of(bottom) - near.x_of(top) >= 24.0 - 1e-6

  centering_shows(lens, middle)
  twelve_millimeters_span_24_pixels(near, layer.top, layer.bottom)
}

proof fn centering_shows(lens: Lens, depth: F64) {
  require lens.is_sound_for(lens.length) and lens.scale == 2.0 and lens.width >= 160.0
  require 0.0 <= depth <= lens.length

  spec near = lens.centered_on(depth)
  claim near.is_sound_for(lens.length) and near.scale == 2.0
  claim 24.0 <= near.x_of(depth) <= lens.width - 24.0

  spec wanted = lens.left + ((depth - lens.left) * 2.0 - lens.width / 2.0) / 2.0
  spec deepest = lens.length - (lens.width - margin) / 2.0
  prove near.scale == 2.0
  prove near.left == wanted.clamp(-margin / 2.0, max(-margin / 2.0, deepest))
  prove (wanted - (depth - lens.width / 4.0)).abs() <= 1e-6
  prove near.left <= depth - 17.0
  prove near.left >= depth - lens.width / 2.0 + 17.0
}

proof fn twelve_millimeters_span_24_pixels(lens: Lens, top: Int, bottom: Int) {
  require lens.is_sound_for(lens.length) and lens.scale == 2.0
  require 0 <= top and top + 12 <= bottom <= longest_core
  claim lens.x_of(F64(bottom)) - lens.x_of(F64(top)) >= 24.0 - 1e-6
}
