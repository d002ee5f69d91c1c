// Which stretch of the core is on the screen. Depths are in millimeters, and x is in CSS pixels.
import ./magnification { full_pixels_per_millimeter }

pub const full_scale = F64(full_pixels_per_millimeter)

// The room beyond each end of the core, in pixels.
pub const margin = 36.0

const narrowest = 160.0

// `left` is the depth at the left edge, and `scale` is in pixels to a millimeter.
pub type Lens {
  pub readonly length: F64,
  pub readonly width: F64,
  pub readonly left: F64,
  pub readonly scale: F64,
}

// Starts at the surface, with a handful of years in view.
pub fn Lens.new(length: Int, width: F64) -> Lens {
  scale = (width / 1100.0).clamp(0.5, 1.0)
  Lens { length: F64(length), width, left: -margin / scale, scale }.within_limits()
}

// Spreads the whole core across the width, for a picture that isn't panned or zoomed.
pub fn Lens.whole(length: Int, width: F64) -> Lens {
  scale = fitting_scale(F64(length), width)
  Lens { length: F64(length), width, left: -margin / scale, scale }
}

pub fn Lens.x_of(self, depth: F64) -> F64 { (depth - @left) * @scale }

pub fn Lens.depth_at(self, x: F64) -> F64 { @left + x / @scale }

pub fn Lens.right(self) -> F64 { @depth_at(@width) }

pub fn Lens.middle(self) -> F64 { @depth_at(@width / 2.0) }

// Whether something at this depth, or its label, would reach the screen.
pub fn Lens.shows(self, depth: F64) -> Bool { -margin <= @x_of(depth) <= @width + margin }

pub fn Lens.can_zoom_in(self) -> Bool { @scale < full_scale }

pub fn Lens.can_zoom_out(self) -> Bool { @scale > @least_scale() }

pub fn Lens.resized(self, width: F64) -> Lens { Lens { ..self, width }.within_limits() }

// A positive distance goes deeper.
pub fn Lens.panned(self, pixels: F64) -> Lens {
  Lens { ..self, left: @left + pixels / @scale }.within_limits()
}

pub fn Lens.centered_on(self, depth: F64) -> Lens { @panned(@x_of(depth) - @width / 2.0) }

// Moves as little as it takes to bring a depth clear of the edges.
pub fn Lens.showing(self, depth: F64) -> Lens {
  x = @x_of(depth)
  @panned(x - x.clamp(@width * 0.15, @width * 0.85))
}

// The ice at `x` stays where it is, unless an end of the core prevents that.
pub fn Lens.zoomed(self, factor: F64, x: F64) -> Lens {
  scale = (@scale * factor).clamp(@least_scale(), full_scale)
  Lens { ..self, scale, left: @depth_at(x) - x / scale }.within_limits()
}

fn Lens.least_scale(self) -> F64 { min(fitting_scale(@length, @width), full_scale / 2.0) }

fn fitting_scale(length: F64, width: F64) -> F64 { (max(width, narrowest) - 2.0 * margin) / length }

fn Lens.within_limits(self) -> Lens {
  scale = @scale.clamp(@least_scale(), full_scale)
  shallowest = -margin / scale
  deepest = max(shallowest, @length - (@width - margin) / scale)
  Lens { ..self, scale, left: @left.clamp(shallowest, deepest) }
}
