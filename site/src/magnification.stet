// The limits of what can be seen. The core's last layer and the lens are both held to these.

// How many CSS pixels a millimeter of core takes at full magnification.
pub const full_pixels_per_millimeter = 2

// A year that's narrower than this on the screen counts as too thin to see.
pub const least_visible_pixels = 24

// The claims about the lens cover cores of up to this many millimeters, and no core is longer.
pub const longest_core = 20_000
