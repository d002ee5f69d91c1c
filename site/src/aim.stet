// Which mark, if any, a click, a tap or Space on the ice is aimed at.
import ./core { Core }
import ./marks { Marks }

// Marks are made at whole millimeters.
pub fn depth_of(spot: F64) -> Int { spot.round().to_int_clamped() }

// `reach` is how far, in millimeters, the finger, the mouse or the hairline may miss by.
pub fn mark_at(core: Core, marks: Marks, spot: F64, reach: F64) -> Int? {
  // Aiming at the middle of one band never takes the mark from the middle of another.
  claim if result is some(mark) and is_band(core, mark) and is_band(core, depth_of(spot)) {
    mark == depth_of(spot)
  }

  // Aiming right at a mark takes that one. The limit, a kilometer, keeps its depth exact as a float.
  claim every mark in marks.depths {
    if 0 <= mark < 1_000_000 and spot == F64(mark) and reach >= 0.0 { result == mark }
  }

  marks.nearest(spot, reach)
}

// Whether this is the middle of a winter, or of a false band.
spec fn is_band(core: Core, depth: Int) -> Bool {
  any layer in core.layers {
    depth == layer.midwinter() or (depth == layer.midsummer() and layer.summer != :clear)
  }
}
