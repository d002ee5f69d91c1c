// What a click, a tap or Space on the ice is aimed at, and what it does to the marks.
import ./core { Core }
import ./marks { Marks }

// Marks are made at whole millimeters.
pub fn depth_of(spot: F64) -> Int {
  claim every depth in 0..1_000_000 {
    if spot == F64(depth) { result == depth }
  }

  spot.round().to_int_clamped()
}

// Removes the mark that a spot is on, and otherwise makes one there, if it's above the ash.
// `reach` is how far, in millimeters, the finger, the mouse or the hairline may miss by.
pub fn toggled(core: Core, marks: Marks, spot: F64, reach: F64) -> Marks {
  spec aimed = depth_of(spot)
  spec is_countable = 0 <= aimed < core.ash_depth()

  // Aiming at the middle of an unmarked band marks it, so long as no mark is off a band's middle.
  spec are_on_bands = every mark in marks.depths { is_band(core, mark) }
  claim if is_countable and is_band(core, aimed) and are_on_bands and not marks.depths.has(aimed) {
    every depth: Int {
      result.depths.has(depth) == (marks.depths.has(depth) or depth == aimed)
    }
  }

  // Aiming right at a mark removes it and no other.
  claim if is_countable and spot == F64(aimed) and reach >= 0.0 and marks.depths.has(aimed) {
    every depth: Int {
      result.depths.has(depth) == (marks.depths.has(depth) and depth != aimed)
    }
  }

  // However bad the aim, no mark appears anywhere else or below the ash, and at most one is lost.
  claim every mark in result.depths { marks.depths.has(mark) or (mark == aimed and is_countable) }
  claim every mark in marks.depths {
    result.depths.has(mark) or mark_at(core, marks, spot, reach) == mark
  }

  var changed = marks
  if mark_at(core, marks, spot, reach) is some(mark) {
    changed.remove(mark)
  } else if 0 <= depth_of(spot) < core.ash_depth() {
    changed.add(depth_of(spot))
  }

  changed
}

pub fn mark_at(core: Core, marks: Marks, spot: F64, reach: F64) -> Int? {
  // Aiming at the middle of one band never takes the mark from the middle of another.
  claim if result is some(mark) and is_band(core, mark) and is_band(core, depth_of(spot)) {
    mark == depth_of(spot)
  }

  // Aiming right at a mark takes that one. Up to a kilometer, its depth is exact as a float.
  claim every mark in marks.depths {
    if 0 <= mark < 1_000_000 and spot == F64(mark) and reach >= 0.0 { result == mark }
  }

  claim if result is some(mark) { marks.depths.has(mark) and (F64(mark) - spot).abs() <= reach }

  mark = try marks.nearest(spot, reach)
  bands = core.bands()
  prove every depth: Int {
    if is_band(core, depth) { bands.has(depth) }
  }

  if is_beside(bands, mark, depth_of(spot)) { mark } else { none }
}

// Whether a depth is no farther from a mark than half of the way to the next band. The band that's
// nearest to the mark is its own, so that one doesn't count. This is given only the bands' depths,
// and so it can't give away which of them are winters.
pub fn is_beside(bands: [Int], mark: Int, depth: Int) -> Bool {
  claim if bands.has(mark) and bands.has(depth) { result == (mark == depth) }

  bands.count(band => (band - mark).abs() < 2 * (depth - mark).abs()) <= 1
}

// Whether this is the middle of a winter, or of a false band.
pub spec fn is_band(core: Core, depth: Int) -> Bool {
  any layer in core.layers {
    depth == layer.midwinter() or (depth == layer.midsummer() and layer.summer != :clear)
  }
}
