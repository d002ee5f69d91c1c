// What a click, a tap or Space on the ice is aimed at, and what it does to the marks.
import ./core { Core }
import ./dating { date_ash, one_mark_on_each_winter_is_perfect }
import ./marks { Marks, are_rising, same_depths_are_equal }

// Marks are made at whole millimeters.
pub fn depth_of(spot: F64) -> Int {
  claim every depth in 0..1_000_000 {
    if spot == F64(depth) { result == depth }
  }

  spot.round().to_int_clamped()
}

// What a spot on the ice offers: a mark, a depth at which one can be made, or a reason for neither.
pub type Target = mark(Int) | free_ice(Int) | older_than_the_ash | nothing

// `reach` is how far, in millimeters, the finger, the mouse or the hairline may miss by.
pub fn target_at(core: Core, marks: Marks, spot: F64, reach: F64) -> Target {
  // `doubted` is checked against `toggled`, and both go by this, so it needs claims of its own.
  spec aimed = depth_of(spot)
  claim if mark_at(core, marks, spot, reach) is some(mark) {
    result == :mark(mark)
  } else {
    result == :free_ice(aimed) or result is :older_than_the_ash | :nothing
  }

  claim if result is not :mark(_) {
    (result is :free_ice(_)) == (0 <= aimed < core.ash_depth() and not marks.depths.has(aimed))
      and (result == :older_than_the_ash) == (core.ash_depth() <= aimed < core.length())
  }

  if mark_at(core, marks, spot, reach) is some(mark) { return :mark(mark) }
  depth = depth_of(spot)
  if depth < 0 or depth >= core.length() { return :nothing }
  if depth >= core.ash_depth() { return :older_than_the_ash }

  // A reach of under half a millimeter can miss the mark that the spot rounds to.
  if marks.depths.has(depth) { :nothing } else { :free_ice(depth) }
}

// Removes the mark that a spot is on, and otherwise makes one there, if it's above the ash.
pub fn toggled(core: Core, marks: Marks, spot: F64, reach: F64) -> Marks {
  spec aimed = depth_of(spot)
  spec is_countable = 0 <= aimed < core.ash_depth()

  // Aiming at the middle of an unmarked band marks it, so long as no mark is off a band's middle.
  spec are_on_bands = every mark in marks.depths { is_band(core, mark) }
  claim if is_countable and is_band(core, aimed) and are_on_bands and not marks.depths.has(aimed) {
    every depth: Int {
      result.depths.has(depth) == (marks.depths.has(depth) or depth == aimed)
    }
  }

  // Aiming right at a mark removes it and no other.
  claim if is_countable and spot == F64(aimed) and reach >= 0.0 and marks.depths.has(aimed) {
    every depth: Int {
      result.depths.has(depth) == (marks.depths.has(depth) and depth != aimed)
    }
  }

  // However bad the aim, no mark appears anywhere else or below the ash, and at most one is lost.
  claim every mark in result.depths { marks.depths.has(mark) or (mark == aimed and is_countable) }
  claim every mark in marks.depths {
    result.depths.has(mark) or mark_at(core, marks, spot, reach) == mark
  }

  // A mark that's made is sure, and those that stay keep their doubt.
  claim every mark in result.depths { result.is_doubtful(mark) == marks.is_doubtful(mark) }

  var changed = copy marks
  match target_at(core, marks, spot, reach) {
    :mark(mark) => changed.remove(mark)
    :free_ice(depth) => changed.add(depth)
    :older_than_the_ash | :nothing => {}
  }

  changed
}

// What the same aim does with Doubt on, or by the D key.
pub fn doubted(core: Core, marks: Marks, spot: F64, reach: F64) -> Marks {
  spec plain = toggled(core, marks, spot, reach)

  // No mark is lost, and just the one that would have been removed is switched.
  claim every mark in marks.depths {
    result.depths.has(mark)
      and (result.is_doubtful(mark) == marks.is_doubtful(mark)) == plain.depths.has(mark)
  }

  // Just the mark that would have been made is made, and it's doubtful.
  claim every depth: Int {
    if not marks.depths.has(depth) {
      result.depths.has(depth) == plain.depths.has(depth)
        and result.is_doubtful(depth) == plain.depths.has(depth)
    }
  }

  var changed = copy marks
  match target_at(core, marks, spot, reach) {
    :mark(mark) => changed.switch(mark)
    :free_ice(depth) => {
      changed.add(depth)
      changed.switch(depth)
    }
    :older_than_the_ash | :nothing => {}
  }

  changed
}

pub fn mark_at(core: Core, marks: Marks, spot: F64, reach: F64) -> Int? {
  // Aiming at the middle of one band never takes the mark from the middle of another.
  claim if result is some(mark) and is_band(core, mark) and is_band(core, depth_of(spot)) {
    mark == depth_of(spot)
  }

  // Aiming right at a mark takes that one. Up to a kilometer, its depth is exact as a float.
  claim every mark in marks.depths {
    if 0 <= mark < 1_000_000 and spot == F64(mark) and reach >= 0.0 { result == mark }
  }

  claim if result is some(mark) { marks.depths.has(mark) and (F64(mark) - spot).abs() <= reach }

  mark = try marks.nearest(spot, reach)
  bands = core.bands()
  prove every depth: Int {
    if is_band(core, depth) { bands.has(depth) }
  }

  if is_short_of_next_band(bands, mark, depth_of(spot)) { mark } else { none }
}

// Whether a depth is no farther from a mark than half of the way to the next band. The band that's
// nearest to the mark is its own, so that one doesn't count. This is given only the bands' depths,
// and so it can't give away which of them are winters.
pub fn is_short_of_next_band(bands: [Int], mark: Int, depth: Int) -> Bool {
  claim if bands.has(mark) and bands.has(depth) { result == (mark == depth) }

  bands.count(band => (band - mark).abs() < 2 * (depth - mark).abs()) <= 1
}

// Two cores whose bands lie alike are aimed at alike, whichever of those bands are winters.
pub proof fn aiming_gives_nothing_away(
  core: Core,
  other: Core,
  marks: Marks,
  spot: F64,
  reach: F64,
) {
  require core.bands() == other.bands()
  claim mark_at(core, marks, spot, reach) == mark_at(other, marks, spot, reach)
}

// Whether this is the middle of a winter, or of a false band.
spec fn is_band(core: Core, depth: Int) -> Bool {
  any layer in core.layers {
    depth == layer.midwinter() or (depth == layer.midsummer() and layer.summer != :clear)
  }
}

// Each tap has its own reach, since the tool and the magnification may change during a count.
pub data Tap { spot: F64, reach: F64 }

// Tapping the middle of each winter above the ash once, in any order, gives a perfect count. The
// page doesn't call this, which is here to be proved.
pub fn tapping_each_winter_is_perfect(core: Core, taps: [Tap]) -> Bool {
  require every tap in taps { middles_of(core).has(depth_of(tap.spot)) }
  require every middle in middles_of(core) {
    any tap in taps { depth_of(tap.spot) == middle }
  }

  require every later in 0..taps.size {
    every earlier in 0..later { depth_of(taps[earlier].spot) != depth_of(taps[later].spot) }
  }

  claim result

  spec middles = middles_of(core)
  prove every middle in middles { is_band(core, middle) and 0 <= middle < core.ash_depth() }
  var marks = Marks()
  for done, tap in taps {
    invariant every mark in marks.depths {
      any at in 0..done { depth_of(taps[at].spot) == mark }
    }

    invariant every at in 0..done { marks.depths.has(depth_of(taps[at].spot)) }
    invariant every mark in marks.depths { not marks.is_doubtful(mark) }

    marks = toggled(core, marks, tap.spot, tap.reach)
  }

  proof same_depths_are_equal(marks.depths, middles)
  proof one_mark_on_each_winter_is_perfect(core, marks)
  dating = date_ash(core, marks)
  dating.slips.is_empty() and dating.error() == 0
}

fn middles_of(core: Core) -> List<Int> {
  core.layers[..core.ash_age].map(layer => layer.midwinter())
}
