// Where a mark goes when it's dragged by its flag.
import ./core { Core }
import ./lens { Lens }

// The mark whose flag was pressed, with the pointer's place and the lens at that moment.
pub data Grip { mark: Int, x: F64, lens: Lens }

// The mark's depth once the pointer is at `x`. The wheel or a key may have changed the lens.
pub fn Grip.dragged_to(self, core: Core, lens: Lens, x: F64) -> Int {
  claim 0 <= result < core.ash_depth()

  (@mark + nearest_whole(@travel(lens, x))).clamp(0, core.ash_depth() - 1)
}

// How many millimeters deeper the pointer is than at the press. Subtracting one depth from the
// other would round differently on each part of a flag, and that can tip half a millimeter either
// way.
fn Grip.travel(self, lens: Lens, x: F64) -> F64 {
  by_pointer = (x - @x) / lens.scale
  by_lens = (lens.left - @lens.left) + (@x / lens.scale - @x / @lens.scale)
  by_pointer + by_lens
}

fn nearest_whole(millimeters: F64) -> Int {
  claim if millimeters.abs() <= 1e8 { (F64(result) - millimeters).abs() <= 0.5000001 }

  millimeters.round().to_int_clamped()
}

spec fn Grip.is_sound_for(self, core: Core) -> Bool {
  0 <= @mark < core.ash_depth() and @x.abs() <= 1e5 and @lens.is_sound_for(F64(core.length()))
}

// A mark moves as far as the pointer, to the nearest millimeter, until the surface or the ash.
pub proof fn it_moves_with_the_pointer(core: Core, grip: Grip, x: F64) {
  require grip.is_sound_for(core) and x.abs() <= 1e5

  spec end = grip.dragged_to(core, grip.lens, x)
  spec along = grip.lens.depth_at(x) - grip.lens.depth_at(grip.x)
  claim end == 0 or F64(end - grip.mark) <= along + 0.500001
  claim end == core.ash_depth() - 1 or F64(end - grip.mark) >= along - 0.500001

  a_still_lens_adds_nothing(core, grip, x)
  spec travel = grip.travel(grip.lens, x)
  prove travel.abs() <= 1e8 and (travel - along).abs() <= 5e-7
  prove along - 0.500001 <= F64(nearest_whole(travel)) <= along + 0.500001
}

pub proof fn it_never_moves_against_the_drag(core: Core, grip: Grip, x: F64) {
  require grip.is_sound_for(core) and x.abs() <= 1e5
  claim if x <= grip.x { grip.dragged_to(core, grip.lens, x) <= grip.mark }
  claim if x >= grip.x { grip.dragged_to(core, grip.lens, x) >= grip.mark }

  a_still_lens_adds_nothing(core, grip, x)
}

pub proof fn the_hold_makes_no_difference(
  core: Core,
  grip: Grip,
  x: F64,
  other: Grip,
  other_x: F64,
) {
  require grip.is_sound_for(core) and x.abs() <= 1e5
  require other.is_sound_for(core) and other_x.abs() <= 1e5
  require other.mark == grip.mark and identical(other.lens, grip.lens)
  require other_x - other.x == x - grip.x
  claim other.dragged_to(core, other.lens, other_x) == grip.dragged_to(core, grip.lens, x)

  a_still_lens_adds_nothing(core, grip, x)
  a_still_lens_adds_nothing(core, other, other_x)
  equal_distances_round_alike(other.travel(other.lens, other_x), grip.travel(grip.lens, x))
}

proof fn a_still_lens_adds_nothing(core: Core, grip: Grip, x: F64) {
  require grip.is_sound_for(core) and x.abs() <= 1e5
  claim grip.travel(grip.lens, x) == (x - grip.x) / grip.lens.scale
}

// 0.0 and -0.0 are equal, but aren't the same float.
proof fn equal_distances_round_alike(first: F64, second: F64) {
  require first == second
  claim nearest_whole(first) == nearest_whole(second)
}
