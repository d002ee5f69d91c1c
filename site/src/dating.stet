// Dates the ash from someone's marks, and accounts for each year by which they're out.
import fields
import ./alignment { Pairing, align, are_in_order }
import ./core { Core, Layer, drilling_year, year_at }
import ./marks { Marks }

pub table Cause | is_extra: Bool | description: Str {
  melt          | true           | "a summer melt"
  bubbles       | true           | "a train of bubbles"
  doubled       | true           | "a second mark on one winter"
  clear_ice     | true           | "clear summer ice"
  faint         | false          | "a faint winter"
  crowded       | false          | "a winter squeezed against another"
  overlooked    | false          | "a plain winter"
}

// An extra mark or a missed winter. `error` is how far out the count is just below it.
pub data Slip { depth: Int, year: Int, cause: Cause, error: Int }
pub Slip is fields.Fields

// An age is a number of winters, and a positive error makes the ash too old.
pub type Dating {
  pub readonly counted_age: Int,
  pub readonly true_age: Int,
  pub readonly pairings: List<Pairing>,
  pub readonly slips: List<Slip>,
}

pub fn Dating.error(self) -> Int { @counted_age - @true_age }

pub fn Dating.found(self) -> Int { @pairings.count(pairing => pairing is :matched(_, _)) }

pub fn Dating.extra(self) -> Int { @pairings.count(pairing => pairing is :extra(_)) }

pub fn Dating.missed(self) -> Int { @pairings.count(pairing => pairing is :missed(_)) }

pub fn date_ash(core: Core, marks: Marks) -> Dating {
  claim result.pairings == align(marks.above(core.ash_depth()), core.layers[..core.ash_age])
  claim result.counted_age == marks.depths.count(mark => mark < core.ash_depth())
  claim result.true_age == core.layers.count(layer => layer.midwinter() < core.ash_depth())
  claim result.error() == result.extra() - result.missed()
  claim result.found() + result.missed() == result.true_age

  // The chart ends at the error that's announced, and no slip is left off it.
  claim (result.slips.last()?.error else 0) == result.error()
  claim result.slips.size == result.extra() + result.missed()

  // The slips go down toward the ash, and no two share a depth.
  claim are_by_depth(result.slips)
  claim every slip in result.slips { slip.depth < core.ash_depth() }
  claim every slip in result.slips { is_true_to(slip, result.pairings) }
  claim every slip in result.slips { slip.year == drilling_year - core.age_at(slip.depth) }
  claim every slip in result.slips { is_borne_out(slip.cause, core, slip.depth) }

  prove core.layers[..core.ash_age].count(layer => layer.midwinter() < core.ash_depth())
    == core.ash_age

  counted = marks.above(core.ash_depth())
  pairings = align(counted, core.layers[..core.ash_age])
  proof pairings_balance(pairings)
  slips = find_slips(core, pairings)
  Dating { counted_age: counted.depths.size, true_age: core.ash_age, pairings, slips }
}

// One mark anywhere on each winter above the ash, and no others, is a perfect count.
pub proof fn one_mark_on_each_winter_is_perfect(core: Core, marks: Marks) {
  require marks.depths.size == core.ash_age
  require every age, mark in marks.depths { core.layers[age].is_cold_at(mark) }
  claim date_ash(core, marks).slips.is_empty() and date_ash(core, marks).error() == 0

  spec dating = date_ash(core, marks)
  prove every mark in marks.depths { mark < core.ash_depth() }
  prove marks.above(core.ash_depth()).depths == marks.depths
  prove dating.true_age == core.ash_age
  prove dating.error() == 0
  prove every pairing in dating.pairings {
    if pairing is :missed(winter) { core.layers[..core.ash_age].has(winter) }
  }

  prove every pairing in dating.pairings { pairing is not :missed(_) }
}

spec fn are_by_depth(slips: [Slip]) -> Bool {
  every lower in 0..slips.size {
    every upper in 0..lower { slips[upper].depth < slips[lower].depth }
  }
}

// The extra marks less the missed winters, from the surface down to this depth.
spec fn error_down_to(depth: Int, pairings: [Pairing]) -> Int {
  pairings.count(pairing => pairing is :extra(_) and pairing.depth() <= depth)
    - pairings.count(pairing => pairing is :missed(_) and pairing.depth() <= depth)
}

// A slip is at an extra mark or a missed winter, says which, and has the error so far.
spec fn is_true_to(slip: Slip, pairings: [Pairing]) -> Bool {
  slip.error == error_down_to(slip.depth, pairings) and any pairing in pairings {
    pairing.depth() == slip.depth
      and if slip.cause.is_extra { pairing is :extra(_) } else { pairing is :missed(_) }
  }
}

// What has to be true of the ice for a slip at this depth to be given each cause.
spec fn is_borne_out(cause: Cause, core: Core, depth: Int) -> Bool {
  year = core.layers[core.age_at(depth)]
  is_squeezed = year.is_lean or core.layers[core.age_at(year.bottom)].is_lean
  match cause {
    :melt => year.summer == :melt and not year.is_cold_at(depth)
    :bubbles => year.summer == :bubbles and not year.is_cold_at(depth)
    :clear_ice => year.summer == :clear and not year.is_cold_at(depth)
    :doubled => year.is_cold_at(depth)
    :faint => year.is_faint
    :crowded => is_squeezed and not year.is_faint
    :overlooked => not is_squeezed and not year.is_faint
  }
}

fn find_slips(core: Core, pairings: [Pairing]) -> List<Slip> {
  proved require are_in_order(pairings)
  proved require every pairing in pairings {
    if pairing is :missed(winter) { core.layers.has(winter) }
  }

  spec extra = pairings.count(pairing => pairing is :extra(_))
  spec missed = pairings.count(pairing => pairing is :missed(_))
  claim result.size == extra + missed and (result.last()?.error else 0) == extra - missed
  claim are_by_depth(result)
  claim every slip in result { is_true_to(slip, pairings) }
  claim every slip in result { slip.year == drilling_year - core.age_at(slip.depth) }
  claim every slip in result { is_borne_out(slip.cause, core, slip.depth) }

  var slips = List<Slip>()
  var error = 0
  for at, pairing in pairings {
    invariant are_by_depth(slips)
    invariant every slip in slips { is_true_to(slip, pairings) }
    invariant every slip in slips { at == pairings.size or slip.depth < pairings[at].depth() }

    proof error_is_of_those_so_far(pairings, at)

    (depth, cause) = match pairing {
      :matched(_, _) => continue
      :extra(mark) => (mark, why_extra(core, mark))
      :missed(winter) => (winter.midwinter(), why_missed(core, winter))
    }

    error += if cause.is_extra { 1 } else { -1 }
    slips.push(Slip { depth, year: year_at(core.age_at(depth)), cause, error })
  }

  slips
}

fn why_extra(core: Core, mark: Int) -> Cause {
  claim result.is_extra

  layer = core.layers[core.age_at(mark)]
  if layer.is_cold_at(mark) { return :doubled }
  match layer.summer {
    :melt => :melt
    :bubbles => :bubbles
    :clear => :clear_ice
  }
}

// A lean year crowds its own winter and the one above it together.
fn why_missed(core: Core, winter: Layer) -> Cause {
  claim not result.is_extra

  if winter.is_faint { return :faint }
  below = core.layers[core.age_at(winter.bottom)]
  if winter.is_lean or below.is_lean { :crowded } else { :overlooked }
}

// A match uses up one mark and one winter, so matches cancel out of the error.
proof fn pairings_balance(pairings: [Pairing]) {
  spec matched = pairings.count(pairing => pairing is :matched(_, _))
  claim pairings.filter_map(pairing => pairing.mark()).size
    == matched + pairings.count(pairing => pairing is :extra(_))
  claim pairings.filter_map(pairing => pairing.winter()).size
    == matched + pairings.count(pairing => pairing is :missed(_))

  if not pairings.is_empty() { pairings_balance(pairings[..pairings.size - 1]) }
}

// Since the pairings are in order, those down to one's depth are just those that come up to it.
proof fn error_is_of_those_so_far(pairings: [Pairing], at: Int) {
  require are_in_order(pairings) and 0 <= at < pairings.size

  spec depth = pairings[at].depth()
  spec so_far = pairings[..at + 1]
  claim error_down_to(depth, pairings)
    == so_far.count(pairing => pairing is :extra(_))
      - so_far.count(pairing => pairing is :missed(_))
}
