// Dates the ash from someone's marks, and accounts for each year by which they're out.
import fields
import ./alignment { align, no_aimed_winter_is_missed, nothing_is_matched_twice }
import ./core { Core, Layer, drilling_year }
import ./marks { Marks }
import ./pairing { Pairing, are_in_order, extra_marks, missed_winters, winters_found }
import ./years { Years, half }

pub table Cause | is_extra: Bool | description: Str {
  melt          | true           | "a summer melt"
  bubbles       | true           | "a train of bubbles"
  doubled       | true           | "a second mark on one winter"
  clear_ice     | true           | "clear summer ice"
  faint         | false          | "a faint winter"
  crowded       | false          | "a winter squeezed against another"
  overlooked    | false          | "a plain winter"
}

// An extra mark or a missed winter, or half of one. `error` is how far out the count is just below
// it, and `margin` is the count's margin there.
pub data Slip {
  depth: Int,
  year: Int,
  cause: Cause,
  error: Years,
  is_half: Bool = false,
  margin: Years = 0,
}

pub Slip is fields.Fields

// An age is a number of winters, and a positive error makes the ash too old.
pub type Dating {
  pub readonly counted_age: Years,
  pub readonly margin: Years,
  pub readonly true_age: Int,
  pub readonly pairings: List<Pairing>,
  pub readonly slips: List<Slip>,
}

pub fn Dating.error(self) -> Years { @counted_age - Years(@true_age) }

pub fn Dating.found(self) -> Years { @pairings.sum(winters_found) }

pub fn Dating.extra(self) -> Years { @pairings.sum(extra_marks) }

pub fn Dating.missed(self) -> Years { @pairings.sum(missed_winters) }

// How a count turned out. The last three are for a count that has a margin.
pub type Standing = perfect | right_by_luck | wrong | sound | within_by_luck | outside

pub fn Dating.standing(self) -> Standing {
  claim (result is :sound | :within_by_luck | :outside) == (@margin > 0)
  claim (result is :perfect | :sound) == every slip in @slips { slip.is_half }
  claim if result is not :perfect | :sound {
    (result is :right_by_luck | :within_by_luck) == @is_within_margin()
  }

  has_whole_slip = @slips.any(slip => not slip.is_half)
  standing_for(@margin > 0, has_whole_slip, @error().abs() <= @margin)
}

table standing_for(has_margin: Bool, has_whole_slip: Bool, is_within_margin: Bool) -> Standing {
  false | false | _     => :perfect
  false | true  | true  => :right_by_luck
  false | true  | false => :wrong
  true  | false | _     => :sound
  true  | true  | true  => :within_by_luck
  true  | true  | false => :outside
}

spec fn Dating.is_within_margin(self) -> Bool {
  @counted_age - @margin <= Years(@true_age) <= @counted_age + @margin
}

pub fn date_ash(core: Core, marks: Marks) -> Dating {
  claim result.pairings == align(core, marks.above(core.ash_depth()))

  spec sure = marks.depths.count(mark => mark < core.ash_depth() and not marks.is_doubtful(mark))
  spec doubtful = marks.depths.count(mark => mark < core.ash_depth() and marks.is_doubtful(mark))
  claim result.counted_age == Years(sure) + half * doubtful and result.margin == half * doubtful
  claim result.true_age == core.layers.count(layer => layer.midwinter() < core.ash_depth())
  claim result.error() == result.extra() - result.missed()
  claim result.found() + result.missed() == Years(result.true_age)

  // A half slip is half of a whole one, in either figure.
  claim result.extra() * 2 == Years(
    2 * result.pairings.count(pairing => pairing is :extra(_))
      + result.pairings.count(pairing => pairing is :half_extra(_))
  )
  claim result.missed() * 2 == Years(
    2 * result.pairings.count(pairing => pairing is :missed(_))
      + result.pairings.count(pairing => pairing is :half_missed(_, _))
  )

  // The chart ends at the error and the margin that are announced, and no slip is left off it.
  claim (result.slips.last()?.error else 0) == result.error()
  claim (result.slips.last()?.margin else 0) == result.margin
  claim result.slips.size == result.pairings.count(pairing => pairing is not :matched(_, _))

  // A perfect or sound count is never outside its margin, and no whole slip goes unlisted.
  claim if result.standing() is :perfect | :sound { result.is_within_margin() }
  claim (result.standing() is :perfect | :sound)
    == every pairing in result.pairings { pairing is not :extra(_) | :missed(_) }
  claim (result.standing() == :perfect) == result.slips.is_empty()

  // The slips go down toward the ash, and no two share a depth.
  claim are_by_depth(result.slips)
  claim every slip in result.slips { slip.depth < core.ash_depth() }
  claim every slip in result.slips { is_true_to(slip, result.pairings) }
  claim every slip in result.slips { is_explained(slip, result.pairings, core) }

  prove core.layers[..core.ash_age].count(layer => layer.midwinter() < core.ash_depth())
    == core.ash_age

  counted = marks.above(core.ash_depth())
  pairings = align(core, counted)
  proof pairings_balance(counted, pairings)
  slips = find_slips(core, pairings)
  Dating {
    counted_age: counted.count(),
    margin: counted.margin(),
    true_age: core.ash_age,
    pairings,
    slips,
  }
}

// One sure mark on or just beside each winter above the ash, and no others, is a perfect count.
pub proof fn one_mark_on_each_winter_is_perfect(core: Core, marks: Marks) {
  require marks.depths.size == core.ash_age and marks.doubtful().is_empty()
  require every age, mark in marks.depths {
    core.layers[age].is_cold_at(mark)
      or (core.is_near_miss(mark, core.layers[age]) and mark < core.ash_depth())
  }

  claim date_ash(core, marks).slips.is_empty() and date_ash(core, marks).error() == 0

  spec dating = date_ash(core, marks)
  prove every mark in marks.depths { mark < core.ash_depth() }
  prove marks.above(core.ash_depth()).depths == marks.depths
  prove dating.true_age == core.ash_age
  prove dating.error() == 0
  no_aimed_winter_is_missed(core, marks.above(core.ash_depth()))
  prove every pairing in dating.pairings { pairing is not :missed(_) }
  sure_marks_make_no_halves(core, marks)
  prove every pairing in dating.pairings { not pairing.is_half() }
  prove dating.missed() == 0 and dating.extra() == 0
  prove every pairing in dating.pairings { pairing is not :extra(_) }
  prove every pairing in dating.pairings { pairing is :matched(_, _) }
}

// If every sure mark matches a winter, and every winter has a mark or forgives one, the true age is
// within the margin, and the count is called perfect or sound.
pub proof fn the_margin_covers_an_honest_count(core: Core, marks: Marks) {
  spec dating = date_ash(core, marks)

  require every mark in marks.depths {
    marks.is_doubtful(mark)
      or any pairing in dating.pairings { pairing is :matched(matched, _) and matched == mark }
  }

  require every winter in core.layers[..core.ash_age] {
    (any mark in marks.depths { winter.is_cold_at(mark) }) or is_found(winter, dating.pairings)
  }

  claim dating.is_within_margin() and dating.standing() is :perfect | :sound

  prove every pairing in dating.pairings {
    if pairing is :missed(winter) { core.layers[..core.ash_age].has(winter) }
  }

  spec counted = marks.above(core.ash_depth())
  prove every winter in core.layers[..core.ash_age] { winter.bottom <= core.ash_depth() }
  prove every winter in core.layers[..core.ash_age] {
    (any mark in counted.depths { winter.is_cold_at(mark) }) or is_found(winter, dating.pairings)
  }

  prove every pairing in dating.pairings {
    if pairing is :missed(winter) { not is_found(winter, dating.pairings) }
  } by {
    nothing_is_matched_twice(core, counted, 0, pairing.winter() else core.layers[0])
  }

  prove every pairing in dating.pairings { pairing is not :missed(_) }
  prove every pairing in dating.pairings {
    if pairing is :extra(mark) { counted.depths.has(mark) }
  }

  prove every pairing in dating.pairings {
    if pairing is :extra(mark) { marks.depths.has(mark) and not marks.is_doubtful(mark) }
  }

  // A mark has only one pairing, so one that's matched isn't extra too.
  prove every one in dating.pairings {
    every other in dating.pairings { one.depth() != other.depth() or one == other }
  }

  prove every pairing in dating.pairings { pairing is not :extra(_) }
}

spec fn is_found(winter: Layer, pairings: [Pairing]) -> Bool {
  any pairing in pairings { pairing.winter() == winter and pairing.mark() is not none }
}

// Without doubt there are no halves and no margin, and each mark counts one.
pub proof fn sure_marks_make_no_halves(core: Core, marks: Marks) {
  require marks.doubtful().is_empty()

  spec dating = date_ash(core, marks)
  claim dating.counted_age == Years(marks.depths.count(mark => mark < core.ash_depth()))
  claim dating.margin == 0 and every slip in dating.slips { not slip.is_half }

  prove every mark in marks.depths { not marks.is_doubtful(mark) }
  prove every depth: Int { not marks.is_doubtful(depth) }
  prove every pairing in dating.pairings { not pairing.is_half() }
}

spec fn are_by_depth(slips: [Slip]) -> Bool {
  every lower in 0..slips.size {
    every upper in 0..lower { slips[upper].depth < slips[lower].depth }
  }
}

// The extra marks less the missed winters, from the surface down to this depth.
spec fn error_down_to(depth: Int, pairings: [Pairing]) -> Years {
  so_far = pairings.filter(pairing => pairing.depth() <= depth)
  so_far.sum(extra_marks) - so_far.sum(missed_winters)
}

spec fn margin_down_to(depth: Int, pairings: [Pairing]) -> Years {
  half * pairings.filter(pairing => pairing.depth() <= depth).count(pairing => pairing.is_half())
}

// A slip is at an extra mark or a missed winter, says which and whether it's a half, and has the
// error and the margin so far.
spec fn is_true_to(slip: Slip, pairings: [Pairing]) -> Bool {
  slip.error == error_down_to(slip.depth, pairings)
    and slip.margin == margin_down_to(slip.depth, pairings)
    and any pairing in pairings {
      pairing.depth() == slip.depth and match (slip.cause.is_extra, slip.is_half) {
        (true, false) => pairing is :extra(_)
        (true, true) => pairing is :half_extra(_)
        (false, false) => pairing is :missed(_)
        (false, true) => pairing is :half_missed(_, _)
      }
    }
}

// A slip has the year and the cause of its winter, or if it has none, of the ice at its mark.
spec fn is_explained(slip: Slip, pairings: [Pairing], core: Core) -> Bool {
  any pairing in pairings {
    depth = if pairing.winter() is some(winter) { winter.cold_top() } else { slip.depth }
    pairing.depth() == slip.depth
      and slip.year == drilling_year - core.age_at(depth)
      and is_borne_out(slip.cause, core, depth)
  }
}

// What has to be true of the ice for a slip at this depth to be given each cause.
spec fn is_borne_out(cause: Cause, core: Core, depth: Int) -> Bool {
  year = core.layers[core.age_at(depth)]
  is_squeezed = year.is_lean or core.layers[core.age_at(year.bottom)].is_lean
  match cause {
    :melt => year.summer == :melt and not year.is_cold_at(depth)
    :bubbles => year.summer == :bubbles and not year.is_cold_at(depth)
    :clear_ice => year.summer == :clear and not year.is_cold_at(depth)
    :doubled => year.is_cold_at(depth)
    :faint => year.is_faint
    :crowded => is_squeezed and not year.is_faint
    :overlooked => not is_squeezed and not year.is_faint
  }
}

fn find_slips(core: Core, pairings: [Pairing]) -> List<Slip> {
  proved require are_in_order(pairings)
  proved require every pairing in pairings {
    if pairing.winter() is some(winter) { core.layers.has(winter) }
  }

  claim result.size == pairings.count(pairing => pairing is not :matched(_, _))
  claim (result.last()?.error else 0) == pairings.sum(extra_marks) - pairings.sum(missed_winters)
  claim (result.last()?.margin else 0) == half * pairings.count(pairing => pairing.is_half())
  claim (every slip in result { slip.is_half })
    == every pairing in pairings { pairing is not :extra(_) | :missed(_) }
  claim are_by_depth(result)
  claim every slip in result { is_true_to(slip, pairings) }
  claim every slip in result { is_explained(slip, pairings, core) }

  var slips = List<Slip>()
  var error = Years(0), margin = Years(0)
  for at, pairing in pairings {
    invariant error == pairings[..at].sum(extra_marks) - pairings[..at].sum(missed_winters)
    invariant margin == half * pairings[..at].count(pairing => pairing.is_half())
    invariant (every slip in slips { slip.is_half })
      == every above in pairings[..at] { above is not :extra(_) | :missed(_) }
    invariant are_by_depth(slips)
    invariant every slip in slips { is_true_to(slip, pairings) }
    invariant every slip in slips { at == pairings.size or slip.depth < pairings[at].depth() }

    proof those_above_come_first(pairings, at)

    cause = match pairing {
      :matched(_, _) => continue
      :extra(mark) | :half_extra(mark) => why_extra(core, mark)
      :missed(winter) | :half_missed(_, winter) => why_missed(core, winter)
    }

    (depth, is_half) = (pairing.depth(), pairing.is_half())
    error += extra_marks(pairing) - missed_winters(pairing)
    if is_half { margin += half }
    prove error == error_down_to(depth, pairings) and margin == margin_down_to(depth, pairings)
    slips.push(Slip { depth, year: pairing.year(core), cause, error, is_half, margin })
  }

  slips
}

fn why_extra(core: Core, mark: Int) -> Cause {
  claim result.is_extra

  layer = core.layers[core.age_at(mark)]
  if layer.is_cold_at(mark) { return :doubled }
  match layer.summer {
    :melt => :melt
    :bubbles => :bubbles
    :clear => :clear_ice
  }
}

// A lean year crowds its own winter and the one above it together.
fn why_missed(core: Core, winter: Layer) -> Cause {
  claim not result.is_extra

  if winter.is_faint { return :faint }
  below = core.layers[core.age_at(winter.bottom)]
  if winter.is_lean or below.is_lean { :crowded } else { :overlooked }
}

// A match uses up one mark and one winter, so matches cancel out of the error.
proof fn pairings_balance(marks: Marks, pairings: [Pairing]) {
  require every pairing in pairings {
    if pairing.mark() is some(mark) { pairing.is_half() == marks.is_doubtful(mark) }
  }

  spec found = pairings.sum(winters_found)
  spec paired = pairings.filter_map(pairing => pairing.mark())
  claim paired.sum(mark => marks.weight(mark)) == found + pairings.sum(extra_marks)
  claim paired.count(mark => marks.is_doubtful(mark))
    == pairings.count(pairing => pairing.is_half())
  claim Years(pairings.filter_map(pairing => pairing.winter()).size)
    == found + pairings.sum(missed_winters)

  claim if every pairing in pairings { pairing is not :extra(_) | :missed(_) } {
    (pairings.sum(extra_marks) - pairings.sum(missed_winters)).abs()
      <= half * pairings.count(pairing => pairing.is_half())
  }

  claim pairings.sum(extra_marks) * 2 == Years(
    2 * pairings.count(pairing => pairing is :extra(_))
      + pairings.count(pairing => pairing is :half_extra(_))
  )
  claim pairings.sum(missed_winters) * 2 == Years(
    2 * pairings.count(pairing => pairing is :missed(_))
      + pairings.count(pairing => pairing is :half_missed(_, _))
  )

  if not pairings.is_empty() { pairings_balance(marks, pairings[..pairings.size - 1]) }
}

// Since the pairings are in order, those down to one's depth are just those that come up to it.
proof fn those_above_come_first(pairings: [Pairing], at: Int) {
  require are_in_order(pairings) and 0 <= at < pairings.size

  claim pairings.filter(pairing => pairing.depth() <= pairings[at].depth()) == pairings[..at + 1]
}
