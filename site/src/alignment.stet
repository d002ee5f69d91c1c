// Lines up someone's marks with the true winters.
import ./core { Core, Layer }
import ./marks { Marks }
import ./years { Years, half }

// A mark is known by its depth, and a winter by its layer. The halves are the doubtful marks.
pub type Pairing =
  | matched(mark: Int, winter: Layer)
  | half_missed(mark: Int, winter: Layer)
  | extra(mark: Int)
  | half_extra(mark: Int)
  | missed(winter: Layer)

pub fn Pairing.is_half(self) -> Bool { self is :half_missed(_, _) | :half_extra(_) }

pub table winters_found(pairing: Pairing) -> Years {
  :matched(_, _)     => 1
  :half_missed(_, _) => half
  else               => 0
}

pub table extra_marks(pairing: Pairing) -> Years {
  :extra(_)      => 1
  :half_extra(_) => half
  else           => 0
}

pub table missed_winters(pairing: Pairing) -> Years {
  :missed(_)         => 1
  :half_missed(_, _) => half
  else               => 0
}

pub fn Pairing.mark(self) -> Int? {
  match self {
    :matched(mark, _) | :half_missed(mark, _) | :extra(mark) | :half_extra(mark) => mark
    :missed(_) => none
  }
}

pub fn Pairing.winter(self) -> Layer? {
  match self {
    :matched(_, winter) | :half_missed(_, winter) | :missed(winter) => winter
    :extra(_) | :half_extra(_) => none
  }
}

// Where its mark is, or for a missed winter, where the mark should have been.
pub fn Pairing.depth(self) -> Int {
  match self {
    :matched(mark, _) | :half_missed(mark, _) | :extra(mark) | :half_extra(mark) => mark
    :missed(winter) => winter.midwinter()
  }
}

// A depth in the year that it's about. A forgiven mark can lie in the year below its winter.
pub fn Pairing.subject(self) -> Int { @winter()?.midwinter() else @depth() }

pub spec fn are_in_order(pairings: [Pairing]) -> Bool {
  every lower in 0..pairings.size {
    every upper in 0..lower { pairings[upper].depth() < pairings[lower].depth() }
  }
}

// Each winter above the ash is paired as `match_winters` says, and the marks left over are extra.
pub fn align(core: Core, marks: Marks) -> List<Pairing> {
  // The pairings hold just the marks and the winters that were given, each of them once.
  claim result.filter_map(pairing => pairing.mark()) == marks.depths
  claim result.filter_map(pairing => pairing.winter()) == core.layers[..core.ash_age]
  claim are_in_order(result)
  claim every pairing in result { is_fair(pairing, core, marks) }
  claim every pairing in result { has_best_mark(pairing, marks) }
  claim with_winters(result) == match_winters(core, marks)

  depths = marks.depths
  plan = match_winters(core, marks)
  var pairings = List<Pairing>()
  var next = 0
  for age, chosen in plan {
    invariant 0 <= next <= depths.size
    invariant lines_up(pairings, depths[..next], core.layers[..age], core, marks)
    invariant with_winters(pairings) == plan[..age]
    invariant every pairing in pairings { age > 0 and pairing.depth() <= plan[age - 1].depth() }
    invariant every pairing in pairings { next == depths.size or pairing.depth() < depths[next] }
    invariant every at in 0..next { age > 0 and depths[at] <= plan[age - 1].depth() }

    limit = chosen.depth()
    while next < depths.size and depths[next] < limit {
      invariant 0 <= next <= depths.size
      invariant lines_up(pairings, depths[..next], core.layers[..age], core, marks)
      invariant with_winters(pairings) == plan[..age]
      invariant every pairing in pairings { pairing.depth() < limit }
      invariant every pairing in pairings { next == depths.size or pairing.depth() < depths[next] }
      invariant every at in 0..next { depths[at] < limit }

      pairings.push(unmatched(marks, depths[next]))
      next += 1
    }

    if chosen.mark() is some(mark) {
      prove next < depths.size and depths[next] == mark
      next += 1
    }

    prove next == depths.size or depths[next] > limit
    pairings.push(chosen)
  }

  for at in next..depths.size {
    invariant lines_up(pairings, depths[..at], core.layers[..core.ash_age], core, marks)
    invariant with_winters(pairings) == plan
    invariant every pairing in pairings { at == depths.size or pairing.depth() < depths[at] }

    pairings.push(unmatched(marks, depths[at]))
  }

  pairings
}

spec fn with_winters(pairings: [Pairing]) -> [Pairing] {
  pairings.filter(pairing => pairing.winter() is not none)
}

// What `align` claims, of the marks and the winters that it has been through so far.
spec fn lines_up(
  pairings: [Pairing],
  depths: [Int],
  winters: [Layer],
  core: Core,
  marks: Marks,
) -> Bool {
  pairings.filter_map(pairing => pairing.mark()) == depths
    and pairings.filter_map(pairing => pairing.winter()) == winters
    and are_in_order(pairings)
    and every pairing in pairings {
      is_fair(pairing, core, marks) and has_best_mark(pairing, marks)
    }
}

// Settles which mark each winter gets, if any. A mark in a thin summer can be a near miss of two
// winters, so what's best for one winter may cost the next its only mark.
fn match_winters(core: Core, marks: Marks) -> List<Pairing> {
  claim is_plan(result, core.ash_age, core, marks)
  claim every rival: List<Pairing> {
    if is_plan(rival, core.ash_age, core, marks) { faults(result) <= faults(rival) }
  }

  // For each choice that the last winter had, this is the best way to pair the winters so far.
  var plans: List<List<Pairing>> = [[]]
  for age, winter in core.layers[..core.ash_age] {
    invariant every plan in plans { is_plan(plan, age, core, marks) }

    // The winter above can always keep to its own year, so each choice has a plan to follow.
    invariant any plan in plans { ends_above(plan, core.layers[age].top) }
    invariant every rival: List<Pairing> {
      if is_plan(rival, age, core, marks) { is_equaled(rival, plans) }
    }

    options = choices(core, marks, winter)
    prove every choice in options { winter.top <= choice.depth() }
    prove any choice in options { choice.depth() < winter.bottom }
    longer = extended(plans, options)
    prove every rival: List<Pairing> {
      if is_plan(rival, age + 1, core, marks) { is_equaled(rival, longer) }
    } by {
      prove is_plan(rival[..age], age, core, marks)
      prove is_equaled(rival[..age], plans)
      prove options.has(rival[age]) and ends_above(rival[..age], rival[age].depth())
      no_rival_gains(rival, plans, longer)
    }

    plans = longer
  }

  best_plan(plans)
}

// A plan pairs each of the top winters in a way that the rules allow, and goes down the core.
spec fn is_plan(plan: [Pairing], winters: Int, core: Core, marks: Marks) -> Bool {
  plan.size == winters <= core.ash_age
    and (every age, pairing in plan { is_choice(pairing, core.layers[age], core, marks) })
    and every age in 1..plan.size { plan[age - 1].depth() < plan[age].depth() }
}

spec fn is_choice(pairing: Pairing, winter: Layer, core: Core, marks: Marks) -> Bool {
  pairing.winter() == winter
    and is_fair(pairing, core, marks)
    and has_best_mark(pairing, marks)
    and if pairing.mark() is some(mark) { marks.depths.has(mark) }
}

// A tie goes to the first of these, which leaves a shared mark to the winter above.
fn choices(core: Core, marks: Marks, winter: Layer) -> List<Pairing> {
  claim every pairing: Pairing {
    result.has(pairing) == is_choice(pairing, winter, core, marks)
  }

  if best_mark(marks, winter) is some(mark) { return [paired(marks, mark, winter)] }
  near_misses = marks.depths.filter(mark => core.is_near_miss(mark, winter))
  [Pairing.missed(winter)] + near_misses.map(mark => paired(marks, mark, winter))
}

// Adds each choice to the best of the plans that end above it.
fn extended(plans: [List<Pairing>], options: [Pairing]) -> List<List<Pairing>> {
  proved require every choice in options {
    any plan in plans { ends_above(plan, choice.depth()) }
  }

  claim result.size == options.size
  claim every at, choice in options {
    any plan in plans {
      ends_above(plan, choice.depth()) and result[at] == plan + [choice]
    }
  }

  claim every choice in options { has_best_ending(result, plans, choice) }

  options.map(
    choice => best_plan(plans.filter(plan => ends_above(plan, choice.depth()))) + [choice]
  )
}

spec fn has_best_ending(longer: [List<Pairing>], plans: [List<Pairing>], choice: Pairing) -> Bool {
  any best in plans {
    longer.has(best + [choice]) and every plan in plans {
      if ends_above(plan, choice.depth()) { faults(best) <= faults(plan) }
    }
  }
}

// One of the plans ends as the rival does, and costs no more.
spec fn is_equaled(rival: [Pairing], plans: [List<Pairing>]) -> Bool {
  any plan in plans {
    plan.last() == rival.last() and faults(plan) <= faults(rival)
  }
}

// A choice adds the same cost to any plan, so a rival that was behind stays behind.
proof fn no_rival_gains(rival: [Pairing], plans: [List<Pairing>], longer: [List<Pairing>]) {
  require not rival.is_empty()

  spec start = rival[..rival.size - 1]
  spec choice = rival[rival.size - 1]

  require is_equaled(start, plans) and ends_above(start, choice.depth())
  require has_best_ending(longer, plans, choice)

  claim is_equaled(rival, longer)

  prove every plan in plans {
    if faults(plan) <= faults(start) { faults(plan + [choice]) <= faults(rival) }
  }
}

fn ends_above(plan: [Pairing], depth: Int) -> Bool {
  plan.is_empty() or plan[plan.size - 1].depth() < depth
}

fn best_plan(plans: [List<Pairing>]) -> List<Pairing> {
  proved require not plans.is_empty()

  claim plans.has(result) and every plan in plans { faults(result) <= faults(plan) }

  plans.min_by(plan => cost(plan)) else panic("there's a plan")
}

// The fewest missed winters come first, then the fewest doubtful marks, and then the nearest marks.
spec fn faults(plan: [Pairing]) -> (Int, Int, Int) {
  (
    plan.count(pairing => pairing is :missed(_)),
    plan.count(pairing => pairing is :half_missed(_, _)),
    plan.sum(pairing => match pairing {
      :matched(mark, winter) | :half_missed(mark, winter) => (mark - winter.midwinter()).abs()
      else => 0
    }),
  )
}

fn cost(plan: [Pairing]) -> (Int, Int, Int) {
  claim result == faults(plan)

  (
    plan.count(pairing => pairing is :missed(_)),
    plan.count(pairing => pairing is :half_missed(_, _)),
    plan.sum(pairing => pairing.distance_from_middle()),
  )
}

fn Pairing.distance_from_middle(self) -> Int {
  if @winter() is some(winter) { (@depth() - winter.midwinter()).abs() } else { 0 }
}

// A winter with a mark in its cold part gets the best of those, and forgives no other.
spec fn has_best_mark(pairing: Pairing, marks: Marks) -> Bool {
  if pairing is :matched(mark, winter) | :half_missed(mark, winter) {
    if is_marked(winter, marks) { winter.is_cold_at(mark) and is_best(mark, winter, marks) }
  }
}

// Nobody gets credit for a mark in summer ice unless it's a near miss, or blame for a winter that
// they marked.
spec fn is_fair(pairing: Pairing, core: Core, marks: Marks) -> Bool {
  match pairing {
    :matched(mark, winter) => is_aimed_at(mark, winter, core) and not marks.is_doubtful(mark)
    :half_missed(mark, winter) => is_aimed_at(mark, winter, core) and marks.is_doubtful(mark)
    :missed(winter) => not is_marked(winter, marks)
    :extra(mark) => not marks.is_doubtful(mark)
    :half_extra(mark) => marks.is_doubtful(mark)
  }
}

spec fn is_marked(winter: Layer, marks: Marks) -> Bool {
  any mark in marks.depths { winter.is_cold_at(mark) }
}

spec fn is_aimed_at(mark: Int, winter: Layer, core: Core) -> Bool {
  winter.is_cold_at(mark) or core.is_near_miss(mark, winter)
}

// It's sure if any mark on the winter is. No other of its kind is nearer to the winter's middle,
// and any that's as near is deeper.
spec fn is_best(mark: Int, winter: Layer, marks: Marks) -> Bool {
  every other in marks.depths {
    (gap, other_gap) = ((mark - winter.midwinter()).abs(), (other - winter.midwinter()).abs())
    if winter.is_cold_at(other) {
      if marks.is_doubtful(mark) == marks.is_doubtful(other) {
        gap < other_gap or (gap == other_gap and mark <= other)
      } else {
        marks.is_doubtful(other)
      }
    }
  }
}

fn best_mark(marks: Marks, winter: Layer) -> Int? {
  claim if result is some(mark) {
    marks.depths.has(mark) and winter.is_cold_at(mark) and is_best(mark, winter, marks)
  } else {
    every mark in marks.depths { not winter.is_cold_at(mark) }
  }

  marks.depths
    .filter(mark => winter.is_cold_at(mark))
    .min_by(mark => (marks.is_doubtful(mark), (mark - winter.midwinter()).abs(), mark))
}

fn paired(marks: Marks, mark: Int, winter: Layer) -> Pairing {
  if marks.is_doubtful(mark) { :half_missed(mark, winter) } else { :matched(mark, winter) }
}

fn unmatched(marks: Marks, mark: Int) -> Pairing {
  if marks.is_doubtful(mark) { :half_extra(mark) } else { :extra(mark) }
}

// Each mark matches at most one winter, and each winter at most one mark.
pub proof fn nothing_is_matched_twice(core: Core, marks: Marks, mark: Int, winter: Layer) {
  claim align(core, marks).count(pairing => pairing.mark() == mark) <= 1
  claim align(core, marks).count(pairing => pairing.winter() == winter) <= 1

  counts_agree(align(core, marks), mark, winter)
}

proof fn counts_agree(pairings: [Pairing], mark: Int, winter: Layer) {
  claim pairings.count(pairing => pairing.mark() == mark)
    == pairings.filter_map(pairing => pairing.mark()).count(other => other == mark)
  claim pairings.count(pairing => pairing.winter() == winter)
    == pairings.filter_map(pairing => pairing.winter()).count(other => other == winter)

  if not pairings.is_empty() { counts_agree(pairings[..pairings.size - 1], mark, winter) }
}

// However thin the years are, no winter takes the one mark that was aimed at another.
pub proof fn no_aimed_winter_is_missed(core: Core, marks: Marks) {
  require marks.depths.size == core.ash_age
  require every age, mark in marks.depths { is_aimed_at(mark, core.layers[age], core) }
  claim every pairing in align(core, marks) { pairing is not :missed(_) }

  spec meant =
    range_list(0, core.ash_age).map(age => paired(marks, marks.depths[age], core.layers[age]))
  prove every age, mark in marks.depths {
    every other, winter in core.layers {
      if winter.is_cold_at(mark) { other == age }
    }
  }

  // Pairing the marks as they were meant is allowed and misses nothing, so neither does the best
  // plan.
  prove every age, pairing in meant { is_choice(pairing, core.layers[age], core, marks) }
  prove is_plan(meant, core.ash_age, core, marks)
  prove faults(meant).0 == 0
  prove faults(match_winters(core, marks)).0 == 0
}
