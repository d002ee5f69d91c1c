// Lines up someone's marks with the true winters.
import ./choices { has_best_mark, is_aimed_at, is_choice, is_fair }
import ./core { Core, Layer }
import ./marks { Marks }
import ./matching { is_plan, match_winters, specified_cost }
import ./pairing { Pairing, are_in_order, paired, unmatched }

// Each winter above the ash is paired as `match_winters` says, and the marks left over are extra.
pub fn align(core: Core, marks: Marks) -> List<Pairing> {
  // The pairings hold just the marks and the winters that were given, each of them once.
  claim result.filter_map(pairing => pairing.mark()) == marks.depths
  claim result.filter_map(pairing => pairing.winter()) == core.layers[..core.ash_age]
  claim are_in_order(result)
  claim every pairing in result { is_fair(pairing, core, marks) }
  claim every pairing in result { has_best_mark(pairing, marks) }
  claim with_winters(result) == match_winters(core, marks)

  depths = marks.depths
  plan = match_winters(core, marks)
  var pairings = List<Pairing>()
  var next = 0
  for age, chosen in plan {
    invariant 0 <= next <= depths.size
    invariant lines_up(pairings, depths[..next], core.layers[..age], core, marks)
    invariant with_winters(pairings) == plan[..age]
    invariant every pairing in pairings { age > 0 and pairing.depth() <= plan[age - 1].depth() }
    invariant every pairing in pairings { next == depths.size or pairing.depth() < depths[next] }
    invariant every at in 0..next { age > 0 and depths[at] <= plan[age - 1].depth() }

    limit = chosen.depth()
    while next < depths.size and depths[next] < limit {
      invariant 0 <= next <= depths.size
      invariant lines_up(pairings, depths[..next], core.layers[..age], core, marks)
      invariant with_winters(pairings) == plan[..age]
      invariant every pairing in pairings { pairing.depth() < limit }
      invariant every pairing in pairings { next == depths.size or pairing.depth() < depths[next] }
      invariant every at in 0..next { depths[at] < limit }

      pairings.push(unmatched(marks, depths[next]))
      next += 1
    }

    if chosen.mark() is some(mark) {
      prove next < depths.size and depths[next] == mark
      next += 1
    }

    prove next == depths.size or depths[next] > limit
    pairings.push(chosen)
  }

  for at in next..depths.size {
    invariant lines_up(pairings, depths[..at], core.layers[..core.ash_age], core, marks)
    invariant with_winters(pairings) == plan
    invariant every pairing in pairings { at == depths.size or pairing.depth() < depths[at] }

    pairings.push(unmatched(marks, depths[at]))
  }

  pairings
}

spec fn with_winters(pairings: [Pairing]) -> [Pairing] {
  pairings.filter(pairing => pairing.winter() is not none)
}

// What `align` claims, of the marks and the winters that it has been through so far.
spec fn lines_up(
  pairings: [Pairing],
  depths: [Int],
  winters: [Layer],
  core: Core,
  marks: Marks,
) -> Bool {
  pairings.filter_map(pairing => pairing.mark()) == depths
    and pairings.filter_map(pairing => pairing.winter()) == winters
    and are_in_order(pairings)
    and every pairing in pairings {
      is_fair(pairing, core, marks) and has_best_mark(pairing, marks)
    }
}

// Each mark matches at most one winter, and each winter at most one mark.
pub proof fn nothing_is_matched_twice(core: Core, marks: Marks, mark: Int, winter: Layer) {
  claim align(core, marks).count(pairing => pairing.mark() == mark) <= 1
  claim align(core, marks).count(pairing => pairing.winter() == winter) <= 1

  counts_agree(align(core, marks), mark, winter)
}

proof fn counts_agree(pairings: [Pairing], mark: Int, winter: Layer) {
  claim pairings.count(pairing => pairing.mark() == mark)
    == pairings.filter_map(pairing => pairing.mark()).count(other => other == mark)
  claim pairings.count(pairing => pairing.winter() == winter)
    == pairings.filter_map(pairing => pairing.winter()).count(other => other == winter)

  if not pairings.is_empty() { counts_agree(pairings[..pairings.size - 1], mark, winter) }
}

// However thin the years are, no winter takes the one mark that was aimed at another.
pub proof fn no_aimed_winter_is_missed(core: Core, marks: Marks) {
  require marks.depths.size == core.ash_age
  require every age, mark in marks.depths { is_aimed_at(mark, core.layers[age], core) }
  claim every pairing in align(core, marks) { pairing is not :missed(_) }

  spec meant =
    range_list(0, core.ash_age).map(age => paired(marks, marks.depths[age], core.layers[age]))
  prove every age, mark in marks.depths {
    every other, winter in core.layers {
      if winter.is_cold_at(mark) { other == age }
    }
  }

  // Pairing the marks as they were meant is allowed and misses nothing, so neither does the best
  // plan.
  prove every age, pairing in meant { is_choice(pairing, core.layers[age], core, marks) }
  prove is_plan(meant, core.ash_age, core, marks)
  prove specified_cost(meant).0 == 0
  prove specified_cost(match_winters(core, marks)).0 == 0
}
