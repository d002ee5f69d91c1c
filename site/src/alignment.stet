// Lines up someone's marks with the true winters.
import ./core { Layer, are_stacked }
import ./marks { Marks }
import ./years { Years, half }

// A mark is known by its depth, and a winter by its layer. The halves are the doubtful marks.
pub type Pairing =
  | matched(mark: Int, winter: Layer)
  | half_missed(mark: Int, winter: Layer)
  | extra(mark: Int)
  | half_extra(mark: Int)
  | missed(winter: Layer)

pub fn Pairing.is_half(self) -> Bool { self is :half_missed(_, _) | :half_extra(_) }

pub table winters_found(pairing: Pairing) -> Years {
  :matched(_, _)     => 1
  :half_missed(_, _) => half
  else               => 0
}

pub table extra_marks(pairing: Pairing) -> Years {
  :extra(_)      => 1
  :half_extra(_) => half
  else           => 0
}

pub table missed_winters(pairing: Pairing) -> Years {
  :missed(_)         => 1
  :half_missed(_, _) => half
  else               => 0
}

pub fn Pairing.mark(self) -> Int? {
  match self {
    :matched(mark, _) | :half_missed(mark, _) | :extra(mark) | :half_extra(mark) => mark
    :missed(_) => none
  }
}

pub fn Pairing.winter(self) -> Layer? {
  match self {
    :matched(_, winter) | :half_missed(_, winter) | :missed(winter) => winter
    :extra(_) | :half_extra(_) => none
  }
}

// Where its mark is, or for a missed winter, where the mark should have been.
pub fn Pairing.depth(self) -> Int {
  match self {
    :matched(mark, _) | :half_missed(mark, _) | :extra(mark) | :half_extra(mark) => mark
    :missed(winter) => winter.midwinter()
  }
}

pub spec fn are_in_order(pairings: [Pairing]) -> Bool {
  every lower in 0..pairings.size {
    every upper in 0..lower { pairings[upper].depth() < pairings[lower].depth() }
  }
}

// Each winter takes the best of the marks in the cold part of its year.
pub fn align(marks: Marks, winters: [Layer]) -> List<Pairing> {
  proved require are_stacked(winters)

  // The pairings hold just the marks and the winters that were given, each of them once.
  claim result.filter_map(pairing => pairing.mark()) == marks.depths
  claim result.filter_map(pairing => pairing.winter()) == winters
  claim are_in_order(result)
  claim every pairing in result { is_fair(pairing, marks) }
  claim every pairing in result { has_best_mark(pairing, marks) }

  depths = marks.depths
  var pairings = List<Pairing>()
  var next = 0
  for age, winter in winters {
    invariant 0 <= next <= depths.size
    invariant lines_up(pairings, depths[..next], winters[..age], marks)
    invariant every pairing in pairings { age > 0 and pairing.depth() < winters[age - 1].bottom }
    invariant every pairing in pairings { next == depths.size or pairing.depth() < depths[next] }
    invariant every at in 0..next { age > 0 and depths[at] < winters[age - 1].bottom }

    best = best_mark(marks, winter)
    limit = best else winter.cold_top()
    while next < depths.size and depths[next] < limit {
      invariant 0 <= next <= depths.size
      invariant lines_up(pairings, depths[..next], winters[..age], marks)
      invariant every pairing in pairings { pairing.depth() < limit }
      invariant every pairing in pairings { next == depths.size or pairing.depth() < depths[next] }
      invariant every at in 0..next { depths[at] < limit }

      pairings.push(unmatched(marks, depths[next]))
      next += 1
    }

    if best is some(mark) {
      prove next < depths.size and depths[next] == mark
      pairings.push(
        if marks.is_doubtful(mark) { :half_missed(mark, winter) } else { :matched(mark, winter) }
      )
      next += 1
    } else {
      prove next == depths.size or depths[next] >= winter.bottom
      pairings.push(:missed(winter))
    }
  }

  for at in next..depths.size {
    invariant lines_up(pairings, depths[..at], winters, marks)
    invariant every pairing in pairings { at == depths.size or pairing.depth() < depths[at] }

    pairings.push(unmatched(marks, depths[at]))
  }

  pairings
}

// What `align` claims, of the marks and the winters that it has been through so far.
spec fn lines_up(pairings: [Pairing], depths: [Int], winters: [Layer], marks: Marks) -> Bool {
  pairings.filter_map(pairing => pairing.mark()) == depths
    and pairings.filter_map(pairing => pairing.winter()) == winters
    and are_in_order(pairings)
    and every pairing in pairings { is_fair(pairing, marks) and has_best_mark(pairing, marks) }
}

spec fn has_best_mark(pairing: Pairing, marks: Marks) -> Bool {
  if pairing is :matched(mark, winter) | :half_missed(mark, winter) { is_best(mark, winter, marks) }
}

// Nobody gets credit for a mark in summer ice, or blame for a winter that they marked.
spec fn is_fair(pairing: Pairing, marks: Marks) -> Bool {
  match pairing {
    :matched(mark, winter) => winter.is_cold_at(mark) and not marks.is_doubtful(mark)
    :half_missed(mark, winter) => winter.is_cold_at(mark) and marks.is_doubtful(mark)
    :missed(winter) => every mark in marks.depths { not winter.is_cold_at(mark) }
    :extra(mark) => not marks.is_doubtful(mark)
    :half_extra(mark) => marks.is_doubtful(mark)
  }
}

// It's sure if any mark on the winter is. No other of its kind is nearer to the winter's middle,
// and any that's as near is deeper.
spec fn is_best(mark: Int, winter: Layer, marks: Marks) -> Bool {
  every other in marks.depths {
    (gap, other_gap) = ((mark - winter.midwinter()).abs(), (other - winter.midwinter()).abs())
    if winter.is_cold_at(other) {
      if marks.is_doubtful(mark) == marks.is_doubtful(other) {
        gap < other_gap or (gap == other_gap and mark <= other)
      } else {
        marks.is_doubtful(other)
      }
    }
  }
}

fn best_mark(marks: Marks, winter: Layer) -> Int? {
  claim if result is some(mark) {
    marks.depths.has(mark) and winter.is_cold_at(mark) and is_best(mark, winter, marks)
  } else {
    every mark in marks.depths { not winter.is_cold_at(mark) }
  }

  marks.depths
    .filter(mark => winter.is_cold_at(mark))
    .min_by(mark => (marks.is_doubtful(mark), (mark - winter.midwinter()).abs(), mark))
}

fn unmatched(marks: Marks, mark: Int) -> Pairing {
  if marks.is_doubtful(mark) { :half_extra(mark) } else { :extra(mark) }
}

// Each mark matches at most one winter, and each winter at most one mark.
pub proof fn nothing_is_matched_twice(marks: Marks, winters: [Layer], mark: Int, winter: Layer) {
  require are_stacked(winters)
  claim align(marks, winters).count(pairing => pairing.mark() == mark) <= 1
  claim align(marks, winters).count(pairing => pairing.winter() == winter) <= 1

  counts_agree(align(marks, winters), mark, winter)
}

proof fn counts_agree(pairings: [Pairing], mark: Int, winter: Layer) {
  claim pairings.count(pairing => pairing.mark() == mark)
    == pairings.filter_map(pairing => pairing.mark()).count(other => other == mark)
  claim pairings.count(pairing => pairing.winter() == winter)
    == pairings.filter_map(pairing => pairing.winter()).count(other => other == winter)

  if not pairings.is_empty() { counts_agree(pairings[..pairings.size - 1], mark, winter) }
}
