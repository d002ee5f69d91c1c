// Lines up someone's marks with the true winters.
import ./core { Layer, are_stacked }
import ./marks { Marks }

// A mark is known by its depth, and a winter by its layer.
pub type Pairing = matched(mark: Int, winter: Layer) | extra(mark: Int) | missed(winter: Layer)

pub fn Pairing.mark(self) -> Int? {
  match self {
    :matched(mark, _) | :extra(mark) => mark
    :missed(_) => none
  }
}

pub fn Pairing.winter(self) -> Layer? {
  match self {
    :matched(_, winter) | :missed(winter) => winter
    :extra(_) => none
  }
}

// Where its mark is, or for a missed winter, where the mark should have been.
pub fn Pairing.depth(self) -> Int {
  match self {
    :matched(mark, _) | :extra(mark) => mark
    :missed(winter) => winter.midwinter()
  }
}

pub spec fn are_in_order(pairings: [Pairing]) -> Bool {
  every lower in 0..pairings.size {
    every upper in 0..lower { pairings[upper].depth() < pairings[lower].depth() }
  }
}

// Each winter takes the mark nearest to its middle, out of those in the cold part of its year.
pub fn align(marks: Marks, winters: [Layer]) -> List<Pairing> {
  proved require are_stacked(winters)

  // The pairings hold just the marks and the winters that were given, each of them once.
  claim result.filter_map(pairing => pairing.mark()) == marks.depths
  claim result.filter_map(pairing => pairing.winter()) == winters
  claim are_in_order(result)
  claim every pairing in result { is_fair(pairing, marks.depths) }
  claim every pairing in result {
    if pairing is :matched(mark, winter) { is_nearest(mark, winter, marks.depths) }
  }

  depths = marks.depths
  var pairings = List<Pairing>()
  var next = 0
  for winter in winters {
    while next < depths.size and is_passed_over(depths, next, winter) {
      pairings.push(:extra(depths[next]))
      next += 1
    }

    if next < depths.size and winter.is_cold_at(depths[next]) {
      pairings.push(:matched(depths[next], winter))
      next += 1
    } else {
      pairings.push(:missed(winter))
    }
  }

  for mark in depths[next..] { pairings.push(:extra(mark)) }

  pairings
}

// Nobody gets credit for a mark in summer ice, or blame for a winter that they marked.
spec fn is_fair(pairing: Pairing, marks: [Int]) -> Bool {
  match pairing {
    :matched(mark, winter) => winter.is_cold_at(mark)
    :missed(winter) => every mark in marks { not winter.is_cold_at(mark) }
    :extra(_) => true
  }
}

// No other mark on the winter is nearer to its middle, and any that's as near is deeper.
spec fn is_nearest(mark: Int, winter: Layer, marks: [Int]) -> Bool {
  every other in marks {
    (gap, other_gap) = ((mark - winter.midwinter()).abs(), (other - winter.midwinter()).abs())
    if winter.is_cold_at(other) { gap < other_gap or (gap == other_gap and mark <= other) }
  }
}

// Whether the mark at `position` is above the winter, or the mark after it fits the winter better.
fn is_passed_over(marks: [Int], position: Int, winter: Layer) -> Bool {
  mark = marks[position]
  if mark < winter.cold_top() { return true }
  following = marks.get(position + 1) else return false
  middle = winter.midwinter()
  winter.is_cold_at(following) and (following - middle).abs() < (mark - middle).abs()
}

// Each mark matches at most one winter, and each winter at most one mark.
pub proof fn nothing_is_matched_twice(marks: Marks, winters: [Layer], mark: Int, winter: Layer) {
  require are_stacked(winters)
  claim align(marks, winters).count(pairing => pairing.mark() == mark) <= 1
  claim align(marks, winters).count(pairing => pairing.winter() == winter) <= 1

  counts_agree(align(marks, winters), mark, winter)
}

proof fn counts_agree(pairings: [Pairing], mark: Int, winter: Layer) {
  claim pairings.count(pairing => pairing.mark() == mark)
    == pairings.filter_map(pairing => pairing.mark()).count(other => other == mark)
  claim pairings.count(pairing => pairing.winter() == winter)
    == pairings.filter_map(pairing => pairing.winter()).count(other => other == winter)

  if not pairings.is_empty() { counts_agree(pairings[..pairings.size - 1], mark, winter) }
}
