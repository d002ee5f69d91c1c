// Which marks one winter may match, whatever the other winters get.
import ./core { Core, Layer }
import ./marks { Marks }
import ./pairing { Pairing, paired }

// A tie goes to the first of these, which leaves a shared mark to the winter above.
pub fn choices(core: Core, marks: Marks, winter: Layer) -> List<Pairing> {
  claim every pairing: Pairing {
    result.has(pairing) == is_choice(pairing, winter, core, marks)
  }

  if best_mark(marks, winter) is some(mark) { return [paired(marks, mark, winter)] }
  near_misses = marks.depths.filter(mark => core.is_near_miss(mark, winter))
  [Pairing.missed(winter)] + near_misses.map(mark => paired(marks, mark, winter))
}

fn best_mark(marks: Marks, winter: Layer) -> Int? {
  claim if result is some(mark) {
    marks.depths.has(mark) and winter.is_cold_at(mark) and is_best(mark, winter, marks)
  } else {
    every mark in marks.depths { not winter.is_cold_at(mark) }
  }

  marks.depths
    .filter(mark => winter.is_cold_at(mark))
    .min_by(mark => (marks.is_doubtful(mark), (mark - winter.midwinter()).abs(), mark))
}

pub spec fn is_choice(pairing: Pairing, winter: Layer, core: Core, marks: Marks) -> Bool {
  pairing.winter() == winter
    and is_fair(pairing, core, marks)
    and has_best_mark(pairing, marks)
    and if pairing.mark() is some(mark) { marks.depths.has(mark) }
}

// A winter with a mark in its cold part gets the best of those, and forgives no other.
pub spec fn has_best_mark(pairing: Pairing, marks: Marks) -> Bool {
  if pairing is :matched(mark, winter) | :half_missed(mark, winter) {
    if is_marked(winter, marks) { winter.is_cold_at(mark) and is_best(mark, winter, marks) }
  }
}

// Nobody gets credit for a mark in summer ice unless it's a near miss, or blame for a winter that
// they marked.
pub spec fn is_fair(pairing: Pairing, core: Core, marks: Marks) -> Bool {
  match pairing {
    :matched(mark, winter) => is_aimed_at(mark, winter, core) and not marks.is_doubtful(mark)
    :half_missed(mark, winter) => is_aimed_at(mark, winter, core) and marks.is_doubtful(mark)
    :missed(winter) => not is_marked(winter, marks)
    :extra(mark) => not marks.is_doubtful(mark)
    :half_extra(mark) => marks.is_doubtful(mark)
  }
}

spec fn is_marked(winter: Layer, marks: Marks) -> Bool {
  any mark in marks.depths { winter.is_cold_at(mark) }
}

pub spec fn is_aimed_at(mark: Int, winter: Layer, core: Core) -> Bool {
  winter.is_cold_at(mark) or core.is_near_miss(mark, winter)
}

// It's sure if any mark on the winter is. No other of its kind is nearer to the winter's middle,
// and any that's as near is deeper.
spec fn is_best(mark: Int, winter: Layer, marks: Marks) -> Bool {
  every other in marks.depths {
    (gap, other_gap) = ((mark - winter.midwinter()).abs(), (other - winter.midwinter()).abs())
    if winter.is_cold_at(other) {
      if marks.is_doubtful(mark) == marks.is_doubtful(other) {
        gap < other_gap or (gap == other_gap and mark <= other)
      } else {
        marks.is_doubtful(other)
      }
    }
  }
}
