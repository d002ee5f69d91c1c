// What became of one mark or one winter, when a count was lined up with the truth.
import ./core { Core, Layer, year_at }
import ./marks { Marks }
import ./years { Years, half }

// A mark is known by its depth, and a winter by its layer. The halves are the doubtful marks.
pub type Pairing =
  | matched(mark: Int, winter: Layer)
  | half_missed(mark: Int, winter: Layer)
  | extra(mark: Int)
  | half_extra(mark: Int)
  | missed(winter: Layer)

pub fn Pairing.is_half(self) -> Bool { self is :half_missed(_, _) | :half_extra(_) }

pub table winters_found(pairing: Pairing) -> Years {
  :matched(_, _)     => 1
  :half_missed(_, _) => half
  else               => 0
}

pub table extra_marks(pairing: Pairing) -> Years {
  :extra(_)      => 1
  :half_extra(_) => half
  else           => 0
}

pub table missed_winters(pairing: Pairing) -> Years {
  :missed(_)         => 1
  :half_missed(_, _) => half
  else               => 0
}

pub fn Pairing.mark(self) -> Int? {
  match self {
    :matched(mark, _) | :half_missed(mark, _) | :extra(mark) | :half_extra(mark) => mark
    :missed(_) => none
  }
}

pub fn Pairing.winter(self) -> Layer? {
  match self {
    :matched(_, winter) | :half_missed(_, winter) | :missed(winter) => winter
    :extra(_) | :half_extra(_) => none
  }
}

// Where its mark is, or for a missed winter, where the mark should have been.
pub fn Pairing.depth(self) -> Int {
  match self {
    :matched(mark, _) | :half_missed(mark, _) | :extra(mark) | :half_extra(mark) => mark
    :missed(winter) => winter.midwinter()
  }
}

// It's the winter's year if there's one, since a forgiven mark can lie in the year below that.
pub fn Pairing.year(self, core: Core) -> Int {
  year_at(core.age_at(@winter()?.midwinter() else @depth()))
}

pub spec fn are_in_order(pairings: [Pairing]) -> Bool {
  every lower in 0..pairings.size {
    every upper in 0..lower { pairings[upper].depth() < pairings[lower].depth() }
  }
}

pub fn paired(marks: Marks, mark: Int, winter: Layer) -> Pairing {
  if marks.is_doubtful(mark) { :half_missed(mark, winter) } else { :matched(mark, winter) }
}

pub fn unmatched(marks: Marks, mark: Int) -> Pairing {
  if marks.is_doubtful(mark) { :half_extra(mark) } else { :extra(mark) }
}
