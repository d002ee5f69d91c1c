// How the page writes its numbers and its verdicts.
import ./core { year_at }
import ./dating { Dating }

pub fn meters(millimeters: F64) -> Text { "{(millimeters / 1000.0).to_fixed(2)} m" }

pub fn signed(number: Int) -> Text {
  if number > 0 { "+{number}" } else if number < 0 { "−{-number}" } else { "0" }
}

pub fn describe_error(years: Int) -> Text {
  direction = if years > 0 { "too old" } else { "too young" }
  "{years.abs().with_noun("year", "years")} {direction}"
}

pub fn verdict(dating: Dating) -> Text {
  said = "You said {year_at(dating.counted_age)}"
  found = "You found {dating.found()} of the {dating.true_age} winters."
  if dating.slips.is_empty() {
    "{said}. You found all {dating.true_age} winters and nothing fooled you: a perfect count."
  } else if dating.error() == 0 {
    "{said}, but only because your slips canceled out. {found}"
  } else {
    "{said}, which makes it {describe_error(dating.error())}. {found}"
  }
}
