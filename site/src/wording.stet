// How the page writes its numbers and its verdicts.
import ./core { drilling_year }
import ./dating { Dating }
import ./years { Years, is_whole }

pub fn meters(millimeters: F64) -> Text { "{(millimeters / 1000.0).to_fixed(2)} m" }

// As in "23", "23½" or "½".
pub fn figure(number: Years) -> Text {
  if number < 0 { return "-{figure(-number)}" }
  whole = number.to_int(:floor)
  if is_whole(number) { "{whole}" } else if whole == 0 { "½" } else { "{whole}½" }
}

pub fn signed(number: Years) -> Text {
  if number > 0 { "+{figure(number)}" } else if number < 0 { "−{figure(-number)}" } else { "0" }
}

// The year of whatever lies beneath this count.
pub fn counted_year(count: Years) -> Text { figure(Years(drilling_year) - count) }

pub fn describe_error(error: Years) -> Text {
  direction = if error > 0 { "too old" } else { "too young" }
  size = error.abs()
  years = if is_whole(size) {
    size.to_int(:floor).with_noun("year")
  } else {
    "{figure(size)} years"
  }

  "{years} {direction}"
}

pub fn describe_standing(dating: Dating) -> Text {
  match dating.standing() {
    :sound => "Sound"
    :lucky => "Within the margin by luck"
    :outside => "Outside the margin, and {describe_error(dating.error())}"
  }
}

pub fn verdict(dating: Dating) -> Text {
  said = "You said {counted_year(dating.counted_age)}"
  found = "You found {figure(dating.found())} of the {dating.true_age} winters."
  if dating.margin > 0 {
    "{said} ± {figure(dating.margin)}. {describe_standing(dating)}. {found}"
  } else if dating.slips.is_empty() {
    "{said}. You found all {dating.true_age} winters and nothing fooled you: a perfect count."
  } else if dating.error() == 0 {
    "{said}, but only because your slips canceled out. {found}"
  } else {
    "{said}, which makes it {describe_error(dating.error())}. {found}"
  }
}
