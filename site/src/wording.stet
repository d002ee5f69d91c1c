// How the page writes its numbers and its verdicts.
import ./core { drilling_year }
import ./dating { Dating }
import ./years { Years, is_whole }

pub fn meters(millimeters: F64) -> Text { "{(millimeters / 1000.0).to_fixed(2)} m" }

// As in "23", "23½" or "½".
pub fn figure(number: Years) -> Text {
  if number < 0 { return "-{figure(-number)}" }
  whole = number.to_int(:floor)
  if is_whole(number) { "{whole}" } else if whole == 0 { "½" } else { "{whole}½" }
}

pub fn signed(number: Years) -> Text {
  if number > 0 { "+{figure(number)}" } else if number < 0 { "−{figure(-number)}" } else { "0" }
}

// The year of whatever lies beneath this count.
pub fn counted_year(count: Years) -> Text { figure(Years(drilling_year) - count) }

// As in "1 year", "23 winters" or "1½ years".
pub fn amount(number: Years, noun: Str) -> Text {
  if is_whole(number) { number.to_int(:floor).with_noun(noun) } else { "{figure(number)} {noun}s" }
}

pub fn describe_error(error: Years) -> Text {
  direction = if error > 0 { "too old" } else { "too young" }
  "{amount(error.abs(), "year")} {direction}"
}

pub fn describe_standing(dating: Dating) -> Text {
  match dating.standing() {
    :perfect => "Perfect"
    :right_by_luck => "Right by luck"
    :wrong => describe_error(dating.error())
    :sound => "Sound"
    :within_by_luck => "Within the margin by luck"
    :outside => "Outside the margin, and {describe_error(dating.error())}"
  }
}

pub fn verdict(dating: Dating) -> Text {
  said = "You said {counted_year(dating.counted_age)}"
  found = "You found {figure(dating.found())} of the {dating.true_age} winters."
  match dating.standing() {
    :perfect =>
      "{said}. You found all {dating.true_age} winters and nothing fooled you: a perfect count."
    :right_by_luck => "{said}, but only because your slips canceled out. {found}"
    :wrong => "{said}, which makes it {describe_error(dating.error())}. {found}"
    :sound | :within_by_luck | :outside =>
      "{said} ± {figure(dating.margin)}. {describe_standing(dating)}. {found}"
  }
}
