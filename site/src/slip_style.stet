// The word and the color for each kind of slip, wherever it's shown.
import ./colors
import ./dating { Slip }
import ./pairing { Pairing }

// `class` gives the same color in style.css.
pub table SlipStyle | word: Str | title: Str | class: Literal | color: Str {
  extra             | "extra"   | "Extra"    | "extra"        | colors.extra
  missed            | "missed"  | "Missed"   | "missed"       | colors.missed
}

pub fn style_of(slip: Slip) -> SlipStyle {
  if slip.cause.is_extra { :extra } else { :missed }
}

// A pairing has the color of its slip, if it makes one.
pub table color_of(pairing: Pairing) -> Str {
  :matched(_, _)                   => colors.found
  :extra(_) or :half_extra(_)      => SlipStyle.extra.color
  :missed(_) or :half_missed(_, _) => SlipStyle.missed.color
}
