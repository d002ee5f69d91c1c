// Paints what's laid over the ice: the marks and their flags, and at the end the true winters.
import ./canvas { Surface }
import ./colors
import ./core { Layer, year_at }
import ./dating { Dating, Slip }
import ./ice_picture { Tray }
import ./lens { Lens }
import ./marks { Marks }
import ./slip_style { color_of, style_of }
import ./wording { counted_year }
import ./years { Years, is_whole }

pub const flag_width = 42.0
const half_year_flag_width = 50.0
const doubtful_flag_width = 18.0

// A flag stands on a point, which holds it this far above the ice.
pub const flag_lift = 12.0

const true_year_width = 42.0
const slip_tag_width = 56.0
const half_slip_tag_width = 70.0

// A mark's flag, above the ice.
pub data Flag { depth: Int, text: Text, width: F64, color: Text, is_doubtful: Bool }

// The year of a winter, beneath the ice.
data TrueYear { depth: Int, year: Int, color: Text }

// The word for a slip, on the ice.
data SlipTag { depth: Int, text: Text, width: F64, color: Text, is_hollow: Bool }

// One for each mark, whether or not there's room for it.
pub fn flags_of(marks: Marks) -> List<Flag> {
  var flags = List<Flag>(), above = Years(0)
  for depth in marks.depths {
    is_doubtful = marks.is_doubtful(depth)
    (text, width) = if is_doubtful {
      ("?", doubtful_flag_width)
    } else {
      (counted_year(above), if is_whole(above) { flag_width } else { half_year_flag_width })
    }

    flags.push(Flag { depth, text, width, color: colors.mark, is_doubtful })
    above += marks.weight(depth)
  }

  flags
}

// The flags that there's room for. The other marks have only their points.
pub fn flagged(lens: Lens, flags: [Flag]) -> List<Flag> {
  spaced_out(lens, flags, flag => (flag.depth, flag.width))
}

pub fn paint_flags(surface: Surface, tray: Tray, flags: [Flag]) {
  labeled = flagged(tray.lens, flags).map(flag => flag.depth)
  for flag in flags {
    x = tray.x_of(flag.depth).round()
    base = tray.top - flag_lift
    if flag.is_doubtful {
      for (color, width) in [(colors.shade, 4.0), (flag.color[..], 2.0)] {
        surface.dashes([(x, tray.top), (x, tray.bottom)], color, width)
      }
    } else {
      surface.upright(x, tray.top, tray.bottom, colors.shade, width: 4.0)
      surface.upright(x, base, tray.bottom, flag.color, width: 2.0)
    }

    surface.shape([(x - 6.0, base), (x + 6.0, base), (x, base + 9.0)], flag.color)
    if labeled.has(flag.depth) {
      surface.tag(flag.text, x, base - 9.0, flag.width, flag.color)
    }
  }
}

// The ice beneath the ash is dimmed, since it plays no part in the count.
pub fn paint_ash_tag(surface: Surface, tray: Tray, depth: Int, text: Str, stem: F64) {
  x = tray.x_of(depth)
  end = tray.lens.x_of(tray.lens.length)
  surface.box(x + 4.0 * tray.lens.scale, tray.top, end + 1.0, tray.bottom, colors.shade)
  surface.upright(x, tray.bottom, tray.bottom + stem, colors.ash)

  // It grows to the left, since the core may end just past the ash.
  width = if text.contains("½") { 98.0 } else { 84.0 }
  surface.tag(text, x + 28.0 - width / 2.0, tray.bottom + stem + 10.0, width, colors.ash)
}

// The counted years run above the ice and the true ones below it, so they can be seen to drift.
pub fn paint_alignment(surface: Surface, tray: Tray, marks: Marks, dating: Dating) {
  for pairing in dating.pairings {
    winter = pairing.winter() else continue
    underline(surface, tray, winter, color_of(pairing))
    if pairing is :missed(_) { wash(surface, tray, winter) }
  }

  paint_flags(surface, tray, judged_flags(marks, dating))
  paint_true_years(surface, tray, true_years(dating))
  for (is_extra, y) in [(true, tray.top + 20.0), (false, tray.bottom - 20.0)] {
    tags = dating.slips.filter(slip => slip.cause.is_extra == is_extra).map(tag_of)
    paint_slip_tags(surface, tray, tags, y)
  }
}

// Each flag takes the color of its mark's pairing. Those are in the same order as the marks.
fn judged_flags(marks: Marks, dating: Dating) -> List<Flag> {
  with_marks = dating.pairings.filter(pairing => pairing.mark() is not none)
  var flags = flags_of(marks)
  for at, pairing in with_marks { flags[at].color = color_of(pairing) }
  flags
}

// Every winter above the ash has one pairing, and they go down from the surface.
fn true_years(dating: Dating) -> List<TrueYear> {
  winters = dating.pairings.filter_map(pairing => (try pairing.winter(), color_of(pairing)))
  List.filled_by(winters.size, age => {
    (winter, color) = winters[age]
    TrueYear { depth: winter.midwinter(), year: year_at(age), color }
  })
}

fn tag_of(slip: Slip) -> SlipTag {
  style = style_of(slip)
  text = if slip.is_half { "½ {style.word}" } else { "{style.word}" }
  width = if slip.is_half { half_slip_tag_width } else { slip_tag_width }
  SlipTag { depth: slip.depth, text, width, color: style.color, is_hollow: slip.is_half }
}

// Frames the slip that the person asked to see.
pub fn paint_spotlight(surface: Surface, tray: Tray, depth: Int) {
  x = tray.x_of(depth)
  surface.frame(x - 36.0, tray.top + 3.0, x + 36.0, tray.bottom - 3.0, colors.bright)
}

// The line spans the winter's cold part, so a forgiven mark stands just beside it.
fn underline(surface: Surface, tray: Tray, winter: Layer, color: Str) {
  (left, right) = (tray.x_of(winter.cold_top()), tray.x_of(winter.bottom))
  surface.box(left, tray.bottom, right, tray.bottom + 3.0, color)
}

fn wash(surface: Surface, tray: Tray, winter: Layer) {
  (left, right) = (tray.x_of(winter.cold_top()), tray.x_of(winter.bottom))
  surface.box(left, tray.top, right, tray.bottom, colors.missed_wash)
}

fn paint_true_years(surface: Surface, tray: Tray, winters: [TrueYear]) {
  labeled =
    spaced_out(tray.lens, winters, winter => (winter.depth, true_year_width)).map(it => it.depth)
  for winter in winters {
    (x, base) = (tray.x_of(winter.depth), tray.bottom + 2.0)
    surface.shape([(x - 5.0, base), (x + 5.0, base), (x, base + 8.0)], winter.color)
    if labeled.has(winter.depth) { surface.text("{winter.year}", x, base + 19.0, winter.color) }
  }
}

fn paint_slip_tags(surface: Surface, tray: Tray, tags: [SlipTag], y: F64) {
  for tag in spaced_out(tray.lens, tags, it => (it.depth, it.width)) {
    surface.tag(tag.text, tray.x_of(tag.depth), y, tag.width, tag.color, is_hollow: tag.is_hollow)
  }
}

// As many of the labels as can be shown without overlapping. `place_of` gives a depth and a width.
fn spaced_out<T: Copy>(lens: Lens, labels: [T], place_of: fn(T) -> (Int, F64)) -> List<T> {
  var chosen = List<T>()
  for label in labels {
    if chosen.last() is some(last) {
      ((depth, width), (last_depth, last_width)) = (place_of(label), place_of(last))
      if F64(depth - last_depth) * lens.scale <= (last_width + width) / 2.0 { continue }
    }

    chosen.push(label)
  }

  chosen
}
