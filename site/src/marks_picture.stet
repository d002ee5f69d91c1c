// Paints what's laid over the ice: the marks and their flags, and at the end the true winters.
import ./canvas { Surface }
import ./colors
import ./core { Layer, year_at }
import ./dating { Dating, Slip }
import ./ice_picture { Tray }
import ./lens { Lens }
import ./marks { Marks }
import ./slip_style { color_of, style_of }
import ./wording { counted_year }
import ./years { Years, is_whole }

pub const flag_width = 42.0
const half_year_flag_width = 50.0
const doubtful_flag_width = 18.0

// A flag stands on a point, which holds it this far above the ice.
pub const flag_lift = 12.0

const slip_tag_width = 56.0
const half_slip_tag_width = 70.0

// A label at a depth. It's half if it belongs to a doubtful mark.
pub data Flag { depth: Int, text: Text, width: F64, color: Text, is_half: Bool = false }

// One for each mark, whether or not there's room for it.
pub fn flags_of(marks: Marks) -> List<Flag> {
  var flags = List<Flag>(), above = Years(0)
  for depth in marks.depths {
    is_half = marks.is_doubtful(depth)
    (text, width) = if is_half {
      ("?", doubtful_flag_width)
    } else {
      (counted_year(above), if is_whole(above) { flag_width } else { half_year_flag_width })
    }

    flags.push(Flag { depth, text, width, color: colors.mark, is_half })
    above += marks.weight(depth)
  }

  flags
}

// The flags that there's room for. The other marks have only their points.
pub fn flagged(lens: Lens, marks: Marks) -> List<Flag> { spaced_out(lens, flags_of(marks)) }

pub fn paint_flags(surface: Surface, tray: Tray, flags: [Flag]) {
  labeled = spaced_out(tray.lens, flags).map(flag => flag.depth)
  for flag in flags {
    x = tray.x_of(flag.depth).round()
    base = tray.top - flag_lift
    if flag.is_half {
      for (color, width) in [(colors.shade, 4.0), (flag.color[..], 2.0)] {
        surface.dashes([(x, tray.top), (x, tray.bottom)], color, width)
      }
    } else {
      surface.upright(x, tray.top, tray.bottom, colors.shade, width: 4.0)
      surface.upright(x, base, tray.bottom, flag.color, width: 2.0)
    }

    surface.shape([(x - 6.0, base), (x + 6.0, base), (x, base + 9.0)], flag.color)
    if labeled.has(flag.depth) {
      surface.tag(flag.text, x, base - 9.0, flag.width, flag.color)
    }
  }
}

// The ice beneath the ash is dimmed, since it plays no part in the count.
pub fn paint_ash_tag(surface: Surface, tray: Tray, depth: Int, text: Str, stem: F64) {
  x = tray.x_of(depth)
  end = tray.lens.x_of(tray.lens.length)
  surface.box(x + 4.0 * tray.lens.scale, tray.top, end + 1.0, tray.bottom, colors.shade)
  surface.upright(x, tray.bottom, tray.bottom + stem, colors.ash)

  // It grows to the left, since the core may end just past the ash.
  width = if text.contains("½") { 98.0 } else { 84.0 }
  surface.tag(text, x + 28.0 - width / 2.0, tray.bottom + stem + 10.0, width, colors.ash)
}

// The counted years run above the ice and the true ones below it, so they can be seen to drift.
pub fn paint_alignment(surface: Surface, tray: Tray, marks: Marks, dating: Dating) {
  uncolored = flags_of(marks)
  var flags = List<Flag>(), winters = List<Flag>()
  for pairing in dating.pairings {
    color = color_of(pairing)
    if pairing.mark() is not none { flags.push(Flag { ..uncolored[flags.size], color }) }
    if pairing.winter() is some(winter) {
      text = "{year_at(winters.size)}"
      winters.push(Flag { depth: winter.midwinter(), text, width: flag_width, color })
    }

    match pairing {
      :matched(_, winter) | :half_missed(_, winter) => underline(surface, tray, winter, color)
      :missed(winter) => {
        underline(surface, tray, winter, color)
        wash(surface, tray, winter)
      }
      :extra(_) | :half_extra(_) => continue
    }
  }

  paint_flags(surface, tray, flags)
  paint_true_years(surface, tray, winters)
  for (is_extra, y) in [(true, tray.top + 20.0), (false, tray.bottom - 20.0)] {
    tags = dating.slips.filter(slip => slip.cause.is_extra == is_extra).map(tag_of)
    for tag in spaced_out(tray.lens, tags) {
      surface.tag(tag.text, tray.x_of(tag.depth), y, tag.width, tag.color, is_hollow: tag.is_half)
    }
  }
}

fn tag_of(slip: Slip) -> Flag {
  style = style_of(slip)
  whole = Flag { depth: slip.depth, text: style.word, width: slip_tag_width, color: style.color }
  if not slip.is_half { return whole }
  Flag { ..whole, text: "½ {style.word}", width: half_slip_tag_width, is_half: true }
}

// Frames the slip that the person asked to see.
pub fn paint_spotlight(surface: Surface, tray: Tray, depth: Int) {
  x = tray.x_of(depth)
  surface.frame(x - 36.0, tray.top + 3.0, x + 36.0, tray.bottom - 3.0, colors.bright)
}

// The line spans the winter's cold part, so a forgiven mark stands just beside it.
fn underline(surface: Surface, tray: Tray, winter: Layer, color: Str) {
  (left, right) = (tray.x_of(winter.cold_top()), tray.x_of(winter.bottom))
  surface.box(left, tray.bottom, right, tray.bottom + 3.0, color)
}

fn wash(surface: Surface, tray: Tray, winter: Layer) {
  (left, right) = (tray.x_of(winter.cold_top()), tray.x_of(winter.bottom))
  surface.box(left, tray.top, right, tray.bottom, colors.missed_wash)
}

fn paint_true_years(surface: Surface, tray: Tray, winters: [Flag]) {
  labeled = spaced_out(tray.lens, winters).map(winter => winter.depth)
  for winter in winters {
    (x, base) = (tray.x_of(winter.depth), tray.bottom + 2.0)
    surface.shape([(x - 5.0, base), (x + 5.0, base), (x, base + 8.0)], winter.color)
    if labeled.has(winter.depth) { surface.text(winter.text, x, base + 19.0, winter.color) }
  }
}

// As many of the labels as can be shown without overlapping.
fn spaced_out(lens: Lens, flags: [Flag]) -> List<Flag> {
  var chosen = List<Flag>()
  for flag in flags {
    if chosen.last() is some(last) {
      if F64(flag.depth - last.depth) * lens.scale <= (last.width + flag.width) / 2.0 { continue }
    }

    chosen.push(flag)
  }

  chosen
}
