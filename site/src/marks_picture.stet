// Paints what's laid over the ice: the marks and their flags, and at the end the true winters.
import ./canvas { Surface }
import ./colors
import ./core { Layer, year_at }
import ./dating { Dating }
import ./ice_picture { Tray }
import ./lens { Lens }

pub const flag_width = 42.0

// A flag stands on a point, which holds it this far above the ice.
pub const flag_lift = 12.0

const slip_tag_width = 56.0

pub data Flag { depth: Int, color: Text }

// The marks that have room for a flag. The rest have only its point.
pub fn flagged(lens: Lens, depths: [Int]) -> List<Int> { spaced_out(lens, depths, flag_width) }

pub fn paint_flags(surface: Surface, tray: Tray, flags: [Flag]) {
  labeled = flagged(tray.lens, flags.map(flag => flag.depth))
  for age, flag in flags {
    x = tray.x_of(flag.depth).round()
    base = tray.top - flag_lift
    surface.upright(x, tray.top, tray.bottom, colors.shade, width: 4.0)
    surface.upright(x, base, tray.bottom, flag.color, width: 2.0)
    surface.shape([(x - 6.0, base), (x + 6.0, base), (x, base + 9.0)], flag.color)
    if labeled.has(flag.depth) {
      surface.tag("{year_at(age)}", x, base - 9.0, flag_width, flag.color)
    }
  }
}

// The ice beneath the ash is dimmed, since it plays no part in the count.
pub fn paint_ash_tag(surface: Surface, tray: Tray, depth: Int, text: Str, stem: F64) {
  x = tray.x_of(depth)
  end = tray.lens.x_of(tray.lens.length)
  surface.box(x + 4.0 * tray.lens.scale, tray.top, end + 1.0, tray.bottom, colors.shade)
  surface.upright(x, tray.bottom, tray.bottom + stem, colors.ash)
  surface.tag(text, x - 14.0, tray.bottom + stem + 10.0, 84.0, colors.ash)
}

// The counted years run above the ice and the true ones below it, so they can be seen to drift.
pub fn paint_alignment(surface: Surface, tray: Tray, dating: Dating) {
  var marks = List<Flag>(), winters = List<Flag>()
  for pairing in dating.pairings {
    color = colors.of(pairing)
    if pairing.mark() is some(depth) { marks.push(Flag { depth, color }) }
    if pairing.winter() is some(winter) { winters.push(Flag { depth: winter.midwinter(), color }) }
    match pairing {
      :matched(_, winter) => underline(surface, tray, winter, color)
      :missed(winter) | :half_missed(_, winter) => {
        underline(surface, tray, winter, color)
        wash(surface, tray, winter)
      }
      :extra(_) | :half_extra(_) => continue
    }
  }

  paint_flags(surface, tray, marks)
  paint_true_years(surface, tray, winters)
  extra = dating.slips.filter(slip => slip.cause.is_extra).map(slip => slip.depth)
  missed = dating.slips.filter(slip => not slip.cause.is_extra).map(slip => slip.depth)
  for depth in spaced_out(tray.lens, extra, slip_tag_width) {
    surface.tag("extra", tray.x_of(depth), tray.top + 20.0, slip_tag_width, colors.extra)
  }

  for depth in spaced_out(tray.lens, missed, slip_tag_width) {
    surface.tag("missed", tray.x_of(depth), tray.bottom - 20.0, slip_tag_width, colors.missed)
  }
}

// Frames the slip that the person asked to see.
pub fn paint_spotlight(surface: Surface, tray: Tray, depth: Int) {
  x = tray.x_of(depth)
  surface.frame(x - 36.0, tray.top + 3.0, x + 36.0, tray.bottom - 3.0, colors.bright)
}

// The line spans the depths at which a mark would match the winter.
fn underline(surface: Surface, tray: Tray, winter: Layer, color: Str) {
  (left, right) = (tray.x_of(winter.cold_top()), tray.x_of(winter.bottom))
  surface.box(left, tray.bottom, right, tray.bottom + 3.0, color)
}

fn wash(surface: Surface, tray: Tray, winter: Layer) {
  (left, right) = (tray.x_of(winter.cold_top()), tray.x_of(winter.bottom))
  surface.box(left, tray.top, right, tray.bottom, colors.missed_wash)
}

fn paint_true_years(surface: Surface, tray: Tray, winters: [Flag]) {
  labeled = spaced_out(tray.lens, winters.map(winter => winter.depth), flag_width)
  for age, winter in winters {
    (x, base) = (tray.x_of(winter.depth), tray.bottom + 2.0)
    surface.shape([(x - 5.0, base), (x + 5.0, base), (x, base + 8.0)], winter.color)
    if labeled.has(winter.depth) { surface.text("{year_at(age)}", x, base + 19.0, winter.color) }
  }
}

// As many of the depths as can each have a label of this width without overlapping.
fn spaced_out(lens: Lens, depths: [Int], width: F64) -> List<Int> {
  var chosen = List<Int>()
  for depth in depths {
    if chosen.last() is some(last) and F64(depth - last) * lens.scale <= width { continue }
    chosen.push(depth)
  }

  chosen
}
