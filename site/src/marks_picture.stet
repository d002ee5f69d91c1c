// Paints the marks that someone has made, and the flags that say what year each stands for.
import ./canvas { Surface }
import ./colors
import ./core { year_at }
import ./ice_picture { Tray }

pub const flag_width = 42.0

pub data Flag { depth: Int, color: Text }

// Where marks are too close for each to have its year, some only get a pointer.
pub fn paint_flags(surface: Surface, tray: Tray, flags: [Flag]) {
  var free_from = -F64.infinity()
  for age, flag in flags {
    x = tray.x_of(flag.depth).round()
    has_room = tray.x_of(flag.depth) >= free_from
    if has_room { free_from = tray.x_of(flag.depth) + flag_width + 2.0 }
    if not tray.lens.shows(F64(flag.depth)) { continue }

    surface.upright(x, tray.top, tray.bottom, colors.shade, width: 4.0)
    surface.upright(x, tray.top - 6.0, tray.bottom, flag.color, width: 2.0)
    base = tray.top - 12.0
    surface.shape([(x - 6.0, base), (x + 6.0, base), (x, base + 9.0)], flag.color)
    if has_room {
      surface.tag("{year_at(age)}", x, base - 9.0, flag_width, flag.color)
    }
  }
}

// The ice beneath the ash is dimmed, since it plays no part in the count.
pub fn paint_ash_tag(surface: Surface, tray: Tray, depth: Int, text: Str) {
  x = tray.x_of(depth)
  end = tray.lens.x_of(tray.lens.length)
  surface.box(x + 4.0 * tray.lens.scale, tray.top, end + 1.0, tray.bottom, colors.shade)
  surface.upright(x, tray.bottom, tray.bottom + 30.0, colors.ash)
  surface.tag(text, x, tray.bottom + 38.0, 84.0, colors.ash)
}
