// Paints the light table: the stretch of core that's in view, and all that's laid over it.
import ./canvas { Surface }
import ./colors
import ./core { year_at }
import ./desk
import ./ice_picture { Tray, paint_ash, paint_bubbles, paint_ice, sharpness_of_trains }
import ./instruments { paint_meter, paint_ruler, ruler_height }
import ./marks { Marks }
import ./marks_picture { flags_of, paint_alignment, paint_ash_tag, paint_flags, paint_spotlight }
import ./viewer
import ./wording { counted_year }

// A lane for labels runs along each side of the ice.
pub const lane_height = 40.0

const meter_height = 44.0

pub fn paint_table(surface: Surface, marks: Marks) {
  lens = viewer.lens
  meter_bottom = surface.height - ruler_height
  meter = Tray { lens, top: meter_bottom - meter_height, bottom: meter_bottom }
  tray = Tray { lens, top: lane_height, bottom: meter.top - lane_height }
  paint_ice(surface, tray, desk.ice)
  paint_bubbles(surface, tray, desk.bubbles, sharpness: sharpness_of_trains(lens))
  paint_ash(surface, tray, desk.ash)
  paint_meter(surface, meter, desk.readings)
  paint_ruler(surface, lens)
  if viewer.hairline is some(depth) {
    surface.upright(lens.x_of(depth), tray.top, meter_bottom, colors.bright)
  }

  if desk.dating is some(dating) {
    // The tag hangs lower now, to leave room for the true years.
    answer = "Ash: {year_at(dating.true_age)}"
    paint_ash_tag(surface, tray, desk.core.ash_depth(), answer, stem: 32.0)
    paint_alignment(surface, tray, desk.marks, dating)
    if viewer.chosen_slip is some(slip) { paint_spotlight(surface, tray, slip.depth) }
  } else {
    paint_count(surface, tray, marks)
  }
}

fn paint_count(surface: Surface, tray: Tray, marks: Marks) {
  surface.text("↑ Surface", tray.x_of(0), tray.bottom + 12.0, colors.muted, align: :left)
  surface.text("Cloudiness", tray.x_of(0), tray.bottom + 34.0, colors.meter, align: :left)
  guess = if marks.depths.is_empty() { "Ash" } else { "Ash: {counted_year(marks.count())}?" }
  paint_ash_tag(surface, tray, desk.core.ash_depth(), guess, stem: 10.0)
  paint_flags(surface, tray, flags_of(marks))
}
