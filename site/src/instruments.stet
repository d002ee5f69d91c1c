// The ruler and the light meter that run along a core.
import ./canvas { Surface }
import ./colors
import ./ice_picture { Tray }
import ./lens { Lens }
import ./wording { meters }

pub const ruler_height = 30.0

pub fn paint_ruler(surface: Surface, lens: Lens) {
  top = surface.height - ruler_height
  spacing = [50, 100, 250, 500, 1000].first_where(step => F64(step) * lens.scale >= 75.0) else 2000
  surface.box(lens.x_of(0.0), top, lens.x_of(lens.length), top + 1.0, colors.rule)
  for depth in 0..=lens.length.to_int_clamped() by spacing / 5 {
    if not lens.shows(F64(depth)) { continue }
    x = lens.x_of(F64(depth))
    if depth % spacing == 0 {
      surface.upright(x, top, top + 8.0, colors.muted)
      surface.text(meters(F64(depth)), x, top + 18.0, colors.muted)
    } else {
      surface.upright(x, top, top + 5.0, colors.rule)
    }
  }
}

// There's a reading for each millimeter.
pub fn paint_meter(surface: Surface, tray: Tray, readings: [F64]) {
  first = tray.lens.left.floor().to_int_clamped(0, readings.size - 1)
  last = tray.lens.right().ceil().to_int_clamped(first, readings.size - 1)
  var points = List<(F64, F64)>()
  for depth in first..=last {
    level = ((readings[depth] - 0.08) / 0.7).clamp(0.0, 1.0)
    points.push((tray.x_of(depth), tray.bottom - level * (tray.bottom - tray.top)))
  }

  surface.line(points, colors.meter)
  points.extend([(tray.x_of(last), tray.bottom), (tray.x_of(first), tray.bottom)])
  surface.shape(points, colors.meter_fill)
}
