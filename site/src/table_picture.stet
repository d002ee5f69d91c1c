// Paints the light table: the stretch of core that's in view, and all that's laid over it.
import ./canvas { Surface }
import ./desk
import ./ice_picture { Tray, paint_ash, paint_bubbles, paint_ice }
import ./instruments { paint_meter, paint_ruler, ruler_height }
import ./viewer

// A lane for labels runs along each side of the ice.
pub const lane_height = 40.0

const meter_height = 44.0

pub fn paint_table(surface: Surface) {
  lens = viewer.lens
  meter_bottom = surface.height - ruler_height
  meter = Tray { lens, top: meter_bottom - meter_height, bottom: meter_bottom }
  tray = Tray { lens, top: lane_height, bottom: meter.top - lane_height }
  paint_ice(surface, tray, desk.ice)
  paint_bubbles(surface, tray, desk.bubbles)
  paint_ash(surface, tray, desk.ash)
  paint_meter(surface, meter, desk.readings)
  paint_ruler(surface, lens)
}
