// The whole core in a strip, with a frame round the part that's on the light table.
import ./canvas { Canvas, Surface }
import ./colors
import ./desk
import ./ice_picture { Tray, paint_ice }
import ./lens { Lens }
import ./viewer

const tick_height = 7.0

pub view Overview() {
  var is_held = false

  <Canvas
    id="overview"
    role="img"
    aria-label="The whole core"
    scene={(desk.label, viewer.lens, desk.marks, desk.is_dated)}
    on.paint={paint(value)}
    on.pointerdown={
      @is_held = event.button == 0
      if @is_held { jump(event) }
    }
    on.pointermove={if @is_held { jump(event) }}
    on.pointerup={@is_held = false}
    on.pointercancel={@is_held = false}
  />
}

fn jump(event: PointerEvent) {
  depth = Lens.whole(desk.core.length(), event.width).depth_at(event.x)
  viewer.look_through(viewer.lens.centered_on(depth))
}

fn paint(surface: Surface) {
  lens = Lens.whole(desk.core.length(), surface.width)
  tray = Tray { lens, top: 14.0, bottom: surface.height - 14.0 }
  paint_ice(surface, tray, desk.ice)
  surface.upright(tray.x_of(desk.core.ash_depth()), tray.top, tray.bottom, colors.ash, width: 3.0)
  paint_frame(surface, tray)
  paint_ticks(surface, tray)
}

// Marks go above the strip, and once the ash is dated, the true winters go below it.
fn paint_ticks(surface: Surface, tray: Tray) {
  dating = desk.dating else {
    for depth in desk.marks.depths { tick_mark(surface, tray, depth, colors.mark) }
    return
  }

  for pairing in dating.pairings {
    color = colors.of(pairing)
    if pairing.mark() is some(depth) { tick_mark(surface, tray, depth, color) }
    if pairing.winter() is some(winter) {
      tick(surface, tray.x_of(winter.midwinter()), tray.bottom, color, pairing.is_half())
    }
  }
}

fn tick_mark(surface: Surface, tray: Tray, mark: Int, color: Str) {
  tick(surface, tray.x_of(mark), tray.top - tick_height, color, desk.marks.is_doubtful(mark))
}

fn tick(surface: Surface, x: F64, top: F64, color: Str, is_half: Bool) {
  surface.upright(x, top, top + if is_half { 3.0 } else { tick_height }, color, width: 2.0)
}

fn paint_frame(surface: Surface, tray: Tray) {
  left = tray.lens.x_of(max(viewer.lens.left, 0.0)) - 2.0
  right = tray.lens.x_of(min(viewer.lens.right(), tray.lens.length)) + 2.0
  surface.box(0.0, tray.top, left, tray.bottom, colors.shade)
  surface.box(right, tray.top, surface.width, tray.bottom, colors.shade)
  surface.frame(left, 3.0, right, surface.height - 3.0, colors.muted)
}
