// The whole core in a strip, with a frame round the part that's on the light table.
import ./canvas { Canvas, Surface }
import ./colors
import ./desk
import ./ice_picture { Tray, paint_ice }
import ./lens { Lens }
import ./slip_style { color_of }
import ./viewer

const tick_height = 7.0

// In pixels. A finger can stray this far before the browser decides whether it's scrolling.
const slack = 15.0

// Where in the window a pointer was pressed. Until it's dragging, it may be a tap or a scroll.
data Press { id: Int, x: F64, y: F64, is_dragging: Bool }

var held: Press? = none

pub view Overview() {
  <Canvas
    id="overview"
    role="img"
    aria-label="The whole core"
    scene={(desk.label, viewer.lens, desk.marks, desk.is_dated)}
    on.paint={paint(value)}
    on.pointerdown={press(event)}
    on.pointermove={move(event)}
    on.pointerup={lift(event)}
    on.pointercancel={@held = none}
  />
}

fn press(event: PointerEvent) {
  if event.button != 0 { return }
  can_scroll = event.touch or event.pen
  @held = Press { id: event.id, x: event.client_x, y: event.client_y, is_dragging: not can_scroll }
  move(event)
}

fn move(event: PointerEvent) {
  if edit @held is some(held) and held.id == event.id {
    (across, down) = held.distances_to(event)
    if across > max(down, slack) { held.is_dragging = true }
    if held.is_dragging { jump(event) }
  }
}

fn lift(event: PointerEvent) {
  if @held is some(held) and held.id == event.id {
    (across, down) = held.distances_to(event)
    if not held.is_dragging and max(across, down) <= slack { jump(event) }
    @held = none
  }
}

fn Press.distances_to(self, event: PointerEvent) -> (F64, F64) {
  ((event.client_x - @x).abs(), (event.client_y - @y).abs())
}

fn jump(event: PointerEvent) {
  depth = Lens.whole(desk.core.length(), event.width).depth_at(event.x)
  viewer.look_through(viewer.lens.centered_on(depth))
}

fn paint(surface: Surface) {
  lens = Lens.whole(desk.core.length(), surface.width)
  tray = Tray { lens, top: 14.0, bottom: surface.height - 14.0 }
  paint_ice(surface, tray, desk.ice)
  surface.upright(tray.x_of(desk.core.ash_depth()), tray.top, tray.bottom, colors.ash, width: 3.0)
  paint_frame(surface, tray)
  paint_ticks(surface, tray)
}

// Marks go above the strip, and once the ash is dated, the true winters go below it.
fn paint_ticks(surface: Surface, tray: Tray) {
  dating = desk.dating else {
    for depth in desk.marks.depths { tick_mark(surface, tray, depth, colors.mark) }
    return
  }

  for pairing in dating.pairings {
    color = color_of(pairing)
    if pairing.mark() is some(depth) { tick_mark(surface, tray, depth, color) }
    if pairing.winter() is some(winter) {
      tick(surface, tray.x_of(winter.midwinter()), tray.bottom, color, pairing.is_half())
    }
  }
}

fn tick_mark(surface: Surface, tray: Tray, mark: Int, color: Str) {
  tick(surface, tray.x_of(mark), tray.top - tick_height, color, desk.marks.is_doubtful(mark))
}

fn tick(surface: Surface, x: F64, top: F64, color: Str, is_half: Bool) {
  surface.upright(x, top, top + if is_half { 3.0 } else { tick_height }, color, width: 2.0)
}

fn paint_frame(surface: Surface, tray: Tray) {
  left = tray.lens.x_of(max(viewer.lens.left, 0.0)) - 2.0
  right = tray.lens.x_of(min(viewer.lens.right(), tray.lens.length)) + 2.0
  surface.box(0.0, tray.top, left, tray.bottom, colors.shade)
  surface.box(right, tray.top, surface.width, tray.bottom, colors.shade)
  surface.frame(left, 3.0, right, surface.height - 3.0, colors.muted)
}
