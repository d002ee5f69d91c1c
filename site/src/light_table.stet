// The large view of the core, and what a mouse or a finger does there.
import extra/gestures { Flick, Motion, Pointers }
import ./canvas { Canvas }
import ./desk
import ./table_picture { paint_table }
import ./viewer
import ./wording { meters }

// A flick coasts as far as it would go in this time.
const coast_milliseconds = 150.0

var pointers = Pointers()
var flick = Flick()

live in_view =
  "{meters(max(viewer.lens.left, 0.0))} to {meters(min(viewer.lens.right(), viewer.lens.length))}"

pub view LightTable() {
  <Canvas
    id="ice"
    role="img"
    aria-label="Ice core, {@in_view}"
    scene={(desk.label, viewer.lens)}
    on.paint={
      viewer.set_width(value.width)
      paint_table(value)
    }
    on.pointerdown={press(event)}
    on.pointermove={move(event)}
    on.pointerup={lift(event)}
    on.pointercancel={@pointers.cancel(event)}
    on.wheel={turn_wheel(event)}
  />
}

fn press(event: PointerEvent) {
  if event.button != 0 { return }
  viewer.glide_to.stop()
  @pointers.press(event)
  @flick = Flick()
}

fn move(event: PointerEvent) {
  motion = @pointers.move(event) else return
  @flick.add(motion, event.time_stamp)
  follow(motion)
}

fn lift(event: PointerEvent) {
  @pointers.lift(event)
  if @pointers.count() == 0 and @flick.speed(event.time_stamp) is some((speed, _)) {
    viewer.glide_to(viewer.lens.middle() - speed * coast_milliseconds / viewer.lens.scale)
  }
}

// Either way of turning the wheel goes along the core. At its ends, the page scrolls instead.
fn turn_wheel(event: PointerEvent) {
  motion = gestures.wheel(event)
  before = viewer.lens
  follow(Motion { ..motion, dx: motion.dx + motion.dy })
  if motion.scale != 1.0 or not viewer.lens.left.is_near(before.left, 1e-6) {
    event.prevent_default()
  }
}

fn follow(motion: Motion) {
  viewer.look_through(viewer.lens.panned(-motion.dx).zoomed(motion.scale, motion.x))
}
