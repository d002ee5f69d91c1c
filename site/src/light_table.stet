// The large view of the core, and what a mouse or a finger does there.
import extra/gestures { Flick, Motion, Pointers, Taps }
import ./canvas { Canvas }
import ./desk
import ./keyboard
import ./marks { Marks }
import ./marks_picture { flag_width }
import ./table_picture { lane_height, paint_table }
import ./viewer
import ./wording { meters }

// A flick coasts as far as it would go in this time.
const coast_milliseconds = 150.0

// A mark that's being dragged by its flag. It only really moves when it's let go.
data Drag { from: Int, to: Int }

var pointers = Pointers()
var taps = Taps()
var last_tap_x = 0.0
var flick = Flick()
var was_coasting = false
var drag: Drag? = none

live in_view =
  "{meters(max(viewer.lens.left, 0.0))} to {meters(min(viewer.lens.right(), viewer.lens.length))}"

pub view LightTable() {
  <Canvas
    id="ice"
    role="application"
    tabindex="0"
    aria-label="Ice core, {@in_view}"
    scene={
      (desk.label, viewer.lens, viewer.hairline, viewer.chosen_slip, shown_marks(), desk.is_dated)
    }
    on.paint={
      viewer.set_width(value.width)
      paint_table(value, shown_marks())
    }
    on.pointerdown={press(event)}
    on.pointermove={move(event)}
    on.pointerup={lift(event)}
    on.pointercancel={cancel(event)}
    on.pointerleave={viewer.set_hairline(none)}
    on.keydown={keyboard.press(event, is_on_ice: true)}
    on.wheel={turn_wheel(event)}
  />
}

fn shown_marks() -> Marks {
  var marks = desk.marks
  if @drag is some(drag) { marks.move(drag.from, drag.to) }
  marks
}

fn press(event: PointerEvent) {
  if event.button != 0 { return }
  @was_coasting = viewer.glide_to.running
  viewer.glide_to.stop()
  @pointers.press(event)
  @flick = Flick()
  is_on_a_flag = event.y < lane_height and @pointers.count() == 1 and not desk.is_dated
  @drag = if is_on_a_flag { mark_under(event).map(from => Drag { from, to: from }) } else { none }
}

fn move(event: PointerEvent) {
  if @pointers.count() == 0 and not event.touch {
    viewer.set_hairline(viewer.lens.depth_at(event.x))
  }

  motion = @pointers.move(event) else return
  viewer.set_hairline(none)
  if edit @drag is some(drag) {
    drag.to = viewer.lens.depth_at(event.x).round().to_int_clamped(0, desk.core.ash_depth() - 1)
  } else {
    @flick.add(motion, event.time_stamp)
    follow(motion)
  }
}

fn lift(event: PointerEvent) {
  dropped = @drag.take()
  speed = @flick.speed(event.time_stamp)
  @flick = Flick()
  if @pointers.lift(event) {
    tap(event)
  } else if dropped is some(drag) {
    desk.move_mark(drag.from, drag.to)
  } else if @pointers.count() == 0 and speed is some((across, _)) {
    viewer.glide_to(viewer.lens.middle() - across * coast_milliseconds / viewer.lens.scale)
  }
}

fn cancel(event: PointerEvent) {
  @pointers.cancel(event)
  @drag = none
}

fn tap(event: PointerEvent) {
  // A tap on ice that's still moving is only meant to stop it.
  if @was_coasting { return }

  // The second half of a double click would undo the first. A quick tap on the next band is meant.
  is_repeat = @taps.is_double(event) and (event.x - @last_tap_x).abs() <= reach(event)
  @last_tap_x = event.x
  if is_repeat { return }
  desk.toggle_mark(viewer.lens.depth_at(event.x), reach(event) / viewer.lens.scale)
}

fn mark_under(event: PointerEvent) -> Int? {
  desk.marks.nearest(viewer.lens.depth_at(event.x), reach(event) / viewer.lens.scale)
}

// How many pixels from a mark still count as on it. Over the ice, that's under half of a thin year.
fn reach(event: PointerEvent) -> F64 {
  if event.y < lane_height { flag_width / 2.0 } else if event.touch { 10.0 } else { 5.0 }
}

// Either way of turning the wheel goes along the core. At its ends, the page scrolls instead.
fn turn_wheel(event: PointerEvent) {
  motion = gestures.wheel(event)
  before = viewer.lens
  follow(Motion { ..motion, dx: motion.dx + motion.dy })
  viewer.set_hairline(viewer.lens.depth_at(event.x))
  if motion.scale != 1.0 or not viewer.lens.left.is_near(before.left, 1e-6) {
    event.prevent_default()
  }
}

fn follow(motion: Motion) {
  viewer.look_through(viewer.lens.panned(-motion.dx).zoomed(motion.scale, motion.x))
}
