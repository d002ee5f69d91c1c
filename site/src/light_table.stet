// The large view of the core, and what a mouse or a finger does there.
import extra/gestures { Flick, Motion, Pointers }
import ./aim { depth_of }
import ./canvas { Canvas }
import ./desk
import ./editing
import ./grip { Grip }
import ./keyboard
import ./marks { Marks }
import ./marks_picture { flag_lift, flag_width, flagged, flags_of }
import ./table_picture { lane_height, paint_table }
import ./tap_filter { TapFilter }
import ./tools { Tool }
import ./viewer
import ./wording { meters }

// A flick coasts as far as it would go in this time.
const coast_milliseconds = 150.0

// A mark that's being dragged by its flag. It only really moves when it's let go. `x` is where the
// pointer has got to, and is none while the press may still be a tap.
data Drag { grip: Grip, x: F64? = none }

// What a moving pointer takes along: a flag, or else the ice, which may be flicked.
type Hold = flag(Drag) | ice(Flick)

var pointers = Pointers()
var hold = Hold.ice(Flick())
var tap_filter = TapFilter()

live in_view =
  "{meters(max(viewer.lens.left, 0.0))} to {meters(min(viewer.lens.right(), viewer.lens.length))}"

pub view LightTable() {
  <Canvas
    id="ice"
    role="application"
    tabindex="0"
    aria-label="Ice core, {@in_view}"
    scene={
      (desk.label, viewer.lens, viewer.hairline, viewer.chosen_slip, shown_marks(), desk.is_dated)
    }
    on.paint={
      viewer.set_width(value.width)
      paint_table(value, shown_marks())
    }
    on.pointerdown={press(event)}
    on.pointermove={move(event)}
    on.pointerup={lift(event)}
    on.pointercancel={cancel(event)}
    on.pointerleave={viewer.set_hairline(none)}
    on.keydown={keyboard.press(event, is_on_ice: true)}
    on.wheel={turn_wheel(event)}
  />
}

fn shown_marks() -> Marks {
  var marks = desk.marks
  if @hold is :flag(drag) { marks.move(drag.grip.mark, drag.depth()) }
  marks
}

fn Drag.depth(self) -> Int {
  if @x is some(x) { @grip.dragged_to(desk.core, viewer.lens, x) } else { @grip.mark }
}

fn press(event: PointerEvent) {
  if event.button != 0 { return }
  @tap_filter.hear_press(is_coasting: viewer.glide_to.running)
  viewer.glide_to.stop()
  @pointers.press(event)
  can_drag = @pointers.count() == 1 and not desk.is_dated
  @hold = if can_drag and flag_under(event) is some(mark) {
    :flag(Drag { grip: Grip { mark, x: event.x, lens: viewer.lens } })
  } else {
    :ice(Flick())
  }
}

fn move(event: PointerEvent) {
  if @pointers.count() == 0 and not event.touch {
    viewer.set_hairline(viewer.lens.depth_at(event.x))
  }

  motion = @pointers.move(event) else return
  viewer.set_hairline(none)
  match edit @hold {
    :flag(drag) => drag.x = event.x
    :ice(flick) => {
      flick.add(motion, event.time_stamp)
      follow(motion)
    }
  }
}

// The page calls this for each lift that bubbles up to it. `lift` stops those on the ice.
pub fn hear_lift_elsewhere(event: PointerEvent) { @tap_filter.hear_lift_elsewhere(event) }

fn lift(event: PointerEvent) {
  // If this reached `hear_lift_elsewhere`, a quick tap on the next band would be ignored.
  event.stop_propagation()

  let_go = replace(edit @hold, :ice(Flick()))
  is_tap = @pointers.lift(event)
  match let_go {
    _ if is_tap => tap(event)
    :flag(drag) => editing.move_mark(drag.grip.mark, drag.depth())
    :ice(flick) => if @pointers.count() == 0 { coast(flick, event.time_stamp) }
  }
}

fn coast(flick: Flick, time: F64) {
  (across, _) = flick.speed(time) else return
  viewer.glide_to(viewer.lens.middle() - across * coast_milliseconds / viewer.lens.scale)
}

fn cancel(event: PointerEvent) {
  @pointers.cancel(event)
  if @hold is :flag(_) { @hold = :ice(Flick()) }
}

fn tap(event: PointerEvent) {
  spot = viewer.lens.depth_at(event.x)
  if not @tap_filter.accepts(event, spot, is_on: earlier => is_on_spot(event, earlier)) { return }
  if flag_under(event) is some(mark) {
    editing.tap_flag(mark)
  } else {
    editing.toggle_mark(spot, reach(event), with_doubt: editing.is_doubting)
  }
}

// An earlier tap's spot reaches as far as a mark there would.
fn is_on_spot(event: PointerEvent, earlier: F64) -> Bool {
  spot = viewer.lens.depth_at(event.x)
  if (spot - earlier).abs() > reach(event) { return false }
  is_in_flag_lane(event)
    or aim.is_short_of_next_band(desk.core.bands(), depth_of(earlier), depth_of(spot))
}

fn flag_under(event: PointerEvent) -> Int? {
  if not is_in_flag_lane(event) { return none }
  spot = viewer.lens.depth_at(event.x)

  // A flag may hang over the points of other marks, which are nearer than its own.
  if event.y < lane_height - flag_lift {
    for flag in flagged(viewer.lens, flags_of(desk.marks)) {
      if (F64(flag.depth) - spot).abs() <= flag.width / 2.0 / viewer.lens.scale {
        return flag.depth
      }
    }
  }

  desk.marks.nearest(spot, reach(event))
}

fn is_in_flag_lane(event: PointerEvent) -> Bool { event.y < lane_height }

// How many millimeters the pointer may miss by, at this magnification.
fn reach(event: PointerEvent) -> F64 {
  if is_in_flag_lane(event) { return flag_width / 2.0 / viewer.lens.scale }
  tool: Tool = if event.touch { :finger } else { :mouse }
  tool.reach(viewer.lens)
}

// Either way of turning the wheel goes along the core. At its ends, the page scrolls instead.
fn turn_wheel(event: PointerEvent) {
  motion = gestures.wheel(event)
  before = viewer.lens
  follow(Motion { ..motion, dx: motion.dx + motion.dy })
  viewer.set_hairline(viewer.lens.depth_at(event.x))
  if motion.scale != 1.0 or not viewer.lens.left.is_near(before.left, 1e-6) {
    event.prevent_default()
  }
}

fn follow(motion: Motion) {
  viewer.look_through(viewer.lens.panned(-motion.dx).zoomed(motion.scale, motion.x))
}
