// Decides whether a tap on the ice is meant to change a mark.
import extra/gestures { Taps }

// A tap this soon after a press off the ice, and this near to it, is that press's second half.
const double_milliseconds = 500.0
const double_pixels = 20.0

type Intent =
  // The ice was still moving when it was pressed.
  | stop_the_ice
  // A double click that closes a dialog ends on the ice behind it.
  | finish_a_double_elsewhere
  // The second half of a double click would undo the first.
  | finish_a_double_here
  | change_a_mark

// It remembers just enough of what came before a tap to tell its intent.
pub type TapFilter {
  was_coasting: Bool = false,
  lift_elsewhere: Lift? = none,
  first_half: FirstHalf? = none,
}

pub fn TapFilter.new() -> TapFilter { TapFilter {} }

pub fn TapFilter.hear_press(edit self, is_coasting: Bool) { @was_coasting = is_coasting }

pub fn TapFilter.hear_lift_elsewhere(edit self, event: PointerEvent) {
  @lift_elsewhere = Lift { x: event.client_x, y: event.client_y, time: event.time_stamp }
}

// Call this once for each tap. `spot` is its depth, and `is_on` says whether it's on an earlier
// tap's spot, since a quick tap on the next band is meant.
pub fn TapFilter.accepts(
  edit self,
  event: PointerEvent,
  spot: F64,
  is_on: fn(F64) -> Bool,
) -> Bool {
  intent = @intent_of(event, is_on)
  match intent {
    :change_a_mark => @first_half = FirstHalf(event, spot)
    :finish_a_double_here => @first_half = none
    :stop_the_ice | :finish_a_double_elsewhere => {}
  }

  intent == :change_a_mark
}

fn TapFilter.intent_of(self, event: PointerEvent, is_on: fn(F64) -> Bool) -> Intent {
  if @was_coasting {
    :stop_the_ice
  } else if @lift_elsewhere is some(lift) and lift.is_doubled_by(event) {
    :finish_a_double_elsewhere
  } else if @first_half is some(first) and first.is_doubled_by(event) and is_on(first.spot) {
    :finish_a_double_here
  } else {
    :change_a_mark
  }
}

// Where in the window a pointer was let go, and when.
data Lift { x: F64, y: F64, time: F64 }

fn Lift.is_doubled_by(self, event: PointerEvent) -> Bool {
  distance = (event.client_x - @x).hypot(event.client_y - @y)
  event.time_stamp - @time <= double_milliseconds and distance <= double_pixels
}

// A tap that was meant, and so may begin a double. `taps` has heard of that one tap and no other.
type FirstHalf { spot: F64, taps: Taps }

fn FirstHalf.new(event: PointerEvent, spot: F64) -> FirstHalf {
  var taps = Taps()
  _ = taps.is_double(event)
  FirstHalf { spot, taps }
}

fn FirstHalf.is_doubled_by(self, event: PointerEvent) -> Bool {
  var taps = copy @taps
  taps.is_double(event)
}
