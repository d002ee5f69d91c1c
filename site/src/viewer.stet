// Where the person is looking.
import ./dating { Slip }
import ./desk
import ./lens { Lens }

const glide_milliseconds = 450.0

var width = 0.0
var moved: Lens? = none

// The depth of the hairline, which follows the mouse and the arrow keys.
pub var hairline: F64? = none

pub var chosen_slip: Slip? = none

// The depth at which Next doubt last stopped.
var shown_doubt: Int? = none

pub live lens = @moved?.resized(@width) else opening_lens()

// A count begins at the surface, and a dated core is shown whole, with every slip in view.
fn opening_lens() -> Lens {
  at_surface = Lens(desk.core.length(), @width)
  if desk.is_dated { at_surface.zoomed(0.0, 0.0) } else { at_surface }
}

task start_afresh {
  restart on desk.label, desk.is_dated

  glide_to.stop()
  (@moved, @hairline, @chosen_slip, @shown_doubt) = (none, none, none, none)
}

pub fn set_width(pixels: F64) { @width = pixels }

pub fn set_hairline(depth: F64?) { @hairline = depth }

pub fn look_through(next: Lens) {
  glide_to.stop()
  @moved = next
}

pub fn visible_hairline() -> F64? {
  depth = try @hairline
  if @lens.left <= depth <= @lens.right() { depth } else { none }
}

pub fn zoom(factor: F64) {
  look_through(@lens.zoomed(factor, @lens.x_of(visible_hairline() else @lens.middle())))
}

// Magnifies as far as it can while the years on each side stay in view.
pub fn choose_slip(slip: Slip) {
  @chosen_slip = slip
  layer = desk.core.layers[desk.core.age_at(slip.depth)]
  zoom(@width / (3.0 * F64(layer.thickness()) * @lens.scale))
  glide_to(F64(slip.depth))
}

// This scrolls the page too, so it's not for a button that will be pressed again.
pub fn show_slip(slip: Slip) {
  choose_slip(slip)
  Window.scroll_into_view("bench")
}

// It jumps there, since a tap or a key that came during a glide would be lost.
pub fn show_next_doubt() {
  mark = desk.marks.next_doubt(@shown_doubt) else return
  (@shown_doubt, @hairline) = (mark, F64(mark))
  look_through(@lens.centered_on(F64(mark)))
  Window.scroll_into_view("bench")
}

pub action glide_to(depth: F64) {
  restart if running

  if not Window.matches_media("(prefers-reduced-motion: reduce)") {
    from = @lens.middle()
    to = @lens.centered_on(depth).middle()
    started = await Window.next_frame()
    pixels = (from - to).abs() * @lens.scale
    var left_to_go = 1.0

    // A tap during a glide makes no mark, so the glide ends as soon as the ice looks still.
    while pixels * left_to_go.powi(3) >= 0.5 {
      @moved = @lens.centered_on(to + (from - to) * left_to_go.powi(3))
      left_to_go = 1.0 - (await Window.next_frame() - started) / glide_milliseconds
    }
  }

  @moved = @lens.centered_on(depth)
}
