// Where the person is looking.
import ./desk
import ./lens { Lens }

const glide_milliseconds = 450.0

var width = 0.0
var moved: Lens? = none

// The depth of the hairline, which shows where a mark would go.
pub var hairline: F64? = none

pub live lens = @moved?.resized(@width) else Lens(desk.core.length(), @width)

task start_at_the_surface {
  restart on desk.label

  glide_to.stop()
  @moved = none
  @hairline = none
}

pub fn set_width(pixels: F64) { @width = pixels }

pub fn set_hairline(depth: F64?) { @hairline = depth }

pub fn look_through(next: Lens) {
  glide_to.stop()
  @moved = next
}

pub fn zoom(factor: F64) { look_through(@lens.zoomed(factor, @width / 2.0)) }

pub action glide_to(depth: F64) {
  restart if running

  if not Window.matches_media("(prefers-reduced-motion: reduce)") {
    from = @lens.middle()
    to = @lens.centered_on(depth).middle()
    started = await Window.next_frame()
    var left_to_go = 1.0
    while left_to_go > 0.0 {
      @moved = @lens.centered_on(to + (from - to) * left_to_go.powi(3))
      left_to_go = 1.0 - (await Window.next_frame() - started) / glide_milliseconds
    }
  }

  @moved = @lens.centered_on(depth)
}
