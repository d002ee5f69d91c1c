// A chart of how the dating error built up with depth. It lines up with the overview above it.
import ./canvas { Canvas, Surface }
import ./colors
import ./dating { Dating, Slip }
import ./desk
import ./instruments { paint_ruler, ruler_height }
import ./lens { Lens }
import ./slip_style { style_of }
import ./viewer
import ./wording { figure, signed }
import ./years { Years }

// The room above the highest error and below the lowest, in pixels.
const padding = 24.0

data Axes { lens: Lens, lowest: Int, highest: Int, bottom: F64 }

fn Axes.x_of(self, depth: Int) -> F64 { @lens.x_of(F64(depth)) }

fn Axes.y_of(self, error: Years) -> F64 {
  (padding + (@bottom - padding) * F64(Years(@highest) - error) / F64(@highest - @lowest)).round()
}

pub view Chart(dating: Dating) {
  margin = if dating.margin > 0 { ", where the margin is ± {figure(dating.margin)}" } else { "" }

  <Canvas
    id="chart"
    role="img"
    aria-label="The dating error by depth, from 0 at the surface to {signed(dating.error())} at the ash{margin}"
    scene={(desk.label, copy dating.slips, viewer.chosen_slip)}
    on.paint={paint(value, dating)}
    on.pointerup={if event.button == 0 { show_nearest(event, dating.slips) }}
  />
}

fn show_nearest(event: PointerEvent, slips: [Slip]) {
  depth = Lens.whole(desk.core.length(), event.width).depth_at(event.x)
  viewer.show_slip(slips.min_by(slip => (F64(slip.depth) - depth).abs()) else return)
}

fn paint(surface: Surface, dating: Dating) {
  levels = dating.slips.map(slip => slip.error) + [-dating.margin, dating.margin]
  axes = Axes {
    lens: Lens.whole(desk.core.length(), surface.width),
    lowest: min(levels.min() else 0, -1).to_int(:floor),
    highest: max(levels.max() else 0, 1).to_int(:ceiling),
    bottom: surface.height - ruler_height - padding,
  }

  if dating.margin > 0 { paint_margin(surface, axes, dating) }
  paint_grid(surface, axes)
  paint_ruler(surface, axes.lens)
  paint_steps(surface, axes, dating.slips)
  for slip in dating.slips {
    (x, y) = (axes.x_of(slip.depth), axes.y_of(slip.error))
    if viewer.chosen_slip == slip { surface.dot(x, y, 8.0, colors.bright) }
    surface.dot(x, y, 5.0, style_of(slip).color)
    if slip.is_half { surface.dot(x, y, 3.0, colors.night) }
  }
}

// The margin widens by a half on each side of zero at every doubtful mark.
fn paint_margin(surface: Surface, axes: Axes, dating: Dating) {
  ash = desk.core.ash_depth()
  for at, slip in dating.slips {
    (left, right) = (axes.x_of(slip.depth), axes.x_of(dating.slips.get(at + 1)?.depth else ash))
    (top, bottom) = (axes.y_of(slip.margin), axes.y_of(-slip.margin))
    surface.box(left.round(), top, right.round(), bottom, colors.margin_wash)
  }

  legend = "Margin: ± {figure(dating.margin)}"
  surface.text(
    legend,
    axes.x_of(ash) - 8.0,
    axes.bottom + padding / 2.0,
    colors.mark,
    align: :right,
  )
}

fn paint_grid(surface: Surface, axes: Axes) {
  (left, right) = (axes.x_of(0), axes.x_of(desk.core.length()))
  spacing = years_between_figures(axes.highest - axes.lowest)
  for error in axes.lowest..=axes.highest {
    if error % spacing != 0 { continue }
    y = axes.y_of(Years(error))
    surface.box(left, y, right, y + 1.0, if error == 0 { colors.muted } else { colors.rule })
    surface.text(signed(Years(error)), left - 6.0, y, colors.muted, align: :right, room: left - 8.0)
  }

  surface.text("↑ years too old", left, padding / 2.0, colors.extra, align: :left)
  surface.text("↓ years too young", left, axes.bottom + padding / 2.0, colors.missed, align: :left)
  ash = axes.x_of(desk.core.ash_depth())
  surface.upright(ash, padding, axes.bottom + padding, colors.ash)
  surface.text("Ash", ash, padding / 2.0, colors.ash)
}

fn years_between_figures(span: Int) -> Int {
  // An axis has room for at least two figures, and for no more than eight.
  claim if 2 <= span <= 35_000 { 2 * result <= span <= 7 * result }

  [1, 2, 5, 10, 20, 50, 100, 200, 500, 1000, 2000].first_where(step => span <= step * 7) else 5000
}

// The error holds steady between slips, so the line is a staircase.
fn paint_steps(surface: Surface, axes: Axes, slips: [Slip]) {
  var points = List<(F64, F64)>()
  for step in 0..=slips.size {
    (from, error) = if step == 0 {
      (0, Years(0))
    } else {
      (slips[step - 1].depth, slips[step - 1].error)
    }

    to = slips.get(step)?.depth else desk.core.ash_depth()
    (left, right, y) = (axes.x_of(from), axes.x_of(to), axes.y_of(error))
    wash = if error > 0 { colors.extra_wash } else { colors.missed_wash }
    surface.box(left.round(), y, right.round(), axes.y_of(0), wash)
    points.extend([(left, y), (right, y)])
  }

  surface.line(points, colors.bright, width: 2.0)
}
