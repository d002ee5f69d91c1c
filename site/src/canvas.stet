// A canvas that stays sharp at any size, and the plain shapes that the pictures are made of.
import browser
import math { tau }
import ./colors

// A pen that works in CSS pixels, and the id and size of its canvas.
pub data Surface { pen: CanvasRenderingContext2D, id: Text, width: F64, height: F64 }

// Words can't be read back from pixels, so they go through a port, where a test can listen.
pub port Lettering {
  // Gets ready to write on a canvas that has just been wiped.
  start(pen: CanvasRenderingContext2D, canvas_id: Str)
  write(pen: CanvasRenderingContext2D, canvas_id: Str, text: Str, x: F64, y: F64, room: F64?)
}

pub data PenLettering {}

pub PenLettering is Lettering {
  fn start(self, pen: CanvasRenderingContext2D, _canvas_id: Str) {
    pen.font = "600 12px system-ui, sans-serif"
    pen.text_baseline = :middle
  }

  fn write(
    self,
    pen: CanvasRenderingContext2D,
    _canvas_id: Str,
    text: Str,
    x: F64,
    y: F64,
    room: F64?,
  ) {
    if room is some(width) {
      pen.fill_text(text, x, y, max_width: width)
    } else {
      pen.fill_text(text, x, y)
    }
  }
}

// It's painted afresh whenever its size or its `scene` changes, and when the browser gives it back
// blank after its graphics have restarted.
pub view Canvas<T: Equal + Copy + Owned>(scene: T, on.paint: Surface, ...canvas) {
  var mounted: HTMLCanvasElement? = none
  var size = (0, 0)
  var times_restored = 0

  fn watch(canvas: HTMLCanvasElement) {
    @mounted = canvas
    ResizeObserver(_ => @size = (canvas.client_width, canvas.client_height)).observe(canvas)
    canvas.on_contextrestored(_ => @times_restored += 1)
  }

  task repaint {
    restart on scene, @size, @times_restored

    canvas = @mounted else return
    on.paint(wipe(canvas, F64(@size.0), F64(@size.1)) else return)
  }

  <canvas on.mount={watch(element)} ...></canvas>
}

fn wipe(canvas: HTMLCanvasElement, width: F64, height: F64) -> Surface? {
  if width == 0.0 or height == 0.0 { return none }
  ratio = window.device_pixel_ratio
  canvas.width = (width * ratio).round()
  canvas.height = (height * ratio).round()
  pen = try canvas.get_context("2d")
  pen.scale(ratio, ratio)
  pen.line_join = :round
  Lettering.start(pen, canvas.id)
  Surface { pen, id: canvas.id, width, height }
}

pub fn Surface.box(self, left: F64, top: F64, right: F64, bottom: F64, color: Str) {
  @pen.fill_style = color
  @pen.fill_rect(left, top, right - left, bottom - top)
}

pub fn Surface.frame(self, left: F64, top: F64, right: F64, bottom: F64, color: Str) {
  @pen.stroke_style = color
  @pen.line_width = 2
  @pen.stroke_rect(left, top, right - left, bottom - top)
}

pub fn Surface.upright(self, x: F64, top: F64, bottom: F64, color: Str, width: F64 = 1.0) {
  left = (x - width / 2.0).round()
  @box(left, top, left + width, bottom, color)
}

pub fn Surface.line(self, points: [(F64, F64)], color: Str, width: F64 = 1.0) {
  @trace(points)
  @pen.stroke_style = color
  @pen.line_width = width
  @pen.stroke()
}

pub fn Surface.dashes(self, points: [(F64, F64)], color: Str, width: F64) {
  @pen.set_line_dash([7.0, 6.0])
  @line(points, color, width)
  @pen.set_line_dash([])
}

pub fn Surface.shape(self, points: [(F64, F64)], color: Str) {
  @trace(points)
  @pen.fill_style = color
  @pen.fill()
}

pub fn Surface.dot(self, x: F64, y: F64, radius: F64, color: Str) {
  @pen.begin_path()
  @pen.arc(x, y, radius, 0, tau)
  @pen.fill_style = color
  @pen.fill()
}

// Words that are wider than their `room` are squeezed into it.
pub fn Surface.text(
  self,
  text: Str,
  x: F64,
  y: F64,
  color: Str,
  align: CanvasTextAlign = :center,
  room: F64? = none,
) {
  @pen.fill_style = color
  @pen.text_align = align
  Lettering.write(@pen, @id, text, x, y, room)
}

// Dark words on a colored label, centered on a point. A hollow one has its colors swapped.
pub fn Surface.tag(
  self,
  text: Str,
  x: F64,
  y: F64,
  width: F64,
  color: Str,
  is_hollow: Bool = false,
) {
  (paper, ink) = if is_hollow { (colors.night, color) } else { (color, colors.night) }
  @pen.begin_path()
  @pen.round_rect(x - width / 2.0, y - 10.0, width, 20.0, 4.0)
  @pen.fill_style = paper
  @pen.fill()
  if is_hollow {
    @pen.stroke_style = color
    @pen.line_width = 1
    @pen.stroke()
  }

  @text(text, x, y + 1.0, ink, room: width - 4.0)
}

fn Surface.trace(self, points: [(F64, F64)]) {
  @pen.begin_path()
  for (x, y) in points { @pen.line_to(x, y) }
}
