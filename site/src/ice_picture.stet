// Paints the ice itself. It's shaded in tiles, which are kept so that scrolling only copies them.
import browser
import math { tau }
import ./canvas { Surface }
import ./colors
import ./ice { Ice }
import ./lens { Lens }
import ./sites { Label }
import ./specks { Speck }

const tile_width = 128

// The ice changes slowly across the core, so a few rows are shaded and then stretched.
const tile_height = 64

// That's about 10 MB, and enough for the longest core at every magnification.
const most_tiles = 300

// In pixels to a millimeter. A train of bubbles is only a haze at the scales that a core opens at.
const hazy_scale = 1.0
const sharp_scale = 1.6

// A tile has 2 to the power of `level` pixels to a millimeter, and tile 0 begins at the surface.
data Tile { core: Label, level: Int, index: Int }

var tiles = Map<Tile, OffscreenCanvas>()

// Where the core lies on a canvas.
pub data Tray { lens: Lens, top: F64, bottom: F64 }

pub fn Tray.x_of(self, depth: Int) -> F64 { @lens.x_of(F64(depth)) }

pub fn paint_ice(surface: Surface, tray: Tray, ice: Ice) {
  lens = tray.lens
  level = lens.scale.log2().ceil().to_int_clamped()
  span = F64(tile_width) / F64(level).exp2()
  first = (max(lens.left, 0.0) / span).floor().to_int_clamped()
  last = (min(lens.right(), lens.length) / span).floor().to_int_clamped()
  height = tray.bottom - tray.top

  pen = surface.pen
  pen.save()
  pen.begin_path()
  pen.round_rect(tray.x_of(0), tray.top, lens.length * lens.scale, height, height / 24.0)
  pen.clip()
  for index in first..=last {
    left = on_a_pixel(lens.x_of(F64(index) * span))
    right = on_a_pixel(lens.x_of(F64(index + 1) * span))
    picture = picture_of(Tile { core: ice.core.label, level, index }, ice)
    pen.draw_image(picture, left, tray.top, right - left, height)
  }

  pen.restore()
}

// How far a train's specks have come out of its haze, from 0 to 1.
pub fn sharpness_of_trains(lens: Lens) -> F64 {
  ((lens.scale - hazy_scale) / (sharp_scale - hazy_scale)).clamp(0.0, 1.0)
}

// The haze is part of the ice, and these are just the specks.
pub fn paint_bubbles(surface: Surface, tray: Tray, bubbles: [Speck], sharpness: F64) {
  pen = surface.pen
  pen.fill_style = "rgb(215 240 250 / 0.25)"
  pen.stroke_style = "rgb(225 245 255 / {min(0.6, 0.1 + 0.25 * tray.lens.scale)})"
  pen.line_width = 0.8
  for bubble in bubbles {
    opacity = if bubble.is_in_train { sharpness } else { 1.0 }
    if opacity == 0.0 or not tray.lens.shows(bubble.depth) { continue }
    pen.global_alpha = opacity
    trace_speck(surface, tray, bubble)
    pen.fill()
    pen.stroke()
  }

  pen.global_alpha = 1.0
}

pub fn paint_ash(surface: Surface, tray: Tray, grains: [Speck]) {
  for index, grain in grains {
    if not tray.lens.shows(grain.depth) { continue }
    trace_speck(surface, tray, grain)
    surface.pen.fill_style = if index % 3 == 0 { colors.ash } else { colors.ash_grain }
    surface.pen.fill()
  }
}

fn trace_speck(surface: Surface, tray: Tray, speck: Speck) {
  y = tray.top + (speck.across + 1.0) / 2.0 * (tray.bottom - tray.top)
  surface.pen.begin_path()
  surface.pen.arc(tray.lens.x_of(speck.depth), y, max(0.5, speck.radius * tray.lens.scale), 0, tau)
}

// Tiles that met between two of the screen's pixels would show a seam.
fn on_a_pixel(x: F64) -> F64 {
  (x * window.device_pixel_ratio).round() / window.device_pixel_ratio
}

fn picture_of(tile: Tile, ice: Ice) -> OffscreenCanvas {
  if @tiles.get(tile) is some(kept) { return kept }
  if @tiles.size >= most_tiles { @tiles = Map() }
  picture = OffscreenCanvas(tile_width, tile_height)

  // This keeps the tile in ordinary memory. On the GPU, a restart of the graphics would wipe it.
  pen = picture.get_context("2d", will_read_frequently: true)
    else panic("a new canvas has a 2D context")
  pen.put_image_data(ImageData(Uint8ClampedArray(shade(tile, ice)), tile_width), 0, 0)
  @tiles[tile] = picture
  picture
}

// The core is lit from the side against black, so clear ice is dark and cloudy ice glows.
fn shade(tile: Tile, ice: Ice) -> List<u8> {
  step = 1.0 / F64(tile.level).exp2()
  var pixels = List.filled(tile_width * tile_height * 4, u8(255))
  for row in 0..tile_height {
    across = (F64(row) + 0.5) / F64(tile_height) * 2.0 - 1.0

    // The sides fall into shadow and the top catches the lamp, which makes it look round.
    light = 1.0 - 0.5 * across.powi(6)
    gleam = 0.07 * (-90.0 * (across + 0.74).powi(2)).exp()
    for column in 0..tile_width {
      x = tile.index * tile_width + column
      cloud = ice.cloudiness((F64(x) + 0.5) * step, across)
      glow = cloud * light + gleam
      at = (row * tile_width + column) * 4
      pixels[at] = byte(glow * (110.0 + 150.0 * glow))
      pixels[at + 1] = byte(18.0 + glow * (290.0 - 55.0 * glow))
      pixels[at + 2] = byte(34.0 + glow * (360.0 - 140.0 * glow))
    }
  }

  pixels
}

fn byte(level: F64) -> u8 { u8(level.to_int_clamped(0, 255)) }
