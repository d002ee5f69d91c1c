import ./helpers { first_core }

test "a mark goes as far along the ice as the pointer, even if the lens moves" (
  hold: i8,
  pixels: i8,
  pan: i8,
) {
  opening = Lens(first_core.length(), 1280.0)
  grip = Grip { mark: 700, x: opening.x_of(700.0) + F64(hold), lens: opening }
  (lens, x) = (opening.zoomed(each(0.8, 1.0, 2.0), 640.0).panned(F64(pan)), grip.x + F64(pixels))
  along = lens.depth_at(x) - opening.depth_at(grip.x)
  expect (F64(grip.dragged_to(first_core, lens, x) - 700) - along).abs() <= 0.500001
}

// At full magnification, an odd number of pixels ends halfway between two millimeters.
test "half a millimeter is rounded the way of the drag, wherever the flag is held" (pan: u8) {
  lens = Lens(first_core.length(), 1280.0).zoomed(2.0, 640.0).panned(F64(pan) / 7.0)
  for hold in -21..=21 {
    grip = Grip { mark: 512, x: lens.x_of(512.0).round() + F64(hold), lens }
    expect grip.dragged_to(first_core, lens, grip.x - 13.0) == 505
    expect grip.dragged_to(first_core, lens, grip.x + 13.0) == 519
  }
}
