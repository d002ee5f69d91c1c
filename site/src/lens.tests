import ./core { drill }
import ./sites { Label }

const lens = Lens(4000, 1272.0)

test "it starts with the surface just inside the left edge" {
  expect lens.x_of(0.0) == 36.0 and lens.depth_at(136.0) == 100.0
}

test "panning stops at each end of the core" {
  expect lens.panned(-500.0) == lens
  expect lens.panned(99_999.0).x_of(4000.0) == 1236.0
}

test "zooming keeps the ice under the pointer still" {
  zoomed = lens.panned(1000.0).zoomed(1.6, 300.0)
  expect zoomed.scale == 1.6 and zoomed.depth_at(300.0).is_near(1264.0, 1e-9)
}

test "zooming all the way out shows the whole core" {
  whole = lens.panned(1000.0).zoomed(0.0, 300.0)
  expect whole.x_of(0.0).is_near(36.0, 1e-9) and whole.x_of(4000.0).is_near(1236.0, 1e-9)
  expect whole.can_zoom_in() and not whole.can_zoom_out()
}

test "fully magnified, every year can be seen 24 pixels wide" (label: Label, extra_width: u16) {
  core = drill(label)
  full = Lens(core.length(), 200.0 + F64(extra_width)).zoomed(100.0, 0.0)
  expect not full.can_zoom_in()
  for layer in core.layers {
    near = full.centered_on(F64(layer.midwinter()))
    expect 0.0 < near.x_of(F64(layer.midwinter())) < near.width
    expect (near.x_of(F64(layer.bottom)) - near.x_of(F64(layer.top))).round_to(6) >= 24.0
  }
}
