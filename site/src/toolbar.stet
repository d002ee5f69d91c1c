// The controls beneath the light table.
import extra/zoomable/buttons
import ./lens { full_scale }
import ./viewer

pub view Toolbar() {
  <div class="toolbar">
    <Zoom/>
  </div>
}

view Zoom() {
  <div class="row zoom">
    <buttons.Buttons
      can_zoom_in={viewer.lens.can_zoom_in()}
      can_zoom_out={viewer.lens.can_zoom_out()}
      on.zoom={viewer.zoom(value)}
    />
    <span id="magnification" class="muted number">
      "{(100.0 * viewer.lens.scale / full_scale).to_fixed(0)}%"
    </span>
  </div>
}
