// The controls beneath the light table.
import icons { Icon }
import extra/zoomable/buttons
import ./core { year_at }
import ./desk
import ./lens { full_scale }
import ./viewer

pub view Toolbar() {
  <div class="toolbar">
    <Zoom/>
    if desk.dating is none {
      <Editing/>
      <Tally/>
      <button class="primary" disabled={desk.marks.depths.is_empty()} on.click={desk.hand_in()}>
        "Date the ash"
      </button>
    } else {
      <button on.click={desk.count_again()}>"Count it again"</button>
    }
  </div>
}

view Editing() {
  <div class="row editing">
    <button class="ghost" disabled={not desk.history.can_undo()} on.click={desk.undo_change()}>
      <Icon name={icons.undo_2}/><span>"Undo"</span>
    </button>
    <button class="ghost" disabled={not desk.history.can_redo()} on.click={desk.redo_change()}>
      <Icon name={icons.redo_2}/><span>"Redo"</span>
    </button>
    <button class="ghost" disabled={desk.marks.depths.is_empty()} on.click={desk.clear_marks()}>
      <Icon name={icons.eraser}/><span>"Clear"</span>
    </button>
  </div>
}

view Tally() {
  live count = desk.marks.depths.size

  <p id="tally" class="end" role="status">
    if @count == 0 {
      "No winters marked yet"
    } else {
      <strong>{@count.with_noun("winter", "winters")}</strong>
      " marked, back to the summer of "
      <strong>"{year_at(@count)}"</strong>
    }
  </p>
}

view Zoom() {
  <div class="row zoom">
    <buttons.Buttons
      can_zoom_in={viewer.lens.can_zoom_in()}
      can_zoom_out={viewer.lens.can_zoom_out()}
      on.zoom={viewer.zoom(value)}
    />
    <span id="magnification" class="muted number">
      "{(100.0 * viewer.lens.scale / full_scale).to_fixed(0)}%"
    </span>
  </div>
}
