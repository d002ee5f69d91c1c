// The controls beneath the light table.
import icons { Icon }
import extra/zoomable/buttons
import ./dating { Cause, Slip }
import ./desk
import ./editing
import ./history
import ./lens { full_scale }
import ./questions
import ./report { SlipText }
import ./viewer
import ./wording { amount, counted_year, figure }

pub view Toolbar() {
  <div class="toolbar">
    <Zoom/>
    if desk.dating is some(dating) {
      <button class="ghost" on.click={questions.count_again()}>
        <Icon name={icons.rotate_ccw}/>"Count it again"
      </button>
      if not dating.slips.is_empty() { <SlipStepper slips={dating.slips}/> }
    } else {
      <button class="ghost" disabled={desk.marks.margin() == 0} on.click={viewer.show_next_doubt()}>
        "Next doubt"<Icon name={icons.chevron_right}/>
      </button>
      <Editing/>
      <Tally/>
      <button
        class="primary"
        disabled={desk.marks.depths.is_empty()}
        on.click={questions.hand_in()}
      >
        "Date the ash"
      </button>
    }
  </div>
}

view Editing() {
  <div class="row editing">
    <button
      id="doubt"
      class="ghost"
      aria-pressed={editing.is_doubting}
      on.click={editing.toggle_doubting()}
    >
      <Icon name={icons.circle_question_mark}/>"Doubt"
    </button>
    <button class="ghost" disabled={not history.can_undo} on.click={editing.undo_change()}>
      <Icon name={icons.undo_2}/><span>"Undo"</span>
    </button>
    <button class="ghost" disabled={not history.can_redo} on.click={editing.redo_change()}>
      <Icon name={icons.redo_2}/><span>"Redo"</span>
    </button>
    <button class="ghost" disabled={desk.marks.depths.is_empty()} on.click={editing.clear_marks()}>
      <Icon name={icons.eraser}/><span>"Clear"</span>
    </button>
  </div>
}

view Tally() {
  live count = desk.marks.count()
  live margin = desk.marks.margin()

  <p id="tally" class="end" role="status">
    if @count == 0 {
      "No winters marked yet"
    } else if @margin > 0 {
      <strong>"{figure(@count)} ± {figure(@margin)} winters"</strong>
      " marked, back to "
      <strong>"{counted_year(@count + @margin)} to {counted_year(@count - @margin)}"</strong>
    } else {
      <strong>{amount(@count, "winter")}</strong>
      " marked, back to the summer of "
      <strong>{counted_year(@count)}</strong>
    }
  </p>
}

view Zoom() {
  <div class="row zoom">
    <buttons.Buttons
      can_zoom_in={viewer.lens.can_zoom_in()}
      can_zoom_out={viewer.lens.can_zoom_out()}
      on.zoom={viewer.zoom(value)}
    />
    <span id="magnification" class="muted number">
      "{(100.0 * viewer.lens.scale / full_scale).to_fixed(0)}%"
    </span>
  </div>
}

// Goes through the slips in order of depth, and round again from either end.
view SlipStepper(slips: List<Slip>) {
  live position = slips.find_where(slip => viewer.chosen_slip == slip)
  live previous = ((@position else 0) - 1).floor_mod(slips.size)
  live next = ((@position else -1) + 1).floor_mod(slips.size)

  <div class="stepper">
    <div class="captions">
      <p id="slip-caption" role="status">
        if @position is some(at) {
          <Caption number={at + 1} total={slips.size} slip={slips[at]}/>
        } else {
          <span class="muted">"{slips.size.with_noun("slip", "slips")} to look at"</span>
        }
      </p>
      // These unseen ones hold room for the longest caption, so that the buttons never move.
      for cause in Cause.all {
        longest = Slip { depth: 0, year: 0, cause, error: 0, is_half: true }
        <p class="unseen"><Caption number={slips.size} total={slips.size} slip={longest}/></p>
      }
    </div>
    <div class="row">
      <button
        class="icon"
        aria-label="Previous slip"
        on.click={viewer.choose_slip(slips[@previous])}
      >
        <Icon name={icons.chevron_left}/>
      </button>
      <button class="primary" on.click={viewer.choose_slip(slips[@next])}>
        "Next slip"<Icon name={icons.chevron_right}/>
      </button>
    </div>
  </div>
}

view Caption(number: Int, total: Int, slip: Slip) {
  <span class="muted">"{number} of {total} · "</span>
  <SlipText slip={slip}/>
}
