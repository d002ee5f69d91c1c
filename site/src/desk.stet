// The core that's being counted, and the marks that have been made on it.
import extra/undo
import widgets/dialog
import widgets/toasts
import ./core { drill }
import ./dating { Dating, date_ash }
import ./ice { Ice }
import ./marks { Marks }
import ./sites { Label }
import ./specks
import ./wording { meters }

// Marks that stop farther than this above the ash suggest a count that isn't finished.
const unfinished_gap = 100

pub live label = Label { site: :halcyon, number: 1 }
pub live core = drill(@label)
pub live ice = Ice(@core)
pub live readings = @ice.readings()
pub live bubbles = specks.bubbles(@ice)
pub live ash = specks.ash(@ice)

pub var marks = Marks()
pub var history = undo.History<Marks>.new()
pub var is_dated = false

// This is none until the count is handed in. After that, the marks can't be changed.
pub live dating: Dating? = if @is_dated { date_ash(@core, @marks) } else { none }

pub fn add_mark(depth: Int) {
  if @is_dated or not (0 <= depth < @core.length()) { return }
  if depth >= @core.ash_depth() {
    toasts.show("That ice is older than the ash. Only mark the winters above it.")
    return
  }

  change_marks(it => it.add(depth))
}

pub fn remove_mark(depth: Int) { change_marks(it => it.remove(depth)) }

pub fn move_mark(from: Int, to: Int) { change_marks(it => it.move(from, to)) }

pub fn clear_marks() { change_marks(it => it = Marks()) }

pub fn undo_change() { @history.undo(edit @marks) }

pub fn redo_change() { @history.redo(edit @marks) }

fn change_marks(change: fn(edit Marks)) {
  if not @is_dated { @history.change(edit @marks, change) }
}

pub action hand_in() {
  skip if running

  gap = @core.ash_depth() - (@marks.depths.last() else return)
  if gap > unfinished_gap {
    is_sure = await dialog.confirm(
      "Date the ash already?",
      detail: "Your marks stop {meters(F64(gap))} above it. Any winters in between will be missed.",
      accept: "Date it anyway",
      decline: "Keep counting",
    )
    if not is_sure { return }
  }

  @is_dated = true
  @history.clear()
}

pub fn count_again() {
  @is_dated = false
  @marks = Marks()
}
