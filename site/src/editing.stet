// The ways to change the marks on the open core, each of which is a step of Undo.
import widgets/toasts
import ./aim
import ./desk
import ./history
import ./marks { Marks }
import ./notebook { Entry }
import ./questions
import ./saving

const too_old = "That ice is older than the ash. Only mark the winters above it."

// Whether the Doubt button is on.
pub var is_doubting = false

task start_afresh {
  restart on desk.label, desk.is_dated

  @is_doubting = false
}

pub fn toggle_doubting() { @is_doubting = not @is_doubting }

// Removes the mark that a spot on the ice is on, and otherwise makes one there. With doubt, it
// switches that mark instead, or makes a doubtful one.
pub fn toggle_mark(spot: F64, reach: F64, with_doubt: Bool) {
  if desk.is_dated { return }
  match aim.target_at(desk.core, desk.marks, spot, reach) {
    :mark(_) | :free_ice(_) => if with_doubt {
      change_marks(it => it = aim.doubted(desk.core, it, spot, reach))
    } else {
      change_marks(it => it = aim.toggled(desk.core, it, spot, reach))
    }
    :older_than_the_ash => toasts.show(too_old)
    :nothing => {}
  }
}

pub fn tap_flag(mark: Int) {
  if @is_doubting {
    change_marks(it => it.switch(mark))
  } else {
    change_marks(it => it.remove(mark))
  }
}

pub fn move_mark(from: Int, to: Int) { change_marks(it => it.move(from, to)) }

pub fn undo_change() { save_step(:undo) }

pub fn redo_change() { save_step(:redo) }

pub action clear_marks() {
  skip if running

  claim never uses Storage.set except [questions.wipe]

  cleared = desk.marks
  if not await questions.wipe_if_agreed(desk.entry) { return }

  // The wipe has saved this step already.
  history.take_step(:change_to(Marks()), from: cleared, save: _ => {})
}

fn change_marks(change: fn(edit Marks)) {
  var changed = copy desk.marks
  change(edit changed)
  save_step(:change_to(changed))
}

fn save_step(step: history.Step) {
  // A flag that was being dragged can still be let go behind a question.
  if desk.is_dated or questions.is_asking_about(desk.label) { return }
  history.take_step(step, from: desk.marks, save: changed => {
    saving.save(Entry.undated(desk.label, changed), over: desk.entry)
  })
}
