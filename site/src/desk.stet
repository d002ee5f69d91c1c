// The core that's being counted, and the marks that have been made on it.
import extra/undo
import widgets/toasts
import ./core { drill }
import ./ice { Ice }
import ./marks { Marks }
import ./sites { Label }
import ./specks

pub live label = Label { site: :halcyon, number: 1 }
pub live core = drill(@label)
pub live ice = Ice(@core)
pub live readings = @ice.readings()
pub live bubbles = specks.bubbles(@ice)
pub live ash = specks.ash(@ice)

pub var marks = Marks()
pub var history = undo.History<Marks>.new()

pub fn add_mark(depth: Int) {
  if not (0 <= depth < @core.length()) { return }
  if depth >= @core.ash_depth() {
    toasts.show("That ice is older than the ash. Only mark the winters above it.")
    return
  }

  @history.change(edit @marks, it => it.add(depth))
}

pub fn remove_mark(depth: Int) { @history.change(edit @marks, it => it.remove(depth)) }

pub fn move_mark(from: Int, to: Int) { @history.change(edit @marks, it => it.move(from, to)) }

pub fn clear_marks() { @history.change(edit @marks, it => it = Marks()) }

pub fn undo_change() { @history.undo(edit @marks) }

pub fn redo_change() { @history.redo(edit @marks) }
