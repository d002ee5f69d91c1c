// Counting without a pointer: the arrows move a hairline along the ice, and Space marks where it
// is.
import widgets/dialog
import widgets/shortcuts { Command, Listener }
import ./editing
import ./tools { Tool }
import ./viewer

// In pixels. The step is small enough to land on the thinnest winter.
const step = 5.0
const stride = 40.0

type Action =
  | step_down
  | step_up
  | stride_down
  | stride_up
  | mark
  | doubt
  | zoom_in
  | zoom_out
  | undo
  | redo

const commands: List<Command<Action>> = [
  Command { id: :step_down, label: "Move the hairline deeper", keys: "right" },
  Command { id: :step_up, label: "Move it toward the surface", keys: "left" },
  Command { id: :stride_down, label: "Stride deeper", keys: "shift+right" },
  Command { id: :stride_up, label: "Stride toward the surface", keys: "shift+left" },
  Command { id: :mark, label: "Add or remove a mark there", keys: "space" },
  Command { id: :doubt, label: "Add a doubtful mark there, or switch a mark's doubt", keys: "d" },
  Command { id: :zoom_in, label: "Zoom in", keys: "plus" },
  Command { id: :zoom_out, label: "Zoom out", keys: "-" },
  Command { id: :undo, label: "Undo", keys: "mod+z" },
  Command { id: :redo, label: "Redo", keys: "mod+shift+z" },
]

// Many keyboards have + above =, so that key zooms in with or without Shift.
const aliases: List<Command<Action>> = [
  Command { id: :zoom_in, label: "Zoom in", keys: "shift+plus" },
  Command { id: :zoom_in, label: "Zoom in", keys: "=" },
]

var listener = Listener()

// Space belongs to whichever button has the focus, so it only marks while the ice has it.
pub fn press(event: KeyEvent, is_on_ice: Bool = false) {
  usable = commands.filter(command => is_on_ice or command.id != :mark) + aliases
  chosen = @listener.press(event, usable) else return
  event.stop_propagation()
  match chosen {
    :step_down => nudge(step)
    :step_up => nudge(-step)
    :stride_down => nudge(stride)
    :stride_up => nudge(-stride)
    :mark => if not event.repeat { mark_at_hairline(with_doubt: false) }
    :doubt => if not event.repeat { mark_at_hairline(with_doubt: true) }
    :zoom_in => viewer.zoom(2.0)
    :zoom_out => viewer.zoom(0.5)
    :undo => editing.undo_change()
    :redo => editing.redo_change()
  }
}

fn nudge(pixels: F64) {
  lens = viewer.lens
  from = viewer.visible_hairline() else max(lens.left, 0.0)
  depth = (from + pixels / lens.scale).clamp(0.0, lens.length)
  viewer.set_hairline(depth)
  viewer.look_through(lens.showing(depth))
  Window.focus("ice")
}

fn mark_at_hairline(with_doubt: Bool) {
  spot = viewer.visible_hairline() else return
  editing.toggle_mark(spot, Tool.hairline.reach(viewer.lens), with_doubt)
}

pub view KeysDialog(on.close) {
  <dialog.Dialog aria-label="Keys" on.close={on.close()}>
    <h2>"Keys"</h2>
    <shortcuts.Sheet commands={commands}/>
    <p class="muted">
      "A doubtful mark counts ½ ± ½. The Doubt button changes what a tap does, but no key."
    </p>
    <footer><button on.click={on.close()}>"Close"</button></footer>
  </dialog.Dialog>
}
