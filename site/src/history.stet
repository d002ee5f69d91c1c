// This tab's Undo and Redo, on the core that's open.
import extra/undo
import ./desk
import ./marks { Marks }

pub type Step = change_to(Marks) | undo | redo

var steps = undo.History<Marks>.new()

// The marks as this tab last left them, which is where its steps lead back from.
var own_marks = Marks()

pub live can_undo = @steps.can_undo()
pub live can_redo = @steps.can_redo()

// Every step goes through here, so `own_marks` keeps up. `save` gets the marks that it leads to.
pub fn take_step(step: Step, from: Marks, save: fn(Marks)) {
  var marks = copy from
  match step {
    :change_to(changed) => @steps.change(edit marks, it => it = changed)
    :undo => @steps.undo(edit marks)
    :redo => @steps.redo(edit marks)
  }

  save(marks)

  // This comes last, since a save may hear of another tab's work just before it writes.
  @own_marks = marks
}

// Undo mustn't erase another tab's work on this core, and its work on any other doesn't matter.
pub fn hear_another_tab() {
  if desk.marks != @own_marks { @steps.clear() }
}

task start_afresh {
  restart on desk.label, desk.is_dated

  @steps.clear()
}
