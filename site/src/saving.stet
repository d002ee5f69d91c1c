// Keeps the notebook in the browser, where every tab shares it. Only `save` changes it.
import storage
import widgets/toasts
import ./history
import ./notebook { Entry, Notebook }
import ./sites { Label }

live saved = storage.slot(
  "notebook",
  Notebook {},
  from_text: Notebook.read,
  on.outside_change: history.hear_another_tab(),
)

pub live entries = @saved.value.entries
pub live is_unreadable = @saved.is_unreadable

pub fn entry(label: Label) -> Entry { @saved.value.entry(label) }

// `over` is the count that the person saw. If it has changed since, nothing is saved.
pub fn save(changed: Entry, over: Entry) -> ignorable Bool {
  @saved.change(it => it.write(changed, over))
}

// Saves what the person has agreed to, or says why not. `otherwise` is how that sentence ends.
pub fn save_or_explain(changed: Entry, over: Entry, otherwise: Str) -> ignorable Bool {
  is_saved = save(changed, over)
  if not is_saved {
    toasts.show("The count was changed in another tab, so {otherwise}.", kind: :warning)
  }

  is_saved
}
