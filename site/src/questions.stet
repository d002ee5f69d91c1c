// What the page asks before it dates, wipes or replaces a count. A yes is safe for three reasons:
//
// - It's saved over the very count that was asked about, so another tab's change refuses it.
// - This tab makes no edit to that count meanwhile, since editing.stet checks `is_asking_about`.
// - Questions take turns. The dialog blocks every button but a notice's, and `bring_back` waits.
import widgets/dialog
import widgets/toasts
import ./core { drill }
import ./desk
import ./notebook { Entry }
import ./saving
import ./sites { Label }
import ./wording { meters }

// Marks that stop farther than this above the ash suggest a count that isn't finished.
const unfinished_gap = 100

// The core that the open question is about.
var in_question: Label? = none

pub fn is_asking_about(label: Label) -> Bool { @in_question == label }

fn ask(
  about: Label,
  title: Str,
  detail: Str = "",
  accept: Str,
  decline: Str,
  is_destructive: Bool = false,
) -> Bool {
  @in_question = about
  is_agreed = await dialog.confirm(title, detail, accept, decline, is_destructive)
  @in_question = none
  is_agreed
}

pub action hand_in() {
  skip if running

  asked_about = desk.entry
  gap = desk.core.ash_depth() - (desk.marks.depths.last() else return)
  if gap > unfinished_gap {
    is_sure = await ask(
      asked_about.label,
      "Date the ash already?",
      detail: "Your marks stop {meters(F64(gap))} above it. Any winters in between will be missed.",
      accept: "Date it anyway",
      decline: "Keep counting",
    )
    if not is_sure { return }
  }

  dated = Entry { ..asked_about, is_dated: true }
  saving.save_or_explain(dated, over: asked_about, otherwise: "it wasn't dated here")
}

pub action count_again() {
  overlap if running

  claim never uses Storage.set except [wipe, bring_back]

  dated = desk.entry
  if not await wipe_if_agreed(dated) { return }
  is_regretted = await toasts.show_with_button("Your marks were wiped.", "Bring them back")
  if is_regretted { await bring_back(dated) }
}

// Returns whether the count was wiped.
pub fn wipe_if_agreed(count: Entry) -> Bool { await agrees_to_lose(count) and wipe(count) }

fn wipe(count: Entry) -> Bool {
  saving.save_or_explain(Entry { label: count.label }, over: count, otherwise: "nothing was wiped")
}

fn agrees_to_lose(count: Entry) -> Bool {
  at_stake = count.marks_on(drill(count.label)).depths.size
  await ask(
    count.label,
    "Wipe {at_stake.with_noun("mark", "marks")} on {count.label.title()}?",
    accept: "Wipe them",
    decline: "Keep them",
    is_destructive: true,
  )
}

fn bring_back(wiped: Entry) {
  // A notice can be pressed during a question, whose answer decides what there is to replace.
  // There's no need to wait if that's about another core, and this one has nothing to ask about.
  await until @in_question is none
    or (@in_question != wiped.label and saving.entry(wiped.label).is_blank())

  newer = saving.entry(wiped.label)
  if not newer.is_blank() {
    is_sure = await ask(
      wiped.label,
      "Replace your new marks?",
      detail: "The old count would wipe those that you've made since on {wiped.label.title()}.",
      accept: "Replace them",
      decline: "Keep them",
      is_destructive: true,
    )
    if not is_sure { return }
  }

  saving.save_or_explain(wiped, over: newer, otherwise: "nothing was replaced")
}
