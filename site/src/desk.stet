// The core that's being counted, and the marks that have been made on it.
import router
import widgets/dialog
import widgets/toasts
import ./aim
import ./core { drill }
import ./dating { Dating, date_ash }
import ./history
import ./ice { Ice }
import ./marks { Marks }
import ./notebook { Entry }
import ./saving { save, save_or_explain }
import ./sites { Label, Site, last_core_number }
import ./specks
import ./wording { meters }

// A newcomer's core has one of every trap, well spread out.
const first_label = Label { site: :halcyon, number: 1 }

// Marks that stop farther than this above the ash suggest a count that isn't finished.
const unfinished_gap = 100

// Whether the Doubt button is on.
pub var is_doubting = false

// The core that the open question is about. This tab leaves its count alone until the answer.
var in_question: Label? = none

// With no core in its address, the page opens the one that was worked on last.
var opening_label = saving.entries.first()?.label else first_label

pub live label = Label.parse(router.query("core") else "") else @opening_label
pub live core = drill(@label)
pub live ice = Ice(@core)
pub live readings = @ice.readings()
pub live bubbles = specks.bubbles(@ice)
pub live ash = specks.ash(@ice)

live entry = saving.entry(@label)
pub live marks = @entry.marks_on(@core)

// Once a count is handed in and dated, its marks can't be changed.
pub live is_dated = @entry.is_dated
pub live dating: Dating? = if @is_dated { date_ash(@core, @marks) } else { none }

task start_afresh {
  restart on @label, @is_dated

  @is_doubting = false
}

task explain_a_bad_link {
  if router.query("core") is some(code) and Label.parse(code) is none {
    toasts.show("That link doesn't name a core, so here's another.", kind: :warning)
  }
}

task explain_an_empty_logbook {
  if saving.is_unreadable {
    toasts.show("Your saved counts couldn't be read.", kind: :warning)
  }
}

pub fn drill_at(site: Site) {
  drawn = Label { site, number: 1 + Random.below(last_core_number) }
  fresh = drawn.or_unused(saving.entries.map(counted => counted.label) + [@label])
  router.push("?core={fresh.code()}")
}

pub fn toggle_doubting() { @is_doubting = not @is_doubting }

// Removes the mark that a spot on the ice is on, and otherwise makes one there. With doubt, it
// switches that mark instead, or makes a doubtful one.
pub fn toggle_mark(spot: F64, reach: F64, with_doubt: Bool) {
  toggled = if with_doubt {
    aim.doubted(@core, @marks, spot, reach)
  } else {
    aim.toggled(@core, @marks, spot, reach)
  }

  if toggled != @marks {
    change_marks(it => it = toggled)
  } else if @core.ash_depth() <= aim.depth_of(spot) < @core.length() and not @is_dated {
    toasts.show("That ice is older than the ash. Only mark the winters above it.")
  }
}

pub fn tap_flag(mark: Int) {
  if @is_doubting {
    change_marks(it => it.switch(mark))
  } else {
    change_marks(it => it.remove(mark))
  }
}

pub fn move_mark(from: Int, to: Int) { change_marks(it => it.move(from, to)) }

pub fn undo_change() { save_step(:undo) }

pub fn redo_change() { save_step(:redo) }

fn change_marks(change: fn(edit Marks)) {
  var changed = copy @marks
  change(edit changed)
  save_step(:change_to(changed))
}

fn save_step(step: history.Step) {
  // A flag that was being dragged can still be let go behind a question.
  if @is_dated or @in_question == @label { return }
  history.take_step(step, from: @marks, save: it => save(Entry.undated(@label, it), over: @entry))
}

fn ask(
  about: Label,
  title: Str,
  detail: Str = "",
  accept: Str,
  decline: Str,
  is_destructive: Bool = false,
) -> Bool {
  @in_question = about
  is_agreed = await dialog.confirm(title, detail, accept, decline, is_destructive)
  @in_question = none
  is_agreed
}

pub action hand_in() {
  skip if running

  asked_about = @entry
  gap = @core.ash_depth() - (@marks.depths.last() else return)
  if gap > unfinished_gap {
    is_sure = await ask(
      asked_about.label,
      "Date the ash already?",
      detail: "Your marks stop {meters(F64(gap))} above it. Any winters in between will be missed.",
      accept: "Date it anyway",
      decline: "Keep counting",
    )
    if not is_sure { return }
  }

  dated = Entry { ..asked_about, is_dated: true }
  save_or_explain(dated, over: asked_about, otherwise: "it wasn't dated here")
}

pub action clear_marks() {
  skip if running

  claim never uses Storage.set except [wipe]

  cleared = @marks
  if not await wipe_if_agreed(@entry) { return }

  // The wipe has saved this step already.
  history.take_step(:change_to(Marks()), from: cleared, save: _ => {})
}

pub action count_again() {
  overlap if running

  claim never uses Storage.set except [wipe, bring_back]

  dated = @entry
  if not await wipe_if_agreed(dated) { return }
  is_regretted = await toasts.show_with_button("Your marks were wiped.", "Bring them back")
  if is_regretted { await bring_back(dated) }
}

// Returns whether the count was wiped.
fn wipe_if_agreed(count: Entry) -> Bool { await agrees_to_lose(count) and wipe(count) }

fn wipe(count: Entry) -> Bool {
  save_or_explain(Entry { label: count.label }, over: count, otherwise: "nothing was wiped")
}

fn agrees_to_lose(count: Entry) -> Bool {
  at_stake = count.marks_on(drill(count.label)).depths.size
  await ask(
    count.label,
    "Wipe {at_stake.with_noun("mark", "marks")} on {count.label.title()}?",
    accept: "Wipe them",
    decline: "Keep them",
    is_destructive: true,
  )
}

fn bring_back(wiped: Entry) {
  // A notice can be pressed during a question, whose answer decides what there is to replace.
  // There's no need to wait if that's about another core, and this one has nothing to ask about.
  await until @in_question is none
    or (@in_question != wiped.label and saving.entry(wiped.label).is_blank())

  newer = saving.entry(wiped.label)
  if not newer.is_blank() {
    is_sure = await ask(
      wiped.label,
      "Replace your new marks?",
      detail: "The old count would wipe those that you've made since on {wiped.label.title()}.",
      accept: "Replace them",
      decline: "Keep them",
      is_destructive: true,
    )
    if not is_sure { return }
  }

  save_or_explain(wiped, over: newer, otherwise: "nothing was replaced")
}
