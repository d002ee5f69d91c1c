// What's saved in the browser: the marks on each core that someone has worked on.
import json { Json }
import ./core { Core }
import ./marks { Marks, same_depths_are_equal }
import ./sites { Label }

// `marks` has every mark, and `doubts` has the doubtful ones again.
pub data Entry {
  label: Label,
  marks: List<Int> = [],
  doubts: List<Int> = [],
  is_dated: Bool = false,
}

pub Entry is Json

pub fn Entry.undated(label: Label, marks: Marks) -> Entry {
  Entry { label, marks: marks.depths, doubts: marks.doubtful() }
}

pub fn Entry.is_blank(self) -> Bool { @marks.is_empty() and @doubts.is_empty() and not @is_dated }

// What's saved may have been edited by hand, so marks that the page couldn't have made are ignored.
pub fn Entry.marks_on(self, core: Core) -> Marks {
  claim every depth: Int {
    result.depths.has(depth) == (@marks.has(depth) and 0 <= depth < core.ash_depth())
  }

  claim every depth in result.depths { result.is_doubtful(depth) == @doubts.has(depth) }

  Marks.at(@marks.filter(depth => 0 <= depth < core.ash_depth()), doubts: @doubts)
}

// The entry that was changed last comes first.
pub data Notebook { entries: List<Entry> = [] }
pub Notebook is Json

data UnreadNotebook { entries: List<json.RawJson> = [] }
UnreadNotebook is Json

// If it can't be read whole, each entry is tried, so that a damaged one doesn't take the rest.
pub fn Notebook.read(text: Str) -> Notebook? {
  if json.try_decode<Notebook>(text) is some(whole) { return whole }
  unread = try json.try_decode<UnreadNotebook>(text)
  Notebook { entries: unread.entries.filter_map(entry => json.try_decode<Entry>(entry.text())) }
}

pub fn Notebook.entry(self, label: Label) -> Entry {
  @entries.first_where(entry => entry.label == label) else Entry { label }
}

// `over` is the entry that the person means to replace, and if that has changed since they saw it,
// nothing is written, and the result is false. A blank entry isn't kept.
pub fn Notebook.write(edit self, entry: Entry, over: Entry) -> Bool {
  claim result == ((old self).entry(entry.label) == over)
  claim if (old self).entry(entry.label) == over { @entry(entry.label) == entry }

  // No count is lost but the one that was meant to be, whatever has been saved in the meantime.
  claim every label: Label {
    (old self).entry(label) == over or @entry(label) == (old self).entry(label)
  }

  // Work on one core never loses the work on another.
  claim every other in old @entries { other.label == entry.label or @entries.has(other) }
  claim every label: Label {
    label == entry.label or @entry(label) == (old self).entry(label)
  }

  if @entry(entry.label) != over { return false }
  @entries.retain(other => other.label != entry.label)
  if not entry.is_blank() { @entries.insert(0, entry) }
  true
}

// Every change goes through the notebook, so its tidying mustn't touch marks that the page made.
pub proof fn marks_read_back(core: Core, marks: Marks, entry: Entry) {
  require entry.marks == marks.depths
  require every depth in marks.depths { 0 <= depth < core.ash_depth() }
  claim entry.marks_on(core).depths == marks.depths
  claim if entry.doubts == Entry.undated(core.label, marks).doubts {
    every depth: Int {
      entry.marks_on(core).is_doubtful(depth) == marks.is_doubtful(depth)
    }
  }

  same_depths_are_equal(entry.marks_on(core).depths, marks.depths)
}
