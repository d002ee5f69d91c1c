// The places where a core can be drilled, and the label that names each core.
import json { Json }

pub type Percent = Int where 0 <= it <= 100

// How much thinner each year is than the one above it, in parts per thousand.
pub type Squeeze = Int where 20 <= it <= 95

// The last four columns are the chances of each thing that makes a year hard to count.
pub table Site | title: Str | squeeze: Squeeze | warm: Percent | bubbly: Percent | faint: Percent
    | lean: Percent {
  halcyon   | "Halcyon Dome"    | 95 | 14 | 8  | 8  | 5
  thaw      | "Thaw Saddle"     | 58 | 30 | 8  | 12 | 8
  windscour | "Windscour Ridge" | 42 | 6  | 24 | 28 | 20
  farthest  | "Farthest Deep"   | 26 | 22 | 18 | 24 | 16
}

pub Site is Json

pub const last_core_number = 9999

pub type CoreNumber = Int where 1 <= it <= last_core_number

// The same label always gives the same core, so a label is all that a link or a save needs.
pub data Label { site: Site, number: CoreNumber }
pub Label is Json

pub fn Label.title(self) -> Text { "{@site.title}, core {@number}" }

// This label, unless it has been used and its site has one that hasn't.
pub fn Label.or_unused(self, used: [Label]) -> Label {
  claim result.site == @site and (used.has(self) or result == self)
  claim if used.has(result) {
    every number in 1..=last_core_number { used.has(Label { site: @site, number }) }
  }

  if not used.has(self) { return self }
  for number in 1..=last_core_number {
    other = Label { site: @site, number }
    if not used.has(other) { return other }
  }

  self
}

// How a label is written in a link, as in "thaw-412".
pub fn Label.code(self) -> Text { "{@site.name}-{@number}" }

pub fn Label.parse(code: Str) -> Label? {
  (name, some(digits)) = code.cut('-') else return none
  Label { site: try Site.from_name(name), number: try CoreNumber.of(try digits.to_int()) }
}

// A link opens the core that it was copied from.
pub proof fn a_code_reads_back(label: Label) { claim Label.parse(label.code()) == label }

test "a label's code reads back" (label: Label) { expect Label.parse(label.code()) == label }

expect Label.parse(each("", "thaw", "thaw-", "thaw-0", "thaw-10000", "mars-3")) is none
