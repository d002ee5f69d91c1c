// The core that's open, and its count. editing.stet and questions.stet change that count.
import router
import widgets/toasts
import ./core { drill }
import ./dating { Dating, date_ash }
import ./ice { Ice }
import ./saving
import ./sites { Label, Site, last_core_number }
import ./specks

// A newcomer's core has one of every trap, well spread out.
const first_label = Label { site: :halcyon, number: 1 }

// With no core in its address, the page opens the one that was worked on last.
var opening_label = saving.entries.first()?.label else first_label

pub live label = Label.parse(router.query("core") else "") else @opening_label
pub live core = drill(@label)
pub live ice = Ice(@core)
pub live readings = @ice.readings()
pub live bubbles = specks.bubbles(@ice)
pub live ash = specks.ash(@ice)

pub live entry = saving.entry(@label)
pub live marks = @entry.marks_on(@core)

// Once a count is handed in and dated, its marks can't be changed.
pub live is_dated = @entry.is_dated
pub live dating: Dating? = if @is_dated { date_ash(@core, @marks) } else { none }

task explain_a_bad_link {
  if router.query("core") is some(code) and Label.parse(code) is none {
    toasts.show("That link doesn't name a core, so here's another.", kind: :warning)
  }
}

task explain_an_empty_logbook {
  if saving.is_unreadable {
    toasts.show("Your saved counts couldn't be read.", kind: :warning)
  }
}

pub fn drill_at(site: Site) {
  drawn = Label { site, number: 1 + Random.below(last_core_number) }
  fresh = drawn.or_unused(saving.entries.map(counted => counted.label) + [@label])
  router.push("?core={fresh.code()}")
}
