// Count the Winters: date a streak of ash by counting the yearly bands in an ice core.
import widgets/dialog
import widgets/toasts
import ./canvas { Lettering, PenLettering }
import ./desk
import ./editing
import ./field_guide { FieldGuide }
import ./headline { Headline }
import ./keyboard
import ./light_table { LightTable, hear_lift_elsewhere }
import ./masthead { Masthead }
import ./overview { Overview }
import ./questions
import ./report { Report }
import ./saving
import ./toolbar { Toolbar }

with Lettering = PenLettering {}

// A count is only wiped once the person has said yes to a question about that very count.
claim before questions.wipe(count) {
  questions.agrees_to_lose(count) returned true and dialog.confirm returned true
}

// Every question is put by `ask`, so that the page knows when one is open.
claim never uses dialog.confirm except [questions.ask]

// Nothing is stored but by `save`, which only replaces the count that it's told to.
claim never uses Storage.set except [saving.save]

// Any file can call `save`, but only these may.
claim never uses saving.save except [
  editing.save_step,
  questions.hand_in,
  questions.wipe,
  questions.bring_back,
]

view Page() {
  <div
    class="lab dark"
    on.keydown={keyboard.press(event)}
    on.pointerup={hear_lift_elsewhere(event)}
  >
    <Masthead/>
    <main>
      <Headline/>
      <section id="bench" aria-label="Light table">
        <LightTable/>
        <Overview/>
        <Toolbar/>
      </section>
      if desk.dating is some(dating) { <Report dating={dating}/> }
      <FieldGuide/>
    </main>
    <dialog.ConfirmDialog/>
    <toasts.ToastList/>
  </div>
}
