// Count the Winters: date a streak of ash by counting the yearly bands in an ice core.
import icons { Icon }
import widgets/dialog
import widgets/toasts
import ./desk
import ./headline { Headline }
import ./light_table { LightTable }
import ./overview { Overview }
import ./report { Report }
import ./toolbar { Toolbar }

view Page() {
  <div class="lab dark">
    <header class="masthead">
      <h1><Icon name={icons.snowflake}/>"Count the Winters"</h1>
      <p id="core-title" class="muted">{desk.label.title()}</p>
    </header>
    <main>
      <Headline/>
      <section id="bench" aria-label="Light table">
        <LightTable/>
        <Overview/>
        <Toolbar/>
      </section>
      if desk.dating is some(dating) { <Report dating={dating}/> }
    </main>
    <dialog.ConfirmDialog/>
    <toasts.ToastList/>
  </div>
}
