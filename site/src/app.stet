// Count the Winters: date a streak of ash by counting the yearly bands in an ice core.
import icons { Icon }
import widgets/toasts
import ./core { drilling_year }
import ./desk
import ./light_table { LightTable }
import ./overview { Overview }
import ./toolbar { Toolbar }
import ./wording { meters }

view Page() {
  <div class="lab dark">
    <header class="masthead">
      <h1><Icon name={icons.snowflake}/>"Count the Winters"</h1>
      <p id="core-title" class="muted">{desk.label.title()}</p>
    </header>
    <main>
      <Briefing/>
      <section id="bench" aria-label="Light table">
        <LightTable/>
        <Overview/>
        <Toolbar/>
      </section>
    </main>
    <toasts.ToastList/>
  </div>
}

view Briefing() {
  <div class="headline">
    <h2>"When did the ash fall?"</h2>
    <p>
      "This core was drilled in the autumn of {drilling_year}, and a streak of ash lies "
      <strong class="ash">"{meters(F64(desk.core.ash_depth()))} down"</strong>
      ". Each winter left one cloudy band. Click or tap every winter from the surface to the ash, "
      "and drag the ice to go deeper."
    </p>
  </div>
}
