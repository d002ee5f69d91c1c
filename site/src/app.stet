// Count the Winters: date a streak of ash by counting the yearly bands in an ice core.
import icons { Icon }
import ./desk
import ./light_table { LightTable }
import ./overview { Overview }
import ./toolbar { Toolbar }

view Page() {
  <div class="lab dark">
    <header class="masthead">
      <h1><Icon name={icons.snowflake}/>"Count the Winters"</h1>
      <p id="core-title" class="muted">{desk.label.title()}</p>
    </header>
    <main>
      <section id="bench" aria-label="Light table">
        <LightTable/>
        <Overview/>
        <Toolbar/>
      </section>
    </main>
  </div>
}
