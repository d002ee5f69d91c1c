// The page's title, and the buttons that lead away from this core.
import browser
import icons { Icon }
import widgets/toasts
import ./desk
import ./drill_dialog { DrillDialog }
import ./logbook { Logbook }

pub view Masthead() {
  var is_drilling = false
  var is_reading_logbook = false

  <header class="masthead">
    <h1><Icon name={icons.snowflake}/>"Count the Winters"</h1>
    <p id="core-title" class="muted">{desk.label.title()}</p>
    <div class="row end">
      <button class="ghost" on.click={await copy_link()}>
        <Icon name={icons.link}/><span>"Copy link"</span>
      </button>
      <button class="ghost" on.click={@is_reading_logbook = true}>
        <Icon name={icons.notebook_text}/><span>"Logbook"</span>
      </button>
      <button on.click={@is_drilling = true}><Icon name={icons.drill}/>"New core"</button>
    </div>
  </header>
  if @is_drilling { <DrillDialog on.close={@is_drilling = false}/> }
  if @is_reading_logbook { <Logbook on.close={@is_reading_logbook = false}/> }
}

fn copy_link() {
  link = "{window.location.origin}{window.location.pathname}?core={desk.label.code()}"
  if await Clipboard.write(link) {
    toasts.show("Link copied. It opens this same core, without your marks.", kind: :success)
  } else {
    toasts.show("This browser wouldn't copy the link, which is {link}", duration: 0s)
  }
}
