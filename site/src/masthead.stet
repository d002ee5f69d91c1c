// The page's title, and the buttons that lead away from this core.
import browser
import icons { Icon }
import widgets/toasts
import ./desk
import ./drill_dialog { DrillDialog }
import ./keyboard { KeysDialog }
import ./logbook { Logbook }

type Opened = nothing | keys | logbook | drill

pub view Masthead() {
  var opened = Opened.nothing

  <header class="masthead">
    <h1><Icon name={icons.snowflake}/>"Count the Winters"</h1>
    <p id="core-title" class="muted">{desk.label.title()}</p>
    <div class="row end">
      <button class="ghost keys" on.click={@opened = :keys}>
        <Icon name={icons.keyboard}/><span>"Keys"</span>
      </button>
      <button class="ghost" on.click={await copy_link()}>
        <Icon name={icons.link}/><span>"Copy link"</span>
      </button>
      <button class="ghost" on.click={@opened = :logbook}>
        <Icon name={icons.notebook_text}/><span>"Logbook"</span>
      </button>
      <button on.click={@opened = :drill}><Icon name={icons.drill}/>"New core"</button>
    </div>
  </header>
  if @opened == :keys { <KeysDialog on.close={@opened = :nothing}/> }
  if @opened == :logbook { <Logbook on.close={@opened = :nothing}/> }
  if @opened == :drill { <DrillDialog on.close={@opened = :nothing}/> }
}

fn copy_link() {
  link = "{window.location.origin}{window.location.pathname}?core={desk.label.code()}"
  if await Clipboard.write(link) {
    toasts.show("Link copied. It opens this same core, without your marks.", kind: :success)
  } else {
    toasts.show("This browser wouldn't copy the link, which is {link}", duration: 0s)
  }
}
