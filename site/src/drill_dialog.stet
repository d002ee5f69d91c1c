// Choosing where to drill the next core.
import widgets/dialog
import ./desk
import ./sites { Site }

table difficulty(site: Site) -> Str {
  :halcyon   => "Gentle"
  :thaw      => "Tricky"
  :windscour => "Hard"
  :farthest  => "For the patient"
}

table description(site: Site) -> Str {
  :halcyon   => "Cold, calm and snowy. Two decades or so, with only a few traps."
  :thaw      => "Low and near the sea. About forty years, with warm spells that leave melt after melt."
  :windscour => "The wind steals the snow. Half a century of faint, crowded winters, and bubbles."
  :farthest  => "A lifetime of ice, with every kind of trap all the way down."
}

pub view DrillDialog(on.close) {
  <dialog.Dialog aria-label="Drill a new core" on.close={on.close()}>
    <h2>"Where will you drill?"</h2>
    <div class="stack sites">
      for site in Site.all {
        <button
          class="plain"
          on.click={
            desk.drill_at(site)
            on.close()
          }
        >
          <strong>{site.title}</strong>
          <span class="badge">{difficulty(site)}</span>
          <small class="muted">{description(site)}</small>
        </button>
      }
    </div>
    <footer><button on.click={on.close()}>"Cancel"</button></footer>
  </dialog.Dialog>
}
