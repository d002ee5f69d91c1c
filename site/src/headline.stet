// The words above the light table: first the task, and then how it went.
import ./core { drilling_year, year_at }
import ./dating { Dating }
import ./desk
import ./wording { figure, meters, signed, verdict }

pub view Headline() {
  <div aria-live="polite">
    if desk.dating is some(dating) { <Verdict dating={dating}/> } else { <Briefing/> }
  </div>
}

view Briefing() {
  <div class="headline">
    <h2>"When did the ash fall?"</h2>
    <p>
      "This core was drilled in the autumn of {drilling_year}, and a streak of ash lies "
      <strong class="ash">"{meters(F64(desk.core.ash_depth()))} down"</strong>
      ". Each winter left one cloudy band. Click or tap every winter from the surface to the ash, "
      "and drag the ice to go deeper. With "
      <strong>"Doubt"</strong>
      " on, a tap makes a doubtful mark, worth "
      <span class="unbroken">"½ ± ½"</span>
      ", or switches a mark's doubt."
      <span class="keys">" So does the D key."</span>
    </p>
  </div>
}

view Verdict(dating: Dating) {
  <div class="headline">
    <h2>"The ash fell in " <span class="ash">"{year_at(dating.true_age)}"</span></h2>
    <p>
      <span id="verdict">{verdict(dating)}</span>
      <small>"Your years run above the ice, and the true ones below it."</small>
    </p>
    <dl class="sum">
      <div><dt>"Extra marks"</dt><dd class="extra">{figure(dating.extra())}</dd></div>
      <div><dt>"Missed winters"</dt><dd class="missed">{figure(dating.missed())}</dd></div>
      <div><dt>"Dating error"</dt><dd>{signed(dating.error())}</dd></div>
    </dl>
  </div>
}
