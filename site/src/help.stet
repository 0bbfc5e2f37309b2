// The button and the dialog that explain how the page reasons.
import icons { Icon }
import widgets/dialog
import widgets/shortcuts
import ./fitting { most_over, most_under }
import ./keys
import ./ranking { pair_margin }
import ./sound { corridor_loss, door_loss, floor_loss, wall_loss }
import ./source { disturbing_level, max_loudness, min_loudness }

pub view Help() {
  var is_open = false

  <button class="ghost" aria-label="How it works" on.click={@is_open = true}>
    <Icon name={icons.info}/><span class="wide-only">"How it works"</span>
  </button>
  if @is_open {
    <dialog.Sheet side={:right} aria-label="Help" on.close={@is_open = false}>
      <div class="row">
        <h2>"How it works"</h2>
        <button class="end" on.click={@is_open = false}>"Close"</button>
      </div>
      <Method/>
      <h3>"Keys"</h3>
      <p>
        "The arrows move among the rooms, and Enter paints one. Tab reaches each floor's “Rest slept well”. "
        "After a loose end's button has shown you a room, the first Enter paints nothing, so press it again."
      </p>
      <shortcuts.Sheet commands={keys.commands}/>
    </dialog.Sheet>
  }
}

view Method() {
  <h3>"1. Paint each night"</h3>
  <p>
    "Paint the rooms that were disturbed, and those whose guests told you that they heard nothing. "
    "An empty or unpainted room is never evidence of quiet."
  </p>
  <p>
    "After a floor's morning round, paint its complaints and its empty rooms, and press “Rest slept well” by its name. "
    "That marks its unpainted rooms quiet for the night on show, and is one step to undo."
  </p>
  <h3>"2. Mark the sources"</h3>
  <p>
    "Put each machine or noisy space where it stands, and untick the nights when it was off. "
    "Its sound takes the easiest route, losing {floor_loss} dB at a floor, {wall_loss} at a wall, "
    "{door_loss} at a door, and {corridor_loss} along each bay, or room's width, of corridor. "
    "It disturbs a room that still gets {disturbing_level} dB."
  </p>
  <h3>"3. Read the ranking"</h3>
  <p>
    "Fit is the complaints that a suspect explains, out of all the complaints plus its false alarms. "
    "A false alarm is a quiet room that it should have disturbed. "
    "A pair makes the shortlist only if it fits better than both of its sources do alone."
  </p>
  <Fitting/>
  <p>"This is a rough model, so take the ranking as advice on where to go and listen first."</p>
}

view Fitting() {
  <h3>"If you don't know how loud it is"</h3>
  <p>
    "Leave “Not measured” ticked, or press “Treat all as unmeasured”. "
    "The page tries each whole decibel from {most_under} under the source's setting to {most_over} over, "
    "within {min_loudness} to {max_loudness} dB and the same on every night, and ranks it at the one that fits best. "
    "Among equal fits it takes the least change, and then the softer. "
    "A pair is fitted together, so a source can have a different loudness in each row."
  </p>
  <p>
    "The drawing, the readout and the loose ends use the fitted loudnesses of the row on show. "
    "Your settings never change, and a source's form previews it at its setting."
  </p>
  <p>
    "Two free loudnesses can nearly always gain a point or two. "
    "So a pair with an unmeasured source makes the shortlist only if it fits at least {pair_margin} points better "
    "than the best single source, unless no single source explains anything. “All pairs” still lists it."
  </p>
  <p>
    "For light sleepers, each source in the best explanation counts at the louder of its setting and its fitted loudness, "
    "even if that explanation is in doubt. Every other source counts at its setting, whichever row you pick."
  </p>
}
