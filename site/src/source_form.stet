// The form for a source. It stands beside the hotel, which shows the sound as the form changes.
import ./building { Bay, Floor, Room, Row, basement }
import ./casebook { Refusal }
import ./draft { Draft }
import ./drafting
import ./evidence { Tally }
import ./fitting
import ./source { Kind, max_loudness, max_sources, min_loudness }
import ./store

pub view SourceForm(draft: Draft) {
  var refusal: Refusal? = none

  <form class="panel" aria-label="Source" on.submit={drafting.save() catch e { @refusal = e }}>
    <hgroup>
      <h2>
        if draft.original is none { "Add a source" } else { "Change a source" }
      </h2>
      <p>
        if draft.is_guess {
          "It starts where it best fits the unexplained complaints. That's only a guess, so have someone look there."
        } else {
          "Click anywhere in the hotel to put it there."
        }
      </p>
    </hgroup>
    <NameFields draft={draft}/>
    <PlaceFields draft={draft}/>
    <LoudnessField draft={draft}/>
    <FitPreview/>
    if @refusal is some(refusal) {
      <p class="alert danger" role="alert">{explain(refusal)}</p>
    }
    <div class="row">
      <button class="primary">"Save source"</button>
      <button type="button" on.click={drafting.close()}>"Cancel"</button>
      if draft.original is not none {
        <button
          type="button"
          class="ghost danger end"
          on.click={drafting.remove() catch e { @refusal = e }}
        >
          "Remove"
        </button>
      }
    </div>
  </form>
}

fn explain(refusal: Refusal) -> Text {
  match refusal {
    :too_many_sources => "A hotel can have up to {max_sources} sources. Remove one first."
    :outside_building => panic("a draft moves with the walls")
    :changed_meanwhile =>
      "This source has been changed or removed since you opened it. Cancel to see how it stands."
  }
}

view NameFields(draft: Draft) {
  <div class="fields">
    <label>
      "Kind"
      <select autofocus value={draft.kind} on.change={drafting.change(it => it.set_kind(value))}>
        for kind in Kind.all { <option value={kind.name}>{kind.label}</option> }
      </select>
    </label>
    <label>
      "Name"
      <input
        maxlength="60"
        placeholder={draft.kind.label}
        value={draft.name}
        on.input={drafting.change(it => it.name = value)}
      />
    </label>
  </div>
}

view PlaceFields(draft: Draft) {
  live building = store.book.building
  live nearest_floor = max(1, min(draft.spot.level, @building.floors))

  <div class="fields">
    if not draft.kind.is_shaft {
      <label>
        "Level"
        <select value={draft.spot.level} on.change={drafting.change(it => it.spot.level = value)}>
          for level in reverse basement..=@building.roof() {
            <option value="{level}">{@building.level_name(level)}</option>
          }
        </select>
      </label>
    }
    <label>
      "In line with"
      <select value={draft.spot.bay} on.change={drafting.change(it => it.spot.bay = value)}>
        for bay in 1..=@building.bays {
          <option value="{bay}">{rooms_in(@nearest_floor, bay)}</option>
        }
      </select>
    </label>
    <label>
      "Side"
      <select value={draft.spot.row} on.change={drafting.change(it => it.spot.row = value)}>
        for row in Row.all { <option value={row.name}>{row.label}</option> }
      </select>
    </label>
  </div>
}

fn rooms_in(floor: Floor, bay: Bay) -> Text {
  [true, false].map(is_front => "{Room { floor, bay, is_front }.number()}").join(", ")
}

view LoudnessField(draft: Draft) {
  <label>
    "Loudness at the source: {draft.loudness()} dB"
    <input
      type="range"
      min={min_loudness}
      max={max_loudness}
      value={draft.loudness()}
      on.input={drafting.change(it => it.own_loudness = value)}
    />
  </label>
  <label>
    <input
      type="checkbox"
      checked={not draft.is_measured}
      on.change={drafting.change(it => it.is_measured = not checked)}
    />
    "Not measured"
  </label>
}

view FitPreview() {
  source = drafting.preview else return
  tally = evidence.tally([source], store.book.marks)

  best = fitting.tune(source, store.book.marks)

  <p class="trial" role="status">
    "On its own it fits " <strong>"{tally.fit()}%"</strong>
    ": {tally.explained} explained, {tally.unexplained} unexplained and {false_alarms(tally)}."
  </p>
  <small class="muted">
    "This preview is at the setting, {source.loudness} dB."
    if not source.is_measured { " The ranking will use the loudness that fits best." }
  </small>
  <button
    type="button"
    disabled={best.tally.fit() <= tally.fit()}
    on.click={drafting.change(it => it.own_loudness = best.loudness)}
  >
    if best.tally.fit() > tally.fit() {
      "Try {best.loudness} dB: fits {best.tally.fit()}%, with {false_alarms(best.tally)}"
    } else {
      "No other loudness fits better"
    }
  </button>
}

fn false_alarms(tally: Tally) -> Text {
  tally.false_alarms.with_noun("false alarm", "false alarms")
}
