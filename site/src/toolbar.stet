// The brushes, the way back to tonight, and the buttons that take paint back.
import icons { Icon }
import ./calendar
import ./cases
import ./clock
import ./drafting
import ./gestures
import ./history
import ./painting { Brush }
import ./store
import ./symbols { MarkIcon }

pub view Toolbar() {
  <div class="toolbar">
    if drafting.preview is some(source) {
      <p class="placing">"Click where “{source.name}” stands."</p>
    } else {
      <div class="brushes" role="group" aria-label="Brush">
        for brush in Brush.all { <BrushButton brush={brush}/> }
      </div>
    }
    if not calendar.week.has(clock.tonight) {
      <button class="small" on.click={calendar.show(clock.tonight)}>"Back to tonight"</button>
    }
    <button
      class="ghost small"
      disabled={not store.book.is_painted(calendar.night)}
      on.click={gestures.click_clear_night(event)}
    >
      "Clear night"
    </button>
    <button
      class="ghost icon"
      aria-label="Undo"
      data-tip="Undo"
      disabled={not history.can_undo}
      on.click={cases.undo()}
    >
      <Icon name={icons.undo_2}/>
    </button>
    <button
      class="ghost icon"
      aria-label="Redo"
      data-tip="Redo"
      disabled={not history.can_redo}
      on.click={cases.redo()}
    >
      <Icon name={icons.redo_2}/>
    </button>
  </div>
}

view BrushButton(brush: Brush) {
  <button
    class="plain brush"
    data-mark={brush.mark}
    data-tip={brush.hint}
    aria-pressed={painting.brush == brush}
    on.click={painting.pick(brush)}
  >
    <span class="swatch">
      if brush.mark is some(mark) { <MarkIcon mark={mark}/> } else { <Icon name={icons.eraser}/> }
    </span>
    {brush.label}
  </button>
}
