// The casebook, as it's saved in the browser, and its history of changes.
import storage
import extra/undo
import ./casebook { Casebook }
import ./clock
import ./example { example_case }

// The example's dates stay put, even if the page is left open until another night.
var opening_night = clock.tonight
var history = undo.History<Casebook>.new(100)

// After another tab has saved, an Undo here would erase its work.
live slot = storage.slot(
  "casebook",
  example_case(@opening_night),
  shows_notice: false,
  on.outside_change: @history.clear(),
)

pub live book = @slot.value
pub live is_unreadable = @slot.is_unreadable
pub live is_unsaved = @slot.has_failed
pub live can_undo = @history.can_undo()
pub live can_redo = @history.can_redo()

// Saves a change, as one step to undo.
pub fn change<E>(make_change: pure fn(edit Casebook) fails E) fails E {
  @slot.read_again()
  before = copy @book
  @slot.change(make_change)
  if @book != before { @history.record(before) }
}

pub fn undo_change() {
  @slot.read_again()
  var restored = copy @book
  if @history.undo(edit restored) { @slot.set(restored) }
}

pub fn redo_change() {
  @slot.read_again()
  var restored = copy @book
  if @history.redo(edit restored) { @slot.set(restored) }
}
