// The casebook, as it's saved in the browser. Only `history` should change it, so that each
// change can be undone.
import storage
import ./casebook { Casebook }
import ./clock
import ./example { example_case }
import ./history

pub const storage_key = "casebook"

// The example's dates stay put, even if the page is left open until another night.
var opening_night = clock.tonight

// After another tab has saved, an Undo here would erase its work.
live slot = storage.slot(
  storage_key,
  example_case(@opening_night),
  shows_notice: false,
  on.outside_change: history.forget(),
)

pub live book = @slot.value
pub live has_case = @slot.found is not none  // For want of one, `book` is the example.
pub live is_unreadable = @slot.is_unreadable
pub live is_unsaved = @slot.has_failed

// Takes in what another tab has saved, which this one may not have heard of yet.
pub fn read_again() { @slot.read_again() }

pub fn change<R: Owned, E>(make_change: pure fn(edit Casebook) -> R fails E) -> R fails E {
  @slot.change(make_change)
}

pub fn set(other: Casebook) { @slot.set(other) }
