// The casebook, as it's saved in the browser, and its history of changes.
import json
import storage
import extra/undo
import ./casebook { Casebook }
import ./clock
import ./example { example_case }

const storage_key = "casebook"

// Two versions have different numbers if the whole case was swapped between them.
data Version { book: Casebook, case_number: Int }

// The example's dates stay put, even if the page is left open until another night.
var opening_night = clock.tonight
var history = undo.History<Version>.new(100)
var case_number = 0

// After another tab has saved, an Undo here would erase its work.
live slot = storage.slot(
  storage_key,
  example_case(@opening_night),
  shows_notice: false,
  on.outside_change: @history.clear(),
)

pub live book = @slot.value
pub live is_unreadable = @slot.is_unreadable
pub live is_stand_in = @slot.found is none  // The example is on show for want of a case.
pub live is_unsaved = @slot.has_failed
pub live can_undo = @history.can_undo()
pub live can_redo = @history.can_redo()

// The text of each case that the browser keeps but the page couldn't read. Before the slot saves
// over one, it copies that to "casebook.unread", the next to "casebook.unread.2", and so on.
pub fn unreadable_texts() -> List<Text> {
  keys = Storage.keys(:local).filter(key => key.starts_with("{storage_key}.unread"))
  var texts = Set.of(keys.filter_map(key => Storage.get(:local, key)))

  // `is_unreadable` won't do here, since it can be out of date after a save has failed.
  if Storage.get(:local, storage_key) is some(text) and json.try_decode<Casebook>(text) is none {
    texts.add(text)
  }

  texts.keys()
}

// Saves a change, as one step to undo, and returns its result.
pub fn change<R: Owned, E>(make_change: pure fn(edit Casebook) -> R fails E) -> R fails E {
  @slot.read_again()
  before = current_version()
  outcome = @slot.change(make_change)
  if @book != before.book { @history.record(before) }
  outcome
}

pub fn swap_case(other: Casebook) {
  @slot.read_again()
  is_different = other != @book
  change(book => book = other)
  if is_different { @case_number += 1 }
}

// Returns whether that swapped the whole case.
pub fn undo_change() -> Bool {
  @slot.read_again()
  var version = current_version()
  if @history.undo(edit version) { restore(version) } else { false }
}

// Returns whether that swapped the whole case.
pub fn redo_change() -> Bool {
  @slot.read_again()
  var version = current_version()
  if @history.redo(edit version) { restore(version) } else { false }
}

fn current_version() -> Version { Version { book: @book, case_number: @case_number } }

fn restore(version: Version) -> Bool {
  is_swap = version.case_number != @case_number
  @case_number = version.case_number
  @slot.set(version.book)
  is_swap
}
