// The changes to the casebook that can be undone and redone.
import extra/undo
import ./casebook { Casebook }
import ./store

const max_steps = 100

pub type Direction = back | forward
pub type Arrival = same_case | other_case

// Two versions have different numbers if the whole case was swapped between them.
data Version { book: Casebook, case_number: Int }

var versions = undo.History<Version>.new(max_steps)
var case_number = 0

pub live can_undo = @versions.can_undo()
pub live can_redo = @versions.can_redo()

// Saves a change, as one step to undo, and returns its result.
pub fn change<R: Owned, E>(make_change: pure fn(edit Casebook) -> R fails E) -> R fails E {
  before = newest_version()
  outcome = store.change(make_change)
  if store.book != before.book { @versions.record(before) }
  outcome
}

pub fn swap_case(other: Casebook) {
  store.read_again()
  is_different = other != store.book
  change(book => book = other)
  if is_different { @case_number += 1 }
}

// Undoes or redoes one step, if there is one.
pub fn go(direction: Direction) -> Arrival {
  var version = newest_version()
  has_moved = match direction {
    :back => @versions.undo(edit version)
    :forward => @versions.redo(edit version)
  }

  if not has_moved { return :same_case }
  arrival: Arrival = if version.case_number == @case_number { :same_case } else { :other_case }
  @case_number = version.case_number
  store.set(version.book)
  arrival
}

pub fn forget() { @versions.clear() }

fn newest_version() -> Version {
  store.read_again()
  Version { book: store.book, case_number: @case_number }
}
