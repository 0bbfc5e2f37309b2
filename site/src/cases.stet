// Swapping the whole casebook for another, and keeping one in a file.
import browser
import json
import widgets/dialog
import widgets/toasts
import ./calendar
import ./casebook { Casebook }
import ./clock
import ./drafting
import ./example { example_case }
import ./history
import ./inquiry
import ./store

pub fn switch_to(other: Casebook) {
  drafting.close()
  inquiry.follow_leader()
  history.swap_case(other)
  calendar.show_opening_night()
}

pub fn undo() { retrace(:back) }

pub fn redo() { retrace(:forward) }

// The night that suited one case may be years from the nights of another.
fn retrace(direction: history.Direction) {
  if history.go(direction) == :other_case { calendar.show_opening_night() }
}

fn switch_if_confirmed(other: Casebook) {
  question = "Replace {store.book.hotel} with {other.hotel}?"

  // The history ends at 100 steps, at a reload, and when another tab saves.
  detail =
    "Undo brings it back only for a while. To keep {store.book.hotel}, save it to a file first."
  if await dialog.confirm(question, detail: detail, accept: "Replace", is_destructive: true) {
    switch_to(other)
  }
}

pub action open_example() {
  skip if running

  await switch_if_confirmed(example_case(clock.tonight))
}

pub action open_file(file: File) {
  queue if running

  text = await Files.read_text(file)
  if json.try_decode<Casebook>(text else "") is some(book) {
    await switch_if_confirmed(book)
  } else {
    toasts.show("That file isn't a case from this page, so nothing was changed.", kind: :error)
  }
}

pub fn download() {
  Files.download(File([json.encode(store.book)], "hotel-noise-{clock.tonight}.json"))
}
