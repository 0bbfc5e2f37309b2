// Every change that a person can make within a case. Each is saved at once, as one step to undo.
// `cases` swaps one case for another.
import time { Date }
import widgets/toasts
import ./building { Building, Floor, Room }
import ./draft { Draft }
import ./evidence { Mark }
import ./history

pub fn paint(night: Date, rooms: [Room], mark: Mark?) {
  history.change(book => book.paint(night, rooms, mark))
}

// The rooms are chosen as the change is saved, since another tab may have just painted some.
pub fn mark_rest_quiet(night: Date, floor: Floor) {
  marked = history.change(book => book.mark_rest_quiet(night, floor))
  toasts.show("Marked {marked.with_noun("room", "rooms")} quiet on floor {floor}.")
}

pub fn clear_night(night: Date) { history.change(book => book.clear_night(night)) }

pub fn save_source(draft: Draft) { history.change(book => draft.save_in(edit book)) }

pub fn remove_source(draft: Draft) { history.change(book => draft.remove_from(edit book)) }

pub fn set_active(id: Int, night: Date, is_active: Bool) {
  history.change(book => book.set_active(id, night, is_active))
}

pub fn treat_all_as_unmeasured() { history.change(book => book.treat_all_as_unmeasured()) }

pub fn rename_and_resize(hotel: Str, building: Building) {
  history.change(book => {
    book.rename(hotel)
    book.resize(building)
  })
}
