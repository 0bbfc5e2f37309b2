// The brush, the stroke that's being made with it, and the other ways to change a night's marks.
// `gestures` decides when each of them happens.
import time { Date }
import widgets/toasts
import ./building { Floor, Room }
import ./calendar
import ./evidence { Mark, Stay }
import ./history
import ./store

pub table Brush | label: Str  | mark: Mark? | hint: Str {
  disturbed     | "Disturbed" | :disturbed  | "The guest complained of noise"
  quiet         | "Quiet"     | :quiet      | "The guest confirmed that they heard nothing"
  empty         | "Empty"     | :empty      | "Nobody slept there, so it proves nothing"
  eraser        | "Erase"     | none        | "Nothing is known about the room"
}

pub data Stroke { night: Date, mark: Mark?, rooms: List<Room> }

pub var brush = Brush.disturbed
var stroke: Stroke? = none

pub fn pick(chosen: Brush) { @brush = chosen }

// A stay's mark, including paint that's still wet.
pub fn shown_mark(stay: Stay) -> Mark? {
  if @stroke is some(wet) and wet.night == stay.night and wet.rooms.has(stay.room) {
    return wet.mark
  }

  store.book.marks.get(stay)
}

pub fn is_under_way() -> Bool { @stroke is not none }

pub fn begin(room: Room) {
  @stroke = Stroke { night: calendar.night, mark: @brush.mark, rooms: [room] }
}

pub fn add(room: Room) {
  if edit @stroke is some(wet) and wet.night == calendar.night and not wet.rooms.has(room) {
    wet.rooms.push(room)
  }
}

// Ends the stroke, and returns it unsaved.
pub fn lift() -> Stroke? { replace(edit @stroke, none) }

pub fn save(wet: Stroke) {
  history.change(book => book.paint(wet.night, wet.rooms, wet.mark))
}

pub fn cancel() { @stroke = none }

// This paints one room at once, and leaves alone any stroke that's under way.
pub fn dab(room: Room) {
  (night, mark) = (calendar.night, @brush.mark)
  history.change(book => book.paint(night, [room], mark))
}

// The rooms are chosen as the change is saved, since another tab may have just painted some.
pub fn mark_rest_quiet(floor: Floor) {
  night = calendar.night
  marked = history.change(book => book.mark_rest_quiet(night, floor))
  toasts.show("Marked {marked.with_noun("room", "rooms")} quiet on floor {floor}.")
}

pub fn clear_night() {
  night = calendar.night
  history.change(book => book.clear_night(night))
}
