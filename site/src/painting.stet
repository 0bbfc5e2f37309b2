// The brush, and the stroke that's being made with it. `gestures` decides when one begins and ends.
import time { Date }
import ./building { Room }
import ./calendar
import ./edits
import ./evidence { Mark, Stay }
import ./store

pub table Brush | label: Str  | mark: Mark? | hint: Str {
  disturbed     | "Disturbed" | :disturbed  | "The guest complained of noise"
  quiet         | "Quiet"     | :quiet      | "The guest confirmed that they heard nothing"
  empty         | "Empty"     | :empty      | "Nobody slept there, so it proves nothing"
  eraser        | "Erase"     | none        | "Nothing is known about the room"
}

pub data Stroke { night: Date, mark: Mark?, rooms: List<Room> }

pub var brush = Brush.disturbed
var stroke: Stroke? = none

pub fn pick(chosen: Brush) { @brush = chosen }

// A stay's mark, including paint that's still wet.
pub fn shown_mark(stay: Stay) -> Mark? {
  if @stroke is some(wet) and wet.night == stay.night and wet.rooms.has(stay.room) {
    return wet.mark
  }

  store.book.marks.get(stay)
}

pub fn is_under_way() -> Bool { @stroke is not none }

pub fn begin(room: Room) {
  @stroke = Stroke { night: calendar.night, mark: @brush.mark, rooms: [room] }
}

pub fn add(room: Room) {
  if edit @stroke is some(wet) and wet.night == calendar.night and not wet.rooms.has(room) {
    wet.rooms.push(room)
  }
}

// Ends the stroke, and returns it unsaved.
pub fn lift() -> Stroke? { replace(edit @stroke, none) }

pub fn save(wet: Stroke) { edits.paint(wet.night, wet.rooms, wet.mark) }

pub fn cancel() { @stroke = none }

// This paints one room at once, and leaves alone any stroke that's under way.
pub fn dab(room: Room) { edits.paint(calendar.night, [room], @brush.mark) }
