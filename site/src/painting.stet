// The brush, and the stroke that's being made with it. A stroke is saved when the pointer lifts,
// or if it's a tap, at the click that follows.
import browser
import time { Date }
import widgets/toasts
import ./building { Floor, Room }
import ./calendar
import ./evidence { Mark, Stay }
import ./lines { Line, Point }
import ./store
import ./tracing

pub table Brush | label: Str  | mark: Mark? | hint: Str {
  disturbed     | "Disturbed" | :disturbed  | "The guest complained of noise"
  quiet         | "Quiet"     | :quiet      | "The guest confirmed that they heard nothing"
  empty         | "Empty"     | :empty      | "Nobody slept there, so it proves nothing"
  eraser        | "Erase"     | none        | "Nothing is known about the room"
}

data Stroke { night: Date, mark: Mark?, rooms: List<Room>, is_mouse: Bool }

pub var brush = Brush.disturbed
var stroke: Stroke? = none

// The stroke's pointer, and where it was last seen. A change to `stroke` would redraw every room.
var pointer_id = 0
var last_seen = Point { x: 0.0, y: 0.0 }

// A finger or a pen that has just lifted may only have been stopping a scroll. The browser knows,
// and follows a real tap with a click.
var possible_tap: Stroke? = none

pub fn pick(chosen: Brush) { @brush = chosen }

// A stay's mark, including paint that's still wet.
pub fn shown_mark(stay: Stay) -> Mark? {
  if @stroke is some(wet) and wet.night == stay.night and wet.rooms.has(stay.room) {
    return wet.mark
  }

  store.book.marks.get(stay)
}

pub fn begin(room: Room, press: PointerEvent) {
  is_mouse = not press.touch and not press.pen
  @stroke = Stroke { night: calendar.night, mark: @brush.mark, rooms: [room], is_mouse }
  @pointer_id = press.id
  @last_seen = Point { x: press.client_x, y: press.client_y }
}

// Only the pointer's own moves paint, so a room that scrolls by under it doesn't count.
fn extend(event: browser.PointerEvent) {
  if @stroke is none or event.pointer_id != @pointer_id or is_on_touch_screen(event) { return }

  // A busy page gets one event for several moves.
  moves = if event.supports("getCoalescedEvents") { event.get_coalesced_events() } else { [] }
  var path = List<Line>()
  for seen in moves + [event] {
    to = Point { x: seen.client_x, y: seen.client_y }
    if to != @last_seen { path.push(Line { from: @last_seen, to }) }
    @last_seen = to
  }

  for room in tracing.rooms_crossed(path, store.book.building) { add(room) }
}

// There a drag scrolls, and the browser ties a finger or a pen to the element that it landed on.
fn is_on_touch_screen(event: browser.PointerEvent) -> Bool {
  event.target?.as<Element>()?.has_pointer_capture(event.pointer_id) else false
}

fn add(room: Room) {
  if edit @stroke is some(wet) and wet.night == calendar.night and not wet.rooms.has(room) {
    wet.rooms.push(room)
  }
}

fn finish() {
  @possible_tap = none
  wet = replace(edit @stroke, none) else return
  if wet.is_mouse or wet.rooms.size > 1 { save(wet) } else { @possible_tap = wet }
}

pub fn confirm_tap(room: Room) {
  if replace(edit @possible_tap, none) is some(tap) and tap.rooms == [room] { save(tap) }
}

fn save(wet: Stroke) {
  store.change(book => book.paint(wet.night, wet.rooms, wet.mark))
}

pub fn cancel() { @stroke = none }

// This paints one room at once, and leaves alone any stroke that's under way.
pub fn dab(room: Room) {
  (night, mark) = (calendar.night, @brush.mark)
  store.change(book => book.paint(night, [room], mark))
}

// The rooms are chosen as the change is saved, since another tab may have just painted some.
pub fn mark_rest_quiet(floor: Floor) {
  night = calendar.night
  marked = store.change(book => book.mark_rest_quiet(night, floor))
  toasts.show("Marked {marked.with_noun("room", "rooms")} quiet on floor {floor}.")
}

// The pointer may move and lift anywhere, and not just over a room.
task follow_pointer {
  window.on_pointermove(event => extend(event))
  window.on_pointerup(event => {
    extend(event)
    finish()
  })
}

// A finger that starts to scroll the page cancels its pointer, and didn't mean to paint.
task cancel_on_interruption {
  loop {
    await Window.wait_for(["pointercancel", "blur", "contextmenu"])
    cancel()
  }
}
