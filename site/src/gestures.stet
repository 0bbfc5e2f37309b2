// Decides whether a press or a key paints. The views only pass their events here, and `painting`
// and `edits` do as they're told.
import browser
import ./building { Floor, Room }
import ./calendar
import ./cursor
import ./drafting
import ./edits
import ./landmarks
import ./lines { Line, Point }
import ./painting { Stroke }
import ./store
import ./tracing

// A press within `same_place` pixels of another is at the same place. A finger's drag scrolls. If
// it `needs_click`, it may only have been stopping a scroll. The browser knows, and follows a real
// tap with a click.
table Pointer | same_place: F64 | can_drag: Bool | needs_click: Bool {
  mouse       | 15.0            | true           | false
  tablet_pen  | 30.0            | true           | true
  finger      | 30.0            | false          | true
}

// The keys that don't paint for now, because a room got the focus without being chosen for paint.
type KeyGuard = no_keys | enter_and_space | space

// The time is the event's own, since a button's work can hold up the next press.
data ButtonPress { place: Point, time: F64 }

// The pointer that's making the stroke.
data Drag { pointer: Pointer, id: Int, last_seen: Point }

// In milliseconds.
const double_press_time = 500.0

// Everything that's pressed like a button, apart from a room.
const buttons = "button:not(.room), input, label, [role=menuitem], [role=tab]"

var button_presses: List<ButtonPress> = []
var last_press_was_on_button = false
var last_press_was_stray = false
var key_guard = KeyGuard.no_keys
var drag: Drag? = none
var stroke_awaiting_click: Stroke? = none

// What a room hears. While a source's form is open, a press places that source instead.

pub fn press_room(press: PointerEvent, room: Room) {
  if press.button != 0 or drafting.is_open { return }
  if is_stray(press) {
    @key_guard = :enter_and_space
  } else {
    @drag = Drag { pointer: pointer_of(press), id: press.id, last_seen: place_of(press) }
    painting.begin(room)
  }
}

pub fn click_room(click: PointerEvent, room: Room) {
  if drafting.is_open { return }
  if is_from_keyboard(click) {
    painting.dab(room)
  } else if replace(edit @stroke_awaiting_click, none) is some(tap) and tap.rooms == [room] {
    painting.save(tap)
  }
}

// Enter and Space click a room, unless that's prevented.
pub fn press_key_in_room(event: KeyEvent, room: Room) {
  if @key_guard.blocks(event.key) { event.prevent_default() }
  cursor.move(event, room)
}

// What the other controls hear.

// A press disables the button, so the floor's name takes the focus. A room would be painted by a
// second Enter, or by one that's held down.
pub fn click_rest_slept_well(click: PointerEvent, floor: Floor) {
  if ends_stray_press(click) { return }
  edits.mark_rest_quiet(calendar.night, floor)
  Window.focus(landmarks.floor_name(floor))
}

pub fn click_clear_night(click: PointerEvent) {
  if not ends_stray_press(click) { edits.clear_night(calendar.night) }
}

pub fn click_loose_end(room: Room) {
  @key_guard = :enter_and_space
  cursor.focus(room)
}

// Dismissing a toast gives the focus back, perhaps to a room.
pub fn press_toast() { @key_guard = :enter_and_space }

// What the whole page hears, after the room or the control has.

pub fn press_page(press: PointerEvent) {
  @last_press_was_on_button = target_of(press)?.closest(buttons) is not none
  @last_press_was_stray = is_stray(press)
}

pub fn lift_from_page(lift: PointerEvent) {
  if not @last_press_was_on_button { return }
  @button_presses.retain(earlier => is_recent(earlier, lift))
  @button_presses.push(ButtonPress { place: place_of(lift), time: lift.time_stamp })
}

pub fn press_key_in_page(event: KeyEvent) {
  if event.repeat or event.key is "Shift" | "Control" | "Alt" | "Meta" { return }
  @key_guard = @key_guard.after(event.key)
}

// The pointer may move and lift anywhere, and not just over a room.
task follow_pointer {
  window.on_pointermove(event => extend_stroke(event))
  window.on_pointerup(event => {
    extend_stroke(event)
    finish_stroke()
  })
}

// A finger that starts to scroll the page cancels its pointer, and didn't mean to paint.
task cancel_on_interruption {
  loop {
    await Window.wait_for(["pointercancel", "blur", "contextmenu"])
    painting.cancel()
  }
}

// Only the pointer's own moves paint, so a room that scrolls by under it doesn't count.
fn extend_stroke(event: browser.PointerEvent) {
  if not painting.is_under_way() { return }
  var moved = @drag else return
  if event.pointer_id != moved.id or not moved.pointer.can_drag { return }

  // A busy page gets one event for several moves.
  moves = if event.supports("getCoalescedEvents") { event.get_coalesced_events() } else { [] }
  var path = List<Line>()
  for seen in moves + [event] {
    to = Point { x: seen.client_x, y: seen.client_y }
    if to != moved.last_seen { path.push(Line { from: moved.last_seen, to }) }
    moved.last_seen = to
  }

  @drag = moved
  for room in tracing.rooms_crossed(path, store.book.building) { painting.add(room) }
}

fn finish_stroke() {
  @stroke_awaiting_click = none
  ended = replace(edit @drag, none) else return
  stroke = painting.lift() else return
  if ended.pointer.needs_click and stroke.rooms.size == 1 {
    @stroke_awaiting_click = stroke
  } else {
    painting.save(stroke)
  }
}

// A pen on a touch screen acts as a finger does. What gives it away is that the browser ties it to
// the element that it lands on.
fn pointer_of(press: PointerEvent) -> Pointer {
  if press.touch { return :finger }
  if not press.pen { return :mouse }
  if target_of(press)?.has_pointer_capture(press.id) == true { :finger } else { :tablet_pen }
}

// A stray press is the second of two on a button, which may since have gone or moved. Stet drops
// such a click, but not the press that starts a stroke, or a click that's slow to lift.
fn is_stray(press: PointerEvent) -> Bool {
  same_place = pointer_of(press).same_place
  @button_presses.any(earlier => {
    is_recent(earlier, press) and place_of(press).distance_to(earlier.place) < same_place
  })
}

// A press is judged as it lands, so the click that ends it goes by that answer, however late it is.
fn ends_stray_press(click: PointerEvent) -> Bool {
  @last_press_was_stray and not is_from_keyboard(click)
}

fn is_recent(earlier: ButtonPress, event: PointerEvent) -> Bool {
  event.time_stamp - earlier.time <= double_press_time
}

fn is_from_keyboard(click: PointerEvent) -> Bool { click.click_count == 0 }

fn place_of(event: PointerEvent) -> Point { Point { x: event.client_x, y: event.client_y } }

fn target_of(event: PointerEvent) -> Element? {
  browser.event_of(event.handle)?.target?.as<Element>()
}

fn KeyGuard.blocks(self, key: Str) -> Bool {
  match self {
    :no_keys => false
    :enter_and_space => key is "Enter" | " "
    :space => key == " "
  }
}

// Someone who keeps pressing Space is trying to scroll, so that takes another key to end.
fn KeyGuard.after(self, key: Str) -> KeyGuard {
  if self != :no_keys and key == " " { :space } else { :no_keys }
}
