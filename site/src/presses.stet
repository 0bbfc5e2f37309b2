// Tells when a press is the second of two on a button, which may since have gone or moved. Stet
// drops such a click, but not the press that starts a stroke, or a click that's slow to lift.
import browser

// In milliseconds.
const double_press_time = 500.0

// Everything that's pressed like a button, apart from a room.
const buttons = "button:not(.room), input, label, [role=menuitem], [role=tab]"

// The time is the event's own, since a button's work can hold up the next press.
data Press { x: F64, y: F64, time: F64 }

var button_presses: List<Press> = []

// These describe the latest press.
var was_on_button = false
var was_second = false

pub fn is_second(press: PointerEvent) -> Bool {
  // How many pixels away is still the same place. A finger is less exact than a mouse.
  reach = if press.touch or press.pen { 30.0 } else { 15.0 }
  @button_presses.any(first => {
    is_recent(first, press) and (press.client_x - first.x).hypot(press.client_y - first.y) < reach
  })
}

fn is_recent(first: Press, event: PointerEvent) -> Bool {
  event.time_stamp - first.time <= double_press_time
}

pub fn is_from_keyboard(click: PointerEvent) -> Bool { click.click_count == 0 }

pub fn is_from_second(click: PointerEvent) -> Bool { @was_second and not is_from_keyboard(click) }

pub fn go_down(event: PointerEvent) {
  target = browser.event_of(event.handle)?.target?.as<Element>()
  @was_on_button = target?.closest(buttons) is not none
  @was_second = is_second(event)
}

pub fn come_up(event: PointerEvent) {
  if not @was_on_button { return }
  @button_presses.retain(first => is_recent(first, event))
  @button_presses.push(Press { x: event.client_x, y: event.client_y, time: event.time_stamp })
}
