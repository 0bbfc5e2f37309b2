// Which presses and keys paint, and which were meant for something else.
import test_tabs { BoundingBox, BrowserTab, css, open_tab, role, wait }
import ./fixtures { february_2027, room }
import ./hotels { blank, inn_resized }
import ./readings { rooms_marked, saved_text }
import ./steps { Device, Place, middle_of, open_case, open_inn, press_at, tile }

with test_tabs

test "a second tap on More to the right doesn't paint the room that was under it" {
  set_time_limit(120s)
  var book = blank(10, 20)
  book.paint(february_2027(28), [room(836)], :disturbed)
  tab = open_case(book, on_phone: true)
  tab.click("Quiet")
  tab.scroll_by(css("html"), 0.0, 700.0)
  wait(1s)
  place = middle_of(tab, "More to the right")
  press_at(tab, place, :finger)
  wait(200ms)
  press_at(tab, place, :finger, held: each(0s, 400ms))
  expect tab.texts(css(".more button")) == ["More to the left"]
  expect rooms_marked(tab, :disturbed) == "836" and tab.is_disabled("Undo")
  wait(1s)
  press_at(tab, place, :finger)
  expect rooms_marked(tab, :quiet) == "836"
}

test "a double-click on Start gives a hotel with no marks" {
  set_time_limit(120s)
  (width, height) = each((1920, 1080), (390, 800))
  tab = open_tab("/")
  tab.resize(width, height)
  tab.click("Start your own")
  tab.double_click("Start")
  expect tab.has_text(css(".stage h2"), "My hotel") and tab.count(css(".room[data-mark]")) == 0
}

test "rooms can be painted at once after a brush is chosen" {
  tab = open_inn()
  for target in ["Empty", tile(105), tile(109)] { tab.click(target) }
  expect rooms_marked(tab, :empty) == "105 108 109"
}

// A tall hotel with a complaint on each night of the week, so that any night can be cleared.
fn open_tower() -> BrowserTab {
  var book = inn_resized(9, 6)
  for day in 23..=28 { book.paint(february_2027(day), [room(101)], :disturbed) }
  open_case(book, on_phone: true)
}

// Scrolls the page until the target is level with a place, as a button's work might.
fn bring_level(tab: BrowserTab, target: Str, place: Place) {
  tab.scroll_by(css("html"), 0.0, middle_of(tab, target).1 - place.1)
  wait(50ms)
  expect (middle_of(tab, target).1 - place.1).abs() < 2.0
}

test "nothing that changes marks takes a press that's both soon after a button's and near it" {
  set_time_limit(120s)
  target = each(tile(806), "Rest slept well on floor 8", "Clear night")
  device = each(Device.mouse, :finger)
  tab = open_tower()
  for (gap, drift, held, is_meant) in [
    (50ms, 0.0, 0s, false),
    (400ms, 9.0, 300ms, false),
    (550ms, 0.0, 0s, true),
    (50ms, 45.0, 0s, true),
  ] {
    // The first press is on a night's button.
    tab.scroll_by(css("html"), 0.0, -2000.0)
    wait(1s)
    before = saved_text(tab)
    first = (middle_of(tab, target).0, middle_of(tab, css(".week")).1)
    press_at(tab, first, device)
    second = (first.0, first.1 - drift)
    bring_level(tab, target, second)
    wait(gap - 50ms)
    press_at(tab, second, device, held: held)
    expect (saved_text(tab) != before) == is_meant
    if is_meant { tab.press("ctrl+z") }
  }
}

test "whatever the button, a second press paints no room, and nor does a Space after that" {
  set_time_limit(120s)
  (opener, button) = each(
    ("Hotel", "Name and size…"),
    ("How it works", "Close"),
    ("Rest slept well on floor 9", "Dismiss"),
    ("Rest slept well on floor 9", "Undo"),
    ("Quiet", "Rest slept well on floor 9"),
    ("Quiet", "Fan, Roof"),
  )

  tab = open_tower()
  tab.click(role(:button, opener))
  wait(1s)
  place = middle_of(tab, button)
  tab.click(button)

  // Two of them open a form.
  if tab.is_visible("Cancel") { tab.press("escape") }
  before = saved_text(tab)
  bring_level(tab, tile(302), place)
  expect tab.bounding_boxes(css(".room")).any(box => box.overlaps(dot_at(place)))
  press_at(tab, place, :mouse)
  tab.press("space")
  expect saved_text(tab) == before
}

fn dot_at(place: Place) -> BoundingBox {
  BoundingBox { x: place.0, y: place.1, width: 0.1, height: 0.1 }
}

test "the key after Dismiss doesn't paint the room that gets the focus back" {
  tab = open_inn()
  tab.click("Rest slept well on floor 2")
  tab.press_in(tile(212), "q")
  tab.click("Dismiss")
  wait(1s)
  expect tab.is_focused(tile(212))
  tab.press(each("enter", "space"))
  expect rooms_marked(tab, :disturbed) == "101 102 111 212"
  tab.press("enter")
  expect rooms_marked(tab, :disturbed) == "101 102 111"
}

test "Enter or Space after a loose end's button leaves its complaint in view, as it was" {
  tab = open_tab("/")
  tab.click("Quiet")
  tab.press(",")
  if each(true, false) {
    tab.press_in("Show 218 on Sun, Feb 28", "enter")
    tab.press("enter")
  } else {
    tab.click("Show 218 on Sun, Feb 28")
    wait(5s)
    tab.press("space")
  }

  expect tab.has_text(css(".stage h2"), "Sun, Feb 28")
  box = tab.bounding_box("Room 218: disturbed, unexplained")
  expect 0.0 <= box.y and box.y + box.height <= 800.0
  expect tab.texts(css(".sum")) == ["33 explained + 1 unexplained = 34 complaints"]
  tab.press("enter")
  expect tab.is_visible("Room 218: quiet")
}

test "after a loose end's button, only a key that's meant for the room paints it" {
  set_time_limit(120s)
  tab = open_inn()
  tab.click("Erase")
  runs: List<(Text, Bool)> = [
    ("", false),
    ("enter", false),
    ("space", false),
    ("space space space", false),
    ("shift+space", false),
    ("held-enter", false),
    ("held-space", false),
    ("enter enter", true),
    ("space enter", true),
    ("x space", true),
    ("right left enter", true),
  ]

  for (button, number) in [("Show 101 on Sat, Feb 27", 101), ("Show 103 on Sun, Feb 28", 103)] {
    for (keys, paints) in runs {
      tab.focus(button)
      for key in [if number == 101 { "held-enter" } else { "space" }] + keys.words().list() {
        press_or_hold(tab, key)
      }

      expect (tab.attribute(tile(number), "data-mark") is none) == paints
      expect tab.is_enabled("Undo") == paints
      if paints { tab.press("ctrl+z") }
    }
  }
}

fn press_or_hold(tab: BrowserTab, key: Str) {
  held = key.strip_prefix("held-") else return tab.press(key)
  tab.key_down(held)
  for _ in 0..2 { tab.key_repeat(held) }
  tab.key_up(held)
}

type Gesture = tap | scroll_up | scroll_down | slide_sideways | two_fingers | pinch | interrupted

fn make(tab: BrowserTab, gesture: Gesture, number: Int) {
  tab.finger_down(tile(number), 20.0, 12.0)
  match gesture {
    :tap => {}
    :scroll_up => tab.finger_move(tile(number), 20.0, -40.0)
    :scroll_down => tab.finger_move(tile(number), 20.0, 60.0)
    :slide_sideways => tab.finger_move(tile(number), 120.0, 12.0)
    :two_fingers | :pinch => {
      tab.finger_down(tile(210), 20.0, 12.0, finger: 2)
      if gesture == :pinch { tab.finger_move(tile(212), 20.0, 12.0, finger: 2) }
      tab.finger_up(finger: 2)
    }
    :interrupted => return tab.cancel_touch()
  }

  tab.finger_up()
}

// test/glides.mjs has the touch that stops a glide.
test "of all that a finger can do, only a tap paints, and it does so at once" {
  set_time_limit(120s)
  tab = open_case(blank(2, 6))
  tab.resize(390, 800)
  for gesture in Gesture.all {
    make(tab, gesture, 103)
    make(tab, :tap, 105)
    expect rooms_marked(tab, :disturbed) == if gesture == :tap { "103 105" } else { "105" }
    while tab.is_enabled("Undo") { tab.press("ctrl+z") }
  }
}

test "a right click paints nothing" {
  tab = open_inn()
  tab.right_click(tile(202))
  expect rooms_marked(tab, :disturbed) == "101 102 111 212" and tab.is_disabled("Undo")
}

// Presses a night's button, and scrolls 806 to this far above that place, which takes 50 ms.
fn press_night_near_806(tab: BrowserTab, device: Device, drift: F64) -> Place {
  first = (middle_of(tab, tile(806)).0, middle_of(tab, css(".week")).1)
  press_at(tab, first, device)
  second = (first.0, first.1 - drift)
  bring_level(tab, tile(806), second)
  second
}

test "the same place is wider for a finger than for a mouse" {
  set_time_limit(120s)
  (device, drift, painted) =
    each((Device.mouse, 20.0, "806"), (Device.finger, 20.0, ""), (Device.finger, 35.0, "806"))
  tab = open_case(blank(9, 6), on_phone: true)
  place = press_night_near_806(tab, device, drift)
  wait(50ms)
  press_at(tab, place, device)
  expect rooms_marked(tab, :disturbed) == painted
}

test "a press that's ignored doesn't start the half second again" {
  tab = open_case(blank(9, 6), on_phone: true)
  place = press_night_near_806(tab, :mouse, 0.0)
  wait(250ms)
  press_at(tab, place, :mouse)
  expect rooms_marked(tab, :disturbed) == ""
  wait(300ms)
  press_at(tab, place, :mouse)
  expect rooms_marked(tab, :disturbed) == "806"
}
