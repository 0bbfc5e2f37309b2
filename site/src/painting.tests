import test_tabs { BrowserTab, css, open_tab }
import ./hotels { blank }
import ./readings { rooms_marked }
import ./steps { open_case, tile }

with test_tabs

test "each brush paints a room, and the paint outlasts a reload" {
  tab = open_tab("/")
  tab.click(tile(502))
  tab.click("Quiet")
  tab.click(tile(418))
  tab.click("Empty")
  tab.click(tile(218))
  tab.click("Erase")
  tab.click(tile(516))
  tab.reload()
  expect tab.is_visible("Room 502: disturbed, unexplained")
  expect tab.is_visible("Room 418: quiet, but should have heard it")
  expect tab.is_visible("Room 218: empty")
  expect tab.is_visible("Room 516: not painted")
}

const at_first = "103 104 201 218 315 413 416 417 515 516"

test "a stroke is one step to undo, even if it ends outside the hotel" {
  tab = open_tab("/")
  tab.hover(tile(502))
  tab.pointer_down()
  tab.hover(tile(504))
  tab.hover(css("h1"))
  tab.pointer_up()
  tab.hover(tile(506))
  stroked = "103 104 201 218 315 413 416 417 502 504 515 516"
  expect rooms_marked(tab, :disturbed) == stroked
  tab.click("Undo")
  expect rooms_marked(tab, :disturbed) == at_first and tab.is_disabled("Undo")
  tab.click("Redo")
  expect rooms_marked(tab, :disturbed) == stroked
}

test "painting a room twice leaves one step to undo" {
  tab = open_tab("/")
  tab.double_click(tile(502))
  tab.click("Undo")
  expect rooms_marked(tab, :disturbed) == at_first and tab.is_disabled("Undo")
}

test "a tap paints, and so does the keyboard" {
  tab = open_tab("/")
  tab.tap(tile(502))
  tab.press_in(tile(504), "enter")
  expect rooms_marked(tab, :disturbed) == "103 104 201 218 315 413 416 417 502 504 515 516"
}

test "clearing a night can be undone" {
  tab = open_tab("/")
  tab.click("Clear night")
  expect tab.count(css(".room[data-mark]")) == 0 and tab.is_disabled("Clear night")
  tab.click("Undo")
  expect rooms_marked(tab, :disturbed) == at_first
}

test "two tabs that paint at once keep each other's work" {
  (desk, office) = (open_tab("/"), open_tab("/"))
  desk.hover(tile(502))
  desk.pointer_down()
  office.click(tile(504))
  desk.pointer_up()
  expect rooms_marked(office, :disturbed) == "103 104 201 218 315 413 416 417 502 504 515 516"
  expect office.is_disabled("Undo")
  desk.click("Undo")
  expect rooms_marked(desk, :disturbed) == "103 104 201 218 315 413 416 417 504 515 516"
}

test "a finger that goes on to scroll paints nothing" {
  tab = open_tab("/")
  tab.finger_down(tile(502), 30.0, 10.0)
  expect tab.is_visible("Room 502: disturbed, unexplained")
  tab.cancel_touch()
  expect rooms_marked(tab, :disturbed) == at_first and tab.is_disabled("Undo")
}

type Gesture = tap | scroll_up | scroll_down | slide_sideways | two_fingers | pinch | interrupted

fn make(tab: BrowserTab, gesture: Gesture, number: Int) {
  tab.finger_down(tile(number), 20.0, 12.0)
  match gesture {
    :tap => {}
    :scroll_up => tab.finger_move(tile(number), 20.0, -40.0)
    :scroll_down => tab.finger_move(tile(number), 20.0, 60.0)
    :slide_sideways => tab.finger_move(tile(number), 120.0, 12.0)
    :two_fingers | :pinch => {
      tab.finger_down(tile(210), 20.0, 12.0, finger: 2)
      if gesture == :pinch { tab.finger_move(tile(212), 20.0, 12.0, finger: 2) }
      tab.finger_up(finger: 2)
    }
    :interrupted => return tab.cancel_touch()
  }

  tab.finger_up()
}

// test/glides.mjs has the touch that stops a glide.
test "of all that a finger can do, only a tap paints, and it does so at once" {
  set_time_limit(120s)
  tab = open_case(blank(2, 6))
  tab.resize(390, 800)
  for gesture in Gesture.all {
    make(tab, gesture, 103)
    make(tab, :tap, 105)
    expect rooms_marked(tab, :disturbed) == if gesture == :tap { "103 105" } else { "105" }
    while tab.is_enabled("Undo") { tab.press("ctrl+z") }
  }
}
