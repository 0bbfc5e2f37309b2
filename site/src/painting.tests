import test_tabs { css, open_tab }
import ./hotels { inn }
import ./readings { rooms_marked }
import ./steps { open_inn, store_case, tile }

with test_tabs

test "each brush paints a room, and the paint outlasts a reload" {
  tab = open_tab("/")
  tab.click(tile(502))
  tab.click("Quiet")
  tab.click(tile(418))
  tab.click("Empty")
  tab.click(tile(218))
  tab.click("Erase")
  tab.click(tile(516))
  tab.reload()
  expect tab.is_visible("Room 502: disturbed, unexplained")
  expect tab.is_visible("Room 418: quiet, but should have heard it")
  expect tab.is_visible("Room 218: empty")
  expect tab.is_visible("Room 516: not painted")
}

const at_first = "103 104 201 218 315 413 416 417 515 516"

test "a stroke is one step to undo, even if it ends outside the hotel" {
  tab = open_tab("/")
  tab.hover(tile(502))
  tab.pointer_down()
  tab.hover(tile(504))
  tab.hover(css("h1"))
  tab.pointer_up()
  tab.hover(tile(506))
  stroked = "103 104 201 218 315 413 416 417 502 504 515 516"
  expect rooms_marked(tab, :disturbed) == stroked
  tab.click("Undo")
  expect rooms_marked(tab, :disturbed) == at_first and tab.is_disabled("Undo")
  tab.click("Redo")
  expect rooms_marked(tab, :disturbed) == stroked
}

test "painting a room twice leaves one step to undo" {
  tab = open_tab("/")
  tab.double_click(tile(502))
  tab.click("Undo")
  expect rooms_marked(tab, :disturbed) == at_first and tab.is_disabled("Undo")
}

test "a tap paints, and so does the keyboard" {
  tab = open_tab("/")
  tab.tap(tile(502))
  tab.press_in(tile(504), "enter")
  expect rooms_marked(tab, :disturbed) == "103 104 201 218 315 413 416 417 502 504 515 516"
}

test "clearing a night can be undone" {
  tab = open_tab("/")
  tab.click("Clear night")
  expect tab.count(css(".room[data-mark]")) == 0 and tab.is_disabled("Clear night")
  tab.click("Undo")
  expect rooms_marked(tab, :disturbed) == at_first
}

test "two tabs that paint at once keep each other's work" {
  (desk, office) = (open_tab("/"), open_tab("/"))
  desk.hover(tile(502))
  desk.pointer_down()
  office.click(tile(504))
  desk.pointer_up()
  expect rooms_marked(office, :disturbed) == "103 104 201 218 315 413 416 417 502 504 515 516"
  expect office.is_disabled("Undo")
  desk.click("Undo")
  expect rooms_marked(desk, :disturbed) == "103 104 201 218 315 413 416 417 504 515 516"
}

test "a finger that goes on to scroll paints nothing" {
  tab = open_tab("/")
  tab.finger_down(tile(502), 30.0, 10.0)
  expect tab.is_visible("Room 502: disturbed, unexplained")
  tab.cancel_touch()
  expect rooms_marked(tab, :disturbed) == at_first and tab.is_disabled("Undo")
}

test "Escape drops a stroke that's under way" {
  tab = open_inn()
  tab.hover(tile(202))
  tab.pointer_down()
  tab.press("escape")
  tab.pointer_up()
  expect tab.is_visible("Room 202: not painted")
}

test "no key but Escape drops a stroke that's under way" {
  set_time_limit(120s)
  tab = open_inn()
  for key in ["enter", "space", "tab", "right", "q", "x", "ctrl+z", "ctrl+shift+z"] {
    store_case(tab, inn())
    tab.press("d")
    expect rooms_marked(tab, :disturbed) == "101 102 111 212"
    tab.hover(tile(202))
    tab.pointer_down()
    tab.hover(tile(204))
    tab.press(key)
    tab.pointer_up()
    expect rooms_marked(tab, :disturbed) == "101 102 111 202 204 212"
  }
}

test "a stroke stays on its own night if the night changes under it" {
  tab = open_inn()
  tab.hover(tile(202))
  tab.pointer_down()
  tab.press(",")
  tab.hover(tile(204))
  tab.pointer_up()
  expect tab.is_visible("Sun, Feb 28: 5 disturbed") and tab.is_visible("Sat, Feb 27: 1 disturbed")
}

test "a stroke is dropped if the window loses the focus" {
  tab = open_inn()
  tab.hover(tile(202))
  tab.pointer_down()
  tab.hover(tile(204))
  expect rooms_marked(tab, :disturbed) == "101 102 111 202 204 212"
  tab.hide()
  tab.show()
  tab.pointer_up()
  expect rooms_marked(tab, :disturbed) == "101 102 111 212" and tab.is_disabled("Undo")
}
