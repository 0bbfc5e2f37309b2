import test_tabs { css }
import ./hotels { inn }
import ./readings { rooms_marked }
import ./steps { open_inn, store_case, tile }

with test_tabs

test "a night can be painted with the keyboard alone" {
  tab = open_inn()
  tab.focus(tile(202))
  for key in [".", ".", "q", "up", "left", "right", "down", "enter", "down", "enter"] {
    tab.press(key)
  }

  expect rooms_marked(tab, :quiet) == "104 203"
  expect tab.is_visible("Mon, Mar 1: 0 disturbed")
  expect tab.texts(css(`.room[tabindex="0"] .tag`)) == ["104"]
  tab.press("ctrl+z")
  expect rooms_marked(tab, :quiet) == "203"
}

test "Escape drops a stroke that's under way" {
  tab = open_inn()
  tab.hover(tile(202))
  tab.pointer_down()
  tab.press("escape")
  tab.pointer_up()
  expect tab.is_visible("Room 202: not painted")
}

test "no key but Escape drops a stroke that's under way" {
  set_time_limit(120s)
  tab = open_inn()
  for key in ["enter", "space", "tab", "right", "q", "x", "ctrl+z", "ctrl+shift+z"] {
    store_case(tab, inn())
    tab.press("d")
    expect rooms_marked(tab, :disturbed) == "101 102 111 212"
    tab.hover(tile(202))
    tab.pointer_down()
    tab.hover(tile(204))
    tab.press(key)
    tab.pointer_up()
    expect rooms_marked(tab, :disturbed) == "101 102 111 202 204 212"
  }
}

test "a stroke stays on its own night if the night changes under it" {
  tab = open_inn()
  tab.hover(tile(202))
  tab.pointer_down()
  tab.press(",")
  tab.hover(tile(204))
  tab.pointer_up()
  expect tab.is_visible("Sun, Feb 28: 5 disturbed") and tab.is_visible("Sat, Feb 27: 1 disturbed")
}

test "the help gives the model's figures" {
  tab = open_inn()
  tab.click("How it works")
  expect tab.has_text(css("dialog"), "losing 8 dB at a floor, 7 at a wall, 5 at a door")
  tab.click("Close")
  expect tab.count(css("dialog")) == 0
}
