import test_tabs { css }
import ./readings { rooms_marked }
import ./steps { open_inn, tile }

with test_tabs

test "a night can be painted with the keyboard alone" {
  tab = open_inn()
  tab.focus(tile(202))
  for key in [".", ".", "q", "up", "left", "right", "down", "enter", "down", "enter"] {
    tab.press(key)
  }

  expect rooms_marked(tab, :quiet) == "104 203"
  expect tab.is_visible("Mon, Mar 1: 0 disturbed")
  expect tab.texts(css(`.room[tabindex="0"] .tag`)) == ["104"]
  tab.press("ctrl+z")
  expect rooms_marked(tab, :quiet) == "203"
}
