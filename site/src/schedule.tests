import test_tabs { css, open_tab }
import ./steps { open_inn }

with test_tabs

test "each source is listed with its place and its loudness" {
  expect open_tab("/").texts(css(".source small")) == [
    "Every level · 38 dB",
    "Floor 4 · 48 dB",
    "Ground · 54 dB",
    "Roof · 50 dB",
    "Basement · 52 dB",
    "Floor 3 · 40 dB",
  ]
}

test "a source that's switched off explains nothing on that night, and only that night" {
  set_time_limit(120s)
  tab = open_tab("/")
  expect not tab.is_checked("Hot water pump active on Thu, Feb 25")
  expect tab.is_visible("Room 416: disturbed, explained")
  tab.click("Hot water pump active on Sun, Feb 28")
  expect tab.is_visible("Room 416: disturbed, unexplained")
  tab.click("Sat, Feb 27: 7 disturbed")
  expect tab.is_visible("Room 416: disturbed, explained")
}

test "names that differ only at their ends or in their spaces don't look the same" {
  set_time_limit(120s)
  long = "SERVICE_ELEVATOR_BEHIND_THE_KITCHEN_BY_THE_LOADING_BAY_DOORS"
  tab = open_inn()
  for (old_name, name) in [("Pump", long), ("Bar", "Fan A"), ("Fan", "Fan  A")] {
    tab.click("Change {old_name}")
    tab.type("Name", name)
    tab.click("Save source")
  }

  // Its number takes this name past the field's limit, and it can still be saved.
  tab.click("Add a source")
  tab.type("Name", long)
  tab.click("Save source")
  tab.click("Change {long} 2")
  tab.click("Save source")
  expect tab.texts(css(".source strong")).last() == "{long} 2" and tab.count(css("form")) == 0

  // The long name takes more lines than a short one, so its end isn't cut off.
  boxes = tab.bounding_boxes(css(".source strong"))
  expect boxes[0].height > boxes[1].height

  // The ranking shows both spaces, so one of the fans' names is wider.
  tab.click("Singles")
  fans = tab.bounding_boxes(css(".row-link", text: "Fan A"))
  expect fans.size == 2 and fans[0].width != fans[1].width
}

test "no source's icon reaches outside its cell, where it would be clipped" {
  tab = open_inn()
  cells = tab.bounding_boxes(css(".schedule td:first-child"))
  symbols = tab.bounding_boxes(css(".source > svg"))
  expect symbols.size == 3
  for at, symbol in symbols { expect symbol.x >= cells[at].x }
}
