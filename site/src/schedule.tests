import test_tabs { css, open_tab }

with test_tabs

test "each source is listed with its place and its loudness" {
  expect open_tab("/").texts(css(".source small")) == [
    "Every level · 38 dB",
    "Floor 4 · 48 dB",
    "Ground · 54 dB",
    "Roof · 50 dB",
    "Basement · 52 dB",
    "Floor 3 · 40 dB",
  ]
}

test "a source that's switched off explains nothing on that night, and only that night" {
  tab = open_tab("/")
  expect not tab.is_checked("Hot water pump active on Thu, Feb 25")
  expect tab.is_visible("Room 416: disturbed, explained")
  tab.click("Hot water pump active on Sun, Feb 28")
  expect tab.is_visible("Room 416: disturbed, unexplained")
  tab.click("Sat, Feb 27: 7 disturbed")
  expect tab.is_visible("Room 416: disturbed, explained")
}
