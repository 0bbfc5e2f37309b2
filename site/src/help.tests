import test_tabs { css }
import ./steps { open_inn }

with test_tabs

test "the help gives the model's figures" {
  tab = open_inn()
  tab.click("How it works")
  expect tab.has_text(css("dialog"), "losing 8 dB at a floor, 7 at a wall, 5 at a door")
  tab.click("Close")
  expect tab.count(css("dialog")) == 0
}

test "the help says what to paint before a press" {
  tab = open_inn()
  tab.click("How it works")
  expect tab.has_text(css("dialog"), "its empty rooms, and press “Rest slept well”")
}

test "the help gives the range that's tried, the margin for a pair and the rule for light sleepers" {
  tab = open_inn()
  tab.click("How it works")
  for words in [
    "from 10 under the source's setting to 20 over, within 30 to 90 dB",
    "at least 10 points better than the best single source",
    "the louder of its setting and its fitted loudness",
  ] {
    expect tab.has_text(css("dialog"), words)
  }
}
