import test_tabs { BrowserTab, css, open_tab, wait }
import ./readings { loud_rooms }
import ./steps { open_inn, pick_row, tile }

with test_tabs

test "each unexplained complaint and false alarm is listed, with its reason" {
  tab = open_inn()
  expect tab.texts(css(".unexplained :is(.date, .stay, small)")) == [
    "Sun, Feb 28",
    "212",
    "Out of earshot",
    "Sat, Feb 27",
    "101",
    "Pump was off, and Bar was out of earshot",
  ]
  expect tab.texts(css(".false-alarms :is(.date, .stay)")) == ["Sun, Feb 28", "103"]
  expect tab.texts(css(".room:has(.flag) span")) == ["212", "?", "103", "!"]
  pick_row(tab, "Bar")
  expect tab.texts(css(".unexplained .stay")) == ["101", "102", "212", "101"]
  expect tab.count(css(".false-alarms")) == 0
}

test "a loose end leads to its room and its night" {
  tab = open_inn()
  tab.click("Show 101 on Sat, Feb 27")
  expect tab.is_focused("Room 101: disturbed, unexplained")
  tab.click("Erase")
  tab.click(tile(101))
  tab.click("Show 212 on Sun, Feb 28")
  tab.click(tile(212))
  expect tab.is_visible("Every complaint is explained.")
}

test "the page suggests where a missing source would be, and saves nothing unasked" {
  tab = open_inn()
  tab.click("Pump active on Sat, Feb 27")
  tab.click("Where else could it come from?")
  expect tab.value("Name") == "Unknown source" and loud_rooms(tab) == "212"
  tab.click("Cancel")
  expect tab.count(css(".source")) == 3
}

test "Enter or Space after a loose end's button leaves its complaint in view, as it was" {
  tab = open_tab("/")
  tab.click("Quiet")
  tab.press(",")
  if each(true, false) {
    tab.press_in("Show 218 on Sun, Feb 28", "enter")
    tab.press("enter")
  } else {
    tab.click("Show 218 on Sun, Feb 28")
    wait(5s)
    tab.press("space")
  }

  expect tab.has_text(css(".stage h2"), "Sun, Feb 28")
  box = tab.bounding_box("Room 218: disturbed, unexplained")
  expect 0.0 <= box.y and box.y + box.height <= 800.0
  expect tab.texts(css(".sum")) == ["33 explained + 1 unexplained = 34 complaints"]
  tab.press("enter")
  expect tab.is_visible("Room 218: quiet")
}

test "after a loose end's button, only a key that's meant for the room paints it" {
  set_time_limit(120s)
  tab = open_inn()
  tab.click("Erase")
  runs: List<(Text, Bool)> = [
    ("", false),
    ("enter", false),
    ("space", false),
    ("space space space", false),
    ("shift+space", false),
    ("held-enter", false),
    ("held-space", false),
    ("enter enter", true),
    ("space enter", true),
    ("x space", true),
    ("right left enter", true),
  ]

  for (button, number) in [("Show 101 on Sat, Feb 27", 101), ("Show 103 on Sun, Feb 28", 103)] {
    for (keys, paints) in runs {
      tab.focus(button)
      for key in [if number == 101 { "held-enter" } else { "space" }] + keys.words().list() {
        press_or_hold(tab, key)
      }

      expect (tab.attribute(tile(number), "data-mark") is none) == paints
      expect tab.is_enabled("Undo") == paints
      if paints { tab.press("ctrl+z") }
    }
  }
}

fn press_or_hold(tab: BrowserTab, key: Str) {
  held = key.strip_prefix("held-") else return tab.press(key)
  tab.key_down(held)
  for _ in 0..2 { tab.key_repeat(held) }
  tab.key_up(held)
}
