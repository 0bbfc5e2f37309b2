import test_tabs { css }
import ./fixtures { february_2027, room }
import ./hotels { annex }
import ./readings { loud_rooms }
import ./steps { open_case, open_inn, pick_row, tile }

with test_tabs

test "each unexplained complaint and false alarm is listed, with its reason" {
  tab = open_inn()
  expect tab.texts(css(".unexplained :is(.date, .stay, small)")) == [
    "Sun, Feb 28",
    "212",
    "Out of earshot",
    "Sat, Feb 27",
    "101",
    "Pump was off, and Bar was out of earshot",
  ]
  expect tab.texts(css(".false-alarms :is(.date, .stay)")) == ["Sun, Feb 28", "103"]
  expect tab.texts(css(".room:has(.flag) span")) == ["212", "?", "103", "!"]
  pick_row(tab, "Bar")
  expect tab.texts(css(".unexplained .stay")) == ["101", "102", "212", "101"]
  expect tab.count(css(".false-alarms")) == 0
}

test "a loose end leads to its room and its night" {
  tab = open_inn()
  tab.click("Show 101 on Sat, Feb 27")
  expect tab.is_focused("Room 101: disturbed, unexplained")
  tab.click("Erase")
  tab.click(tile(101))
  tab.click("Show 212 on Sun, Feb 28")
  tab.click(tile(212))
  expect tab.is_visible("Every complaint is explained.")
}

test "the page suggests where a missing source would be, and saves nothing unasked" {
  tab = open_inn()
  tab.click("Pump active on Sat, Feb 27")
  tab.click("Where else could it come from?")
  expect tab.value("Name") == "Unknown source" and loud_rooms(tab) == "212"
  tab.click("Cancel")
  expect tab.count(css(".source")) == 3
}

test "the search for another source leaves out what the fitted loudness explains" {
  var book = annex()
  book.paint(february_2027(28), [room(312)], :disturbed)
  tab = open_case(book)
  pick_row(tab, "Pump")
  tab.click("Where else could it come from?")
  expect loud_rooms(tab) == "312"
}
