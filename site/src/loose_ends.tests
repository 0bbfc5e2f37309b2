import test_tabs { css }
import ./fixtures { february_2027, room }
import ./hotels { annex, blank }
import ./readings { held_back, loud_rooms, ranking_fits, saved_case }
import ./steps { open_case, open_inn, pick_row, tile }

with test_tabs

test "each unexplained complaint and false alarm is listed, with its reason" {
  tab = open_inn()
  expect tab.texts(css(".unexplained :is(.date, .stay, small)")) == [
    "Sun, Feb 28",
    "212",
    "Out of earshot",
    "Sat, Feb 27",
    "101",
    "Pump was off, and Bar was out of earshot",
  ]
  expect tab.texts(css(".false-alarms :is(.date, .stay)")) == ["Sun, Feb 28", "103"]
  expect tab.texts(css(".room:has(.flag) span")) == ["212", "?", "103", "!"]
  pick_row(tab, "Bar")
  expect tab.texts(css(".unexplained .stay")) == ["101", "102", "212", "101"]
  expect tab.count(css(".false-alarms")) == 0
}

test "a loose end leads to its room and its night" {
  tab = open_inn()
  tab.click("Show 101 on Sat, Feb 27")
  expect tab.is_focused("Room 101: disturbed, unexplained")
  tab.click("Erase")
  tab.click(tile(101))
  tab.click("Show 212 on Sun, Feb 28")
  tab.click(tile(212))
  expect tab.is_visible("Every complaint is explained.")
}

test "the page suggests where a missing source would be, and saves nothing unasked" {
  tab = open_inn()
  tab.click("Pump active on Sat, Feb 27")
  tab.click("Where else could it come from?")
  expect tab.value("Name") == "Unknown source" and loud_rooms(tab) == "212"
  tab.click("Cancel")
  expect tab.count(css(".source")) == 3
}

test "the search for another source leaves out what the fitted loudness explains" {
  var book = annex()
  book.paint(february_2027(28), [room(312)], :disturbed)
  tab = open_case(book)
  pick_row(tab, "Pump")
  tab.click("Where else could it come from?")
  expect loud_rooms(tab) == "312"
}

test "a saved guess counts as any source does, and frees the rooms beside its complaint" {
  var book = blank(2, 6)
  book.paint(february_2027(28), [room(105)], :disturbed)
  book.paint(february_2027(28), [103, 212].map(room), :quiet)
  tab = open_case(book)
  expect tab.texts(css(".unexplained :is(.stay, small)")) == ["105", "No source is marked"]
  expect held_back(tab) == "103 105 106 107 205"
  for button in ["Where else could it come from?", "Save source"] { tab.click(button) }
  expect saved_case(tab).sources.map(it => (it.name, it.spot, Int(it.loudness), it.is_measured))
    == [("Unknown source", room(105).spot(), 30, false)]
  expect ranking_fits(tab) == ["Unknown source at 30 dB 100%"]
  expect held_back(tab) == "105"
}

test "the search tries no elevator, even for complaints that are one above another" {
  var book = blank(6, 6)
  book.paint(february_2027(28), book.building.rooms(), :quiet)
  book.paint(february_2027(28), [105, 205, 305, 405, 505, 605].map(room), :disturbed)
  tab = open_case(book)
  tab.click("Where else could it come from?")
  expect tab.texts(css(".trial"))
    == ["On its own it fits 37%: 3 explained, 3 unexplained and 2 false alarms."]
}
