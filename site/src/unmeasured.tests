// What the page makes of sources whose loudness it has to work out.
import test_tabs { css, open_tab }
import ./fixtures { february_2027, room }
import ./hotels { annex }
import ./readings { loud_rooms, ranking_fits, unmeasured_sources, verdict }
import ./steps { open_case, open_file, open_inn, pick_row, tile }

with test_tabs

// The Annex, as the page saved it before a source could be unmeasured.
const old_file = `{"hotel":"The Annex","is_example":false,"building":{"floors":3,"bays":6},"sources":[{"id":1,"name":"Pump","kind":"pump","spot":{"level":-1,"bay":1,"row":"corridor"},"loudness":48,"nights_off":[]},{"id":2,"name":"Ice machine","kind":"ice_machine","spot":{"level":1,"bay":3,"row":"corridor"},"loudness":40,"nights_off":[]}],"marks":[[{"night":"2027-02-28","room":{"floor":1,"bay":1,"is_front":true}},"disturbed"],[{"night":"2027-02-28","room":{"floor":1,"bay":2,"is_front":true}},"disturbed"],[{"night":"2027-02-28","room":{"floor":1,"bay":3,"is_front":true}},"disturbed"],[{"night":"2027-02-28","room":{"floor":2,"bay":1,"is_front":true}},"disturbed"],[{"night":"2027-02-28","room":{"floor":1,"bay":5,"is_front":true}},"quiet"],[{"night":"2027-02-28","room":{"floor":2,"bay":3,"is_front":true}},"quiet"],[{"night":"2027-02-28","room":{"floor":3,"bay":1,"is_front":true}},"quiet"]],"highest_id":2}`

test "an older file is measured until all its sources are treated as unmeasured, in one step" {
  tab = open_tab("/")
  open_file(tab, old_file)
  measured: List<Text> = [
    "Best explanation",
    "Pump + Ice machine",
    "75% fit",
    "3 explained + 1 unexplained = 4 complaints",
  ]
  expect verdict(tab) == measured

  tab.click("Treat all as unmeasured")
  expect not tab.is_visible("Treat all as unmeasured")
  expect ranking_fits(tab) == ["Pump at 59 dB 100%", "Ice machine at 51 dB 66%"]
  expect verdict(tab) == [
    "Best explanation",
    "Pump",
    "100% fit",
    "4 explained + 0 unexplained = 4 complaints",
    "Pump fits best at 59 dB, 11 dB over its setting.",
  ]
  tab.click("All pairs")
  expect ranking_fits(tab) == ["Pump + Ice machine at 59 and 40 dB 100%"]
  expect tab.texts(css(".source small")) == ["Basement · 48 dB", "Floor 1 · 40 dB"]
  expect unmeasured_sources(tab) == ["Pump", "Ice machine"]

  tab.click("Undo")
  expect verdict(tab) == measured and tab.is_visible("Treat all as unmeasured")
}

test "the drawing, the readout and the loose ends go by the fitted loudnesses on show" {
  tab = open_case(annex())
  expect loud_rooms(tab) == "101 102 103 104 105 106 201 202"
  tab.hover(tile(201))
  expect tab.has_text(css(".readout"), "201 gets 30 dB")
  expect tab.is_visible("Every complaint is explained.")
  pick_row(tab, "Ice machine")
  expect tab.texts(css(".false-alarms .stay")) == ["109", "205"]
  expect tab.is_visible("Room 205: quiet, but should have heard it")
}

test "a source can fit best under its setting, or at it" {
  tab = open_case(annex(pump_setting: 69))
  expect verdict(tab)[..3] == ["Best explanation", "Pump", "100% fit"]
  expect tab.texts(css(".verdict .fitted")) == ["Pump fits best at 66 dB, 3 dB under its setting."]
  tab.click("All pairs")
  pick_row(tab, "Pump + Ice machine")

  // Together they have to be 6 dB softer to spare 205, and the first source takes all of that.
  expect tab.texts(css(".verdict .fitted")) == [
    "Pump fits best at 63 dB, 6 dB under its setting.",
    "Ice machine fits best at 40 dB, which is its setting.",
  ]
}

test "a pair that gains only 9 points is passed over, and the verdict says why" {
  set_time_limit(120s)
  tab = open_case(annex(pump_setting: 38))
  expect ranking_fits(tab) == ["Ice machine at 51 dB 66%", "Pump at 55 dB 50%"]
  expect verdict(tab)[..2] == ["Best explanation", "Ice machine"]
  pick_row(tab, "Pump")
  expect tab.count(css(".doubt")) == 0
  tab.click("All pairs")
  expect ranking_fits(tab) == ["Pump + Ice machine at 45 and 42 dB 75%"]
  pick_row(tab, "Pump + Ice machine")
  expect tab.texts(css(".doubt")) == [
    "This fits better than the best explanation, but was passed over. A pair with an unmeasured source has to fit at least 10 points better than the best single source, and Ice machine fits 66%.",
  ]

  for control in ["Change Ice machine", "Not measured", "Save source"] { tab.click(control) }
  expect tab.is_visible("Treat all as unmeasured")
  expect ranking_fits(tab)
    == ["Pump + Ice machine with Pump at 48 dB 75%", "Ice machine 50%", "Pump at 55 dB 50%"]
  expect verdict(tab) == [
    "Best explanation",
    "Pump + Ice machine",
    "75% fit",
    "3 explained + 1 unexplained = 4 complaints",
    "Pump fits best at 48 dB, 10 dB over its setting.",
  ]
}

test "a pair that gains just 10 points is the best explanation" {
  var book = annex()
  book.paint(february_2027(27), [101, 102, 103, 104, 201].map(room), :disturbed)
  book.paint(february_2027(26), [room(105)], :disturbed)
  book.set_active(1, february_2027(26), false)
  tab = open_case(book)
  expect ranking_fits(tab)[..2] == ["Pump + Ice machine at 59 and 40 dB 100%", "Pump at 59 dB 90%"]
  expect verdict(tab)[..2] == ["Best explanation", "Pump + Ice machine"]
  pick_row(tab, "Pump")
  expect tab.texts(css(".sum")) == ["9 explained + 1 unexplained = 10 complaints"]
}

test "of two sources that fit alike, the one nearer its setting ranks first" {
  var book = annex(pump_setting: 47)
  book.paint(february_2027(28), [109, 205, 301].map(room), :empty)
  expect ranking_fits(open_case(book)) == ["Ice machine at 51 dB 100%", "Pump at 59 dB 100%"]
}

test "the Inn is ranked afresh when nothing in it is measured" {
  tab = open_inn()
  tab.click("Treat all as unmeasured")
  expect ranking_fits(tab) == [
    "Pump + Bar at 38 and 56 dB 66%",
    "Pump at 38 dB 40%",
    "Bar at 56 dB 33%",
    "Fan at 34 dB 0%",
  ]
  expect tab.texts(css(".sum")) == ["4 explained + 1 unexplained = 5 complaints"]
  expect tab.texts(css(".unexplained :is(.date, .stay)")) == ["Sat, Feb 27", "101"]
  expect tab.texts(css(".false-alarms .stay")) == ["107"]
}
