import test_tabs { css }
import ./fixtures { february_2027 }
import ./hotels { inn }
import ./readings { loud_rooms, ranking_counts }
import ./source { Source }
import ./steps { choose, open_case, open_inn, pick_row, tile }

with test_tabs

test "the ranking has each candidate's fit and counts" {
  tab = open_inn()
  singles: List<Text> = ["Pump | 33% | 2 | 3 | 1", "Bar | 20% | 1 | 4 | 0", "Fan | 0% | 0 | 5 | 0"]
  expect ranking_counts(tab) == ["Pump + Bar | 50% | 3 | 2 | 1"] + singles
  tab.click("Singles")
  expect ranking_counts(tab) == singles
  tab.click("All pairs")
  expect ranking_counts(tab) == [
    "Pump + Bar | 50% | 3 | 2 | 1",
    "Pump + Fan | 33% | 2 | 3 | 1",
    "Bar + Fan | 20% | 1 | 4 | 0",
  ]
}

test "picking a candidate shows its verdict and its sound" {
  tab = open_inn()
  expect tab.texts(css(".verdict :is(h2, p)"))
    == ["Best explanation", "Pump + Bar", "50% fit", "3 explained + 2 unexplained = 5 complaints"]
  expect loud_rooms(tab) == "101 102 103 104 111"
  pick_row(tab, "Bar")
  expect tab.texts(css(".sum")) == ["1 explained + 4 unexplained = 5 complaints"]
  expect loud_rooms(tab) == "111"
  tab.click("Back to the best")
  expect tab.texts(css(".verdict h2")) == ["Pump + Bar"]
  tab.click("Sat, Feb 27: 1 disturbed")
  expect loud_rooms(tab) == "111"
}

test "a pick doesn't pass to a source of the case that an Undo brings back" {
  tab = open_inn()
  choose(tab, "Open the example")
  tab.click("Replace")
  pick_row(tab, "Lobby bar")
  tab.click("Undo")
  expect tab.texts(css(".verdict :is(.standing, h2)")) == ["Best explanation", "Pump + Bar"]
}

test "a pick outlasts a change to its source" {
  tab = open_inn()
  pick_row(tab, "Bar")
  tab.click("Change Bar")
  tab.type("Name", "Terrace")
  tab.click(tile(109))
  tab.click("Save source")
  expect tab.texts(css(".verdict h2")) == ["Terrace"]
}

test "an empty room in earshot changes nothing, and a quiet one counts against the source" {
  tab = open_inn()
  before = ranking_counts(tab)
  tab.click("Empty")
  tab.click(tile(104))
  expect ranking_counts(tab) == before
  tab.click("Quiet")
  tab.click(tile(104))
  expect ranking_counts(tab)[0] == "Pump + Bar | 42% | 3 | 2 | 2"
  expect tab.has_text(css(".doubt"), "Even this fits poorly.")
}

test "the verdict says so when the evidence can't tell two candidates apart" {
  var book = inn()
  book.put_source(Source { ..book.sources[1], id: 4, name: "Kitchen" })
  expect open_case(book).texts(css(".doubt"))
    == ["Pump + Kitchen fits just as well. Paint more rooms to tell them apart."]
}

test "nothing is named as the explanation if every source was off" {
  var book = inn()
  for id in 1..=3 {
    for day in 27..=28 { book.set_active(id, february_2027(day), false) }
  }

  tab = open_case(book)
  expect tab.texts(css(".standing")) == ["No suspect explains anything"]
  expect ranking_counts(tab)
    == ["Pump | 0% | 0 | 5 | 0", "Bar | 0% | 0 | 5 | 0", "Fan | 0% | 0 | 5 | 0"]
  expect tab.texts(css(".unexplained .stay")) == ["101", "102", "111", "212", "101"]

  // No loudness makes up for having been off.
  tab.click("Change Pump")
  expect tab.is_disabled("No other loudness fits better")
  tab.type(css("[type=range]"), "90")
  expect tab.texts(css(".trial"))
    == ["On its own it fits 0%: 0 explained, 5 unexplained and 0 false alarms."]
}
