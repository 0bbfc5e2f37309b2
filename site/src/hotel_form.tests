// Starting a hotel, and changing its name and size.
import test_tabs { BrowserTab, css, open_tab }
import ./building { Spot }
import ./readings { rooms_marked, saved_case }
import ./source { Kind, Source }
import ./steps { choose, open_case, open_inn, store_case, tile }

with test_tabs

test "a new hotel leads the way from nothing to a verdict" {
  tab = open_tab("/")
  tab.click("Start your own")
  tab.type("Guest floors", "2")
  tab.type("Rooms on each side", "3")
  tab.click("Start")
  expect tab.count(css(".room")) == 12 and tab.is_visible("No complaints yet")
  tab.click(tile(103))
  expect tab.is_visible("Mon, Mar 1: 1 disturbed") and tab.is_visible("No suspects yet")
  tab.click("Add the first source")
  tab.click("Save source")
  expect tab.texts(css(".sum")) == ["1 explained + 0 unexplained = 1 complaint"]
  expect tab.has_text(css(".doubt"), "No room is confirmed quiet yet")
}

test "resizing refuses a wrong number, and warns of the marks that it erases" {
  tab = open_inn()
  choose(tab, "Name and size…")
  tab.type("Guest floors", "0")
  tab.click("Save")
  expect tab.count(css(".room")) == 24
  tab.type("Guest floors", "1")
  expect tab.is_visible("This erases 3 marks from rooms that would be gone.")
  tab.click("Save")
  expect tab.texts(css(".sum")) == ["3 explained + 1 unexplained = 4 complaints"]
  tab.click("Undo")
  expect rooms_marked(tab, :disturbed) == "101 102 111 212"
}

test "resizing names the sources that it would move, even if it erases no mark" {
  tab = open_inn()
  choose(tab, "Name and size…")
  tab.type("Rooms on each side", "3")
  expect tab.texts(css("dialog .alert")) == [
    "This erases 5 marks from rooms that would be gone.",
    "This moves Bar and Fan. Growing the hotel again won't put them back.",
  ]

  tab.type("Rooms on each side", "6")
  tab.type("Guest floors", "1")
  expect tab.texts(css("dialog .alert")) == ["This erases 3 marks from rooms that would be gone."]
  tab.click("Cancel")
  tab.click("Clear night")
  choose(tab, "Name and size…")
  tab.type("Rooms on each side", "5")
  expect tab.texts(css("dialog .alert"))
    == ["This moves Bar. Growing the hotel again won't put it back."]
}

// Where the page says that each source is: its level's name, or "Every level", and its bay.
fn places(book: Casebook) -> List<(Text, Int)> {
  book.sources.map(source => (source.whereabouts(book.building), source.spot.bay))
}

test "for every new size, the dialog names just the sources that end up somewhere else" {
  set_time_limit(120s)
  var book = Casebook("The Inn", Building { floors: 2, bays: 2 })
  for kind in [Kind.fan, :elevator, :pipe] {
    for level in -1..=3 {
      for bay in 1..=2 {
        (name, spot) = ("({kind.name} {level} {bay})", Spot { level, bay, row: :corridor })
        book.put_source(Source { id: book.unused_id(), name, kind, spot, loudness: 40 })
      }
    }
  }

  tab = open_case(book)
  for floors in 1..=3 {
    for bays in 1..=3 {
      store_case(tab, book)
      choose(tab, "Name and size…")
      tab.type("Guest floors", "{floors}")
      tab.type("Rooms on each side", "{bays}")
      warning = tab.texts(css("dialog"))[0]
      tab.click("Save")
      after = places(saved_case(tab))
      for at, before in places(book) {
        expect warning.contains(book.sources[at].name) == (after[at] != before)
      }
    }
  }
}

test "a form for the name and size doesn't shrink a hotel that another tab has enlarged" {
  desk = open_inn()
  choose(desk, "Name and size…")
  office = open_tab("/")
  choose(office, "Name and size…")
  office.type(each("Guest floors", "Rooms on each side"), "8")
  office.click("Save")
  rooms = office.count(css(".room"))
  desk.type("Hotel's name", "The Lodge")
  desk.click("Save")
  expect desk.has_text(css(".stage h2"), "The Lodge")
  expect rooms > 24 and desk.count(css(".room")) == rooms
}

test "a draft that's left outside by a resize isn't saved there, but moves in with the walls" {
  tab = open_inn()
  tab.click("Change Bar")
  choose(tab, "Name and size…")
  tab.type("Rooms on each side", "2")
  tab.click("Save")
  expect tab.value("In line with") == "2"
  tab.type("Name", "Terrace")
  tab.click("Save source")
  expect tab.name_of(css(".storey:nth-child(4) .cell:nth-child(6) .marker")) == "Terrace, Ground"
}

test "a draft stays on the roof, or indoors, when the hotel's height changes" {
  (level, floors, expected) = each(("3", "5", "Roof · 48 dB"), ("2", "1", "Floor 1 · 48 dB"))
  tab = open_inn()
  tab.click("Add a source")
  tab.type("Level", level)
  choose(tab, "Name and size…")
  tab.type("Guest floors", floors)
  tab.click("Save")
  tab.click("Save source")
  expect tab.texts(css(".source small")).last() == expected
}

fn signs_of_the_example(tab: BrowserTab) -> List<Bool> {
  [
    tab.is_visible("An example: guests on three floors report a hum."),
    tab.is_visible("Start your own"),
  ]
}

test "the example is still an example after a resize, but not under another name" {
  tab = open_tab("/")
  choose(tab, "Name and size…")
  tab.type("Guest floors", "6")
  tab.click("Save")
  expect tab.count(css(".room")) == 120 and signs_of_the_example(tab) == [true, true]
  choose(tab, "Name and size…")
  tab.type("Hotel's name", "  ")
  tab.click("Save")
  expect tab.has_text(css(".stage h2"), "My hotel") and signs_of_the_example(tab) == [false, false]
  tab.click("Undo")
  expect tab.has_text(css(".stage h2"), "The Halcyon") and signs_of_the_example(tab) == [true, true]
}
