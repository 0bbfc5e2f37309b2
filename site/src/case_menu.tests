import json
import test_tabs { BrowserTab, css, open_tab, role, wait }
import ./building { Building, Spot }
import ./casebook { Casebook }
import ./hotels { inn }
import ./readings { rooms_marked, saved_case, saved_text }
import ./source { Kind, Source }
import ./steps { choose, offer_file, open_case, open_file, open_inn, open_saved, store_case, tile }

with test_tabs

test "a new hotel leads the way from nothing to a verdict" {
  tab = open_tab("/")
  tab.click("Start your own")
  tab.type("Guest floors", "2")
  tab.type("Rooms on each side", "3")
  tab.click("Start")
  expect tab.count(css(".room")) == 12 and tab.is_visible("No complaints yet")
  tab.click(tile(103))
  expect tab.is_visible("Mon, Mar 1: 1 disturbed") and tab.is_visible("No suspects yet")
  tab.click("Add the first source")
  tab.click("Save source")
  expect tab.texts(css(".sum")) == ["1 explained + 0 unexplained = 1 complaint"]
  expect tab.has_text(css(".doubt"), "No room is confirmed quiet yet")
}

test "resizing refuses a wrong number, and warns of the marks that it erases" {
  tab = open_inn()
  choose(tab, "Name and size…")
  tab.type("Guest floors", "0")
  tab.click("Save")
  expect tab.count(css(".room")) == 24
  tab.type("Guest floors", "1")
  expect tab.is_visible("This erases 3 marks from rooms that would be gone.")
  tab.click("Save")
  expect tab.texts(css(".sum")) == ["3 explained + 1 unexplained = 4 complaints"]
  tab.click("Undo")
  expect rooms_marked(tab, :disturbed) == "101 102 111 212"
}

test "a form for the name and size doesn't shrink a hotel that another tab has enlarged" {
  desk = open_inn()
  choose(desk, "Name and size…")
  office = open_tab("/")
  choose(office, "Name and size…")
  office.type(each("Guest floors", "Rooms on each side"), "8")
  office.click("Save")
  rooms = office.count(css(".room"))
  desk.type("Hotel's name", "The Lodge")
  desk.click("Save")
  expect desk.has_text(css(".stage h2"), "The Lodge")
  expect rooms > 24 and desk.count(css(".room")) == rooms
}

test "a draft that's left outside by a resize isn't saved there, but moves in with the walls" {
  tab = open_inn()
  tab.click("Change Bar")
  choose(tab, "Name and size…")
  tab.type("Rooms on each side", "2")
  tab.click("Save")
  expect tab.value("In line with") == "2"
  tab.type("Name", "Terrace")
  tab.click("Save source")
  expect tab.name_of(css(".storey:nth-child(4) .cell:nth-child(6) .marker")) == "Terrace, Ground"
}

test "a draft stays on the roof, or indoors, when the hotel's height changes" {
  (level, floors, expected) = each(("3", "5", "Roof · 48 dB"), ("2", "1", "Floor 1 · 48 dB"))
  tab = open_inn()
  tab.click("Add a source")
  tab.type("Level", level)
  choose(tab, "Name and size…")
  tab.type("Guest floors", floors)
  tab.click("Save")
  tab.click("Save source")
  expect tab.texts(css(".source small")).last() == expected
}

test "a case goes through a file to another browser, and a wrong file changes nothing" {
  desk = open_inn()
  desk.click("Save a file")
  home = open_tab("/", browser: "home")
  offer_file(home, `{"soup": 1}`)
  expect home.is_visible("That file isn't a case from this page, so nothing was changed.")
  open_file(home, desk.downloads()[0].body)
  expect home.texts(css(".sum")) == ["3 explained + 2 unexplained = 5 complaints"]
}

test "sources can be added to a case file that has used up its ids" {
  text = json.encode(inn()).replace(`"highest_id":3`, `"highest_id":9223372036854775807`)
  expect text != json.encode(inn())
  tab = open_tab("/")
  open_file(tab, text)
  for kind in ["boiler", "laundry"] {
    tab.click("Add a source")
    tab.type("Kind", kind)
    tab.click("Save source")
  }

  tab.reload()
  expect tab.texts(css(".source strong")) == ["Pump", "Bar", "Fan", "Boiler", "Laundry"]
}

test "the example replaces a case only if that's confirmed" {
  tab = open_inn()
  choose(tab, "Open the example")
  tab.click("Cancel")
  expect tab.count(css(".room")) == 24
  choose(tab, "Open the example")
  tab.click("Replace")
  expect tab.texts(css(".verdict h2")) == ["Hot water pump + Lobby bar"]
}

test "before a case is replaced, the page says that only a file is sure to keep it" {
  tab = open_inn()
  choose(tab, "Open the example")
  expect tab.has_text(css("dialog"), "To keep The Inn, save it to a file first.")
  tab.click("Replace")
  open_tab("/").click(tile(502))
  expect tab.is_disabled("Undo")
}

test "the page says so if what was saved can't be read" {
  tab = open_saved("damaged")
  expect tab.has_text(css(".alert"), "couldn't be read")
}

test "a file or a saved case with twins opens, and only the later twin is renamed" {
  text = json.encode(inn())
    .replace(`"Pump"`, `"Elevator"`)
    .replace(`"Bar"`, `"Elevator"`)
    .replace(`"Fan"`, `"Elevator 2"`)
  is_file = each(true, false)
  tab = if is_file { open_tab("/") } else { open_saved(text) }
  if is_file { open_file(tab, text) }
  expect tab.texts(css(".source strong")) == ["Elevator", "Elevator 3", "Elevator 2"]
  tab.click("Save a file")
  expect tab.downloads()[0].body.utf8()
    == json.encode(inn())
      .replace(`"Pump"`, `"Elevator"`)
      .replace(`"Bar"`, `"Elevator 3"`)
      .replace(`"Fan"`, `"Elevator 2"`)
}

test "resizing names the sources that it would move, even if it erases no mark" {
  tab = open_inn()
  choose(tab, "Name and size…")
  tab.type("Rooms on each side", "3")
  expect tab.texts(css("dialog .alert")) == [
    "This erases 5 marks from rooms that would be gone.",
    "This moves Bar and Fan. Growing the hotel again won't put them back.",
  ]

  tab.type("Rooms on each side", "6")
  tab.type("Guest floors", "1")
  expect tab.texts(css("dialog .alert")) == ["This erases 3 marks from rooms that would be gone."]
  tab.click("Cancel")
  tab.click("Clear night")
  choose(tab, "Name and size…")
  tab.type("Rooms on each side", "5")
  expect tab.texts(css("dialog .alert"))
    == ["This moves Bar. Growing the hotel again won't put it back."]
}

// Where the page says that each source is: its level's name, or "Every level", and its bay.
fn places(book: Casebook) -> List<(Text, Int)> {
  book.sources.map(source => (source.whereabouts(book.building), source.spot.bay))
}

test "for every new size, the dialog names just the sources that end up somewhere else" {
  set_time_limit(120s)
  var book = Casebook("The Inn", Building { floors: 2, bays: 2 })
  for kind in [Kind.fan, :elevator, :pipe] {
    for level in -1..=3 {
      for bay in 1..=2 {
        (name, spot) = ("({kind.name} {level} {bay})", Spot { level, bay, row: :corridor })
        book.put_source(Source { id: book.unused_id(), name, kind, spot, loudness: 40 })
      }
    }
  }

  tab = open_case(book)
  for floors in 1..=3 {
    for bays in 1..=3 {
      store_case(tab, book)
      choose(tab, "Name and size…")
      tab.type("Guest floors", "{floors}")
      tab.type("Rooms on each side", "{bays}")
      warning = tab.texts(css("dialog"))[0]
      tab.click("Save")
      after = places(saved_case(tab))
      for at, before in places(book) {
        expect warning.contains(book.sources[at].name) == (after[at] != before)
      }
    }
  }
}

// What "Save the unreadable case" downloads.
fn rescued(tab: BrowserTab) -> List<Text> {
  wait(2s)  // Chromium drops all but ten downloads in a second.
  before = tab.downloads().size
  choose(tab, "Save the unreadable case")
  tab.downloads()[before..].map(file => file.body.utf8() else panic("not text"))
}

test "an unreadable case can be downloaded at once, and after painting and a reload" {
  tab = open_saved("not a case")
  expect rescued(tab) == ["not a case"]
  expect tab.has_text(css(".page > .alert"), "choose “Save the unreadable case” in the Hotel menu")
  tab.click(tile(502))
  expect rescued(tab) == ["not a case"]
  tab.reload()
  expect rescued(tab) == ["not a case"]
}

test "the menu offers no unreadable case in a browser that has never had one" {
  tab = if each(true, false) { open_inn() } else { open_tab("/") }
  tab.click(tile(202))
  tab.click(role(:button, "Hotel"))
  expect tab.texts(css("[role=menuitem]")) == ["Name and size…", "New hotel…", "Open the example"]
}

test "every unreadable case stays in reach, letter for letter, whatever saves over it" {
  set_time_limit(120s)
  whole = json.encode(inn())
  damaged: List<Text> = [
    whole[..200],
    "",
    "\u{feff} Hôtel 🛎\r\n\u{0}\n",
    whole.replace(`"floors":2`, `"floors":1`),
  ]
  tab = open_inn()
  office = open_tab("/")
  for at, text in damaged {
    tab.store(:local, "casebook", text)
    expected = damaged[..=at].sorted()
    expect rescued(tab).sorted() == expected
    tab.set_storage_full(true)
    tab.click(tile(202 + 2 * at))
    expect rescued(tab).sorted() == expected
    tab.set_storage_full(false)

    // The office goes last, since it leaves the first tab with changes that it couldn't save.
    match at {
      0 => tab.click(tile(201))
      1 => tab.click("Undo")
      2 => {
        choose(tab, "New hotel…")
        tab.click("Start")
      }
      else => office.click(tile(203))
    }

    expect saved_text(tab) != text
    expect rescued(tab).sorted() == expected
  }

  // The same damage again is still one case.
  tab.store(:local, "casebook", damaged[0])
  tab.reload()
  expect rescued(tab).sorted() == damaged.sorted()
}

const is_example = "The case that was saved here couldn't be read, so this is the example."

const was_open =
  "The case that was saved here can't be read, so this is the hotel that was already open."

fn warning(tab: BrowserTab) -> Text { tab.texts(css(".page > .warning")).join("") }

test "a hotel that stays open when the saved case goes bad isn't called the example" {
  tab = open_inn()
  tab.store(:local, "casebook", `{`)
  expect tab.has_text(css(".stage h2"), "The Inn")
  expect warning(tab).starts_with(was_open) and not warning(tab).contains("example")
  expect rescued(tab) == [`{`]
  tab.reload()
  expect tab.has_text(css(".stage h2"), "The Halcyon") and warning(tab).starts_with(is_example)
}

type Happening = damage | save_inn | erase_storage | reload | fill_storage | start_own | paint

test "whatever has happened, the warning calls just the untouched example the example" {
  set_time_limit(120s)
  tab = open_tab("/")
  example = tab.texts(css(".sum"))
  history: List<List<Happening>> = [
    [:damage],
    [:damage, :damage],
    [:paint, :damage],
    [:reload],
    [:save_inn, :damage, :damage],
    [:reload, :start_own, :damage],
    [:save_inn, :erase_storage, :damage],
    [:fill_storage, :start_own, :damage],
  ]

  var damages = 0
  for happenings in history {
    for happening in happenings {
      match happening {
        :damage => {
          damages += 1
          tab.store(:local, "casebook", "damage {damages}")
        }
        :save_inn => store_case(tab, inn())
        :erase_storage => tab.store(:local, "casebook", none)
        :reload => tab.reload()
        :fill_storage => tab.set_storage_full(true)
        :start_own => for button in ["Start your own", "Start"] { tab.click(button) }
        :paint => tab.click(tile(502))
      }
    }

    shown = tab.texts(css(".sum"))
    expect warning(tab).starts_with(if shown == example { is_example } else { was_open })
  }
}
