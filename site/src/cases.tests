// Saving a case to a file, and replacing it with a file's or the example.
import test_tabs { css, open_tab }
import ./hotels { inn }
import ./steps { choose, offer_file, open_file, open_inn, open_saved, tile }

with test_tabs

test "a case goes through a file to another browser, and a wrong file changes nothing" {
  desk = open_inn()
  desk.click("Save a file")
  home = open_tab("/", browser: "home")
  offer_file(home, `{"soup": 1}`)
  expect home.is_visible("That file isn't a case from this page, so nothing was changed.")
  open_file(home, desk.downloads()[0].body)
  expect home.texts(css(".sum")) == ["3 explained + 2 unexplained = 5 complaints"]
}

test "sources can be added to a case file that has used up its ids" {
  text = json.encode(inn()).replace(`"highest_id":3`, `"highest_id":9223372036854775807`)
  expect text != json.encode(inn())
  tab = open_tab("/")
  open_file(tab, text)
  for kind in ["boiler", "laundry"] {
    tab.click("Add a source")
    tab.type("Kind", kind)
    tab.click("Save source")
  }

  tab.reload()
  expect tab.texts(css(".source strong")) == ["Pump", "Bar", "Fan", "Boiler", "Laundry"]
}

test "a file or a saved case with twins opens, and only the later twin is renamed" {
  text = json.encode(inn())
    .replace(`"Pump"`, `"Elevator"`)
    .replace(`"Bar"`, `"Elevator"`)
    .replace(`"Fan"`, `"Elevator 2"`)
  is_file = each(true, false)
  tab = if is_file { open_tab("/") } else { open_saved(text) }
  if is_file { open_file(tab, text) }
  expect tab.texts(css(".source strong")) == ["Elevator", "Elevator 3", "Elevator 2"]
  tab.click("Save a file")
  expect tab.downloads()[0].body.utf8()
    == json.encode(inn())
      .replace(`"Pump"`, `"Elevator"`)
      .replace(`"Bar"`, `"Elevator 3"`)
      .replace(`"Fan"`, `"Elevator 2"`)
}

test "the example replaces a case only if that's confirmed" {
  tab = open_inn()
  choose(tab, "Open the example")
  tab.click("Cancel")
  expect tab.count(css(".room")) == 24
  choose(tab, "Open the example")
  tab.click("Replace")
  expect tab.texts(css(".verdict h2")) == ["Hot water pump + Lobby bar"]
}

test "before a case is replaced, the page says that only a file is sure to keep it" {
  tab = open_inn()
  choose(tab, "Open the example")
  expect tab.has_text(css("dialog"), "To keep The Inn, save it to a file first.")
  tab.click("Replace")
  open_tab("/").click(tile(502))
  expect tab.is_disabled("Undo")
}
