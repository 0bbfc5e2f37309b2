import test_tabs { BrowserTab, css, open_tab }
import ./fixtures { pump_in }
import ./hotels { annex, inn }
import ./readings { loud_rooms, ranking_fits, unmeasured_sources }
import ./source { Source }
import ./steps { choose, open_case, open_file, open_inn, pick_row, store_case, tile }

with test_tabs

test "a new source is placed by a click, heard at once, and ranked when it's saved" {
  tab = open_inn()
  tab.click("Add a source")
  tab.type("Kind", "ice_machine")
  expect tab.is_visible("Click where “Ice machine” stands.")
  tab.click(tile(212))
  expect loud_rooms(tab) == "112 210 211 212"
  tab.type(css("[type=range]"), "37")
  expect loud_rooms(tab) == "210 212"
  expect tab.texts(css(".trial"))
    == ["On its own it fits 20%: 1 explained, 4 unexplained and 0 false alarms."]
  tab.click("Save source")
  expect tab.texts(css(".source small")).last() == "Floor 2 · 37 dB"

  // It isn't measured, so it's ranked at 43 dB, which reaches 111 too.
  expect tab.texts(css(".row-link"))[..2] == ["Pump + Ice machine", "Pump + Bar"]
}

test "placing a source paints nothing, and Cancel leaves the source as it was" {
  tab = open_inn()
  tab.click("Change Pump")
  tab.click(tile(209))
  tab.type("Name", "Half typed")
  expect tab.is_disabled("Change Bar") and tab.is_disabled("Add a source")
  tab.click("Cancel")
  expect tab.is_visible("Room 209: not painted") and tab.is_disabled("Undo")
  expect loud_rooms(tab) == "101 102 103 104 111"
}

test "a source can be moved by its fields, and keeps the nights that were ticked meanwhile" {
  tab = open_inn()
  tab.click(css(".marker[data-tip=Pump]"))
  tab.type("Name", " Big pump ")
  tab.type("Level", "2")
  tab.type("In line with", "6")
  tab.type("Side", "front")
  expect loud_rooms(tab) == "111 209 211 212"
  tab.click("Pump active on Fri, Feb 26")
  tab.click("Save source")
  expect not tab.is_checked("Big pump active on Fri, Feb 26")
  expect not tab.is_checked("Big pump active on Sat, Feb 27")
}

test "removing the source that's picked goes back to the leader, and can be undone" {
  tab = open_inn()
  pick_row(tab, "Bar")
  tab.click("Change Bar")
  tab.click("Remove")
  expect tab.texts(css(".row-link")) == ["Pump", "Fan"]
  expect tab.texts(css(".verdict h2")) == ["Pump"]
  tab.click("Undo")
  expect tab.texts(css(".verdict h2")) == ["Pump + Bar"]
}

test "the form offers the loudness that fits best" {
  tab = open_inn()
  tab.click("Change Pump")
  tab.click("Try 63 dB: fits 50%, with 3 false alarms")
  expect tab.is_visible("Room 212: disturbed, explained")
  expect tab.is_disabled("No other loudness fits better")
}

test "a form that's left open doesn't overwrite a source that another tab has added" {
  desk = open_inn()
  desk.click("Change Fan")
  office = open_tab("/")
  for button in ["Change Fan", "Remove", "Add a source"] { office.click(button) }
  office.type("Kind", "boiler")
  office.click("Save source")
  desk.click("Save source")
  expect desk.texts(css(".source strong")) == ["Pump", "Bar", "Boiler"]
  expect desk.has_text(css("form .alert"), "changed or removed since you opened it")
}

test "a form doesn't touch a source of the case that an Undo brings back" {
  tab = open_inn()
  choose(tab, "Open the example")
  tab.click("Replace")
  tab.click("Change Guest elevator")
  tab.click("Undo")
  tab.click(each("Save source", "Remove"))
  expect tab.texts(css(".source strong")) == ["Pump", "Bar", "Fan"]
  expect tab.has_text(css("form .alert"), "changed or removed since you opened it")
}

test "a form doesn't overwrite a source that has taken its id since an Undo" {
  desk = open_inn()
  for button in ["Add a source", "Save source"] { desk.click(button) }
  desk.click(css(".schedule tr:last-child .source"))
  desk.click("Undo")
  office = open_tab("/")
  office.click("Add a source")
  office.type("Kind", "boiler")
  office.click("Save source")
  desk.click("Save source")
  expect desk.texts(css(".source strong")) == ["Pump", "Bar", "Fan", "Boiler"]
}

test "a form doesn't take back what another tab has saved about its source" {
  desk = open_inn()
  desk.click("Change Pump")
  office = open_tab("/")
  office.click("Change Pump")
  office.type(css("[type=range]"), "70")
  office.click("Save source")
  desk.type("Name", "Big pump")
  desk.click("Save source")
  expect desk.texts(css(".source small"))[0] == "Floor 1 · 70 dB"
}

test "a source that another tab removes never explains a complaint from its night off" {
  desk = open_inn()
  desk.click("Change Pump")
  desk.click("Sat, Feb 27: 1 disturbed")
  office = open_tab("/")
  for button in ["Change Pump", "Remove"] { office.click(button) }
  expect desk.is_visible("Room 101: disturbed, unexplained")
  desk.click("Save source")
  expect desk.is_visible("Room 101: disturbed, unexplained")
}

test "a 31st source is refused, and nothing is saved" {
  var book = inn()
  for id in 4..=30 { book.put_source(Source { ..pump_in(101, 30), id }) }
  tab = open_case(book)
  tab.click("Add a source")
  tab.click("Save source")
  expect tab.is_visible("A hotel can have up to 30 sources. Remove one first.")
  expect tab.count(css(".source")) == 30 and tab.is_disabled("Undo")
}

test "a source that's saved under another's name is numbered, and then keeps its name" {
  tab = open_inn()
  for name in ["Elevator", "Elevator 2"] {
    tab.click("Add a source")
    tab.type("Kind", "elevator")
    expect tab.texts(css("p.placing")) == ["Click where “{name}” stands."]
    tab.click("Save source")
  }

  for name in ["Elevator 2", "Elevator"] {
    tab.click("Change {name}")
    tab.click("Save source")
  }

  tab.click("Change Fan")
  tab.type("Name", " Pump ")
  tab.click("Save source")
  expect tab.texts(css(".source strong")) == ["Pump", "Bar", "Pump 2", "Elevator", "Elevator 2"]
  tab.click("Singles")
  expect tab.texts(css(".row-link")).sorted() == ["Bar", "Elevator", "Elevator 2", "Pump", "Pump 2"]
}

test "a new source isn't measured, however it's added, and a reload or a file keeps that" {
  tab = open_inn()
  tab.click(each("Add a source", "Where else could it come from?"))
  expect tab.is_checked("Not measured")
  tab.type("Name", "Hum")
  tab.click("Save source")
  tab.reload()
  expect tab.count(css(".source")) == 4 and unmeasured_sources(tab) == ["Hum"]

  tab.click("Save a file")
  home = open_tab("/", browser: "home")
  expect home.count(css(".source")) == 6 and unmeasured_sources(home).is_empty()
  open_file(home, tab.downloads()[0].body)
  expect home.count(css(".source")) == 4 and unmeasured_sources(home) == ["Hum"]
}

test "a form opens on its source's tick, and a change to that can be undone" {
  tab = open_inn()
  tab.click("Change Bar")
  expect not tab.is_checked("Not measured")
  for control in ["Not measured", "Save source", "Change Bar"] { tab.click(control) }
  expect tab.is_checked("Not measured") and tab.texts(css(".source em")) == ["Not measured"]
  for control in ["Not measured", "Save source"] { tab.click(control) }
  expect unmeasured_sources(tab).is_empty()
  tab.click("Undo")
  expect unmeasured_sources(tab) == ["Bar"]
}

test "a form doesn't take back the tick that another tab has given its source" {
  desk = open_inn()
  desk.click("Change Pump")
  office = open_tab("/")
  for control in ["Change Pump", "Not measured", "Save source"] { office.click(control) }
  desk.click(each("Save source", "Remove"))
  expect desk.has_text(css("form .alert"), "changed or removed since you opened it")
  expect unmeasured_sources(desk) == ["Pump"]
}

test "a measured loudness outlasts a change of kind and back" {
  tab = open_inn()
  tab.click("Change Pump")
  tab.type(css("[type=range]"), "54")
  for button in ["Save source", "Change Pump"] { tab.click(button) }
  for kind in ["bar", "pump"] { tab.type("Kind", kind) }
  tab.click("Save source")
  expect tab.texts(css(".source small"))[0] == "Floor 1 · 54 dB"
  expect unmeasured_sources(tab).is_empty()
  expect tab.is_visible("No room is safe for a light sleeper tonight.")
}

test "a saved source keeps its loudness under another kind, measured or not" {
  tab = open_tab("/")
  tab.click("Change Lobby bar")
  tab.type("Kind", "other")
  tab.click("Save source")
  expect tab.texts(css(`[aria-label="Change Lobby bar"] small`)) == ["Ground · 54 dB"]

  store_case(tab, annex())
  tab.click("Change Pump")
  tab.type("Kind", "fan")
  tab.click("Save source")
  expect tab.texts(css(".source small"))[0] == "Basement · 48 dB"
  expect unmeasured_sources(tab) == ["Pump", "Ice machine"]
}

test "a new source's loudness follows its kind until the slider is moved" {
  tab = open_inn()
  slider = css("[type=range]")
  tab.click("Add a source")
  expect tab.value(slider) == "48"
  tab.type("Kind", "bar")
  expect tab.value(slider) == "54"
  tab.type("Kind", "pump")
  expect tab.value(slider) == "48"
  tab.type(slider, "54")
  for kind in ["bar", "ice_machine"] { tab.type("Kind", kind) }
  expect tab.value(slider) == "54"
}

type Origin = untouched | slider | slider_and_back | suggestion | guess | saved | saved_unmeasured

// Opens a form whose loudness comes from there.
fn open_form(origin: Origin) -> BrowserTab {
  tab = open_inn()
  tab.click(if origin == :guess { "Where else could it come from?" } else { "Add a source" })
  match origin {
    :untouched | :guess => {}
    :slider => tab.type(css("[type=range]"), "50")
    :slider_and_back => for decibels in ["49", "48"] { tab.type(css("[type=range]"), decibels) }
    :suggestion => tab.click(css("form button", showing: "Try "))
    :saved | :saved_unmeasured => {
      if origin == :saved { tab.click("Not measured") }
      for button in ["Save source", "Change Pump 2"] { tab.click(button) }
    }
  }

  tab
}

test "wherever a loudness came from, only a new source's untouched one follows the kind" {
  set_time_limit(120s)
  origin = each(Origin.all)
  tab = open_form(origin)
  at_first = tab.value(css("[type=range]"))
  for kind in Kind.all.reversed() {
    tab.type("Kind", kind.name)
    expected = if origin == :untouched { "{kind.usual_loudness}" } else { at_first }
    expect tab.value(css("[type=range]")) == expected
  }

  tab.click("Save source")
  expect tab.texts(css(".source small"))[3].ends_with(" {at_first} dB")
}

test "a form previews its source at the setting, and says so" {
  tab = open_case(annex())
  tab.click(each("Change Pump", "Pump, Basement"))
  expect tab.value(css("[type=range]")) == "48" and loud_rooms(tab) == ""
  expect tab.texts(css(".trial, .trial + small")) == [
    "On its own it fits 0%: 0 explained, 4 unexplained and 0 false alarms.",
    "This preview is at the setting, 48 dB. The ranking will use the loudness that fits best.",
  ]
  expect tab.is_enabled("Try 59 dB: fits 100%, with 0 false alarms")
}

test "the form offers the softest of the best loudnesses, even beyond the ranking's range" {
  (setting, ranked) = each((38, "Pump at 55 dB 50%"), (69, "Pump at 66 dB 100%"))
  tab = open_case(annex(pump_setting: setting))
  expect ranking_fits(tab).has(ranked)
  for button in ["Change Pump", "Try 59 dB: fits 100%, with 0 false alarms", "Save source"] {
    tab.click(button)
  }

  expect tab.texts(css(".verdict .fitted")) == ["Pump fits best at 59 dB, which is its setting."]
}
