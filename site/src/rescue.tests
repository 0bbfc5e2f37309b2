// A saved case that the page can't read.
import json
import test_tabs { BrowserTab, css, open_tab, role, wait }
import ./hotels { inn }
import ./readings { saved_text }
import ./steps { choose, open_inn, open_saved, store_case, tile }

with test_tabs

test "the page says so if what was saved can't be read" {
  tab = open_saved("damaged")
  expect tab.has_text(css(".alert"), "couldn't be read")
}

// What "Save the unreadable case" downloads.
fn rescued(tab: BrowserTab) -> List<Text> {
  wait(2s)  // Chromium drops all but ten downloads in a second.
  before = tab.downloads().size
  choose(tab, "Save the unreadable case")
  tab.downloads()[before..].map(file => file.body.utf8() else panic("not text"))
}

test "an unreadable case can be downloaded at once, and after painting and a reload" {
  tab = open_saved("not a case")
  expect rescued(tab) == ["not a case"]
  expect tab.has_text(css(".page > .alert"), "choose “Save the unreadable case” in the Hotel menu")
  tab.click(tile(502))
  expect rescued(tab) == ["not a case"]
  tab.reload()
  expect rescued(tab) == ["not a case"]
}

test "the menu offers no unreadable case in a browser that has never had one" {
  tab = if each(true, false) { open_inn() } else { open_tab("/") }
  tab.click(tile(202))
  tab.click(role(:button, "Hotel"))
  expect tab.texts(css("[role=menuitem]")) == ["Name and size…", "New hotel…", "Open the example"]
}

test "every unreadable case stays in reach, letter for letter, whatever saves over it" {
  set_time_limit(120s)
  whole = json.encode(inn())
  damaged: List<Text> = [
    whole[..200],
    "",
    "\u{feff} Hôtel 🛎\r\n\u{0}\n",
    whole.replace(`"floors":2`, `"floors":1`),
  ]
  tab = open_inn()
  office = open_tab("/")
  for at, text in damaged {
    tab.store(:local, "casebook", text)
    expected = damaged[..=at].sorted()
    expect rescued(tab).sorted() == expected
    tab.set_storage_full(true)
    tab.click(tile(202 + 2 * at))
    expect rescued(tab).sorted() == expected
    tab.set_storage_full(false)

    // The office goes last, since it leaves the first tab with changes that it couldn't save.
    match at {
      0 => tab.click(tile(201))
      1 => tab.click("Undo")
      2 => {
        choose(tab, "New hotel…")
        tab.click("Start")
      }
      else => office.click(tile(203))
    }

    expect saved_text(tab) != text
    expect rescued(tab).sorted() == expected
  }

  // The same damage again is still one case.
  tab.store(:local, "casebook", damaged[0])
  tab.reload()
  expect rescued(tab).sorted() == damaged.sorted()
}

const is_example = "The case that was saved here couldn't be read, so this is the example."

const was_open =
  "The case that was saved here can't be read, so this is the hotel that was already open."

fn warning(tab: BrowserTab) -> Text { tab.texts(css(".page > .warning")).join("") }

test "a hotel that stays open when the saved case goes bad isn't called the example" {
  tab = open_inn()
  tab.store(:local, "casebook", `{`)
  expect tab.has_text(css(".stage h2"), "The Inn")
  expect warning(tab).starts_with(was_open) and not warning(tab).contains("example")
  expect rescued(tab) == [`{`]
  tab.reload()
  expect tab.has_text(css(".stage h2"), "The Halcyon") and warning(tab).starts_with(is_example)
}

type Happening = damage | save_inn | erase_storage | reload | fill_storage | start_own | paint

test "whatever has happened, the warning calls just the untouched example the example" {
  set_time_limit(120s)
  tab = open_tab("/")
  example = tab.texts(css(".sum"))
  history: List<List<Happening>> = [
    [:damage],
    [:damage, :damage],
    [:paint, :damage],
    [:reload],
    [:save_inn, :damage, :damage],
    [:reload, :start_own, :damage],
    [:save_inn, :erase_storage, :damage],
    [:fill_storage, :start_own, :damage],
  ]

  var damages = 0
  for happenings in history {
    for happening in happenings {
      match happening {
        :damage => {
          damages += 1
          tab.store(:local, "casebook", "damage {damages}")
        }
        :save_inn => store_case(tab, inn())
        :erase_storage => tab.store(:local, "casebook", none)
        :reload => tab.reload()
        :fill_storage => tab.set_storage_full(true)
        :start_own => for button in ["Start your own", "Start"] { tab.click(button) }
        :paint => tab.click(tile(502))
      }
    }

    shown = tab.texts(css(".sum"))
    expect warning(tab).starts_with(if shown == example { is_example } else { was_open })
  }
}
