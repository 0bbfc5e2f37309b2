// What a page test does to the page.
import json
import test_tabs { BrowserTab, css, open_blank_tab, role, wait }
import ./casebook { Casebook }
import ./hotels { inn }

pub fn open_saved(text: Str, on_phone: Bool = false) -> BrowserTab {
  tab = open_blank_tab()
  if on_phone {
    tab.add_touch_screen()
    tab.resize(390, 800)
  }

  tab.store(:local, "casebook", text)
  tab.visit("/")
  tab
}

pub fn open_case(book: Casebook, on_phone: Bool = false) -> BrowserTab {
  open_saved(json.encode(book), on_phone: on_phone)
}

pub fn open_inn() -> BrowserTab { open_case(inn()) }

// The page hears this as another tab's save.
pub fn store_case(tab: BrowserTab, book: Casebook) {
  tab.store(:local, "casebook", json.encode(book))
}

pub fn offer_file(tab: BrowserTab, contents: [u8]) {
  tab.add_file("case.json", "application/json", contents)
  tab.type(css("[type=file]"), "case.json")
}

pub fn open_file(tab: BrowserTab, contents: [u8]) {
  offer_file(tab, contents)
  tab.click("Replace")
}

pub fn tile(number: Int) -> Text { css("#room-{number}") }

// Chooses an item of the Hotel menu.
pub fn choose(tab: BrowserTab, item: Str) {
  tab.click(role(:button, "Hotel"))
  tab.click(item)
}

// Picks a row of the ranking.
pub fn pick_row(tab: BrowserTab, name: Str) { tab.click(css(".row-link", text: name)) }

pub fn show_all_offers(tab: BrowserTab) {
  if tab.has_text(css(".sleepers"), "Show all") { tab.click(css(".sleepers button")) }
}

// In pixels, from the window's top left corner.
pub type Place = (F64, F64)

pub fn middle_of(tab: BrowserTab, target: Str) -> Place {
  box = tab.bounding_box(target)
  (box.x + box.width / 2.0, box.y + box.height / 2.0)
}

pub type Device = mouse | finger

pub fn press_at(tab: BrowserTab, place: Place, device: Device, held: Duration = 0s) {
  page = tab.bounding_box(css("html"))
  (x, y) = (place.0 - page.x, place.1 - page.y)
  match device {
    :mouse => {
      tab.point_at(css("html"), x, y)
      tab.pointer_down()
      wait(held)
      tab.pointer_up()
    }
    :finger => {
      tab.finger_down(css("html"), x, y)
      wait(held)
      tab.finger_up()
    }
  }
}
