// A second press, which was meant for a button and lands on whatever is there by then.
import json
import test_tabs { BrowserTab, css, open_blank_tab, open_tab, wait }
import ./casebook { Casebook }
import ./fixtures { room }
import ./steps { blank, february, open_inn, rooms_marked, tile }

with test_tabs

// In pixels, from the window's top left corner.
type Place = (F64, F64)

fn middle_of(tab: BrowserTab, target: Str) -> Place {
  box = tab.bounding_box(target)
  (box.x + box.width / 2.0, box.y + box.height / 2.0)
}

type Pointer = mouse | finger

fn press_at(tab: BrowserTab, place: Place, pointer: Pointer, held: Duration = 0s) {
  page = tab.bounding_box(css("html"))
  (x, y) = (place.0 - page.x, place.1 - page.y)
  match pointer {
    :mouse => {
      tab.point_at(css("html"), x, y)
      tab.pointer_down()
      wait(held)
      tab.pointer_up()
    }
    :finger => {
      tab.finger_down(css("html"), x, y)
      wait(held)
      tab.finger_up()
    }
  }
}

fn open_on_phone(book: Casebook) -> BrowserTab {
  tab = open_blank_tab()
  tab.add_touch_screen()
  tab.resize(390, 800)
  tab.store(:local, "casebook", json.encode(book))
  tab.visit("/")
  tab
}

test "a second tap on More to the right doesn't paint the room that was under it" {
  var book = blank(10, 20)
  book.paint(february(28), [room(836)], :disturbed)
  tab = open_on_phone(book)
  tab.click("Quiet")
  tab.scroll_by(css("html"), 0.0, 700.0)
  wait(1s)
  place = middle_of(tab, "More to the right")
  press_at(tab, place, :finger)
  wait(200ms)
  press_at(tab, place, :finger, held: each(0s, 400ms))
  expect tab.texts(css(".more button")) == ["More to the left"]
  expect rooms_marked(tab, :disturbed) == "836" and tab.is_disabled("Undo")
  wait(1s)
  press_at(tab, place, :finger)
  expect rooms_marked(tab, :quiet) == "836"
}

test "a double-click on Start gives a hotel with no marks" {
  (width, height) = each((1920, 1080), (390, 800))
  tab = open_tab("/")
  tab.resize(width, height)
  tab.click("Start your own")
  tab.double_click("Start")
  expect tab.has_text(css(".stage h2"), "My hotel") and tab.count(css(".room[data-mark]")) == 0
}

test "rooms can be painted at once after a brush is chosen" {
  tab = open_inn()
  for target in ["Empty", tile(105), tile(109)] { tab.click(target) }
  expect rooms_marked(tab, :empty) == "105 108 109"
}
