import json
import test_tabs { BrowserTab, css, wait }
import time { Date }
import ./casebook { Casebook }
import ./fixtures { room }
import ./steps { inn, open_case, open_inn }

with test_tabs

fn date(text: Str) -> Date { Date.parse(text) else panic("not a date") }

// Another case for the same hotel, so that neither its name nor its size gives it away.
fn painted_only_on(night: Str) -> Casebook {
  var book = Casebook("The Inn", inn().building)
  book.paint(date(night), [room(101)], :disturbed)
  book
}

fn open_file(tab: BrowserTab, book: Casebook) {
  tab.add_file("case.json", "application/json", json.encode(book).bytes)
  tab.type(css("[type=file]"), "case.json")
  tab.click("Replace")
}

fn heading(tab: BrowserTab) -> Text { tab.texts(css(".stage h2"))[0] }

test "undoing and redoing the opening of last year's file goes to each case's last night" {
  tab = open_inn()
  open_file(tab, painted_only_on("2026-02-10"))
  expect heading(tab) == "The Inn on the night of Tue, Feb 10, 2026"
  expect tab.is_visible("Back to tonight")
  tab.click("Undo")
  expect heading(tab) == "The Inn on the night of Sun, Feb 28"
  expect not tab.is_visible("Back to tonight")
  tab.click("Redo")
  expect heading(tab) == "The Inn on the night of Tue, Feb 10, 2026"
  tab.click("Back to tonight")
  expect heading(tab) == "The Inn on the night of Mon, Mar 1"
  expect not tab.is_visible("Back to tonight")
}

test "a night in a later year shows its year everywhere, and has a way back" {
  var book = inn()
  book.paint(date("2028-01-04"), [room(208)], :disturbed)
  tab = open_case(book)
  expect tab.texts(css(".unexplained .date")) == ["Tue, Jan 4, 2028", "Sun, Feb 28", "Sat, Feb 27"]
  expect tab.is_visible("Tue, Jan 4, 2028: 1 disturbed")
  expect tab.is_checked("Pump active on Tue, Jan 4, 2028")
  tab.click("Back to tonight")
  expect heading(tab) == "The Inn on the night of Mon, Mar 1"
}

test "the way back appears when tonight moves on and leaves the week on show behind" {
  tab = open_case(painted_only_on("2027-02-23"))
  expect not tab.is_visible("Back to tonight")
  wait(22h)
  tab.click("Back to tonight")
  expect heading(tab) == "The Inn on the night of Tue, Mar 2"
}
