import test_tabs { css }
import ./fixtures { pump_in }
import ./source { Source }
import ./steps { inn, open_case, open_inn }

with test_tabs

test "the rooms are offered with their quiet nights and tonight's level" {
  tab = open_inn()
  tab.click("Show all 8 rooms")

  // 108 was empty on both nights, and 112, 210 and 211 are beside the complaint from 212.
  expect tab.texts(css(".sleepers li > *")).chunks(3).map(parts => parts.join(", ")) == [
    "206, 2 quiet nights, 19 dB",
    "208, Unconfirmed, 18 dB",
    "110, Unconfirmed, 21 dB",
    "209, Unconfirmed, 21 dB",
    "205, Unconfirmed, 22 dB",
    "108, Unconfirmed, 23 dB",
    "204, Unconfirmed, 23 dB",
    "203, Unconfirmed, 23 dB",
  ]
}

test "switching a source off for tonight frees the rooms near it" {
  tab = open_inn()
  expect not tab.texts(css(".sleepers strong")).has("107")
  tab.click("Pump active on Mon, Mar 1")

  // 103 was quiet too, but it's beside Saturday's unexplained complaint from 101.
  expect tab.texts(css(".sleepers .confirmed strong")) == ["206", "107"]
}

test "the page says so when no room will do" {
  var book = inn()
  book.put_source(Source { ..book.sources[2], loudness: 90 })
  expect open_case(book).is_visible("No room is safe for a light sleeper tonight.")
}

test "the advice doesn't depend on the candidate or the night that's showing" {
  tab = open_inn()
  for source in ["Pump", "Bar"] { tab.click("{source} active on Mon, Mar 1") }
  tab.click(css(".sleepers button"))
  before = tab.texts(css(".sleepers li"))
  expect tab.texts(css(".sleepers strong")).has("109")
  tab.click(css(".row-link", text: "Fan"))
  tab.click("Sat, Feb 27: 1 disturbed")
  expect tab.texts(css(".sleepers li")) == before
}

test "a complaint keeps its neighbors back until the best explanation covers it" {
  var book = inn()
  book.put_source(pump_in(212, 30))
  tab = open_case(book)
  tab.click("Bar active on Mon, Mar 1")
  tab.click(css(".sleepers button"))
  expect tab.texts(css(".verdict h2")) == ["Pump + Bar"]
  expect not tab.texts(css(".sleepers strong")).has("210")
  tab.click("Bar active on Sun, Feb 28")
  expect tab.texts(css(".verdict h2")) == ["Pump + Pump 212"]
  expect tab.texts(css(".sleepers strong")).has("210")
}
