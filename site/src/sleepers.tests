import test_tabs { BrowserTab, css, role }
import ./building { Building, Spot, basement }
import ./casebook { Casebook }
import ./fixtures { february_2027, pump_in, room }
import ./hotels { annex, inn }
import ./readings { held_back, key_tags }
import ./source { Source }
import ./steps { open_case, open_inn, pick_row, show_all_offers, tile }

with test_tabs

test "the rooms are offered with their quiet nights and tonight's level" {
  tab = open_inn()
  tab.click("Show all 8 rooms")

  // 108 was empty on both nights, and 112, 210 and 211 are beside the complaint from 212.
  expect key_tags(tab) == [
    "206, 2 quiet nights, 19 dB",
    "208, Unconfirmed, 18 dB",
    "110, Unconfirmed, 21 dB",
    "209, Unconfirmed, 21 dB",
    "205, Unconfirmed, 22 dB",
    "108, Unconfirmed, 23 dB",
    "204, Unconfirmed, 23 dB",
    "203, Unconfirmed, 23 dB",
  ]
}

test "switching a source off for tonight frees the rooms near it" {
  tab = open_inn()
  expect not tab.texts(css(".sleepers strong")).has("107")
  tab.click("Pump active on Mon, Mar 1")

  // 103 was quiet too, but it's beside Saturday's unexplained complaint from 101.
  expect tab.texts(css(".sleepers .confirmed strong")) == ["206", "107"]
}

test "the page says so when no room will do" {
  var book = inn()
  book.put_source(Source { ..book.sources[2], loudness: 90 })
  expect open_case(book).is_visible("No room is safe for a light sleeper tonight.")
}

test "the advice doesn't depend on the candidate or the night that's showing" {
  tab = open_inn()
  for source in ["Pump", "Bar"] { tab.click("{source} active on Mon, Mar 1") }
  tab.click(css(".sleepers button"))
  before = tab.texts(css(".sleepers li"))
  expect tab.texts(css(".sleepers strong")).has("109")
  pick_row(tab, "Fan")
  tab.click("Sat, Feb 27: 1 disturbed")
  expect tab.texts(css(".sleepers li")) == before
}

test "a complaint keeps its neighbors back until the best explanation covers it" {
  var book = inn()
  book.put_source(pump_in(212, 30))
  tab = open_case(book)
  tab.click("Bar active on Mon, Mar 1")
  tab.click(css(".sleepers button"))
  expect tab.texts(css(".verdict h2")) == ["Pump + Bar"]
  expect not tab.texts(css(".sleepers strong")).has("210")
  tab.click("Bar active on Sun, Feb 28")
  expect tab.texts(css(".verdict h2")) == ["Pump + Pump 212"]
  expect tab.texts(css(".sleepers strong")).has("210")
}

// The only source is so loud that it reaches every room, and it's off tonight.
fn open_loud_pump() -> BrowserTab {
  var book = Casebook("The Lodge", Building { floors: 2, bays: 6 })
  spot = Spot { level: basement, bay: 1, row: :corridor }
  book.put_source(Source { id: 1, name: "Pump", kind: :pump, spot, loudness: 90 })
  book.paint(february_2027(28), [room(105)], :disturbed)
  book.paint(february_2027(28), [room(111), room(212)], :quiet)
  tab = open_case(book)
  tab.click("Pump active on Mon, Mar 1")
  tab.click(css(".sleepers button"))
  tab
}

fn paint(tab: BrowserTab, brush: Str, number: Int) {
  tab.click(brush)
  tab.click(tile(number))
}

test "an explanation that fits under 50% doesn't free the rooms beside a complaint" {
  tab = open_loud_pump()
  expect tab.texts(css(".dial, .sum")) == ["33% fit", "1 explained + 0 unexplained = 1 complaint"]
  expect tab.is_visible("Every complaint is explained.")
  expect held_back(tab) == "103 105 106 107 205"
  expect tab.texts(css(".sleepers .alert")) == [
    "The best explanation's fit is too poor to rely on, so here every complaint counts as unexplained.",
  ]

  // The two quiet rooms come first. Every room is at 0 dB, so the rest goes by distance from 105.
  expect tab.texts(css(".sleepers strong")).join(" ")
    == "212 111 112 202 210 211 102 110 201 204 208 209 101 104 108 109 203 206 207"
}

test "an explanation that fits 50% frees the rooms beside a complaint" {
  tab = open_loud_pump()
  paint(tab, "Erase", 212)
  expect tab.texts(css(".dial")) == ["50% fit"]
  expect held_back(tab) == "105"
  expect tab.count(css(".sleepers .alert")) == 0
}

test "even a perfect fit frees no room until one is confirmed quiet, on any night" {
  tab = open_loud_pump()
  paint(tab, "Erase", 212)
  paint(tab, "Empty", 111)
  expect tab.texts(css(".dial")) == ["100% fit"]
  expect held_back(tab) == "103 105 106 107 205"
  expect tab.texts(css(".sleepers .alert")) == [
    "The best explanation can't be relied on until a room is confirmed quiet, so here every complaint counts as unexplained.",
  ]

  tab.click("Mon, Mar 1: not painted")
  paint(tab, "Quiet", 212)
  expect held_back(tab) == "105 212"
  expect tab.count(css(".sleepers .alert")) == 0
}

test "the panel doubts no explanation when there isn't one" {
  tab = open_loud_pump()
  tab.click("Pump active on Sun, Feb 28")
  expect held_back(tab) == "103 105 106 107 205"
  expect tab.count(css(".sleepers .alert")) == 0
}

// Every offer, with its level.
fn all_offers(tab: BrowserTab) -> List<Text> {
  show_all_offers(tab)
  key_tags(tab).map(tag => "{tag.cut(',').0}:{tag.cut_last(',').1 else ""}")
}

test "a suspect that's fitted louder than its setting counts at that, whichever row is picked" {
  tab = open_case(annex())
  before = all_offers(tab)
  expect before.size == 20 and before[0] == "301: 22 dB"
  expect not before.any(offer => offer.starts_with("204"))
  tab.click(role(:button, "Ice machine"))
  expect tab.texts(css(".verdict h2")) == ["Ice machine"] and all_offers(tab) == before

  for name in ["Pump", "Ice machine"] {
    for control in ["Change {name}", "Not measured", "Save source"] { tab.click(control) }
  }

  expect all_offers(tab).has("204: 23 dB")
}

test "a suspect that's fitted softer than its setting still counts at its setting" {
  expect all_offers(open_case(annex(pump_setting: 69))) == [
    "311: 13 dB", "312: 13 dB", "309: 17 dB", "310: 17 dB",
    "211: 21 dB", "212: 21 dB", "307: 21 dB", "308: 21 dB",
  ]
}

test "a suspect counts at its fitted loudness even when the explanation is in doubt" {
  var book = annex(pump_setting: 47)
  book.paint(february_2027(28), [109, 205, 301].map(room), :empty)
  tab = open_case(book)
  expect tab.has_text(css(".sleepers .alert"), "until a room is confirmed quiet")
  expect all_offers(tab).sorted()
    == ["302: 22 dB", "309: 22 dB", "310: 22 dB", "311: 18 dB", "312: 18 dB"]
}

test "which complaints hold their neighbors back goes by the fitted loudnesses" {
  tab = open_inn()
  tab.click("Treat all as unmeasured")

  // The last four go by their distance from 101, whose complaint on the 27th is unexplained.
  expect all_offers(tab) == ["206: 22 dB", "208: 23 dB", "204: 23 dB", "205: 23 dB", "203: 23 dB"]
}
