import random
import test_tabs { css, open_tab, wait }
import ./building { Building, max_bays, max_floors }
import ./casebook { Casebook }
import ./evidence { Mark }
import ./fixtures { date, february_2027, pump_in, room, unmeasured }
import ./hotels { inn }
import ./readings { key_tags, ranking_fits, rooms_marked, verdict }
import ./source { max_sources, would_disturb }
import ./steps { open_case, open_inn, tile }

with test_tabs

test "the page and its tables fit a phone" {
  tab = open_tab("/")
  tab.resize(390, 800)
  expect not tab.overflows_horizontally(css("html"))
  for box in tab.bounding_boxes(css("table, .slab")) { expect box.x + box.width <= 390.0 }
}

test "random clicks and keys never break the page" {
  set_time_limit(120s)
  open_inn().run_random_steps(80)
}

test "a case works with a complaint on a date in the year 1 or 9999" {
  night = date(each("0001-01-01", "9999-12-31"))
  var book = inn()
  for day in 27..=28 { book.clear_night(february_2027(day)) }
  book.paint(night, [room(101)], :disturbed)
  tab = open_case(book)
  tab.click(tile(212))
  tab.click("Earlier week")
  tab.press(".")
  tab.reload()
  expect rooms_marked(tab, :disturbed) == "101 212"
  expect tab.texts(css(".sum")) == ["1 explained + 1 unexplained = 2 complaints"]
}

test "the largest hotel works with every room painted" {
  set_time_limit(120s)
  var book = Casebook("Grand", Building { floors: max_floors, bays: max_bays })
  for floor in 1..=max_sources { book.put_source(pump_in(floor * 100 + 1, 30)) }
  book.paint(february_2027(28), book.building.rooms(), :quiet)
  tab = open_case(book)
  tab.click(tile(2901))
  expect tab.texts(css(".verdict :is(h2, .dial)")) == ["Pump 2901", "100% fit"]
  tab.click("All pairs")
  expect tab.has_text(css(".paging"), "of 435")
  tab.click("Treat all as unmeasured")
  expect tab.texts(css(".verdict :is(h2, .dial, .fitted)"))
    == ["Pump 2901", "100% fit", "Pump 2901 fits best at 30 dB, which is its setting."]
}

// `stet profile site/src/app.tests --only culprit` times this stroke.
test "a culprit that's 12 dB over its setting is named alone, among 12 sources and 300 rooms" {
  set_time_limit(120s)
  var book = Casebook("Plaza", Building { floors: 10, bays: 15 }), rng = random.new(1)
  for number in [103, 127, 215, 306, 322, 411, 516, 629, 702, 819, 908, 1025] {
    book.put_source(unmeasured(pump_in(number, 48)))
  }

  // One guest in 50 says the opposite of what the model would.
  culprit = pump_in(516, 60)
  for day in 15..=28 {
    for guest in book.building.rooms() {
      complains = would_disturb([culprit], guest, february_2027(day)) != (rng.below(50) == 0)
      book.paint(february_2027(day), [guest], if complains { Mark.disturbed } else { :quiet })
    }
  }

  tab = open_case(book)
  tab.click(tile(101))
  expect tab.texts(css(".verdict :is(h2, .fitted)"))
    == ["Pump 516", "Pump 516 fits best at 60 dB, 12 dB over its setting."]
}

test "the example in README.md runs as shown" {
  set_time_limit(120s)
  tab = open_tab("/")
  tab.click("Start your own")
  tab.type("Guest floors", "3")
  tab.type("Rooms on each side", "8")
  for button in ["Start", "Sun, Feb 28: not painted"] { tab.click(button) }
  wait(1s)
  for number in [201, 202, 203, 205, 315] { tab.click(tile(number)) }
  for target in ["Empty", tile(204), tile(206)] { tab.click(target) }
  for floor in 1..=3 { tab.click("Rest slept well on floor {floor}") }
  for (kind, level, bay) in [("pump", "2", "2"), ("ice_machine", "1", "1")] {
    tab.click("Add a source")
    tab.type("Kind", kind)
    tab.type("Level", level)
    tab.type("In line with", bay)
    tab.type("Side", "corridor")
    tab.click("Save source")
  }

  expect verdict(tab) == [
    "Best explanation",
    "Pump",
    "80% fit",
    "4 explained + 1 unexplained = 5 complaints",
    "Pump fits best at 42 dB, 6 dB under its setting.",
  ]
  expect ranking_fits(tab) == ["Pump at 42 dB 80%", "Ice machine at 47 dB 23%"]
  expect tab.texts(css(".unexplained :is(.stay, small)")) == ["315", "Out of earshot"]
  expect key_tags(tab) == [
    "116, 1 quiet night, 12 dB",
    "115, 1 quiet night, 12 dB",
    "314, 1 quiet night, 15 dB",
    "114, 1 quiet night, 16 dB",
  ]
}
