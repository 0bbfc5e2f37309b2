import test_tabs { css, open_blank_tab, open_tab, wait }
import ./readings { rooms_marked }
import ./steps { tile }

with test_tabs

test "the week counts each night's complaints, and shows the night that's picked" {
  tab = open_tab("/")
  expect tab.texts(css(".night strong")).join(", ")
    == "Tue 23, Wed 24, Thu 25, Fri 26, Sat 27, Sun 28, Tonight"
  expect tab.texts(css(".night small")) == [
    "4 disturbed", "5 disturbed", "3 disturbed", "5 disturbed", "7 disturbed", "10 disturbed",
    "not painted",
  ]
  tab.click("Thu, Feb 25: 3 disturbed")
  expect rooms_marked(tab, :disturbed) == "101 103 203"
  expect rooms_marked(tab, :empty) == "104 105 416 417"
}

test "an earlier week can be painted, but no night after tonight" {
  tab = open_tab("/")
  expect tab.is_disabled("Later week")
  tab.click("Earlier week")
  tab.click(tile(502))
  expect tab.is_visible("Sun, Feb 21: 1 disturbed")
  tab.click("Later week")
  expect tab.is_visible("Room 502: not painted") and tab.is_disabled("Later week")
}

test "tonight lasts until six in the morning" {
  tab = open_tab("/")
  wait(20h + 55m)
  expect tab.name_of(css(".night:nth-child(8)")) == "Mon, Mar 1: not painted"
  wait(10m)
  expect tab.name_of(css(".night:nth-child(8)")) == "Tue, Mar 2: not painted"
  expect tab.is_visible("Sun, Feb 28: 10 disturbed")
}

test "tonight goes by the hotel's own clock" {
  // It's one in the morning there, and nine in UTC.
  tab = open_blank_tab()
  tab.set_time_zone("America/Los_Angeles")
  tab.visit("/")
  expect tab.name_of(css(".night:nth-child(8)")) == "Sun, Feb 28: not painted"
}

test "a night's bar is in proportion to its marks" {
  tab = open_tab("/")
  for (mark, count) in [("disturbed", 3), ("quiet", 10), ("empty", 4)] {
    expect tab.attribute(css(".night:nth-child(4) [data-mark={mark}]"), "style")
      == "flex-grow: {count};"
  }
}
