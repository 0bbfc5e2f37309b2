import test_tabs { css }
import ./steps { open_inn, tile }

expect describe(Route {}) == "in the room itself"

test "pointing at a room says how each suspect's sound gets there" with test_tabs {
  tab = open_inn()
  tab.hover(tile(207))
  expect tab.texts(css(".readout")) == [
    "207 gets 16 dB from just the sources on show. Pump gives 15 dB, through 1 floor, 3 bays of corridor and 1 door. Bar gives 10 dB, through 2 floors and 2 walls.",
  ]
  tab.click("Sat, Feb 27: 1 disturbed")
  tab.focus(tile(202))
  expect tab.texts(css(".readout"))
    == ["202 gets 0 dB from just the sources on show. Pump is off. Bar doesn't carry this far."]
}
