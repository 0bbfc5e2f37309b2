// Which rooms a drag with the mouse paints.
import test_tabs { css }
import ./steps { blank, open_case, rooms_marked, tile }

with test_tabs

test "a drag in a single jump paints every room on its way, as one step to undo" {
  set_time_limit(120s)
  (from, to) = each((301, 319), (319, 301))
  tab = open_case(blank(3, 10))
  tab.click("Empty")
  tab.hover(tile(from))
  tab.pointer_down()
  tab.hover(tile(to))
  tab.pointer_up()
  expect rooms_marked(tab, :empty) == "301 303 305 307 309 311 313 315 317 319"
  expect tab.count(css(".room[data-mark]")) == 10
  tab.click("Rest slept well on floor 3")
  expect rooms_marked(tab, :quiet) == "302 304 306 308 310 312 314 316 318 320"
  for _ in 0..2 { tab.click("Undo") }
  expect tab.count(css(".room[data-mark]")) == 0 and tab.is_disabled("Undo")
}
