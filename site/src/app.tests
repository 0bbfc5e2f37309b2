import test_tabs { css, open_tab }
import ./steps { open_inn }

with test_tabs

test "the page and its tables fit a phone" {
  tab = open_tab("/")
  tab.resize(390, 800)
  expect not tab.overflows_horizontally(css("html"))
  for box in tab.bounding_boxes(css("table, .slab")) { expect box.x + box.width <= 390.0 }
}

test "random clicks and keys never break the page" {
  set_time_limit(120s)
  open_inn().run_random_steps(80)
}
