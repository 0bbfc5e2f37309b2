import test_tabs { css }
import ./hotels { blank }
import ./readings { rooms_marked }
import ./steps { open_case, tile }

with test_tabs

test "Undo goes back 100 steps, and no further" {
  set_time_limit(240s)
  hotel = blank(3, 20)
  tab = open_case(hotel)
  for guest in hotel.building.rooms()[..101] { tab.click(tile(guest.number())) }
  expect tab.count(css(".room[data-mark=disturbed]")) == 101
  for _ in 0..100 { tab.click("Undo") }
  expect tab.is_disabled("Undo") and rooms_marked(tab, :disturbed) == "101"
}
