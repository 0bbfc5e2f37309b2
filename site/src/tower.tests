import test_tabs { BrowserTab, css, open_tab, wait }
import ./building { max_bays }
import ./hotels { inn_resized }
import ./steps { choose, open_case, open_inn, tile }

with test_tabs

test "the first visit shows last night at the example hotel" {
  tab = open_tab("/")
  expect tab.count(css(".room")) == 100
  expect tab.texts(css(".level-name"))
    == ["Roof", "Floor 5", "Floor 4", "Floor 3", "Floor 2", "Floor 1", "Ground", "Basement"]
  expect tab.texts(css("[data-mark=disturbed] .tag")).sorted().join(" ")
    == "103 104 201 218 315 413 416 417 515 516"
  expect tab.is_visible("Room 218: disturbed, unexplained")
  expect tab.is_visible("Room 415: empty")
}

test "each source is drawn in its own cell, and dimmed on a night when it's off" {
  tab = open_inn()

  // The inn's slabs have six cells to a row, and the roof comes first.
  for (storey, cell, name) in [
    (1, 16, "Fan, Roof"), (3, 7, "Pump, Floor 1"), (4, 18, "Bar, Ground"),
  ] {
    expect tab.name_of(css(".storey:nth-child({storey}) .cell:nth-child({cell}) .marker")) == name
  }

  expect tab.count(css(".marker.off")) == 0
  tab.click("Sat, Feb 27: 1 disturbed")
  expect tab.name_of(css(".marker.off")) == "Pump, Floor 1"
}

// The browser reports a scroll or a new size with its next frame.
fn ways_to_more(tab: BrowserTab) -> List<Text> {
  wait(100ms)
  tab.texts(css(".more button"))
}

fn is_in_sight(tab: BrowserTab, number: Int) -> Bool {
  (box, frame) = (tab.bounding_box(tile(number)), tab.bounding_box(css(".scroller")))
  frame.x <= box.x and box.x + box.width <= frame.x + frame.width
}

test "a hotel that's cut off shows which way there's more, and goes there" {
  tab = open_case(inn_resized(2, max_bays))
  tab.resize(each(1280, 390), 800)
  expect ways_to_more(tab) == ["More to the right"] and not is_in_sight(tab, 139)
  tab.scroll_by(css(".scroller"), 100.0, 0.0)
  expect ways_to_more(tab) == ["More to the left", "More to the right"]
  tab.click("More to the right")
  expect ways_to_more(tab) == ["More to the left"]
  expect is_in_sight(tab, 139) and not is_in_sight(tab, 101)
  tab.click("More to the left")
  expect is_in_sight(tab, 109)
}

test "the way to more comes and goes with the size of the hotel and of the window" {
  tab = open_inn()
  expect ways_to_more(tab).is_empty()
  choose(tab, "Name and size…")
  tab.type("Rooms on each side", "15")
  tab.click("Save")
  expect ways_to_more(tab) == ["More to the right"]
  tab.resize(1600, 800)
  expect ways_to_more(tab).is_empty() and is_in_sight(tab, 130)
}
