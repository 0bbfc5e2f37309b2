import test_tabs { css, open_tab }
import ./steps { open_inn }

with test_tabs

test "the first visit shows last night at the example hotel" {
  tab = open_tab("/")
  expect tab.count(css(".room")) == 100
  expect tab.texts(css(".level-name"))
    == ["Roof", "Floor 5", "Floor 4", "Floor 3", "Floor 2", "Floor 1", "Ground", "Basement"]
  expect tab.texts(css("[data-mark=disturbed] .tag")).sorted().join(" ")
    == "103 104 201 218 315 413 416 417 515 516"
  expect tab.is_visible("Room 218: disturbed, unexplained")
  expect tab.is_visible("Room 415: empty")
}

test "each source is drawn in its own cell, and dimmed on a night when it's off" {
  tab = open_inn()

  // The inn's slabs have six cells to a row, and the roof comes first.
  for (storey, cell, name) in [
    (1, 16, "Fan, Roof"), (3, 7, "Pump, Floor 1"), (4, 18, "Bar, Ground"),
  ] {
    expect tab.name_of(css(".storey:nth-child({storey}) .cell:nth-child({cell}) .marker")) == name
  }

  expect tab.count(css(".marker.off")) == 0
  tab.click("Sat, Feb 27: 1 disturbed")
  expect tab.name_of(css(".marker.off")) == "Pump, Floor 1"
}
