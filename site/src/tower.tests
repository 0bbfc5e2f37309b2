import test_tabs { css, open_tab }

with test_tabs

test "the first visit shows last night at the example hotel" {
  tab = open_tab("/")
  expect tab.count(css(".room")) == 100
  expect tab.texts(css(".level-name"))
    == ["Roof", "Floor 5", "Floor 4", "Floor 3", "Floor 2", "Floor 1", "Ground", "Basement"]
  expect tab.texts(css("[data-mark=disturbed] .tag")).sorted().join(" ")
    == "103 104 201 218 315 413 416 417 515 516"
  expect tab.is_visible("Room 218: disturbed, unexplained")
  expect tab.is_visible("Room 415: empty")
}
