// The button that records a floor's morning round.
import json
import test_tabs { css, wait }
import ./building { max_bays, max_floors }
import ./fixtures { february_2027, room }
import ./hotels { annex, inn, inn_resized }
import ./readings { key_tags, rooms_marked, saved_text }
import ./steps { open_case, open_inn, tile }

with test_tabs

fn button(floor: Int) -> Text { "Rest slept well on floor {floor}" }

test "a press marks the rest of the floor quiet, keeps its complaint, and is one step to undo" {
  tab = open_inn()
  tab.click(button(2))
  expect tab.is_visible("Marked 10 rooms quiet on floor 2.")
  after_round = "103 107 201 202 203 204 205 206 207 208 209 210 211"
  expect rooms_marked(tab, :quiet) == after_round
  expect rooms_marked(tab, :disturbed) == "101 102 111 212"
  expect tab.is_disabled(button(2)) and tab.is_enabled(button(1))
  expect tab.texts(css(".verdict :is(h2, .dial)")) == ["Pump + Bar", "50% fit"]
  expect key_tags(tab) == [
    "206, 2 quiet nights, 19 dB",
    "208, 1 quiet night, 18 dB",
    "209, 1 quiet night, 21 dB",
    "205, 1 quiet night, 22 dB",
  ]

  tab.click("Undo")
  expect saved_text(tab) == json.encode(inn())
  expect rooms_marked(tab, :quiet) == "103 107 206"
  expect tab.is_disabled("Undo") and tab.is_enabled(button(2))
  tab.click("Redo")
  expect rooms_marked(tab, :quiet) == after_round
}

test "a press is for the night on show, leaves the brush chosen, and outlasts a reload" {
  tab = open_inn()
  tab.click("Sat, Feb 27: 1 disturbed")
  tab.click("Erase")
  tab.click(button(2))
  expect tab.is_visible("Marked 11 rooms quiet on floor 2.")
  expect tab.texts(css(".brush[aria-pressed=true]")) == ["Erase"]
  tab.reload()
  expect rooms_marked(tab, :quiet) == "103 107 206"
  expect rooms_marked(tab, :disturbed) == "101 102 111 212"
  tab.click("Sat, Feb 27: 1 disturbed")
  expect rooms_marked(tab, :quiet) == "201 202 203 204 205 206 207 208 209 210 211 212"
}

test "a press leaves an empty room empty, and doesn't count it" {
  tab = open_inn()
  tab.click(button(1))
  expect tab.is_visible("Marked 6 rooms quiet on floor 1.")
  expect rooms_marked(tab, :quiet) == "103 104 105 106 107 109 110 112 206"
  expect rooms_marked(tab, :empty) == "108" and tab.is_disabled(button(1))
}

test "a quiet floor tells the suspects apart" {
  tab = open_case(annex())
  tab.click(button(3))
  expect tab.is_visible("Marked 11 rooms quiet on floor 3.")
  expect tab.texts(css(".suspects :is(.row-link, .fitted, .fit)"))
    == ["Pump", "at 59 dB", "100%", "Ice machine", "at 40 dB", "50%"]
  expect key_tags(tab) == [
    "311, 1 quiet night, 8 dB",
    "312, 1 quiet night, 8 dB",
    "309, 1 quiet night, 12 dB",
    "310, 1 quiet night, 12 dB",
  ]
}

test "a press can raise false alarms, and a second marks just the room that was erased" {
  tab = open_case(annex())
  tab.click(button(1))
  expect tab.is_visible("Marked 8 rooms quiet on floor 1.")
  expect rooms_marked(tab, :disturbed) == "101 103 105 201"
  expect tab.texts(css(".verdict :is(h2, .dial, .sum, .fitted)")) == [
    "Pump",
    "57% fit",
    "4 explained + 0 unexplained = 4 complaints",
    "Pump fits best at 59 dB, 11 dB over its setting.",
  ]
  expect tab.texts(css(".false-alarms .stay")) == ["102", "104", "106"]
  tab.click("Erase")
  tab.click(tile(112))
  wait(1s)  // Any sooner, and this would be the second half of a double press.
  tab.click(button(1))
  expect tab.is_visible("Marked 1 room quiet on floor 1.")
}

test "the keyboard can press it for tonight, and the focus stays in the hotel" {
  tab = open_case(annex())
  tab.click("Mon, Mar 1: not painted")
  expect tab.is_visible("Show all 20 rooms")
  tab.press_in(tile(302), "shift+tab")
  expect tab.is_focused(button(3))
  tab.press(each("enter", "space"))
  expect tab.is_visible("Marked 12 rooms quiet on floor 3.")
  expect tab.is_focused(css(".tower .level-name", text: "Floor 3"))
  for next in [tile(302), button(2), button(1)] {
    tab.press("tab")
    expect tab.is_focused(next)
  }

  tab.click("Show all 8 rooms")
  expect tab.texts(css(".sleepers strong")).join(" ") == "211 212 209 210 111 112 207 208"
}

test "an Enter that's held down doesn't go on to paint a room" {
  tab = open_inn()
  tab.focus(tile(212))
  tab.press("x")
  tab.focus(button(2))
  tab.key_down("enter")
  tab.key_repeat("enter")
  tab.key_up("enter")
  expect rooms_marked(tab, :disturbed) == "101 102 111 212"
  expect rooms_marked(tab, :quiet) == "103 107 201 202 203 204 205 206 207 208 209 210 211"
  tab.press("ctrl+z")
  expect saved_text(tab) == json.encode(inn())
}

test "only the guest floors have a button, which is disabled while a source's form is open" {
  tab = open_case(annex())
  expect tab.texts(css(".rest")) == List.filled(3, "Rest slept well")
  tab.click("Change Pump")
  for floor in 1..=3 { expect tab.is_disabled(button(floor)) }
  tab.click("Cancel")
  for floor in 1..=3 { expect tab.is_enabled(button(floor)) }
}

test "a press keeps a complaint that another tab has only just saved" {
  tab = open_inn()
  var book = inn()
  book.paint(february_2027(28), [room(202)], :disturbed)
  tab.store(:local, "casebook", json.encode(book), is_heard: false)
  tab.click(button(2))
  expect tab.is_visible("Marked 9 rooms quiet on floor 2.")
  expect rooms_marked(tab, :disturbed) == "101 102 111 202 212"
  tab.click("Undo")
  expect saved_text(tab) == json.encode(book)
}

test "a press keeps a complaint that's still being painted" {
  tab = open_inn()
  tab.hover(tile(202))
  tab.pointer_down()
  tab.press_in(button(2), "enter")
  tab.pointer_up()
  expect rooms_marked(tab, :disturbed) == "101 102 111 202 212"
  expect rooms_marked(tab, :quiet) == "103 107 201 203 204 205 206 207 208 209 210 211"
}

test "each button can be pressed, and covers nothing, on a desk or a phone" {
  set_time_limit(120s)
  tab = open_case(annex())
  tab.resize(each(1280, 390), 800)
  others = tab.bounding_boxes(css(".room, .level-name, .marker"))
  for floor in 1..=3 {
    box = tab.bounding_box(button(floor))
    expect box.height >= 24.0 and not others.any(other => other.overlaps(box))
  }

  for floor in reverse 1..=3 { tab.click(button(floor)) }
  expect tab.count(css(".room[data-mark=quiet]")) == 32
}

test "a press reaches the rooms that are out of sight in the largest hotel" {
  set_time_limit(120s)
  var book = inn_resized(max_floors, max_bays)
  book.paint(february_2027(28), [room(3039)], :disturbed)
  tab = open_case(book)
  tab.resize(390, 800)
  tab.click(button(30))
  expect tab.is_visible("Marked 39 rooms quiet on floor 30.")
  expect rooms_marked(tab, :disturbed) == "101 102 111 212 3039"
  expect tab.attribute(tile(3040), "data-mark") == "quiet"
}
