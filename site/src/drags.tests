// Which rooms a drag with the mouse paints.
import random
import test_tabs { BoundingBox, css, wait }
import ./fixtures { february_2027, room }
import ./hotels { blank, inn_resized }
import ./readings { rooms_marked }
import ./source { Source }
import ./steps { Place, open_case, tile }

with test_tabs

test "a drag in a single jump paints every room on its way, as one step to undo" {
  set_time_limit(120s)
  (from, to) = each((301, 319), (319, 301))
  tab = open_case(blank(3, 10))
  tab.click("Empty")
  tab.hover(tile(from))
  tab.pointer_down()
  tab.hover(tile(to))
  tab.pointer_up()
  expect rooms_marked(tab, :empty) == "301 303 305 307 309 311 313 315 317 319"
  expect tab.count(css(".room[data-mark]")) == 10
  tab.click("Rest slept well on floor 3")
  expect rooms_marked(tab, :quiet) == "302 304 306 308 310 312 314 316 318 320"
  for _ in 0..2 { tab.click("Undo") }
  expect tab.count(css(".room[data-mark]")) == 0 and tab.is_disabled("Undo")
}

// Whether some point of a line is at least `depth` inside a room. Each row of the room's pixels
// starts `lean` to the left of the one above.
fn goes_into(box: BoundingBox, lean: F64, from: Place, to: Place, depth: F64) -> Bool {
  for step in 0..=4000 {
    share = F64(step) / 4000.0
    (x, y) = (from.0 + share * (to.0 - from.0), from.1 + share * (to.1 - from.1))
    (over, under) = (y - box.y, box.y + box.height - y)
    (left, right) = (box.x + lean * under, box.x + box.width - lean * over)
    if min(over, under) >= depth and min(x - left, right - x) >= depth { return true }
  }

  false
}

test "a drag with any turns paints just the rooms that it crosses, on a desk or a phone" {
  set_time_limit(120s)
  (width, lean) = each((1280, 0.5317), (390, 0.0))
  var book = inn_resized(3, 10)
  for day in 27..=28 { book.clear_night(february_2027(day)) }
  tab = open_case(book)
  tab.resize(width, 900)
  (numbers, boxes) = (tab.texts(css(".room .tag")), tab.bounding_boxes(css(".room")))
  var rng = random.new(1)
  for _ in 0..12 {
    first = boxes[rng.below(boxes.size)]
    var path: List<Place> = [((first.x + first.width * 0.7).round(), (first.y + 9.0).round())]
    for _ in 0..=rng.below(3) {
      path.push((F64(rng.below(min(width, 800))), F64(250 + rng.below(550))))
    }

    for at, place in path {
      tab.point_at(css("html"), place.0, place.1)
      if at == 0 { tab.pointer_down() }
    }

    tab.pointer_up()
    legs = List.filled_by(path.size - 1, at => (path[at], path[at + 1]))
    painted = tab.texts(css(".room[data-mark] .tag"))
    for at, box in boxes {
      // A line that only grazes a room's edge may count either way.
      is_painted = painted.has(numbers[at])
      depth = if is_painted { -0.5 } else { 0.5 }
      is_crossed = legs.any(((from, to)) => goes_into(box, lean, from, to, depth))
      expect (numbers[at], is_painted) == (numbers[at], is_crossed)
    }

    tab.press("ctrl+z")
    expect tab.is_disabled("Undo")
  }
}

test "rooms that scroll by under a mouse that's held down aren't painted" {
  (right, down) = each((0.0, 82.0), (120.0, 0.0))
  tab = open_case(blank(12, 20))
  tab.hover(tile(1004))
  before = tab.bounding_box(tile(1004))
  tab.pointer_down()
  tab.scroll_by(tile(1004), right, down)
  wait(1s)
  tab.pointer_up()
  expect not tab.bounding_box(tile(1004)).overlaps(before)
  expect rooms_marked(tab, :disturbed) == "1004"
}

test "a drag that leaves the hotel's frame paints no room that's hidden beyond it" {
  tab = open_case(blank(3, 20))
  (frame, first) = (tab.bounding_box(css(".scroller")), tab.bounding_box(tile(301)))
  in_sight = tab.bounding_boxes(css(".room"))
    .count(box => box.y == first.y and box.x + 7.0 < frame.x + frame.width)
  tab.hover(tile(301))
  tab.pointer_down()
  tab.point_at(css("html"), 1270.0, first.y + first.height / 2.0)
  tab.pointer_up()
  expect in_sight < 15
  expect rooms_marked(tab, :disturbed) == List.filled_by(in_sight, at => "{301 + 2 * at}").join(" ")
}

test "a drag paints a room that's under two markers, and opens no form" {
  var book = blank(3, 8)
  for id in 1..=2 {
    book.put_source(Source {
      id,
      name: "Elevator",
      kind: :elevator,
      spot: room(107).spot(),
      loudness: 38,
    })
  }

  tab = open_case(book)
  tab.hover(tile(205))
  tab.pointer_down()
  tab.hover(tile(209))
  tab.pointer_up()
  expect rooms_marked(tab, :disturbed) == "205 207 209" and tab.count(css("form")) == 0
}
