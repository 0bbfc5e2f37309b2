// Finds the rooms that a pointer's path crosses, as they're drawn now. Asking the browser what's at
// each pixel would take seconds in a large hotel.
import browser
import ./building { Building, Room }
import ./lines { Line, Shape }

pub fn rooms_crossed(path: [Line], building: Building) -> List<Room> {
  window_shape = Shape {
    left: 0.0,
    right: F64(window.inner_width),
    top: 0.0,
    bottom: F64(window.inner_height),
  }

  frame = inside_of(drawn(".scroller"))
  in_sight = path.filter_map(line => (try line.part_in(window_shape)).part_in(frame))

  lean = -DOMMatrix(window.get_computed_style(drawn(".slab")).get_property_value("transform")).c
  var rooms = List<Room>()
  for floor in 1..=building.floors {
    if not is_crossed("#slab-{floor}", lean, in_sight) { continue }
    for bay in 1..=building.bays {
      for is_front in [true, false] {
        room = Room { floor, bay, is_front }
        if is_crossed("#room-{room.number()}", lean, in_sight) { rooms.push(room) }
      }
    }
  }

  rooms
}

fn drawn(selector: Str) -> Element {
  document.query_selector(selector) else panic("the hotel is always drawn")
}

// This leaves out the scroll bars.
fn inside_of(frame: Element) -> Shape {
  box = frame.get_bounding_client_rect()
  Shape {
    left: box.left,
    right: box.left + F64(frame.client_width),
    top: box.top,
    bottom: box.top + F64(frame.client_height),
  }
}

fn is_crossed(selector: Str, lean: F64, path: [Line]) -> Bool {
  // The hotel may have grown since it was last drawn.
  box = document.query_selector(selector)?.get_bounding_client_rect() else return false
  shape = Shape {
    left: box.left + lean * box.height,
    right: box.right,
    top: box.top,
    bottom: box.bottom,
    lean,
  }

  path.any(line => line.crosses(shape))
}
