// Finds the rooms that a pointer's path crosses, as they're drawn now. Asking the browser what's at
// each pixel would take seconds in a large hotel.
import browser
import ./building { Building, Room, ground }
import ./landmarks
import ./lines { Line, Shape }

pub fn rooms_crossed(path: [Line], building: Building) -> List<Room> {
  window_shape = Shape {
    left: 0.0,
    right: F64(window.inner_width),
    top: 0.0,
    bottom: F64(window.inner_height),
  }

  frame = inside_of(drawn(landmarks.frame))
  in_sight = path.filter_map(line => (try line.part_in(window_shape)).part_in(frame))

  lean = lean_of(drawn(landmarks.slab(ground)))
  var rooms = List<Room>()
  for floor in 1..=building.floors {
    if not is_crossed(landmarks.slab(floor), lean, in_sight) { continue }
    for bay in 1..=building.bays {
      for is_front in [true, false] {
        room = Room { floor, bay, is_front }
        if is_crossed(landmarks.tile(room), lean, in_sight) { rooms.push(room) }
      }
    }
  }

  rooms
}

fn drawn(id: HtmlName) -> Element {
  document.get_element_by_id(id) else panic("the hotel is always drawn")
}

// The style sheet skews every slab by one angle, which depends on the window's width. The browser
// reports that as a matrix, whose `c` is how far a point moves to the right for each pixel down.
fn lean_of(slab: Element) -> F64 {
  -DOMMatrix(window.get_computed_style(slab).get_property_value("transform")).c
}

// This leaves out the scroll bars.
fn inside_of(frame: Element) -> Shape {
  box = frame.get_bounding_client_rect()
  Shape {
    left: box.left,
    right: box.left + F64(frame.client_width),
    top: box.top,
    bottom: box.top + F64(frame.client_height),
  }
}

fn is_crossed(id: HtmlName, lean: F64, path: [Line]) -> Bool {
  // The hotel may have grown since it was last drawn.
  box = document.get_element_by_id(id)?.get_bounding_client_rect() else return false

  // The box is upright, and reaches as far left as the bottom corner does.
  shape = Shape {
    left: box.left + lean * box.height,
    right: box.right,
    top: box.top,
    bottom: box.bottom,
    lean,
  }

  path.any(line => line.crosses(shape))
}
