// The hotel's rooms are one stop for the Tab key, and the arrow keys move among them.
import ./building { Bay, Floor, Room }
import ./landmarks
import ./store

var last_focused: Room? = none

pub live room = if @last_focused is some(last) and store.book.building.has_room(last) {
  last
} else {
  Room { floor: store.book.building.floors, bay: 1, is_front: false }
}

pub fn remember(room: Room) { @last_focused = room }

pub fn focus(room: Room) { Window.focus(landmarks.tile(room)) }

pub fn move(event: KeyEvent, from: Room) {
  if event.alt or event.ctrl or event.meta or not event.key.starts_with("Arrow") { return }
  event.prevent_default()
  if next_to(from, event.key) is some(next) and store.book.building.has_room(next) { focus(next) }
}

// Each floor is drawn with its back row above its front one.
fn next_to(room: Room, arrow: Str) -> Room? {
  match arrow {
    "ArrowLeft" => Room { ..room, bay: try Bay.of(room.bay - 1) }
    "ArrowRight" => Room { ..room, bay: try Bay.of(room.bay + 1) }
    "ArrowUp" if room.is_front => Room { ..room, is_front: false }
    "ArrowUp" => Room { ..room, floor: try Floor.of(room.floor + 1), is_front: true }
    "ArrowDown" if room.is_front => Room {
      ..room,
      floor: try Floor.of(room.floor - 1),
      is_front: false,
    }
    "ArrowDown" => Room { ..room, is_front: true }
    else => none
  }
}
