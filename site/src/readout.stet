// What's under the drawing: a key to it, and how the sound reaches the room that's pointed at.
import time { Date }
import ./building { Room }
import ./calendar
import ./drafting
import ./sound { Route }
import ./source { Source, disturbing_level, level_at }
import ./store

var pointed: Room? = none

pub fn point_at(room: Room) { @pointed = room }

pub view Readout() {
  <ul class="key">
    <li><span class="swatch faint"></span>"Faint"</li>
    <li><span class="swatch"></span>"Enough to disturb, {disturbing_level} dB or more"</li>
    <li><span class="flag">"?"</span>"Unexplained complaint"</li>
    <li><span class="flag">"!"</span>"False alarm"</li>
  </ul>
  <p class="readout">
    if @pointed is some(room) and store.book.building.has_room(room) {
      <strong>
        "{room.number()} gets {level_at(drafting.sounding, room.spot(), calendar.night)} dB"
      </strong>
      " from just the sources on show."
      for source in drafting.sounding { " {journey(source, room, calendar.night)}" }
    } else if not drafting.is_open {
      "Click or drag over rooms to paint them. Point at one to see how the sound gets there."
    }
  </p>
}

fn journey(source: Source, room: Room, night: Date) -> Text {
  if not source.is_active(night) { return "{source.name} is off." }
  level = level_at([source], room.spot(), night)
  if level == 0 { return "{source.name} doesn't carry this far." }
  "{source.name} gives {level} dB, {describe(source.route_to(room.spot()))}."
}

fn describe(route: Route) -> Text {
  var parts = List<Text>()
  if route.floors > 0 { parts.push(route.floors.with_noun("floor", "floors")) }
  if route.walls > 0 { parts.push(route.walls.with_noun("wall", "walls")) }
  if route.corridor > 0 {
    parts.push(route.corridor.with_noun("bay of corridor", "bays of corridor"))
  }

  if route.doors > 0 { parts.push(route.doors.with_noun("door", "doors")) }
  last = parts.pop() else return "in the room itself"
  if parts.is_empty() { "through {last}" } else { "through {parts.join(", ")} and {last}" }
}
