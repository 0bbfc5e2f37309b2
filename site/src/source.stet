// The machines and spaces that might be making the noise, and where they can be heard.
import time { Date }
import ./building { Building, Room, Spot }
import ./sound { Power, Route }

// A sound of this many decibels disturbs an ordinary sleeper.
pub const disturbing_level = 30

pub const min_loudness = 30
pub const max_loudness = 90

// The level at the source itself, in decibels.
pub type Loudness = Int where min_loudness <= it <= max_loudness

// A shaft runs the height of the building, and is as loud on every level.
pub table Kind | label: Str     | usual_loudness: Loudness | is_shaft: Bool {
  pump         | "Pump"         | 48                       | false
  elevator     | "Elevator"     | 38                       | true
  bar          | "Bar"          | 54                       | false
  fan          | "Fan"          | 50                       | false
  boiler       | "Boiler"       | 52                       | false
  laundry      | "Laundry"      | 52                       | false
  kitchen      | "Kitchen"      | 46                       | false
  ice_machine  | "Ice machine"  | 40                       | false
  pipe         | "Pipe riser"   | 36                       | true
  other        | "Other source" | 45                       | false
}

// A source is active on every night that it hasn't been marked off.
pub data Source {
  key id: Int,
  name: Text,
  kind: Kind,
  spot: Spot,
  loudness: Loudness,
  nights_off: Set<Date> = Set(),
}

pub fn Source.is_active(self, night: Date) -> Bool { not @nights_off.has(night) }

pub fn Source.whereabouts(self, building: Building) -> Text {
  if @kind.is_shaft { "Every level" } else { building.level_name(@spot.level) }
}

// Where its sound starts from, on the way to `target`.
fn Source.origin(self, target: Spot) -> Spot {
  if @kind.is_shaft { Spot { ..@spot, level: target.level } } else { @spot }
}

pub fn Source.is_at(self, spot: Spot) -> Bool { @origin(spot) == spot }

pub fn Source.route_to(self, spot: Spot) -> Route { sound.route(@origin(spot), spot) }

pub fn Source.power_at(self, spot: Spot, night: Date) -> Power {
  claim if @nights_off.has(night) { result == 0 }

  if @is_active(night) { sound.power(@loudness - @route_to(spot).loss()) } else { 0 }
}

pub fn total_power(sources: [Source], spot: Spot, night: Date) -> Int {
  sources.sum(source => source.power_at(spot, night))
}

pub fn level_at(sources: [Source], spot: Spot, night: Date) -> Int {
  sound.decibels(total_power(sources, spot, night))
}

pub fn would_disturb(sources: [Source], room: Room, night: Date) -> Bool {
  claim if result {
    any source in sources { not source.nights_off.has(night) }
  }

  total_power(sources, room.spot(), night) >= sound.power(disturbing_level)
}

// A source that's off doesn't even help its partner over the threshold.
pub proof fn an_idle_partner_adds_nothing(idle: Source, partner: Source, room: Room, night: Date) {
  require idle.nights_off.has(night)
  claim would_disturb([idle, partner], room, night) == would_disturb([partner], room, night)
  claim would_disturb([partner, idle], room, night) == would_disturb([partner], room, night)
}
