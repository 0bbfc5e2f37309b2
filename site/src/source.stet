// The machines and spaces that might be making the noise, and where they can be heard.
import time { Date }
import ./building { Building, Room, Spot }
import ./sound { Power, Route }

// A sound of this many decibels disturbs an ordinary sleeper.
pub const disturbing_level = 30

// Every pair is weighed again after each change, and this many sources make 435 pairs.
pub const max_sources = 30

pub const min_loudness = 30
pub const max_loudness = 90

// The level at the source itself, in decibels.
pub type Loudness = Int where min_loudness <= it <= max_loudness

// A shaft runs the height of the building, and is as loud on every level.
pub table Kind | label: Str     | usual_loudness: Loudness | is_shaft: Bool {
  pump         | "Pump"         | 48                       | false
  elevator     | "Elevator"     | 38                       | true
  bar          | "Bar"          | 54                       | false
  fan          | "Fan"          | 50                       | false
  boiler       | "Boiler"       | 52                       | false
  laundry      | "Laundry"      | 52                       | false
  kitchen      | "Kitchen"      | 46                       | false
  ice_machine  | "Ice machine"  | 40                       | false
  pipe         | "Pipe riser"   | 36                       | true
  other        | "Other source" | 45                       | false
}

// A source is active on every night that it hasn't been marked off. If it isn't measured, its
// loudness is only a guess. Cases that were saved before that could be said have it as measured.
pub data Source {
  key id: Int,
  name: Text,
  kind: Kind,
  spot: Spot,
  loudness: Loudness,
  nights_off: Set<Date> = Set(),
  is_measured: Bool = true,
}

pub fn Source.is_active(self, night: Date) -> Bool { not @nights_off.has(night) }

pub fn Source.whereabouts(self, building: Building) -> Text {
  if @kind.is_shaft { "Every level" } else { building.level_name(@spot.level) }
}

// Whether a resize moves it. Following the roof doesn't count, and nor does a shaft's level.
pub fn Source.is_displaced(self, from: Building, to: Building) -> Bool {
  spec after = @spot.moved(from, to)
  spec has_own_floor = @kind is not :elevator | :pipe and @spot.level != from.floors + 1
  claim result == (after.bay != @spot.bay or (has_own_floor and after.level != @spot.level))

  // If it isn't displaced, going back to the old size leaves it sounding just as it did.
  spec back = Source { ..self, spot: after.moved(to, from) }
  claim if from.has(@spot) and not result {
    every spot: Spot { back.decibels_at(spot) == @decibels_at(spot) }
  }

  @spot.bay > to.bays
    or (not @kind.is_shaft and @spot.level != from.roof() and @spot.level > to.floors)
}

// Where its sound starts from, on the way to `target`.
fn Source.origin(self, target: Spot) -> Spot {
  if @kind.is_shaft { Spot { ..@spot, level: target.level } } else { @spot }
}

pub fn Source.is_at(self, spot: Spot) -> Bool { @origin(spot) == spot }

// The decibels that reach a spot while the source is running. This is what the claims go by.
pub spec fn Source.decibels_at(self, spot: Spot) -> Int {
  level = if @kind is :elevator | :pipe { spot.level } else { @spot.level }
  @loudness - sound.route(Spot { level, bay: @spot.bay, row: @spot.row }, spot).loss()
}

pub fn Source.route_to(self, spot: Spot) -> Route {
  claim result.loss() == @loudness - @decibels_at(spot)

  sound.route(@origin(spot), spot)
}

pub fn Source.power_at(self, spot: Spot, night: Date) -> Power {
  claim if @nights_off.has(night) { result == 0 }
  claim if not @nights_off.has(night) { result == sound.power(@decibels_at(spot)) }

  if @is_active(night) { sound.power(@loudness - @route_to(spot).loss()) } else { 0 }
}

pub fn total_power(sources: [Source], spot: Spot, night: Date) -> Int {
  require sources.size <= max_sources
  claim never panics
  claim every source in sources { result >= source.power_at(spot, night) }

  sources.sum(source => source.power_at(spot, night))
}

pub fn level_at(sources: [Source], spot: Spot, night: Date) -> Int {
  sound.decibels(total_power(sources, spot, night))
}

pub spec fn Source.disturbs_alone(self, room: Room, night: Date) -> Bool {
  not @nights_off.has(night) and @decibels_at(room.spot()) >= 30
}

pub fn would_disturb(sources: [Source], room: Room, night: Date) -> Bool {
  claim if result {
    any source in sources { not source.nights_off.has(night) }
  }

  // One running source that's loud enough will do, whatever the others are doing.
  claim every source in sources { result or not source.disturbs_alone(room, night) }
  claim if sources.size == 1 { result == sources[0].disturbs_alone(room, night) }

  // It agrees with the level that the page shows for the room.
  claim result == (level_at(sources, room.spot(), night) >= disturbing_level)

  total_power(sources, room.spot(), night) >= sound.power(disturbing_level)
}

// A source that's off doesn't even help its partner over the threshold.
pub proof fn an_idle_partner_adds_nothing(idle: Source, partner: Source, room: Room, night: Date) {
  require idle.nights_off.has(night)
  claim would_disturb([idle, partner], room, night) == would_disturb([partner], room, night)
  claim would_disturb([partner, idle], room, night) == would_disturb([partner], room, night)
}

// Two equal sounds are 3 dB louder than one.
pub proof fn two_sources_add_up(one: Source, other: Source, room: Room, night: Date) {
  require not one.nights_off.has(night), not other.nights_off.has(night)

  spec levels = (one.decibels_at(room.spot()), other.decibels_at(room.spot()))
  claim if min(levels.0, levels.1) >= 27 { would_disturb([one, other], room, night) }
  claim if max(levels.0, levels.1) < 27 { not would_disturb([one, other], room, night) }
}

// Turning some sources up never lowers the level anywhere.
pub proof fn louder_is_never_quieter(softer: [Source], louder: [Source], spot: Spot, night: Date) {
  require softer.size == louder.size, softer.size <= max_sources
  require every at, source in softer {
    louder[at].loudness >= source.loudness
      and identical(louder[at], Source { ..source, loudness: louder[at].loudness })
  }

  claim total_power(softer, spot, night) <= total_power(louder, spot, night)
  claim level_at(softer, spot, night) <= level_at(louder, spot, night)

  if softer.size > 0 {
    louder_is_never_quieter(softer[1..], louder[1..], spot, night)
    (before, after) = (softer[0].decibels_at(spot), louder[0].decibels_at(spot))
    if 0 <= before < after { sound.louder_is_more_powerful(before, after) }
  }
}
