// The shape of a hotel. Each level has a corridor between two rows of bays, and on a guest floor
// each of those bays is a room.

pub const max_floors = 30
pub const max_bays = 20
pub const basement = -1
pub const ground = 0

pub type Floor = Int where 1 <= it <= max_floors, "Enter a number from 1 to 30."
pub type Bay = Int where 1 <= it <= max_bays, "Enter a number from 1 to 20."

// The guest floors are above the basement and the ground floor, and the roof is above them all.
pub type Level = Int where basement <= it <= max_floors + 1

pub table Row | label: Str {
  back        | "Courtyard"
  corridor    | "Corridor"
  front       | "Street"
}

pub data Spot { level: Level, bay: Bay, row: Row }

pub data Room { floor: Floor, bay: Bay, is_front: Bool }

// Odd numbers face the street, so 301 is across the corridor from 302.
pub fn Room.number(self) -> Int { @floor * 100 + @bay * 2 - Int(@is_front) }

pub fn Room.numbered(number: Int) -> Room? {
  claim if result is some(room) { room.number() == number }

  door = number % 100
  Room {
    floor: try Floor.of(number / 100),
    bay: try Bay.of((door + 1) / 2),
    is_front: door % 2 == 1,
  }
}

pub proof fn rooms_have_their_own_numbers(room: Room) { claim Room.numbered(room.number()) == room }

pub fn Room.spot(self) -> Spot {
  Spot { level: @floor, bay: @bay, row: if @is_front { :front } else { :back } }
}

// A step goes next door, across the corridor, up or down.
pub fn Room.steps_to(self, other: Room) -> Int {
  (@floor - other.floor).abs() + (@bay - other.bay).abs() + Int(@is_front != other.is_front)
}

pub fn Room.is_near(self, other: Room) -> Bool {
  // It's the room itself, or the one across the corridor, next door, above or below.
  spec is_same_side = @is_front == other.is_front
  claim result
    == ((@floor == other.floor and @bay == other.bay)
      or (is_same_side and @floor == other.floor and (@bay - other.bay).abs() == 1)
      or (is_same_side and @bay == other.bay and (@floor - other.floor).abs() == 1))

  @steps_to(other) <= 1
}

pub data Building { floors: Floor, bays: Bay }

pub fn Building.roof(self) -> Level { @floors + 1 }

pub fn Building.has(self, spot: Spot) -> Bool { spot.level <= @roof() and spot.bay <= @bays }

pub fn Building.has_room(self, room: Room) -> Bool { room.floor <= @floors and room.bay <= @bays }

// Where this spot goes when its building is resized.
pub fn Spot.moved(self, from: Building, to: Building) -> Spot {
  claim to.has(result) and result.row == @row

  // What was on the roof stays on the roof, and what was indoors stays indoors.
  claim (result.level == to.floors + 1) == (@level == from.floors + 1)

  // Otherwise it moves only if its bay or its floor has gone, and then to the nearest one.
  claim result.bay == @bay or result.bay == to.bays < @bay
  claim @level == from.floors + 1 or result.level == @level or result.level == to.floors < @level

  level = if @level == from.roof() { to.roof() } else { min(@level, to.floors) }
  Spot { level, bay: min(@bay, to.bays), row: @row }
}

pub fn Building.room_at(self, spot: Spot) -> Room? {
  claim if result is some(room) { @has_room(room) and room.spot() == spot }
  claim every room: Room {
    if @has_room(room) and room.spot() == spot { result == room }
  }

  if spot.row == :corridor { return none }
  room = Room { floor: try Floor.of(spot.level), bay: spot.bay, is_front: spot.row == :front }
  if @has_room(room) { room } else { none }
}

// Every room, in the order of their numbers.
pub fn Building.rooms(self) -> List<Room> {
  claim every room: Room { result.has(room) == @has_room(room) }
  claim every later in 0..result.size {
    every earlier in 0..later { result[earlier].number() < result[later].number() }
  }

  var rooms = List<Room>()
  for floor in 1..=@floors {
    for bay in 1..=@bays {
      invariant every room: Room {
        rooms.has(room)
          == if room.floor == floor {
            room.bay < bay
          } else {
            room.floor < floor and room.bay <= @bays
          }
      }

      rooms.push(Room { floor, bay, is_front: true })
      rooms.push(Room { floor, bay, is_front: false })
    }
  }

  rooms
}

// Everywhere that a source could stand.
pub fn Building.spots(self) -> List<Spot> {
  claim every spot: Spot { result.has(spot) == @has(spot) }

  var spots = List<Spot>()
  for level in basement..=@roof() {
    invariant every spot: Spot {
      spots.has(spot) == (spot.level < level and spot.bay <= @bays)
    }

    for bay in 1..=@bays {
      invariant every spot: Spot {
        spots.has(spot)
          == if spot.level == level {
            spot.bay < bay
          } else {
            spot.level < level and spot.bay <= @bays
          }
      }

      for row in Row.all { spots.push(Spot { level, bay, row }) }
    }
  }

  spots
}

pub fn Building.level_name(self, level: Level) -> Text {
  if level == basement { return "Basement" }
  if level == ground { return "Ground" }
  if level == @roof() { "Roof" } else { "Floor {level}" }
}
