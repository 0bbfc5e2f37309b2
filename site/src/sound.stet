// How sound spreads through a building. It takes whichever route loses the least.
import ./building { Spot, basement, max_floors }

// What a sound loses at each step, in decibels.
pub const floor_loss = 8
pub const wall_loss = 7
pub const door_loss = 5
pub const corridor_loss = 4

pub const max_decibels = 90

// No route passes more of anything than there are floors from the basement to the highest roof.
// Knowing that saves `loss` from checking for overflow, which is slow in a large search.
pub type Count = Int where 0 <= it <= max_floors + 1 - basement

// What a sound passes on its way. `corridor` is how many bays it travels along one.
pub data Route { floors: Count = 0, walls: Count = 0, doors: Count = 0, corridor: Count = 0 }

pub fn Route.loss(self) -> Int {
  @floors * floor_loss + @walls * wall_loss + @doors * door_loss + @corridor * corridor_loss
}

// Every level has the same plan, so there's nothing to search. The best route either goes straight
// through the walls of one row, or goes round by the corridor.
pub fn route(from: Spot, to: Spot) -> Route {
  claim result.loss() >= 0 and (result.loss() == 0) == (from == to)

  floors = (from.level - to.level).abs()
  bays = (from.bay - to.bay).abs()
  doors = Int(from.row != :corridor) + Int(to.row != :corridor)
  if from.row == to.row and bays * wall_loss < doors * door_loss + bays * corridor_loss {
    return Route { floors, walls: bays }
  }

  Route { floors, doors, corridor: bays }
}

// What's lost between two spots that touch, or none if they don't.
spec fn step_loss(a: Spot, b: Spot) -> Int? {
  (floors, bays) = ((a.level - b.level).abs(), (a.bay - b.bay).abs())
  if a.row == b.row and floors == 1 and bays == 0 { return floor_loss }
  if a.row == b.row and floors == 0 and bays == 1 {
    return if a.row == :corridor { corridor_loss } else { wall_loss }
  }

  is_doorway = (a.row == :corridor) != (b.row == :corridor)
  if is_doorway and floors == 0 and bays == 0 { door_loss } else { none }
}

pub proof fn no_detour_is_louder(from: Spot, neighbor: Spot, to: Spot) {
  claim if step_loss(neighbor, to) is some(step) {
    route(from, to).loss() <= route(from, neighbor).loss() + step
  }
}

// Nor does a route cut a corner: it's a route to some neighbor, and then one real step.
pub proof fn a_route_is_made_of_steps(from: Spot, to: Spot) {
  require from != to
  claim any neighbor: Spot {
    step_loss(neighbor, to) == route(from, to).loss() - route(from, neighbor).loss()
  }

  before = step_back(from, to)
  prove step_loss(before, to) == route(from, to).loss() - route(from, before).loss()
}

spec fn step_back(from: Spot, to: Spot) -> Spot {
  if from.level < to.level { return Spot { ..to, level: to.level - 1 } }
  if from.level > to.level { return Spot { ..to, level: to.level + 1 } }
  if to.row != :corridor and route(from, to).doors > 0 { return Spot { ..to, row: :corridor } }
  if from.bay < to.bay { return Spot { ..to, bay: to.bay - 1 } }
  if from.bay > to.bay { Spot { ..to, bay: to.bay + 1 } } else { from }
}

// Decibels don't add up, but power does. This is in hundredths of the power of 0 dB, and is whole
// so that a sum never depends on its order.
pub type Power = Int where 0 <= it <= 100_000_000_000

const first_ten_powers = [100, 126, 158, 200, 251, 316, 398, 501, 631, 794]

const powers: List<Power> =
  List.filled_by(max_decibels + 1, level => first_ten_powers[level % 10] * 10.pow(level / 10))

// A sound that has fallen below 0 dB is gone.
pub fn power(decibels: Int) -> Power {
  require decibels <= max_decibels
  claim (result == 0) == (decibels < 0)

  if decibels < 0 { 0 } else { powers[decibels] }
}

pub proof fn louder_is_more_powerful(softer: Int, louder: Int) {
  require softer < louder, 0 <= louder <= max_decibels
  claim power(softer) < power(louder)
}

// This rounds down, so a level never reads as being at a threshold that it hasn't reached.
pub fn decibels(total_power: Int) -> Int {
  claim 0 <= result <= max_decibels
  claim every level in 1..=max_decibels { (result >= level) == (total_power >= power(level)) }

  max(0, powers.partition_point(step => step <= total_power) - 1)
}
