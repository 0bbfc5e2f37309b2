const two_by_two = Building { floors: 2, bays: 2 }

expect two_by_two.rooms().map(room => room.number()) == [101, 102, 103, 104, 201, 202, 203, 204]
expect Room.numbered(each(-101, 0, 7, 100, 141, 3101)) is none

test "the levels are named from the basement to the roof" {
  levels: List<Level> = [-1, 0, 1, 2, 3]
  expect levels.map(level => two_by_two.level_name(level))
    == ["Basement", "Ground", "Floor 1", "Floor 2", "Roof"]
}

test "only the sides of a guest floor have rooms" {
  expect two_by_two.room_at(Spot { level: 2, bay: 2, row: :back }) == Room.numbered(204)
  expect two_by_two.room_at(Spot { level: 2, bay: 2, row: :corridor }) is none
  expect two_by_two.room_at(Spot { level: each(-1, 0, 3), bay: 1, row: :front }) is none
}

test "a room is near those that it touches or faces" {
  middle = Room { floor: 2, bay: 2, is_front: true }
  near = Building { floors: 4, bays: 4 }.rooms().filter(room => room.is_near(middle))
  expect near.map(room => room.number()) == [103, 201, 203, 204, 205, 303]
}
