import ./fixtures { march_2026, pump_in, room }

test "a room is disturbed from 30 dB up" {
  expect would_disturb([pump_in(101, 37)], room(103), march_2026(1))
  expect not would_disturb([pump_in(101, 36)], room(103), march_2026(1))
}

test "a source is silent on a night when it's off" {
  pump = pump_in(101, 90, off: [2])
  expect would_disturb([pump], room(101), march_2026(1))
  expect not would_disturb([pump], room(101), march_2026(2))
}

test "two sources can disturb a room that neither does alone" {
  (left, right) = (pump_in(101, 34), pump_in(105, 34))
  expect level_at([left], room(103).spot(), march_2026(1)) == 27
  expect would_disturb([left, right], room(103), march_2026(1))
}

test "any number of sources add up" {
  pumps = List.filled(10, pump_in(101, 31))
  levels =
    [0, 1, 2, 3, 4, 10].map(count => level_at(pumps[..count], room(103).spot(), march_2026(1)))
  expect levels == [0, 24, 27, 28, 30, 34]
}

test "an elevator is as loud on every floor" {
  elevator = Source { ..pump_in(101, 40), kind: :elevator }
  expect level_at([elevator], room(each(103, 903)).spot(), march_2026(1)) == 33
}
