import ./evidence { Mark }
import ./example { example_case }
import ./fixtures { march_2026, painted, pump_in }

test "a hidden source is found from the rooms that it disturbs" {
  building = Building { floors: 5, bays: 8 }
  hidden = pump_in(each(307, 410, 205), 46)
  marks = Map.of(building.rooms(), room => {
    (
      Stay { night: march_2026(1), room },
      if would_disturb([hidden], room, march_2026(1)) { Mark.disturbed } else { :quiet },
    )
  })

  expect locate([], marks, building)?.spot == hidden.spot
  expect locate([hidden], marks, building) is none
}

test "the search takes the softest source that fits, and empty rooms don't steer it" {
  marks = painted([
    (1, 101, :disturbed), (2, 101, :disturbed), (2, 105, :disturbed), (2, 103, :empty),
    (1, 103, :quiet),
  ])

  // The pump accounts for both of the 1st's marks, one rightly and one wrongly.
  guess = locate([pump_in(101, 37, off: [2])], marks, Building { floors: 2, bays: 4 })
  expect guess == Guess {
    spot: Spot { level: 1, bay: 2, row: :front },
    loudness: 37,
    tally: Tally { explained: 2 },
  }
}

test "the example's pump would be found to within a bay if nobody had marked it" {
  book = example_case(march_2026(9))
  bar = book.sources.filter(source => source.kind == :bar)
  guess = locate(bar, book.marks, book.building) else panic("there are complaints to explain")

  // It's really in bay 8. A heavy sleeper in 318 pushes the guess one bay away.
  expect (guess.spot.level, guess.spot.bay) == (4, 7)
}
