import ./fixtures { painted, pump_in, stay }

// The pump reaches 101, 103 and 201, and is off on the 2nd.
fn pump() -> Source { pump_in(101, 38, off: [2]) }

fn two_nights() -> Marks {
  painted([
    (1, 101, :disturbed), (1, 109, :disturbed), (1, 107, :disturbed), (1, 103, :quiet),
    (1, 105, :quiet), (1, 201, :empty), (2, 101, :disturbed), (2, 103, :quiet),
  ])
}

test "each mark is counted against the night that it's on" {
  counts = tally([pump()], two_nights())
  expect counts == Tally { explained: 1, unexplained: 3, false_alarms: 1 }
  expect counts.fit() == 20
}

test "findings are listed newest first, and then by room" {
  expect stays_found(:unexplained, [pump()], two_nights())
    == [stay(2, 101), stay(1, 107), stay(1, 109)]
  expect stays_found(:false_alarm, [pump()], two_nights()) == [stay(1, 103)]
}

test "a quiet room counts against a source, but an empty one doesn't" {
  expect tally([pump()], painted([(1, 101, :disturbed), (1, 103, :quiet)])).fit() == 50
  expect tally([pump()], painted([(1, 101, :disturbed), (1, 103, :empty)])).fit() == 100
}

expect Tally {}.fit() == 0
expect Tally { explained: 999, unexplained: 1 }.fit() == 99
expect Tally { explained: 1, unexplained: 999 }.fit() == 1
