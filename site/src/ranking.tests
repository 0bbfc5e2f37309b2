import ./evidence { Mark }
import ./fixtures { Day, march_2026, painted, pump_in, room, stay, unmeasured }

fn fits(candidates: [Candidate]) -> List<Text> {
  candidates.map(candidate => "{candidate.name()}: {candidate.tally.fit()}")
}

fn three_pumps() -> List<Source> { [pump_in(901, 37), pump_in(119, 37), pump_in(101, 37)] }

fn two_clusters() -> Marks {
  painted([(1, 101, :disturbed), (1, 103, :disturbed), (1, 119, :disturbed)])
}

test "singles and pairs are ranked by fit, and a single wins a tie" {
  expect fits(rank(three_pumps(), two_clusters())) == [
    "Pump 119 + Pump 101: 100", "Pump 101: 66", "Pump 901 + Pump 101: 66", "Pump 119: 33",
    "Pump 901 + Pump 119: 33", "Pump 901: 0",
  ]
}

test "the shortlist has only the pairs that beat both of their sources" {
  expect fits(shortlist(rank(three_pumps(), two_clusters())))
    == ["Pump 119 + Pump 101: 100", "Pump 101: 66", "Pump 119: 33", "Pump 901: 0"]
}

test "there's no leader until something is explained" {
  expect leader(rank([], two_clusters())) is none
  expect leader(rank([pump_in(901, 37)], two_clusters())) is none
  expect leader(rank(three_pumps(), two_clusters()))?.name() == "Pump 119 + Pump 101"
}

test "a pair that explains one complaint among hundreds beats the sources that explain none" {
  var marks = painted([(1, 103, :disturbed)])
  for day in 1..=30 {
    for number in 901..=910 { marks[stay(day, number)] = :disturbed }
  }

  ranked = rank([pump_in(101, 34), pump_in(105, 34)], marks)
  expect leader(ranked)?.name() == "Pump 101 + Pump 105"
  expect fits(shortlist(ranked)) == ["Pump 101 + Pump 105: 1", "Pump 101: 0", "Pump 105: 0"]
}

test "of two sources that explain the same, the one with fewer false alarms leads" {
  var marks = painted([(1, 105, :quiet)])
  for day in 1..=28 {
    for number in [101, 901, 902] {
      if (day, number) != (1, 101) { marks[stay(day, number)] = :disturbed }
    }
  }

  // Both explain 27 of 83 complaints, and the false alarm in 105 is lost in the rounding.
  (loud, soft) = (pump_in(103, 44), pump_in(101, 37))
  ranked = rank(each([loud, soft], [soft, loud]), marks)
  expect fits(shortlist(ranked)) == ["Pump 101: 32", "Pump 103: 32"]
  expect leader(ranked)?.name() == "Pump 101"
}

test "a source can have a different loudness in each row, and a tie goes to the least change" {
  // Either needs 37 dB to disturb 103 alone. Together, 31 and 36 dB would be as small a change.
  (soft, loud) = (unmeasured(pump_in(101, 30)), unmeasured(pump_in(105, 34)))
  ranked = rank([soft, loud], painted([(1, 103, :disturbed)]))
  expect fits(ranked) == ["Pump 105: 100", "Pump 101: 100", "Pump 101 + Pump 105: 100"]
  expect ranked.map(it => it.as_fitted().map(source => Int(source.loudness)))
    == [[37], [37], [30, 37]]
}

// Each entry has a room's number, and how many nights it was disturbed.
fn complaints(entries: [(Int, Int)]) -> Marks {
  painted(
    entries.flat_map(
      ((number, nights)) => List.filled_by(nights, at => (at + 1, number, Mark.disturbed))
    )
  )
}

test "a fitted pair is held to the hotel's best single source, and a measured pair to its own" {
  marks = complaints([(101, 10), (120, 1), (901, 6), (920, 5), (1520, 3)])
  sources = [pump_in(101, 30), pump_in(120, 30), unmeasured(pump_in(901, 30)), pump_in(920, 30)]

  // Pump 901 + Pump 920 is 20 points better than either, but only 4 better than Pump 101.
  expect fits(shortlist(rank(sources, marks))) == [
    "Pump 101 + Pump 901: 64", "Pump 101 + Pump 920: 60", "Pump 101 + Pump 120: 44", "Pump 101: 40",
    "Pump 901: 24", "Pump 120 + Pump 920: 24", "Pump 920: 20", "Pump 120: 4",
  ]
}

test "a fitted pair needs no margin when no single source explains anything" {
  // At their loudest, each brings 27 dB to 401.
  sources = [unmeasured(pump_in(101, 31)), unmeasured(pump_in(701, 31))]
  ranked = rank(sources, complaints([(401, 1), (2020, 24)]))
  expect fits(shortlist(ranked)) == ["Pump 101 + Pump 701: 4", "Pump 101: 0", "Pump 701: 0"]
  expect leader(ranked)?.name() == "Pump 101 + Pump 701"
}

// These are small, so that generated sources and marks often meet.
type Number = Int where 101 <= it <= 108
type Soft = Int where 30 <= it <= 50

// The same sum, in floating point, and straight from the definition of a decibel.
fn model_is_loud(sources: [Source], day: Int, number: Int) -> Bool {
  var power = 0.0
  for source in sources {
    level = source.loudness - source.route_to(room(number).spot()).loss()
    if level >= 0 and not source.nights_off.has(march_2026(day)) {
      power += 10.0.pow(F64(level) / 10.0)
    }
  }

  power > 999.999
}

test "the ranking matches a plain model" (
  pumps: [(Number, Soft, Day, Bool); 4],
  entries: List<(Day, Number, Mark)>,
) {
  sources = pumps.map(((number, loudness, day, is_measured)) => Source {
    ..pump_in(number, loudness, off: [day]),
    is_measured,
  })

  marks = painted(entries.map(((day, number, mark)) => (Int(day), Int(number), mark)))
  ranked = rank(sources, marks)
  expect ranked.size == 4 + 6
  expect ranked == rank(sources, marks.filter((_, mark) => mark != :empty))
  for it in ranked {
    loud =
      marks.filter((stay, _) => model_is_loud(it.as_fitted(), stay.night.day, stay.room.number()))
    expect it.tally.explained == loud.count((_, mark) => mark == :disturbed)
    expect it.tally.false_alarms == loud.count((_, mark) => mark == :quiet)
  }
}
