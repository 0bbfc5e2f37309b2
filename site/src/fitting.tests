import ./fixtures { Day, painted, pump_in, unmeasured }

fn loudnesses(group: [Source], marks: Marks) -> List<Int> {
  fit(group, marks).as_fitted().map(source => Int(source.loudness))
}

test "a source goes up to 20 dB over its setting, or 10 under, and no further" {
  // From 101, it takes 54 dB to disturb the room three floors up, and 62 dB for the next.
  marks = painted([(1, 401, :disturbed), (1, 501, :quiet)])
  (setting, fitted) = each((33, 33), (34, 54), (58, 58), (71, 61), (72, 72))
  expect loudnesses([unmeasured(pump_in(101, setting))], marks) == [fitted]
  expect loudnesses([pump_in(101, setting)], marks) == [setting]
}

test "a source stays within 30 to 90 dB" {
  // It takes 86 dB to reach 801, and 901 would take 94.
  far = painted([(1, 801, :disturbed), (1, 901, :disturbed)])
  expect loudnesses([unmeasured(pump_in(101, 80))], far) == [86]

  // At 36 dB it spares 103, and 101 would take 29.
  near = painted([(1, 901, :disturbed), (1, 101, :quiet), (1, 103, :quiet)])
  expect loudnesses([unmeasured(pump_in(101, 38)), pump_in(901, 30)], near) == [36, 30]
}

test "with nothing to explain, a source stays at its setting" {
  marks = each(painted([]), painted([(1, 101, :quiet)]), painted([(2, 101, :disturbed)]))
  expect loudnesses([unmeasured(pump_in(101, 35, off: [2]))], marks) == [35]
}

test "a pair is fitted together, and a tie leaves the first source the softer" {
  // Each brings 26 dB to 103. Adding 1 dB to both will do, and so will adding 2 dB to either.
  (one, other) = (unmeasured(pump_in(101, 33)), unmeasured(pump_in(105, 33)))
  expect loudnesses(each([one, other], [other, one]), painted([(1, 103, :disturbed)])) == [33, 35]
}

// These are small, so that generated sources and marks often meet.
type Storey = Int where 1 <= it <= 4
type Door = Int where 1 <= it <= 10

data Machine {
  floor: Storey,
  door: Door,
  loudness: Loudness,
  off: Day,
  is_shaft: Bool,
  is_measured: Bool,
}

fn Machine.source(self) -> Source {
  Source {
    ..pump_in(@floor * 100 + @door, @loudness, off: [@off]),
    kind: if @is_shaft { :elevator } else { :pump },
    is_measured: @is_measured,
  }
}

fn model_choices(source: Source) -> List<Source> {
  var choices = List<Source>()
  for loudness in 30..=90 {
    over = loudness - source.loudness
    if over == 0 or (not source.is_measured and -10 <= over <= 20) {
      choices.push(Source { ..source, loudness })
    }
  }

  choices
}

// Tallies every combination from scratch, softest first, and takes the first of the best.
fn model_fit(group: [Source], marks: Marks) -> Candidate? {
  var tries = List<Candidate>()
  for one in model_choices(group[0]) {
    first = Member { source: group[0], fitted_loudness: one.loudness }
    change = (one.loudness - group[0].loudness).abs()
    if group.size == 1 {
      tries.push(Candidate { members: [first], change, tally: evidence.tally([one], marks) })
      continue
    }

    for other in model_choices(group[1]) {
      tries.push(Candidate {
        members: [first, Member { source: group[1], fitted_loudness: other.loudness }],
        change: change + (other.loudness - group[1].loudness).abs(),
        tally: evidence.tally([one, other], marks),
      })
    }
  }

  tries.sorted_by(it => (-it.tally.fit(), it.change)).first()
}

test "fitting finds what trying every combination does" (
  machines: [Machine; 2],
  entries: List<(Day, Storey, Door, Mark)>,
) {
  marks = painted(entries.map(((day, floor, door, mark)) => (Int(day), floor * 100 + door, mark)))
  sources = machines.map(it => it.source())
  for group in [sources[..1], sources[..]] { expect fit(group, marks) == model_fit(group, marks) }
}

// A room on the first floor.
type Number = Int where 101 <= it <= 140

test "tuning finds what trying every loudness does" (
  at: Number,
  entries: List<(Day, Number, Mark)>,
) {
  marks = painted(entries.map(((day, number, mark)) => (Int(day), Int(number), mark)))
  best = tune(pump_in(at, 50, off: [2]), marks)
  for loudness in min_loudness..=max_loudness {
    tally = evidence.tally([pump_in(at, loudness, off: [2])], marks)
    if loudness == best.loudness { expect tally == best.tally }
    if loudness < best.loudness { expect tally.fit() < best.tally.fit() }
    expect tally.fit() <= best.tally.fit()
  }
}
