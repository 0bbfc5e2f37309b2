// Works backward from the marks, to how loud a source would have to be, or where it would stand.
import ./building { Building, Row, Spot, basement }
import ./evidence { Mark, Marks, Stay, Tally }
import ./source {
  Loudness, Source, disturbing_level, max_loudness, max_sources, min_loudness, would_disturb,
}

part proofs/search

pub data Guess { spot: Spot, loudness: Loudness, tally: Tally }

// What the ranking would count for this source alone, at another loudness.
spec fn tally_at(source: Source, loudness: Loudness, marks: Marks) -> Tally {
  evidence.tally([Source { ..source, loudness }], marks)
}

spec fn is_no_better(tally: Tally, loudness: Loudness, best: Guess) -> Bool {
  tally.fit() < best.tally.fit() or (tally.fit() == best.tally.fit() and loudness >= best.loudness)
}

// The softest setting at which this source fits best on its own. Each stay comes within earshot at
// some loudness and stays there, so one pass over the marks is enough for every setting.
pub fn tune(source: Source, marks: Marks) -> Guess {
  spec complaints = marks.count((_, mark) => mark == :disturbed)
  claim result.spot == source.spot
  claim result.tally == tally_at(source, result.loudness, marks)
  claim result.tally.explained + result.tally.unexplained == complaints
  claim every other: Loudness { is_no_better(tally_at(source, other, marks), other, result) }

  spec entries = marks.entry_list()
  var reached = List.filled(max_loudness + 1, Tally {}), tally = Tally {}
  for stay, mark in marks {
    spec seen = entries[..marks.size - _rest.size()]

    invariant reached.size == max_loudness + 1
    invariant tally.explained == 0 and tally.false_alarms == 0
    invariant tally.unexplained == seen.count(it => it.value == :disturbed)
    invariant every at in 0..=max_loudness {
      reached[at].explained == count_reached_at(at, seen, :disturbed, source)
        and reached[at].false_alarms == count_reached_at(at, seen, :quiet, source)
    }

    if mark == :disturbed { tally.unexplained += 1 }
    needed = disturbing_level + source.route_to(stay.room.spot()).loss()
    if needed > max_loudness or not source.is_active(stay.night) { continue }
    if mark == :disturbed { reached[needed].explained += 1 }
    if mark == :quiet { reached[needed].false_alarms += 1 }
  }

  var best = Guess { spot: source.spot, loudness: min_loudness, tally }
  for loudness in min_loudness..=max_loudness {
    invariant tally.explained == count_reached_by(loudness - 1, entries, :disturbed, source)
    invariant tally.false_alarms == count_reached_by(loudness - 1, entries, :quiet, source)
    invariant tally.explained + tally.unexplained == complaints
    invariant best.spot == source.spot and best.loudness <= loudness
    invariant best.tally.explained + best.tally.unexplained == complaints
    invariant loudness == min_loudness or best.tally == tally_at(source, best.loudness, marks)
    invariant every other: Loudness {
      other >= loudness or is_no_better(tally_at(source, other, marks), other, best)
    }

    proof one_step_louder(loudness, entries, :disturbed, source)
    proof one_step_louder(loudness, entries, :quiet, source)
    proof reached_means_loud(loudness, entries, :disturbed, source)
    proof reached_means_loud(loudness, entries, :quiet, source)
    tally.explained += reached[loudness].explained
    tally.unexplained -= reached[loudness].explained
    tally.false_alarms += reached[loudness].false_alarms
    prove tally == tally_at(source, loudness, marks)
    if loudness == min_loudness or tally.fit() > best.tally.fit() {
      best = Guess { ..best, loudness, tally }
    }
  }

  best
}

// Where a source that nobody has marked would best account for the complaints that `known` leaves
// unexplained, if it ran every night. It's none if there's nothing for it to explain.
pub fn locate(known: [Source], marks: Marks, building: Building) -> Guess? {
  spec left = open_marks(known, marks)
  claim if result is some(guess) {
    building.has(guess.spot)
      and guess.tally.explained > 0
      and guess == tune(unknown_at(guess.spot), left)
  }

  // No other spot fits better, even at its own best loudness.
  claim every spot: Spot {
    if building.has(spot) {
      tune(unknown_at(spot), left).tally.fit() <= (result?.tally.fit() else 0)
    }
  }

  // It never gives up while a complaint is unexplained, since a source in that room would do.
  claim every stay, mark in left {
    if mark == :disturbed and building.has_room(stay.room) { result is not none }
  }

  open = open_marks(known, marks)
  prove every stay, mark in open {
    if mark == :disturbed { tune(unknown_at(stay.room.spot()), open).tally.fit() > 0 }
  } by {
    a_source_in_the_room_explains(stay, open)
  }

  var guesses = building.spots().map(spot => tune(unknown_at(spot), open))
  guesses.retain(guess => guess.tally.explained > 0)
  guesses.min_by(guess => (-guess.tally.fit(), guess.loudness))
}

// The complaints and the quiet rooms that are out of earshot of `known`. No empty room is among
// them.
fn open_marks(known: [Source], marks: Marks) -> Marks {
  require known.size <= max_sources
  claim every stay, mark in result { marks.get(stay) == mark }
  claim every stay, mark in marks {
    result.has(stay) == (mark != :empty and not would_disturb(known, stay.room, stay.night))
  }

  marks.filter((stay, mark) => evidence.judge(known, stay, mark) is :unexplained | :rightly_quiet)
}

fn unknown_at(spot: Spot) -> Source {
  claim result.spot == spot and result.nights_off.is_empty() and not result.kind.is_shaft

  Source { id: 0, name: "", kind: :other, spot, loudness: min_loudness }
}
