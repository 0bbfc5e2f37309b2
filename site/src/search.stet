// Works backward from the marks, to how loud a source would have to be, or where it would stand.
import ./building { Building, Row, Spot, basement }
import ./evidence { Marks, Tally }
import ./source { Loudness, Source, disturbing_level, max_loudness, min_loudness }

pub data Guess { spot: Spot, loudness: Loudness, tally: Tally }

// The softest setting at which this source fits best on its own. Each stay comes within earshot at
// some loudness and stays there, so one pass over the marks is enough for every setting.
pub fn tune(source: Source, marks: Marks) -> Guess {
  var reached = List.filled(max_loudness + 1, Tally {}), tally = Tally {}
  for stay, mark in marks {
    if mark == :disturbed { tally.unexplained += 1 }
    needed = disturbing_level + source.route_to(stay.room.spot()).loss()
    if needed > max_loudness or not source.is_active(stay.night) { continue }
    if mark == :disturbed { reached[needed].explained += 1 }
    if mark == :quiet { reached[needed].false_alarms += 1 }
  }

  var best = Guess { spot: source.spot, loudness: min_loudness, tally }
  for loudness in min_loudness..=max_loudness {
    tally.explained += reached[loudness].explained
    tally.unexplained -= reached[loudness].explained
    tally.false_alarms += reached[loudness].false_alarms
    if loudness == min_loudness or tally.fit() > best.tally.fit() {
      best = Guess { ..best, loudness, tally }
    }
  }

  best
}

// Where a source that nobody has marked would best account for the complaints that `known` leaves
// unexplained, if it ran every night. It's none if there's nothing for it to explain.
pub fn locate(known: [Source], marks: Marks, building: Building) -> Guess? {
  open =
    marks.filter((stay, mark) => evidence.judge(known, stay, mark) is :unexplained | :rightly_quiet)
  var guesses = List<Guess>()
  for level in basement..=building.roof() {
    for bay in 1..=building.bays {
      for row in Row.all {
        guesses.push(tune(unknown_at(Spot { level, bay, row }), open))
      }
    }
  }

  guesses.retain(guess => guess.tally.explained > 0)
  guesses.min_by(guess => (-guess.tally.fit(), guess.loudness))
}

fn unknown_at(spot: Spot) -> Source {
  Source { id: 0, name: "", kind: :other, spot, loudness: min_loudness }
}
