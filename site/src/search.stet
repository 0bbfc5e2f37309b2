// Works backward from the marks, to where a source that nobody has marked would stand.
import ./building { Building, Spot }
import ./evidence { Marks, Stay, Tally }
import ./fitting { tally_at, tune }
import ./source { Loudness, Source, max_sources, min_loudness, would_disturb }

pub data Guess { spot: Spot, loudness: Loudness, tally: Tally }

// Where a source that nobody has marked would best account for the complaints that `known` leaves
// unexplained, if it ran every night. It's none if there's nothing for it to explain.
pub fn locate(known: [Source], marks: Marks, building: Building) -> Guess? {
  spec left = open_marks(known, marks)
  claim if result is some(guess) {
    building.has(guess.spot)
      and guess.tally.explained > 0
      and guess.loudness == tune(unknown_at(guess.spot), left).loudness
      and guess.tally == tune(unknown_at(guess.spot), left).tally
  }

  // No other spot fits better, even at its own best loudness.
  claim every spot: Spot {
    if building.has(spot) {
      tune(unknown_at(spot), left).tally.fit() <= (result?.tally.fit() else 0)
    }
  }

  // It never gives up while a complaint is unexplained, since a source in that room would do.
  claim every stay, mark in left {
    if mark == :disturbed and building.has_room(stay.room) { result is not none }
  }

  open = open_marks(known, marks)
  prove every stay, mark in open {
    if mark == :disturbed { tune(unknown_at(stay.room.spot()), open).tally.fit() > 0 }
  } by {
    a_source_in_the_room_explains(stay, open)
  }

  var guesses = building.spots().map(spot => guess_at(spot, open))
  guesses.retain(guess => guess.tally.explained > 0)
  guesses.min_by(guess => (-guess.tally.fit(), guess.loudness))
}

fn guess_at(spot: Spot, marks: Marks) -> Guess {
  best = tune(unknown_at(spot), marks)
  Guess { spot, loudness: best.loudness, tally: best.tally }
}

// The complaints and the quiet rooms that are out of earshot of `known`. No empty room is among
// them.
fn open_marks(known: [Source], marks: Marks) -> Marks {
  require known.size <= max_sources
  claim every stay, mark in result { marks.get(stay) == mark }
  claim every stay, mark in marks {
    result.has(stay) == (mark != :empty and not would_disturb(known, stay.room, stay.night))
  }

  marks.filter((stay, mark) => evidence.judge(known, stay, mark) is :unexplained | :rightly_quiet)
}

fn unknown_at(spot: Spot) -> Source {
  claim result.spot == spot and result.nights_off.is_empty() and not result.kind.is_shaft

  Source { id: 0, name: "", kind: :other, spot, loudness: min_loudness }
}

proof fn a_source_in_the_room_explains(stay: Stay, marks: Marks) {
  require marks.get(stay) == :disturbed

  spec source = unknown_at(stay.room.spot())
  claim tune(source, marks).tally.fit() > 0

  prove would_disturb([source], stay.room, stay.night)
  prove tally_at(source, min_loudness, marks).explained > 0
}
