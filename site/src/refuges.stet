// Which rooms to give light sleepers.
import time { Date }
import ./building { Room }
import ./casebook { Casebook }
import ./evidence { Stay }
import ./sound
import ./source { Source, level_at, max_sources, total_power, would_disturb }

// A sound of this many decibels wakes a light sleeper.
pub const waking_level = 25

pub data Refuge { room: Room, decibels: Int, quiet_nights: Int }

// `unexplained` has the complaints whose cause is unknown, so the rooms round them are in doubt.
// `sources` are all of the casebook's, and not just those that fit the complaints.
fn is_refuge(
  room: Room,
  book: Casebook,
  sources: [Source],
  tonight: Date,
  unexplained: [Stay],
) -> Bool {
  // There's no other reason to hold a room back.
  claim result
    or total_power(sources, room.spot(), tonight) >= sound.power(waking_level)
    or (any stay in unexplained { stay.room.steps_to(room) <= 1 })
    or any stay, mark in book.marks {
      stay.room == room and (mark == :disturbed or (mark == :quiet and stay.night == tonight))
    }

  total_power(sources, room.spot(), tonight) < sound.power(waking_level)
    and book.marks.get(Stay { night: tonight, room }) != :quiet
    and not unexplained.any(stay => stay.room.is_near(room))
    and not book.marks.any((stay, mark) => mark == :disturbed and stay.room == room)
}

fn refuge(room: Room, book: Casebook, sources: [Source], tonight: Date) -> Refuge {
  Refuge {
    room,
    decibels: level_at(sources, room.spot(), tonight),
    quiet_nights: book.marks.count((stay, mark) => mark == :quiet and stay.room == room),
  }
}

// A guest's word is worth more than the model's, so the rooms with most quiet nights come first.
// Ties go to the lower level, and then to the room that's farther from any unexplained complaint.
fn find(book: Casebook, sources: [Source], tonight: Date, unexplained: [Stay]) -> List<Refuge> {
  claim every it in result {
    it.quiet_nights == book.marks.count((stay, mark) => mark == :quiet and stay.room == it.room)
  }

  // Nobody is sent where a light sleeper would be woken, let alone an ordinary one.
  claim every it in result {
    it.decibels == level_at(sources, it.room.spot(), tonight) and it.decibels < 25
  }

  claim every at in 1..result.size { result[at - 1].quiet_nights >= result[at].quiet_nights }
  claim every at in 1..result.size {
    result[at - 1].quiet_nights > result[at].quiet_nights
      or result[at - 1].decibels <= result[at].decibels
  }

  // Each safe room in the building is offered, and just once.
  claim every room: Room {
    if book.building.has_room(room) and is_refuge(room, book, sources, tonight, unexplained) {
      any it in result { it.room == room }
    }
  }

  claim every it in result { book.building.has_room(it.room) }
  claim result.all_distinct(it => it.room)

  // Nobody is sent beside a noise with no cause.
  claim every it in result {
    every stay in unexplained { stay.room.steps_to(it.room) > 1 }
  }

  // Nobody is sent where another guest has complained, or is known to be sleeping tonight.
  claim every it in result {
    every stay, mark in book.marks {
      stay.room != it.room or mark == :empty or (mark == :quiet and stay.night != tonight)
    }
  }

  rooms = book.building.rooms().filter(room => is_refuge(room, book, sources, tonight, unexplained))
  var refuges = rooms.map(room => refuge(room, book, sources, tonight))
  refuges.sort_by(it => (-it.quiet_nights, it.decibels, -clearance(it.room, unexplained)))
  refuges
}

spec fn is_beside_a_mystery(room: Room, book: Casebook, suspects: [Source]) -> Bool {
  any stay, mark in book.marks {
    mark == :disturbed
      and stay.room.steps_to(room) <= 1
      and not would_disturb(suspects, stay.room, stay.night)
  }
}

// Somebody has confirmed a quiet room, and the suspects explain at least as many complaints as they
// get marks wrong, which is a fit of 50% or more.
spec fn can_be_relied_on(suspects: [Source], book: Casebook) -> Bool {
  counts = evidence.tally(suspects, book.marks)
  (any _, mark in book.marks { mark == :quiet })
    and counts.explained > 0
    and counts.explained >= counts.unexplained + counts.false_alarms
}

// A suspect counts at the louder of its setting and its fitted loudness, and any other source at
// its setting.
fn erring_loud(sources: [Source], suspects: [Source]) -> List<Source> {
  claim result.size == sources.size
  claim every at, source in sources {
    identical(result[at], Source { ..source, loudness: result[at].loudness })
  }

  claim every at, source in sources {
    result[at].loudness >= source.loudness
      and every it in suspects { it.id != source.id or result[at].loudness >= it.loudness }
  }

  claim every at, source in sources {
    result[at].loudness == source.loudness
      or any it in suspects { it.id == source.id and it.loudness == result[at].loudness }
  }

  sources.map(source => {
    fitted = suspects.filter(it => it.id == source.id).map(it => it.loudness).max()
    Source { ..source, loudness: max(source.loudness, fitted else source.loudness) }
  })
}

// The rooms to offer, if `suspects` are the best explanation of the complaints, at their fitted
// loudnesses. If they're in doubt, every complaint counts as unexplained.
pub fn advise(book: Casebook, tonight: Date, suspects: [Source]) -> List<Refuge> {
  require suspects.size <= max_sources

  spec relied_on = if can_be_relied_on(suspects, book) { suspects } else { [] }
  spec counted = erring_loud(book.sources, suspects)

  // This line carries the claims of `find` over to what the page shows.
  claim result
    == find(book, counted, tonight, evidence.stays_found(:unexplained, relied_on, book.marks))
  claim every it in result { not is_beside_a_mystery(it.room, book, suspects) }

  // Whatever the suspects are, no room looks quieter than the settings make it.
  claim every it in result {
    level_at(book.sources, it.room.spot(), tonight) <= it.decibels < 25
  }

  // Nobody is put beside a complaint on the word of a doubtful explanation.
  claim can_be_relied_on(suspects, book) or every it in result {
    every stay, mark in book.marks { mark != :disturbed or stay.room.steps_to(it.room) > 1 }
  }

  claim every room: Room {
    if book.building.has_room(room) and is_refuge(room, book, counted, tonight, []) {
      is_beside_a_mystery(room, book, relied_on) or any it in result { it.room == room }
    }
  }

  doubt = evidence.tally(suspects, book.marks).doubt(book.marks)
  prove (doubt is none) == can_be_relied_on(suspects, book)
  trusted: [Source] = if doubt is none { suspects } else { [] }
  sources = erring_loud(book.sources, suspects)
  prove every room: Room {
    level_at(book.sources, room.spot(), tonight) <= level_at(sources, room.spot(), tonight)
  } by {
    source.louder_is_never_quieter(book.sources, sources, room.spot(), tonight)
  }

  find(book, sources, tonight, evidence.stays_found(:unexplained, trusted, book.marks))
}

fn clearance(room: Room, unexplained: [Stay]) -> Int {
  unexplained.map(stay => stay.room.steps_to(room)).min() else 0
}
