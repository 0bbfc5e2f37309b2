// Everything that the team has recorded about one hotel, and the changes that they can make to it.
import json { Json }
import time { Date }
import ./building { Building, Floor, Room }
import ./evidence { Mark, Marks, Stay }
import ./names
import ./source { Source, max_sources }

// Only a file that was edited by hand has an id above this, which leaves room for one more id than
// there can be sources.
const last_counted_id = Int.max_value() - max_sources - 1

pub type Refusal = too_many_sources | outside_building | changed_meanwhile

pub type Casebook {
  pub hotel: Text,
  pub is_example: Bool = false,
  pub readonly building: Building,
  pub readonly sources: List<Source> = [],
  pub readonly marks: Marks = Map(),
  highest_id: Int = 0,
} where sources.size <= max_sources
  // Nothing that counts toward a ranking is out of sight.
  claim every stay, _ in @marks { @building.has_room(stay.room) }
  claim every source in @sources { @building.has(source.spot) }
  claim every later in 0..@sources.size {
    every earlier in 0..later { @sources[earlier].id != @sources[later].id }
  }
  // An engineer can be told which source to inspect.
  claim every later in 0..@sources.size {
    every earlier in 0..later {
      not names.is_same(@sources[earlier].name, @sources[later].name)
    }
  }

// A casebook as a file or the browser holds it, where sources may share a name.
data SavedCase {
  hotel: Text,
  is_example: Bool = false,
  building: Building,
  sources: List<Source> = [],
  marks: Marks = Map(),
  highest_id: Int = 0,
}

pub SavedCase is Json

pub Casebook is StandIn {
  fn stand_in(self) -> SavedCase {
    SavedCase {
      hotel: @hotel,
      is_example: @is_example,
      building: @building,
      sources: @sources,
      marks: @marks,
      highest_id: @highest_id,
    }
  }

  fn from_stand_in(take saved: SavedCase) -> Casebook? {
    SavedCase { hotel, is_example, building, sources, marks, highest_id } = take saved
    is_sound = sources.size <= max_sources
      and Set.of(sources.map(source => source.id)).size == sources.size
      and sources.all(source => building.has(source.spot))
      and marks.all((stay, _) => building.has_room(stay.room))
    if not is_sound { return none }
    Casebook {
      hotel,
      is_example,
      building,
      sources: names.number_twins(sources),
      marks,
      highest_id,
    }
  }
}

pub proof fn a_saved_case_opens_unchanged(book: Casebook) {
  claim Casebook.from_stand_in(book.stand_in()) == book
}

pub fn Casebook.new(hotel: Str, building: Building) -> Casebook { Casebook { hotel, building } }

// Gives these rooms a mark for one night, or with none, erases theirs.
pub fn Casebook.paint(edit self, night: Date, rooms: [Room], mark: Mark?) {
  claim every room in rooms {
    if @building.has_room(room) { @marks.get(Stay { night, room }) == mark }
  }

  // The other nights and the other rooms stay as they were.
  claim every stay: Stay {
    (stay.night == night and rooms.has(stay.room)) or @marks.get(stay) == (old @marks).get(stay)
  }

  claim identical(self, Casebook { ..old self, marks: @marks })

  for room in rooms {
    if @building.has_room(room) { @set_mark(Stay { night, room }, mark) }
  }
}

fn Casebook.set_mark(edit self, stay: Stay, mark: Mark?) {
  require @building.has_room(stay.room)
  claim @marks.get(stay) == mark
  claim every other: Stay {
    other == stay or @marks.get(other) == (old @marks).get(other)
  }

  if mark is some(paint) { @marks[stay] = paint } else { @marks.swap_remove(stay) }
}

pub fn Casebook.unpainted_rooms(self, night: Date, floor: Floor) -> List<Room> {
  claim every room: Room {
    result.has(room)
      == (@building.has_room(room) and room.floor == floor and not @marks.has(Stay { night, room }))
  }

  @building.rooms().filter(room => room.floor == floor and not @marks.has(Stay { night, room }))
}

// Records that the rest of a floor's guests heard nothing, and returns how many rooms that changed.
pub fn Casebook.mark_rest_quiet(edit self, night: Date, floor: Floor) -> Int {
  claim every stay: Stay {
    if stay.night == night and stay.room.floor == floor and @building.has_room(stay.room) {
      @marks.get(stay) == ((old @marks).get(stay) else Mark.quiet)
    } else {
      @marks.get(stay) == (old @marks).get(stay)
    }
  }

  // No complaint is lost, and no empty room becomes evidence of quiet.
  claim every stay, mark in old @marks { @marks.get(stay) == mark }

  claim result == @building.rooms().count(room => {
    @marks.get(Stay { night, room }) != (old @marks).get(Stay { night, room })
  })

  claim identical(self, Casebook { ..old self, marks: @marks })

  rooms = @unpainted_rooms(night, floor)
  @paint(night, rooms, :quiet)
  rooms.size
}

pub fn Casebook.clear_night(edit self, night: Date) {
  claim every stay: Stay {
    @marks.get(stay) == if stay.night == night { none } else { (old @marks).get(stay) }
  }

  claim identical(self, Casebook { ..old self, marks: @marks })

  @marks.retain((stay, _) => stay.night != night)
}

pub fn Casebook.count_on(self, night: Date, wanted: Mark) -> Int {
  @marks.count((stay, mark) => mark == wanted and stay.night == night)
}

pub fn Casebook.is_painted(self, night: Date) -> Bool {
  @marks.any((stay, _) => stay.night == night)
}

pub fn Casebook.last_painted_night(self) -> Date? { @marks.map((stay, _) => stay.night).max() }

pub fn Casebook.source(self, id: Int) -> Source? { @sources.first_where(source => source.id == id) }

// This counts on from the highest id that the case has had, and so passes over a removed source's.
// An id can still be given out again: after an Undo, in another case, or if a file has used them
// up, when the last few are shared out. So a form and a pick compare more than the id.
pub fn Casebook.unused_id(self) -> Int {
  claim every source in @sources { source.id != result }
  claim if @highest_id <= last_counted_id { result > @highest_id }
  claim never panics
  claim terminates

  first = min(@highest_id, last_counted_id) + 1
  var id = first
  while @sources.any(source => source.id == id) {
    invariant id - first <= @sources.count(source => source.id < id)

    id += 1
  }

  id
}

// Every source with another id is in both lists, unchanged.
spec fn differ_only_at(id: Int, some_sources: [Source], others: [Source]) -> Bool {
  (every source in some_sources { source.id == id or others.has(source) })
    and (every source in others { source.id == id or some_sources.has(source) })
}

// Adds a source, or replaces the one that has its id. If another has its name, it gets a number.
pub fn Casebook.put_source(edit self, take source: Source) {
  spec given = old source
  spec name = names.free_name(given.name, given.id, old @sources)
  spec has_place = old @sources.size < max_sources or (old @sources).any(it => it.id == given.id)
  claim succeeds == (@building.has(given.spot) and has_place)
  claim if fails { identical(self, old self) } else { @sources.has(Source { ..given, name }) }
  claim differ_only_at(given.id, @sources, old @sources)
  claim identical(@marks, old @marks) and @building == old @building
  claim @highest_id >= old @highest_id

  if not @building.has(source.spot) { fail Refusal.outside_building }
  source.name = names.free_name(source.name, source.id, @sources)
  if @sources.find_where(other => other.id == source.id) is some(at) {
    @sources[at] = source
  } else {
    if @sources.size == max_sources { fail Refusal.too_many_sources }
    @highest_id = max(@highest_id, source.id)
    @sources.push(source)
  }
}

pub fn Casebook.remove_source(edit self, id: Int) {
  claim every source in @sources { source.id != id }
  claim differ_only_at(id, @sources, old @sources)
  claim identical(@marks, old @marks) and @building == old @building
  claim @highest_id >= old @highest_id
  claim if (old @sources).any(source => source.id == id) { @highest_id >= id }

  if @sources.find_where(source => source.id == id) is some(at) {
    // A file's highest_id may be missing, or too low.
    @highest_id = max(@highest_id, id)
    _ = @sources.remove(at)
  }
}

pub fn Casebook.set_active(edit self, id: Int, night: Date, is_active: Bool) {
  claim every source in @sources { source.id != id or source.nights_off.has(night) != is_active }

  // Its other nights stay as they were, and so does everything else.
  claim @sources.size == old @sources.size
  claim every at, before in old @sources {
    every date: Date {
      (before.id == id and date == night)
        or @sources[at].nights_off.has(date) == before.nights_off.has(date)
    }
  }

  claim every at, before in old @sources {
    identical(@sources[at], Source { ..before, nights_off: @sources[at].nights_off })
  }

  claim identical(self, Casebook { ..old self, sources: @sources })

  at = @sources.find_where(source => source.id == id) else return
  edit nights_off = @sources[at].nights_off
  if is_active { nights_off.swap_remove(night) } else { nights_off.add(night) }
}

pub fn Casebook.treat_all_as_unmeasured(edit self) {
  claim @sources.size == old @sources.size
  claim every at, before in old @sources {
    identical(@sources[at], Source { ..before, is_measured: false })
  }

  claim identical(self, Casebook { ..old self, sources: @sources })

  @sources = @sources.map(source => Source { ..source, is_measured: false })
}

// Someone who renames the example has made it their own.
pub fn Casebook.rename(edit self, hotel: Str) {
  if hotel != @hotel { @is_example = false }
  @hotel = hotel
}

// The marks of rooms that no longer exist are dropped, and the sources move in with the walls.
pub fn Casebook.resize(edit self, building: Building) {
  claim every stay, mark in old @marks {
    if building.has_room(stay.room) { @marks.get(stay) == mark }
  }

  claim every stay, mark in @marks { (old @marks).get(stay) == mark }
  claim @building == building
  claim @sources.size == old @sources.size
  claim every at, before in old @sources {
    identical(@sources[at], Source { ..before, spot: before.spot.moved(old @building, building) })
  }

  sources =
    @sources.map(source => Source { ..source, spot: source.spot.moved(@building, building) })
  marks = @marks.filter((stay, _) => building.has_room(stay.room))
  self = Casebook { ..self, building, sources, marks }
}
