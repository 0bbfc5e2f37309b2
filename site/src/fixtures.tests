// Short ways to write nights, rooms, sources and marks in a test.
import time { Date }
import ./building { Room }
import ./evidence { Mark, Marks, Stay }
import ./source { Loudness, Source }

pub fn march(day: Int) -> Date { Date.of(2026, 3, day) else panic("not a day in March") }

pub fn room(number: Int) -> Room { Room.numbered(number) else panic("not a room's number") }

pub fn stay(day: Int, number: Int) -> Stay { Stay { night: march(day), room: room(number) } }

// A pump that stands in a room, and takes that room's number as its id.
pub fn pump_in(number: Int, loudness: Loudness, off: [Int] = []) -> Source {
  Source {
    id: number,
    name: "Pump {number}",
    kind: :pump,
    spot: room(number).spot(),
    loudness,
    nights_off: Set.of(off.map(march)),
  }
}

pub fn unmeasured(source: Source) -> Source { Source { ..source, is_measured: false } }

// Each entry has a day in March, a room's number and its mark.
pub fn painted(entries: [(Int, Int, Mark)]) -> Marks {
  Map.of(entries, ((day, number, mark)) => (stay(day, number), mark))
}
