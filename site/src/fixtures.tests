// Short ways to write nights, rooms, sources and marks in a test.
import time { Date }
import ./building { Room }
import ./evidence { Mark, Marks, Stay }
import ./source { Loudness, Source }

pub fn date(text: Str) -> Date { Date.parse(text) else panic("not a date") }

// The tests of the rules use this month, and have no clock.
pub fn march_2026(day: Int) -> Date { Date.of(2026, 3, day) else panic("not a day in March") }

// A page test's clock starts on the morning of Monday, March 1, 2027, so the 28th is last night.
pub fn february_2027(day: Int) -> Date { Date.of(2027, 2, day) else panic("not a day in February") }

// A day in March 2026. There are few, so that generated marks and nights off often meet.
pub type Day = Int where 1 <= it <= 3

pub fn room(number: Int) -> Room { Room.numbered(number) else panic("not a room's number") }

pub fn stay(day: Int, number: Int) -> Stay { Stay { night: march_2026(day), room: room(number) } }

// A pump that stands in a room, and takes that room's number as its id.
pub fn pump_in(number: Int, loudness: Loudness, off: [Int] = []) -> Source {
  Source {
    id: number,
    name: "Pump {number}",
    kind: :pump,
    spot: room(number).spot(),
    loudness,
    nights_off: Set.of(off.map(march_2026)),
  }
}

pub fn unmeasured(source: Source) -> Source { Source { ..source, is_measured: false } }

// Each entry has a day in March 2026, a room's number and its mark.
pub fn painted(entries: [(Int, Int, Mark)]) -> Marks {
  Map.of(entries, ((day, number, mark)) => (stay(day, number), mark))
}
