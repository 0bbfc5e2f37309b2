// The case that a first visit shows. Guests on floors 3 to 5 hear a hum from a pump in a linen
// cupboard, the bar bothers some others, and one complaint has nothing to do with either.
import time { Date }
import ./building { Building, Room, Spot }
import ./casebook { Casebook }
import ./source { Kind, Source }

// `off` has the nights when it was off, where 1 is last night.
table Suspect | title: Str       | kind: Kind   | spot: Spot                                 | off: List<Int> {
  elevator    | "Guest elevator" | :elevator    | Spot { level: 0, bay: 5, row: :corridor }  | [2]
  pump        | "Hot water pump" | :pump        | Spot { level: 4, bay: 8, row: :corridor }  | [4]
  bar         | "Lobby bar"      | :bar         | Spot { level: 0, bay: 2, row: :front }     | [3, 5, 6]
  fan         | "Roof fan"       | :fan         | Spot { level: 6, bay: 9, row: :back }      | [1, 5]
  boiler      | "Boiler"         | :boiler      | Spot { level: -1, bay: 7, row: :corridor } | []
  ice         | "Ice machine"    | :ice_machine | Spot { level: 3, bay: 2, row: :corridor }  | []
}

data Log { nights_ago: Int, disturbed: List<Int>, quiet: List<Int>, empty: List<Int> }

const logs: List<Log> = [
  Log {
    nights_ago: 6,
    disturbed: [316, 413, 415, 516],
    quiet: [103, 114, 202, 209, 303, 402, 501, 510],
    empty: [220, 315, 416, 417, 515],
  },
  Log {
    nights_ago: 5,
    disturbed: [315, 415, 418, 514, 516],
    quiet: [101, 110, 219, 304, 401, 502, 507],
    empty: [113, 316, 416, 417, 520],
  },
  Log {
    nights_ago: 4,
    disturbed: [101, 103, 203],
    quiet: [119, 219, 315, 402, 413, 415, 418, 501, 516, 518],
    empty: [104, 105, 416, 417],
  },
  Log {
    nights_ago: 3,
    disturbed: [313, 414, 415, 419, 515],
    quiet: [103, 120, 203, 309, 401, 502, 503, 520],
    empty: [104, 214, 416, 516, 518],
  },
  Log {
    nights_ago: 2,
    disturbed: [103, 105, 316, 411, 415, 416, 517],
    quiet: [116, 219, 303, 318, 402, 501, 504],
    empty: [101, 204, 315, 417, 515, 516],
  },
  Log {
    nights_ago: 1,
    disturbed: [103, 104, 201, 218, 315, 413, 416, 417, 515, 516],
    quiet: [113, 119, 210, 211, 304, 307, 401, 402, 405, 501, 508, 520],
    empty: [101, 112, 206, 215, 316, 414, 415, 503, 511],
  },
]

pub fn example_case(tonight: Date) -> Casebook {
  var book = Casebook("The Halcyon", Building { floors: 5, bays: 10 })
  book.is_example = true
  for suspect in Suspect.all {
    source = suspect.source(book.unused_id(), tonight)
    book.put_source(source) catch _ { panic("the example's sources don't fit its building") }
  }

  for log in logs {
    night = tonight.plus_days(-log.nights_ago) else continue
    book.paint(night, log.disturbed.filter_map(Room.numbered), :disturbed)
    book.paint(night, log.quiet.filter_map(Room.numbered), :quiet)
    book.paint(night, log.empty.filter_map(Room.numbered), :empty)
  }

  book
}

fn Suspect.source(self, id: Int, tonight: Date) -> Source {
  nights_off = Set.of(@off.filter_map(nights_ago => tonight.plus_days(-nights_ago)))
  Source { id, name: @title, kind: @kind, spot: @spot, loudness: @kind.usual_loudness, nights_off }
}
